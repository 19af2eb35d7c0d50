// These break the rules in changes_of_hours.stet on purpose. state.tests has the club that they
// start from.

// Eino is first on the list, and has asked for the evening in return for the morning.
fn with_request() -> State {
  var club = sample_state()
  club.places.put("eino", place_since(400, ticket: "0"))
  club.requests.put("eino", SavedRequest { wanted: ["evening"], given_up: ["morning"] })
  club
}

test "only a limited member on the list makes a request, and only their own" {
  (before, request) = (with_request(), SavedRequest { wanted: ["evening"], given_up: [] })
  expect broken_in(before, "eino", club => club.requests.put("eino", request)) == ""
  expect broken_in(before, "eino", club => club.requests.remove("eino")) == ""

  rule = "makes a request"
  other = each("ann", "secretary")
  expect broken_in(before, other, club => club.requests.put("eino", request)).contains(rule)
  expect broken_in(before, other, club => club.requests.remove("eino")).contains(rule)
  for id in ["aino", "bo", "eino"] {
    expect broken_by(id, club => club.requests.put(id, request)).contains(rule)
  }
}

test "a request wants bands that its member doesn't have, and gives up only their own" {
  wrong = each(
    SavedRequest { wanted: [], given_up: ["morning"] },
    SavedRequest { wanted: ["evening", "morning"], given_up: [] },
    SavedRequest { wanted: ["gone"], given_up: [] },
    SavedRequest { wanted: ["evening"], given_up: ["evening"] },
  )
  expect broken_in(with_request(), "eino", club => club.requests.put("eino", wrong))
    .contains("makes a request")
}

test "a request ends with its membership or its place" {
  (before, who) = (with_request(), each("eino", "secretary"))
  expect broken_in(before, who, club => club.take_off_list("eino", today)) == ""
  expect broken_in(before, who, club => club.end_membership("eino", today)) == ""
  expect broken_in(before, who, club => club.places.remove("eino")).contains("a request ends")
  expect broken_in(before, who, club => club.memberships.remove("eino")).contains("a request ends")
}

fn change_for_eino(status: Status = :unanswered) -> Offer {
  Offer { ..offer_to("eino", :limited(["evening"]), status), gives_up: some(["morning"]) }
}

fn offered_in(before: State, offer: Offer) -> Text {
  broken_in(before, "secretary", club => club.offers.put("new", offer))
}

test "a change is of bands that were asked for, in return for just what the request gives up" {
  var before = with_request()
  before.bands.put("noon", band_at(11, 13))
  before.head_counts.put(("noon", days_ago(7)), 0)
  change = change_for_eino()
  expect offered_in(before, change) == ""
  expect offered_in(before, Offer { ..change, hours: :limited([each("noon", "morning")]) })
    .contains("were asked for")

  rule = "gives up just what"
  wrong: List<List<Text>?> = [none, some([]), some(["morning", "noon"])]
  for gives_up in wrong {
    expect offered_in(before, Offer { ..change, gives_up }).contains(rule)
  }

  expect offered_in(before, Offer { ..change, hours: :full }).contains(rule)
  expect offered_in(sample_state(), Offer { ..change, person_id: "bo" }).contains(rule)
}

test "a change keeps to the limit and the order, and its member isn't passed over" {
  var full = with_request(), behind = with_request()
  full.head_counts.put(("evening", days_ago(7)), 3)
  expect offered_in(full, change_for_eino()).contains("over its limit")
  behind.places.put("eino", place_since(100))
  expect offered_in(behind, change_for_eino()).contains("waited longest")
  expect offer_bo(with_request(), :limited(["evening"])).contains("waited longest")
  expect offer_bo(with_request(), :limited(["morning"])) == ""
}

test "someone who accepted a change isn't offered another for 8 weeks" {
  var before = with_request()
  days = each(55, 56)
  before.offers.put("earlier", Offer { ..change_for_eino(:accepted), made: days_ago(days) })
  broken = offered_in(before, change_for_eino())
  expect if days == 55 { broken.contains("another for 8 weeks") } else { broken == "" }
}

// Eino also has noon, and an open change.
fn with_change() -> State {
  var club = with_request()
  club.memberships.put("eino", Membership {
    ..full_since(90),
    hours: :limited(["morning", "noon"]),
  })

  club.offers.put("change", change_for_eino())
  club
}

fn accept_change(membership: Membership, keeps_request: Bool = false) -> Text {
  broken_in(with_change(), "eino", club => {
    club.offers.put("change", change_for_eino(:accepted))
    club.memberships.put("eino", membership)
    if not keeps_request { club.requests.remove("eino") }
  })
}

test "accepting a change swaps just its bands, keeps the member's dates and ends the request" {
  right = Membership {
    ..full_since(90),
    hours: :limited(["evening", "noon"]),
    offer_id: "change",
    gains: [Gain { band_ids: ["evening"], date: today }],
  }

  expect accept_change(right) == ""
  expect accept_change(right, keeps_request: true).contains("answers, once")
  wrong = each(
    Membership { ..right, hours: :limited(["evening"]) },
    Membership { ..right, hours: :limited(["noon"]) },
    Membership { ..right, hours: :limited(["evening", "noon", "morning"]) },
    Membership { ..right, hours: :limited(["evening", "noon", "night"]) },
    Membership { ..right, joined: today },
    Membership { ..right, hours_since: today },
    Membership { ..right, gains: [] },
  )
  expect accept_change(wrong).contains("answers, once")
}

test "declining a change leaves the request" {
  dropping = broken_in(with_change(), "eino", club => {
    club.offers.put("change", change_for_eino(:declined))
    club.requests.remove("eino")
  })

  expect dropping.contains("makes a request")
}

test "ending a membership withdraws its open change, which the member can't otherwise do" {
  (before, who) = (with_change(), each("eino", "secretary"))
  expect broken_in(before, who, club => club.end_membership("eino", today)) == ""
  leaving_it_open = broken_in(before, who, club => {
    club.memberships.remove("eino")
    club.requests.remove("eino")
  })

  expect leaving_it_open.contains("has no open change")
  expect broken_in(before, "eino", club => club.offers.put("change", change_for_eino(:withdrawn)))
    .contains("answers, once")
}
