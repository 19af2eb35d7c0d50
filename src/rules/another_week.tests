// These break the rules in another_week.stet on purpose. state.tests has the club that they start
// from.

fn given_week(offer: Offer, days: Int = 21) -> Offer {
  Offer { ..offer, status: :unanswered, answer_by: offer.made.plus_days(days) else never }
}

fn replaced_by(user_id: Str, earlier: Offer, offer: Offer) -> Text {
  var before = sample_state()
  before.offers.put("first", earlier)
  broken_in(before, user_id, club => club.offers.put("first", offer))
}

test "only the secretary gives another week, which changes nothing else about the offer" {
  offer = offer_from(each(0, 14))
  right = given_week(offer)
  expect replaced_by("secretary", offer, right) == ""

  rule = "gives another week"
  expect replaced_by(each("ann", "bo"), offer, right).contains(rule)
  for wrong in [
    given_week(offer, days: 20),
    given_week(offer, days: 22),
    given_week(offer_from(-1)),
    Offer { ..right, hours: :limited(["evening"]) },
    Offer { ..right, person_id: "bo" },
    Offer { ..right, status: :declined },
  ] {
    expect replaced_by("secretary", offer, wrong).contains(rule)
  }
}

test "another week is given once, through the 21st day, to an offer that wasn't closed" {
  rule = "gives another week"
  closed = offer_from(1, each(Status.accepted, Status.declined, Status.withdrawn))
  expect replaced_by("secretary", closed, given_week(closed)).contains(rule)
  expect replaced_by("secretary", offer_from(22), given_week(offer_from(22))).contains(rule)
  once = given_week(offer_from(14))
  expect replaced_by("secretary", once, given_week(once, days: each(14, 28))).contains(rule)
}

test "no offer is answered after its 21st day, whatever its last day says" {
  days = each(21, 22)
  offer = Offer { ..offer_from(days), answer_by: today }
  broken = replaced_by("ann", offer, Offer { ..offer, status: :declined })
  expect if days == 21 { broken == "" } else { broken.contains("answered after its 21st day") }
}

test "giving another week moves nobody on the list" {
  moving = broken_by("secretary", club => {
    club.offers.put("first", given_week(offer_from(0)))
    club.places.put("ann", place_since(100, ticket: "1"))
  })

  expect moving.contains("another week moves nobody")
}

// Opens Ann's lapsed offer of the morning again, after this edit to the sample. A lapse is judged
// in the same way whether or not it has been saved.
fn reopened_after(make_edit: fn(edit State), offer: Offer = offer_from(15)) -> Text {
  var before = sample_state()
  before.offers.put("first", offer)
  if each(true, false) { before.save_lapses(today) }
  make_edit(edit before)
  broken_in(before, "secretary", club => club.offers.put("first", given_week(offer)))
}

test "a lapsed offer is only opened again within the limit, and in its turn" {
  expect reopened_after(club => club.head_counts.put(("morning", days_ago(7)), 2)) == ""
  expect reopened_after(club => club.head_counts.put(("morning", days_ago(7)), 3))
    .contains("over its limit")
  expect reopened_after(club => club.places.put("cy", place_since(400)))
    .contains("next on the list")
  expect reopened_after(club => club.places.remove("ann")).contains("next on the list")
}

// Bo is put ahead of Ann, and has an offer of his own.
fn put_bo_first(edit club: State, own: Offer) {
  club.places.put("bo", place_since(400))
  club.offers.put("his", Offer { ..own, person_id: "bo" })
}

test "an offer from the same day was a turn at lapsed limited hours, unless it was withdrawn" {
  (days, status) = (each(14, 15, 16), each(Status.declined, Status.lapsed, Status.withdrawn))
  his = Offer { ..offer_from(days, status), hours: each(Hours.full, Hours.limited(["evening"])) }
  broken = reopened_after(club => put_bo_first(edit club, his))
  had_turn = days == 15 and status is not :withdrawn
  expect if had_turn { broken == "" } else { broken.contains("next on the list") }
}

test "an offer from the same day is no turn at a lapsed full membership, or at a new offer" {
  full = Offer { ..offer_from(15), hours: :full }
  expect reopened_after(offer: full, club => put_bo_first(edit club, offer_from(15, :declined)))
    .contains("next on the list")

  var before = sample_state()
  before.offers.put("first", offer_from(0, :declined))
  expect offer_bo(before, :limited(["evening"])).contains("waited longest")
}

test "a lapsed offer is only opened again at times that are known to be those that were offered" {
  rule = "the bands and times that were offered"
  expect reopened_after(club => club.bands.remove("morning")).contains(rule)
  expect reopened_after(club => {
    club.save_lapses(today)
    club.bands.put("morning", band_at(7, 9))
  }).contains(rule)

  // An earlier release saved this one.
  var before = sample_state()
  unrecorded = offer_from(15, :lapsed)
  before.offers.put("first", unrecorded)
  expect replaced_by("secretary", unrecorded, given_week(unrecorded)).contains(rule)
  expect before.reopening_refusal(unrecorded, today)
    == "The times that it offered weren't recorded."
}

test "a lapsed offer isn't opened again beside another, or for another membership" {
  rule = "has taken its place"
  other = offer_to("ann", each(Hours.full, Hours.limited(["evening"])))
  expect reopened_after(club => club.offers.put("second", other)).contains(rule)
  member = Membership { ..full_since(15), hours: :limited(["evening"]) }
  expect reopened_after(club => club.memberships.put("ann", member)).contains(rule)
}

test "a lapsed change is only opened again for its membership, if that has had no other" {
  change = Offer { ..offer_from(15), gives_up: some([]) }
  (days, has_changed) = (each(none, some(1), some(15)), each(true, false))
  broken = reopened_after(offer: change, club => {
    if days is some(age) {
      club.memberships.put("ann", Membership { ..full_since(age), hours: :limited(["evening"]) })
    }

    if has_changed {
      club.offers.put("second", Offer { ..change, made: today, status: :accepted })
    }
  })

  expect if days == 15 and not has_changed { broken == "" } else { broken.contains("its place") }
}
