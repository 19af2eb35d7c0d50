// These break the rules in new_offers.stet on purpose. state.tests has the club that they start
// from.
import /share/hours { Meanwhile }

test "only the secretary makes an offer, and it begins unanswered" {
  expect broken_by("secretary", club => club.offers.put("new", offer_to("ann", :full))) == ""

  rule = "only the secretary makes an offer"
  expect broken_by("ann", club => club.offers.put("new", offer_to("ann", :full))).contains(rule)
  answered = offer_to("ann", :full, :declined)
  expect broken_by("secretary", club => club.offers.put("new", answered)).contains(rule)
}

test "offers go to those who have waited longest" {
  rule = "waited longest"
  expect broken_by("secretary", club => club.offers.put("new", offer_to(each("bo", "cy"), :full)))
    .contains(rule)
  expect broken_by("secretary", club => {
    club.places.put("cy", place_since(250))
    club.offers.put("new", offer_to("bo", :limited(["evening"])))
  }).contains(rule)
}

test "of two people with the same date, the lower ticket is offered first" {
  var before = sample_state()
  ticket = each("0", "3")
  before.places.put("cy", place_since(300, ticket: ticket))
  broken = broken_in(before, "secretary", club => club.offers.put("new", offer_to("ann", :full)))
  expect if ticket == "0" { broken.contains("waited longest") } else { broken == "" }
}

test "an offer is open for 14 days from today" {
  offer = offer_to("ann", :full)
  misdated = each(
    Offer { ..offer, answer_by: days_ago(-13) },
    Offer { ..offer, answer_by: days_ago(-15) },
    Offer { ..offer, made: days_ago(60) },
  )
  expect broken_by("secretary", club => club.offers.put("new", misdated)).contains("14 days")
}

test "an offer is of bands that exist" {
  rule = "bands that exist"
  expect offer_bo(sample_state(), :limited(["evening"])) == ""
  band_ids: List<Text> = each([], ["gone"], ["evening", "gone"])
  expect offer_bo(sample_state(), :limited(band_ids)).contains(rule)

  var without_bands = State {}
  without_bands.places.put("bo", place_since(200))
  expect offer_bo(without_bands, :full).contains(rule)
}

test "limited hours aren't offered to a member who hasn't asked, or to someone whom they wouldn't suit" {
  var member = sample_state(), choosy = sample_state()
  hours = each(Hours.full, Hours.limited(["morning"]))
  member.memberships.put("bo", Membership { ..full_since(90), hours })
  wish = Wish { meanwhile: each(Meanwhile.nothing, Meanwhile.chosen_bands), band_ids: ["morning"] }
  choosy.places.put("bo", Place { ..place_since(200), wish })

  rule = "suit a non-member or were asked for"
  expect offer_bo(member, :limited(["evening"])).contains(rule)
  expect offer_bo(choosy, :limited(["evening"])).contains(rule)
}

test "someone has only one open offer of each kind" {
  rule = "only one open offer"
  second = offer_to("ann", :limited([each("morning", "evening")]))
  expect broken_by("secretary", club => club.offers.put("new", second)).contains(rule)
  twice_at_once = broken_by("secretary", club => {
    club.head_counts.put(("evening", days_ago(7)), 0)
    for id in ["new", "newer"] { club.offers.put(id, offer_to("ann", :full)) }
  })

  expect twice_at_once.contains(rule)
}

test "an offer that's past its last day is saved as lapsed before its person gets another" {
  var before = sample_state()
  before.places.remove("ann")
  before.offers.put("first", Offer {
    ..offer_to("bo", :limited(["morning"])),
    made: days_ago(60),
    answer_by: days_ago(46),
  })

  expect offer_bo(before, :limited(["evening"])).contains("only one open offer")
  before.save_lapses(today)
  expect offer_bo(before, :limited(["evening"])) == ""
}

test "hours that were turned down aren't offered again for 8 weeks" {
  var before = sample_state()
  before.places.remove("ann")
  kinds: List<Hours> = [:full, :limited(["morning"]), :limited(["evening"])]
  (earlier, again, days) = (each(0..3), each(0..3), each(55, 56))
  status = each(Status.declined, Status.lapsed, Status.withdrawn)
  before.offers.put("first", Offer {
    ..offer_to("bo", kinds[earlier], status),
    made: days_ago(days),
    answer_by: days_ago(days - 14),
  })

  broken = offer_bo(before, kinds[again])
  is_too_soon = earlier == again and days == 55 and status is not :withdrawn
  expect if is_too_soon { broken.contains("8 weeks") } else { broken == "" }
}

test "a band that was left out of an acceptance isn't offered again for 8 weeks" {
  var before = sample_state()
  before.places.remove("ann")
  (band_id, days) = (each("morning", "evening"), each(55, 56))
  before.offers.put("first", Offer {
    ..offer_to("bo", :limited(["morning", "evening"]), :accepted),
    made: days_ago(days),
    declined_ids: ["evening"],
  })

  broken = offer_bo(before, :limited([band_id]))
  expect if band_id == "evening" and days == 55 { broken.contains("8 weeks") } else { broken == "" }
}
