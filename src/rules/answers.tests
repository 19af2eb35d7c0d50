// These break the rules in answers.stet on purpose. state.tests has the club that they start from.

test "only the person who was offered a place answers" {
  status = each(Status.accepted, Status.declined)
  expect broken_by("ann", club => answer(edit club, status)) == ""
  expect broken_by(each("bo", "secretary"), club => answer(edit club, status))
    .contains("answers, once")
  expect broken_by("secretary", club => answer(edit club, :withdrawn)) == ""
  expect broken_by("bo", club => answer(edit club, :withdrawn)).contains("answers, once")
}

test "an offer that has lapsed or been answered stays as it is" {
  closed = each(offer_to("ann", :limited(["morning"]), :declined), Offer {
    ..offer_to("ann", :limited(["morning"])),
    answer_by: days_ago(1),
  })

  var before = sample_state()
  before.offers.put("first", closed)
  var after = copy before
  after.offers.put("first", Offer { ..closed, status: :withdrawn })
  expect not only_own_answers(before, after, "ann", true, today)
}

fn with_morning_slot(offer: Offer) -> Offer {
  Offer { ..offer, lapsed_slots: [band_at(6, 9).slot] }
}

test "a lapse records the times that were offered, even if its band gets others along with it" {
  var before = sample_state()
  before.offers.put("first", offer_from(15))
  recorded: List<List<Slot?>> = [[band_at(6, 9).slot], [band_at(7, 9).slot], []]
  choice = each(0..3)
  broken = broken_in(before, "secretary", club => {
    club.offers.put("first", Offer { ..offer_from(15, :lapsed), lapsed_slots: recorded[choice] })
    club.bands.put("morning", band_at(7, 9))
  })

  expect if choice == 0 { broken == "" } else { broken.contains("answers, once") }
}

test "an offer only lapses after its last day, and then can't be answered" {
  var before = sample_state()
  (days, status) = (each(0, 1), each(Status.lapsed, Status.declined))
  offer = Offer { ..offer_to("ann", :limited(["morning"])), answer_by: days_ago(days) }
  before.offers.put("first", offer)
  closed = if status is :lapsed { with_morning_slot(offer) } else { copy offer }
  broken = broken_in(before, "ann", club => club.offers.put("first", Offer { ..closed, status }))
  is_allowed = (status is :lapsed) == (days == 1)
  expect if is_allowed { broken == "" } else { broken.contains("answers, once") }
}

test "an offer's terms are fixed, and accepting it gives just its hours" {
  expect broken_by("ann", club => club.offers.remove("first")).contains("answers, once")
  longer = Offer { ..offer_to("ann", :limited(["morning"])), answer_by: days_ago(-99) }
  expect broken_by("ann", club => club.offers.put("first", longer)).contains("another week")
  taking_more = broken_by("ann", club => {
    answer(edit club, :accepted)
    club.memberships.put("ann", Membership { ..full_since(0), offer_id: "first" })
  })

  expect taking_more.contains("answers, once")
}

test "accepting in part gives at least one band, and just those that weren't declined" {
  var before = sample_state()
  offer = offer_to("ann", :limited(["morning", "evening"]))
  before.offers.put("first", offer)
  subsets: List<List<Text>> = [[], ["morning"], ["evening"], ["morning", "evening"]]
  (declined, own) = (each(0..4), each(0..4))
  broken = broken_in(before, "ann", club => {
    club.offers.put("first", Offer { ..offer, status: :accepted, declined_ids: subsets[declined] })
    club.memberships.put("ann", Membership {
      ..full_since(0),
      hours: :limited(subsets[own]),
      offer_id: "first",
    })
  })

  expect if own > 0 and declined + own == 3 {
    broken == ""
  } else {
    broken.contains("answers, once")
  }
}

test "declining an offer or taking limited hours moves nobody on the list" {
  dropping_out = broken_by("ann", club => {
    answer(edit club, each(Status.accepted, Status.declined))
    club.places.remove("ann")
  })

  expect dropping_out.contains("moves nobody")
}

test "answering limited hours leaves an offer of a full membership alone" {
  var before = sample_state()
  before.offers.put("full", offer_to("ann", :full))
  status = each(Status.accepted, Status.declined)
  expect broken_in(before, "ann", club => answer(edit club, status)) == ""
  declining_both = broken_in(before, "ann", club => {
    answer(edit club, status)
    club.offers.put("full", offer_to("ann", :full, :declined))
  })

  expect declining_both.contains("full membership alone")
}
