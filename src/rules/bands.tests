// These break the rules in bands.stet on purpose. state.tests has the club that they start from.

test "only the secretary sets the bands and head counts" {
  expect broken_by("secretary", club => club.bands.put("morning", band_at(6, 9, 50))) == ""
  expect broken_by("ann", club => club.bands.put("morning", band_at(6, 9, 50))).contains("bands")
  expect broken_by("ann", club => club.bands.remove("morning")).contains("sets the bands")
  expect broken_by("aino", club => club.head_counts.put(("morning", today), 0)).contains("counts")
}

test "bands may touch, but never overlap" {
  expect broken_by("secretary", club => club.bands.put("noon", band_at(9, 17))) == ""
  clash = each(band_at(8, 10), band_at(6, 9), band_at(7, 8), band_at(5, 21))
  expect broken_by("secretary", club => club.bands.put("noon", clash)).contains("never overlap")
}

test "a band keeps its day, and the date that it was added" {
  band = band_at(6, 9)
  moved = each(
    Band { ..band, slot: Slot { ..band.slot, day: :friday } },
    Band { ..band, added: days_ago(1) },
  )
  expect broken_by("secretary", club => club.bands.put("morning", moved)).contains("keeps its day")
}

test "a band isn't removed while it's in an open offer, or is all that a member has" {
  var before = sample_state()
  (is_offered, is_only_band) = (each(true, false), each(true, false))
  status: Status = if is_offered { :unanswered } else { :lapsed }
  before.offers.put("first", Offer {
    ..offer_to("ann", :limited(["morning"]), status),
    answer_by: days_ago(each(0, 1)),
  })

  other_band: Text = if is_only_band { "gone" } else { "evening" }
  before.memberships.put("eino", Membership {
    ..full_since(90),
    hours: :limited(["morning", other_band]),
  })

  broken = broken_in(before, "secretary", club => club.bands.remove("morning"))
  expect if is_offered or is_only_band { broken.contains("needs it") } else { broken == "" }
}

test "a band keeps its times while an offer of it could be accepted, or is being accepted" {
  var before = sample_state()
  status = each(Status.unanswered, Status.accepted, Status.declined, Status.lapsed)
  hours = each(Hours.limited(["evening", "morning"]), Hours.limited(["evening"]), Hours.full)
  before.offers.put("first", Offer {
    ..offer_to("ann", hours, status),
    answer_by: days_ago(each(0, 1)),
  })

  expect broken_in(before, "secretary", club => club.bands.put("morning", band_at(6, 9, 50))) == ""

  rule = "the times that were offered"
  broken = broken_in(before, "secretary", club => club.bands.put("morning", band_at(7, 9)))
  is_held = status is :unanswered and hours is :limited(ids) and ids.has("morning")
  expect if is_held { broken.contains(rule) } else { broken == "" }

  // Only a secretary who has an offer could do both in one save, and break no other rule.
  own = offer_to("secretary", :limited(["morning"]))
  before.offers.put("first", own)
  expect broken_in(before, "secretary", club => {
    club.offers.put("first", Offer { ..own, status: :accepted })
    club.memberships.put("secretary", Membership {
      ..full_since(0),
      hours: own.hours,
      offer_id: "first",
    })

    club.bands.put("morning", band_at(7, 9))
  }).contains(rule)
}

// Gives the evening new hours, and may remove its head counts.
fn move_evening(before: State, hours: (Int, Int), void_through: Date?, keeps_counts: Bool) -> Text {
  broken_in(before, "secretary", club => {
    club.bands.put("evening", Band { ..band_at(hours.0, hours.1), void_through })
    if keeps_counts { return }
    for days in [7, 35] { club.head_counts.remove(("evening", days_ago(days))) }
  })
}

test "a band that gains hours keeps no figure, even for a day that the clock has gone back before" {
  var before = sample_state()
  before.head_counts.put(("evening", days_ago(35)), 2)
  hours = each((16, 20), (17, 21), (12, 13))
  expect move_evening(before, hours, today, keeps_counts: false) == ""

  rule = "starts afresh"
  expect move_evening(before, hours, today, keeps_counts: true).contains(rule)
  expect move_evening(before, hours, each(none, some(days_ago(1))), keeps_counts: false)
    .contains(rule)
  add_visit(edit before, "morning", "eino", date: days_ago(-7))
  expect move_evening(before, hours, today, keeps_counts: false).contains(rule)
}

test "a band that gains no hours neither gets back figures, nor loses its older ones" {
  var before = sample_state()
  before.bands.put("evening", Band { ..band_at(17, 20), void_through: days_ago(7) })
  before.head_counts.put(("evening", days_ago(35)), 2)
  hours = each((17, 20), (18, 19))
  expect move_evening(before, hours, days_ago(7), keeps_counts: true) == ""
  expect move_evening(before, hours, each(none, some(today)), keeps_counts: true)
    .contains("starts afresh")
  expect move_evening(before, hours, days_ago(7), keeps_counts: false)
    .contains("last four sittings")
}

test "a head count is for one of its band's last four sittings" {
  expect broken_by("secretary", club => club.head_counts.put(("morning", days_ago(28)), 5)) == ""
  (band_id, days) = each(("morning", 0), ("morning", 8), ("morning", 35), ("gone", 7))
  expect broken_by("secretary", club => club.head_counts.put((band_id, days_ago(days)), 5))
    .contains("last four sittings")
}
