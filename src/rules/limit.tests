// These break the limit on purpose. state.tests has the club that they start from.

// Offers Ann a full membership and Bo one band, in one save.
fn offer_both(edit club: State, band_id: Text) {
  club.offers.put("to ann", offer_to("ann", :full))
  club.offers.put("to bo", offer_to("bo", :limited([band_id])))
}

test "no offer pushes a band over its limit, counting other offers and new members" {
  expect broken_by("secretary", club => offer_both(edit club, "morning")) == ""

  rule = "over its limit"
  expect broken_by("secretary", club => offer_both(edit club, "evening")).contains(rule)
  with_new_member = broken_by("secretary", club => {
    club.memberships.put("cy", Membership { ..full_since(28), hours: :limited(["morning"]) })
    offer_both(edit club, "morning")
  })

  expect with_new_member.contains(rule)
}

// Whether the evening still has its one place for Ann, after this edit to the sample.
fn evening_has_room(make_edit: fn(edit State)) -> Bool {
  var before = sample_state()
  make_edit(edit before)
  broken = broken_in(before, "secretary", club => club.offers.put("new", offer_to("ann", :full)))
  expect broken == "" or broken.contains("over its limit")
  broken == ""
}

test "an offer holds a place until it's saved as closed, and a new member for 28 days" {
  days = each(0, 1)
  offer = Offer { ..offer_to("bo", :limited(["evening"])), answer_by: days_ago(days) }
  expect not evening_has_room(club => club.offers.put("second", offer))
  closed = Offer { ..offer, status: each(Status.declined, Status.lapsed) }
  expect evening_has_room(club => club.offers.put("second", closed))
  expect evening_has_room(club => club.memberships.put("cy", full_since(28 + days))) == (days == 1)
}

test "a limited member holds a place for 28 days after their band gains hours" {
  (days, hours) = (each(28, 29), each(Hours.full, Hours.limited(["evening"])))
  has_room = evening_has_room(club => {
    club.bands.put("evening", Band { ..band_at(17, 20), void_through: days_ago(days) })
    club.memberships.put("cy", Membership { ..full_since(90), hours })
  })

  expect has_room == (days == 29 or hours is :full)
}

test "a member holds a place for 28 days in a band that a change added, and in no other" {
  (band_id, days) = (each("morning", "evening"), each(28, 29))
  has_room = evening_has_room(club => club.memberships.put("eino", Membership {
    ..full_since(90),
    hours: :limited(["morning", "evening"]),
    gains: [Gain { band_ids: [band_id], date: days_ago(days) }],
  }))

  expect has_room == (band_id == "morning" or days == 29)
}

test "the limit goes by the higher of visits and head count, over the last four sittings" {
  (days, visitors) = (each(7, 28, 35), each(2, 3))
  has_room = evening_has_room(club => {
    club.bands.put("evening", Band { ..band_at(17, 20), added: days_ago(99) })
    for member in 0..visitors {
      add_visit(edit club, "evening", "{member}", date: days_ago(days))
    }
  })

  expect has_room == (visitors == 2 or days == 35)
}

test "a band with no figure has no room, and a visit to another band gives it none" {
  (logged, added) = (each(none, some("morning"), some("evening")), each(14, 15))
  has_room = evening_has_room(club => {
    club.head_counts.remove(("evening", days_ago(7)))
    club.bands.put("evening", Band { ..band_at(17, 20), added: days_ago(added) })
    if logged is some(band_id) { add_visit(edit club, band_id, "aino", date: days_ago(14)) }
  })

  expect has_room == (logged == "evening" and added == 15)
}

test "through the day that a band was added, its visits count only beside a head count" {
  (days, days_after_adding, heads) = (each(7, 14), each(-1, 0, 1), each(none, some(0)))
  has_room = evening_has_room(club => {
    club.bands.put("evening", Band { ..band_at(17, 20), added: days_ago(days + days_after_adding) })
    club.head_counts.remove(("evening", days_ago(7)))
    club.head_counts.put(("evening", days_ago(21)), 2)
    if heads is some(count) { club.head_counts.put(("evening", days_ago(days)), count) }
    for member in 0..3 {
      add_visit(edit club, "evening", "{member}", date: days_ago(days))
    }
  })

  expect has_room == (heads is none and days_after_adding <= 0)
}

test "without a head count, the latest sitting can take room away but can't make any" {
  (earlier, visitors) = (each(none, some(2), some(3)), each(0..4))
  has_room = evening_has_room(club => {
    club.bands.put("evening", Band { ..band_at(17, 20), added: days_ago(99) })
    club.head_counts.remove(("evening", days_ago(7)))
    if earlier is some(heads) { club.head_counts.put(("evening", days_ago(14)), heads) }
    add_visit(edit club, "morning", "eino", date: days_ago(7))
    for member in 0..visitors {
      add_visit(edit club, "evening", "{member}", date: days_ago(7))
    }
  })

  expect has_room == (earlier == 2 and visitors <= 2)
}

test "visits from before a band gained hours neither take its room, nor make any" {
  (void_days, heads) = (each(14, 15), each(none, some(2)))
  visitors = each(0, 3)
  has_room = evening_has_room(club => {
    club.bands.put("evening", Band {
      ..band_at(17, 20),
      added: days_ago(99),
      void_through: days_ago(void_days),
    })

    club.head_counts.remove(("evening", days_ago(7)))
    if heads is some(count) { club.head_counts.put(("evening", days_ago(14)), count) }
    add_visit(edit club, "morning", "eino", date: days_ago(14))
    for member in 0..visitors {
      add_visit(edit club, "evening", "{member}", date: days_ago(14))
    }
  })

  expect has_room == (heads is not none and (void_days == 14 or visitors == 0))
}
