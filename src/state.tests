// These tests break each rule in `State.rules` on purpose. The mutations never do, so nothing else
// would notice if a rule were weakened or removed.

const today = Date { year: 2027, month: 3, day: 1 }  // a Monday

fn band_at(from_hour: Int, until_hour: Int, limit: Limit = 3) -> Band {
  slot = Slot { day: :monday, from: from_hour * 60, until: until_hour * 60 }
  Band { slot, limit, added: today }
}

fn days_ago(days: Int) -> Date { today.plus_days(-days) else never }
fn place_since(days: Int, ticket: Str = "3") -> Place { Place { since: days_ago(days), ticket } }

fn full_since(days: Int) -> Membership {
  Membership { hours: :full, joined: days_ago(days), hours_since: days_ago(days) }
}

fn offer_to(person_id: Str, take hours: Hours, status: Status = :unanswered) -> Offer {
  Offer { person_id, hours, made: today, answer_by: days_ago(-14), status }
}

// Aino is a full member, Eino has the morning, and Ann and then Bo are on the waiting list. Ann has
// been offered the morning, which has room for two more. The evening has room for one.
fn sample_state() -> State {
  var sample = State {}
  sample.bands.put("morning", band_at(6, 9))
  sample.bands.put("evening", band_at(17, 20))
  sample.places.put("ann", place_since(300, ticket: "1"))
  sample.places.put("bo", place_since(200, ticket: "2"))
  sample.memberships.put("aino", full_since(900))
  sample.memberships.put("eino", Membership { ..full_since(90), hours: :limited(["morning"]) })
  sample.head_counts.put(("morning", days_ago(7)), 0)
  sample.head_counts.put(("evening", days_ago(7)), 2)
  sample.offers.put("first", offer_to("ann", :limited(["morning"])))
  sample
}

// Returns the name of the rule that stops `user_id` from making this edit, or "" if none does. It's
// 11:00 in Helsinki.
fn broken_by(user_id: Str, make_edit: fn(edit State)) -> Text {
  broken_in(sample_state(), user_id, make_edit)
}

fn broken_in(before: State, user_id: Str, make_edit: fn(edit State)) -> Text {
  role = if user_id == "secretary" { Role.secretary } else { Role.swimmer }
  var after = copy before, tx = saved_state.fake_tx(user_id, today.start_of_day() + 9h, role.rank())
  make_edit(edit after)
  saved_state.run_rules(before, after, edit tx)
  tx.broken_rule.map(broken => "{broken.text()}") else ""
}

test "only the secretary sets the bands and head counts" {
  expect broken_by("secretary", club => club.bands.put("morning", band_at(6, 9, 50))) == ""
  expect broken_by("ann", club => club.bands.put("morning", band_at(6, 9, 50))).contains("bands")
  expect broken_by("ann", club => club.bands.remove("morning")).contains("sets the bands")
  expect broken_by("aino", club => club.head_counts.put(("morning", today), 0)).contains("counts")
}

test "bands may touch, but never overlap" {
  expect broken_by("secretary", club => club.bands.put("noon", band_at(9, 17))) == ""
  clash = each(band_at(8, 10), band_at(6, 9), band_at(7, 8), band_at(5, 21))
  expect broken_by("secretary", club => club.bands.put("noon", clash)).contains("never overlap")
}

test "a band keeps its day, and the date that it was added" {
  band = band_at(6, 9)
  moved = each(
    Band { ..band, slot: Slot { ..band.slot, day: :friday } },
    Band { ..band, added: days_ago(1) },
  )
  expect broken_by("secretary", club => club.bands.put("morning", moved)).contains("keeps its day")
}

test "a band isn't removed while it's in an open offer, or is all that a member has" {
  var before = sample_state()
  (is_offered, is_only_band) = (each(true, false), each(true, false))
  status: Status = if is_offered { :unanswered } else { :lapsed }
  before.offers.put("first", Offer {
    ..offer_to("ann", :limited(["morning"]), status),
    answer_by: days_ago(each(0, 1)),
  })

  other_band: Text = if is_only_band { "gone" } else { "evening" }
  before.memberships.put("eino", Membership {
    ..full_since(90),
    hours: :limited(["morning", other_band]),
  })

  broken = broken_in(before, "secretary", club => club.bands.remove("morning"))
  expect if is_offered or is_only_band { broken.contains("needs it") } else { broken == "" }
}

test "a band keeps its times while an offer of it could be accepted, or is being accepted" {
  var before = sample_state()
  status = each(Status.unanswered, Status.accepted, Status.declined, Status.lapsed)
  hours = each(Hours.limited(["evening", "morning"]), Hours.limited(["evening"]), Hours.full)
  before.offers.put("first", Offer {
    ..offer_to("ann", hours, status),
    answer_by: days_ago(each(0, 1)),
  })

  expect broken_in(before, "secretary", club => club.bands.put("morning", band_at(6, 9, 50))) == ""

  rule = "the times that were offered"
  broken = broken_in(before, "secretary", club => club.bands.put("morning", band_at(7, 9)))
  is_held = status is :unanswered and hours is :limited(ids) and ids.has("morning")
  expect if is_held { broken.contains(rule) } else { broken == "" }

  // Only a secretary who has an offer could do both in one save, and break no other rule.
  own = offer_to("secretary", :limited(["morning"]))
  before.offers.put("first", own)
  expect broken_in(before, "secretary", club => {
    club.offers.put("first", Offer { ..own, status: :accepted })
    club.memberships.put("secretary", Membership {
      ..full_since(0),
      hours: own.hours,
      offer_id: "first",
    })

    club.bands.put("morning", band_at(7, 9))
  }).contains(rule)
}

// Gives the evening new hours, and may remove its head counts.
fn move_evening(before: State, hours: (Int, Int), void_through: Date?, keeps_counts: Bool) -> Text {
  broken_in(before, "secretary", club => {
    club.bands.put("evening", Band { ..band_at(hours.0, hours.1), void_through })
    if keeps_counts { return }
    for days in [7, 35] { club.head_counts.remove(("evening", days_ago(days))) }
  })
}

test "a band that gains hours keeps no figure, even for a day that the clock has gone back before" {
  var before = sample_state()
  before.head_counts.put(("evening", days_ago(35)), 2)
  hours = each((16, 20), (17, 21), (12, 13))
  expect move_evening(before, hours, today, keeps_counts: false) == ""

  rule = "starts afresh"
  expect move_evening(before, hours, today, keeps_counts: true).contains(rule)
  expect move_evening(before, hours, each(none, some(days_ago(1))), keeps_counts: false)
    .contains(rule)
  add_visit(edit before, "morning", "eino", date: days_ago(-7))
  expect move_evening(before, hours, today, keeps_counts: false).contains(rule)
}

test "a band that gains no hours neither gets back figures, nor loses its older ones" {
  var before = sample_state()
  before.bands.put("evening", Band { ..band_at(17, 20), void_through: days_ago(7) })
  before.head_counts.put(("evening", days_ago(35)), 2)
  hours = each((17, 20), (18, 19))
  expect move_evening(before, hours, days_ago(7), keeps_counts: true) == ""
  expect move_evening(before, hours, each(none, some(today)), keeps_counts: true)
    .contains("starts afresh")
  expect move_evening(before, hours, days_ago(7), keeps_counts: false)
    .contains("last four sittings")
}

test "a head count is for one of its band's last four sittings" {
  expect broken_by("secretary", club => club.head_counts.put(("morning", days_ago(28)), 5)) == ""
  (band_id, days) = each(("morning", 0), ("morning", 8), ("morning", 35), ("gone", 7))
  expect broken_by("secretary", club => club.head_counts.put((band_id, days_ago(days)), 5))
    .contains("last four sittings")
}

fn add_visit(edit club: State, band_id: Str, member_id: Str, date: Date = today) {
  club.visits.put((date, band_id, member_id), Visit { logged_at: Moment.epoch() })
}

test "only a member logs their own visits, in their own hours" {
  expect broken_by("eino", club => add_visit(edit club, "morning", "eino")) == ""

  rule = "logs their own visits"
  expect broken_by("eino", club => add_visit(edit club, "evening", "eino")).contains(rule)
  expect broken_by("ann", club => add_visit(edit club, "morning", "ann")).contains(rule)
  forger = each("aino", "secretary")
  expect broken_by(forger, club => add_visit(edit club, "morning", "eino")).contains(rule)
}

test "a visit is to a sitting that began in the past week" {
  expect broken_by("aino", club => add_visit(edit club, "evening", "aino", date: days_ago(7))) == ""

  // Too far ahead, next week, yesterday (a Sunday), too long ago, tonight, and no band at all.
  (band_id, days) = each(
    ("morning", -30),
    ("morning", -7),
    ("morning", 1),
    ("morning", 14),
    ("evening", 0),
    ("gone", 0),
  )
  expect broken_by("aino", club => add_visit(edit club, band_id, "aino", date: days_ago(days)))
    .contains("in the past week")
}

test "a visit isn't from before its member joined, and an old one isn't taken back" {
  var before = sample_state()
  before.memberships.put("cy", full_since(6))
  add_visit(edit before, "morning", "aino", date: days_ago(14))

  rule = "in the past week"
  expect broken_in(before, "cy", club => add_visit(edit club, "morning", "cy", date: days_ago(7)))
    .contains(rule)
  expect broken_in(before, "aino", club => club.visits.remove((days_ago(14), "morning", "aino")))
    .contains(rule)
}

fn offer_bo(before: State, take hours: Hours) -> Text {
  broken_in(before, "secretary", club => club.offers.put("new", offer_to("bo", hours)))
}

// Sets the status of Ann's offer, and gives her its hours if she accepts.
fn answer(edit club: State, status: Status) {
  club.offers.put("first", offer_to("ann", :limited(["morning"]), status))
  if status is :accepted {
    club.memberships.put("ann", Membership {
      ..full_since(0),
      hours: :limited(["morning"]),
      offer_id: "first",
    })
  }
}

// Ann's offer of the morning, as it is if it was made that many days ago.
fn offer_from(days: Int, status: Status = :unanswered) -> Offer {
  Offer {
    ..offer_to("ann", :limited(["morning"]), status),
    made: days_ago(days),
    answer_by: days_ago(days - 14),
  }
}
