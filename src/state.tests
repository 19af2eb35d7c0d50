// What the tests in rules/ share. Those break each rule in `State.rules` on purpose. The mutations
// never do, so nothing else would notice if a rule were weakened or removed.

const today = Date { year: 2027, month: 3, day: 1 }  // a Monday

fn band_at(from_hour: Int, until_hour: Int, limit: Limit = 3) -> Band {
  slot = Slot { day: :monday, from: from_hour * 60, until: until_hour * 60 }
  Band { slot, limit, added: today }
}

fn days_ago(days: Int) -> Date { today.plus_days(-days) else never }
fn place_since(days: Int, ticket: Str = "3") -> Place { Place { since: days_ago(days), ticket } }

fn full_since(days: Int) -> Membership {
  Membership { hours: :full, joined: days_ago(days), hours_since: days_ago(days) }
}

fn offer_to(person_id: Str, take hours: Hours, status: Status = :unanswered) -> Offer {
  Offer { person_id, hours, made: today, answer_by: days_ago(-14), status }
}

// Aino is a full member, Eino has the morning, and Ann and then Bo are on the waiting list. Ann has
// been offered the morning, which has room for two more. The evening has room for one.
fn sample_state() -> State {
  var sample = State {}
  sample.bands.put("morning", band_at(6, 9))
  sample.bands.put("evening", band_at(17, 20))
  sample.places.put("ann", place_since(300, ticket: "1"))
  sample.places.put("bo", place_since(200, ticket: "2"))
  sample.memberships.put("aino", full_since(900))
  sample.memberships.put("eino", Membership { ..full_since(90), hours: :limited(["morning"]) })
  sample.head_counts.put(("morning", days_ago(7)), 0)
  sample.head_counts.put(("evening", days_ago(7)), 2)
  sample.offers.put("first", offer_to("ann", :limited(["morning"])))
  sample
}

// Returns the name of the rule that stops `user_id` from making this edit, or "" if none does. It's
// 11:00 in Helsinki.
fn broken_by(user_id: Str, make_edit: fn(edit State)) -> Text {
  broken_in(sample_state(), user_id, make_edit)
}

fn broken_in(before: State, user_id: Str, make_edit: fn(edit State)) -> Text {
  role = if user_id == "secretary" { Role.secretary } else { Role.swimmer }
  var after = copy before, tx = saved_state.fake_tx(user_id, today.start_of_day() + 9h, role.rank())
  make_edit(edit after)
  saved_state.run_rules(before, after, edit tx)
  tx.broken_rule.map(broken => "{broken.text()}") else ""
}

fn add_visit(edit club: State, band_id: Str, member_id: Str, date: Date = today) {
  club.visits.put((date, band_id, member_id), Visit { logged_at: Moment.epoch() })
}

fn offer_bo(before: State, take hours: Hours) -> Text {
  broken_in(before, "secretary", club => club.offers.put("new", offer_to("bo", hours)))
}

// Sets the status of Ann's offer, and gives her its hours if she accepts.
fn answer(edit club: State, status: Status) {
  club.offers.put("first", offer_to("ann", :limited(["morning"]), status))
  if status is :accepted {
    club.memberships.put("ann", Membership {
      ..full_since(0),
      hours: :limited(["morning"]),
      offer_id: "first",
    })
  }
}

// Ann's offer of the morning, as it is if it was made that many days ago.
fn offer_from(days: Int, status: Status = :unanswered) -> Offer {
  Offer {
    ..offer_to("ann", :limited(["morning"]), status),
    made: days_ago(days),
    answer_by: days_ago(days - 14),
  }
}
