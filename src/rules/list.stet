// The order of the waiting list, and who may join it, leave it or change a place on it.
part of state

fn check_list(
  before: State,
  after: State,
  edit tx: saved_state.Tx,
  is_secretary: Bool,
  today: Date,
) {
  kept_places = tx.keeps_rule(
    "people join the list at its end, and change only their own place",
    is_secretary or only_own_place(before, after, tx.user_id, today),
  )
  proved require kept_places

  // A proof doesn't know that each `tx.new_id()` sorts after the last, so this is only guarded.
  tx.guard_rule("a new place has the highest ticket, and keeps it", tickets_go_up(before, after))

  kept_dates =
    tx.keeps_rule("nobody is backdated to before 1900", dates_are_plausible(before, after, today))
  proved require kept_dates

  kept_leaving = tx.keeps_rule(
    "someone who leaves the list has no open offer",
    leavers_hold_nothing(before, after),
  )
  proved require kept_leaving

  kept_off_list =
    tx.keeps_rule("a full member isn't on the list", full_members_are_off_list(before, after))
  proved require kept_off_list
}

// The order of the list. `State.line` sorts by a key of its own, and is proved to agree with this.
pub fn Place.is_ahead_of(self, other: Place) -> Bool {
  @since < other.since or (@since == other.since and @ticket < other.ticket)
}

fn only_own_place(before: State, after: State, user_id: Str, today: Date) -> Bool {
  after.places.all_changes(before.places, (id, old_place, new_place) => {
    if id != user_id { return false }
    place = new_place else return true
    earlier = old_place else return before.is_joining_date(place.since, today)
    place.since == earlier.since and place.ticket == earlier.ticket
  })
}

// That's today, unless the clock has been set back and the list ends with a later date.
fn State.is_joining_date(self, since: Date, today: Date) -> Bool {
  places = @places.all().values()
  since >= today
    and places.all(place => place.since <= since)
    and (since == today or places.any(place => place.since == since))
}

// This binds the secretary too, so of two people with one date, the first entered stays ahead.
fn tickets_go_up(before: State, after: State) -> Bool {
  after.places.all_changes(before.places, (_, old_place, new_place) => {
    place = new_place else return true
    if old_place is some(earlier) { return place.ticket == earlier.ticket }
    before.places.all().values().all(other => other.ticket < place.ticket)
  })
}

// This isn't a `where` on the dates' type, since one that an earlier release saved has to stay.
fn dates_are_plausible(before: State, after: State, today: Date) -> Bool {
  earliest = min(today, Date { year: 1900, month: 1, day: 1 })
  after.places.all_new_values(before.places, place => place.since, date => date >= earliest)
    and after.memberships.all_new_values(
      before.memberships,
      it => it.joined,
      date => date >= earliest,
    )
}

fn leavers_hold_nothing(before: State, after: State) -> Bool {
  after.places.all_changes(before.places, (id, _, place) => {
    place is not none
      or not after.offers.all().values().any(it => it.person_id == id and it.is_saved_as_open())
  })
}

fn full_members_are_off_list(before: State, after: State) -> Bool {
  no_member_joins = after.places.all_changes(before.places, (id, old_place, _) => {
    old_place is not none or after.memberships.get(id)?.hours is not some(:full)
  })

  no_member_joins and after.memberships.all_changes(before.memberships, (id, _, membership) => {
    membership?.hours is not some(:full) or not after.places.has(id)
  })
}
