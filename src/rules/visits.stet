// Who may log a visit or take it back, and to which sitting.
part of state

fn check_visits(before: State, after: State, edit tx: saved_state.Tx) {
  kept_visits = tx.keeps_rule(
    "only a member logs their own visits, in their own hours",
    only_own_visits(before, after, tx.user_id),
  )
  proved require kept_visits

  kept_sittings = tx.keeps_rule(
    "a visit is to a sitting that began in the past week",
    only_recent_sittings(before, after, tx.now),
  )
  proved require kept_sittings
}

fn only_own_visits(before: State, after: State, user_id: Str) -> Bool {
  after.visits.all_changes(before.visits, (key, _, _) => {
    (_, band_id, member_id) = key
    member_id == user_id
      and before.memberships.get(user_id) is some(membership)
      and membership.hours.includes(band_id)
  })
}

// This covers taking a visit back too.
fn only_recent_sittings(before: State, after: State, now: Moment) -> Bool {
  after.visits.all_changes(before.visits, (key, _, _) => {
    (date, band_id, member_id) = key
    before.is_recent_sitting(member_id, band_id, date, now)
  })
}

// Whether the band had a sitting on that date, which has begun, and is from the member's time.
pub fn State.is_recent_sitting(
  self,
  member_id: Str,
  band_id: Str,
  date: Date,
  now: Moment,
) -> Bool {
  band = @bands.get(band_id) else return false
  membership = @memberships.get(member_id) else return false
  local = clock.local(now)
  days_ago = time.days_between(date, local.date)
  band.is_held_on(date)
    and membership.joined <= date
    and 0 <= days_ago <= 7
    and (days_ago > 0 or band.slot.from <= local.time.hour * 60 + local.time.minute)
}
