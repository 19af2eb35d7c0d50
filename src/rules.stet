// The rules that run after every change, whichever mutation, job or sign-up made it. If one is
// broken, nothing is saved. The mutations check first, so that they can say what's wrong.
// A `keeps_rule` is proved for every mutation too. band_rules.stet, change_rules.stet,
// extra_week_rules.stet, limit_rule.stet and offer_rules.stet have the details of some.
part of state

pub State is saved_state.Stored {
  keeps_members = true
  keeps_jobs = true
  staff_role = Role.secretary.rank()

  fn rules(before: State, after: State, edit tx: saved_state.Tx) {
    // A new table won't compile until it's listed here, and so has been thought about.
    State { names, bands, head_counts, places, memberships, offers: _, requests: _, visits: _ } =
      after
    is_secretary = tx.role >= Role.secretary.rank()
    today = clock.today(tx.now)

    check_limit(before, after, edit tx, today)
    check_new_offers(before, after, edit tx, is_secretary, today)
    check_answers(before, after, edit tx, is_secretary, today)
    check_another_week(before, after, edit tx, is_secretary, today)
    check_changes_of_hours(before, after, edit tx, today)

    only_own_name = names.all_changes(before.names, (id, _, _) => id == tx.user_id)
    tx.guard_rule("only the secretary sets someone else's name", is_secretary or only_own_name)

    kept_names = tx.keeps_rule(
      "no entry or invitation renames someone who is on the list, is a member or has a password",
      settled_names_stay(before, after, tx),
    )
    proved require kept_names

    same_bands = bands.all_changes(before.bands, (_, _, _) => false)
      and head_counts.all_changes(before.head_counts, (_, _, _) => false)
    kept_bands =
      tx.keeps_rule("only the secretary sets the bands and head counts", is_secretary or same_bands)
    proved require kept_bands

    kept_apart = tx.keeps_rule("bands never overlap", bands_stay_apart(before, after))
    proved require kept_apart

    kept_days = tx.keeps_rule("a band keeps its day", bands_keep_days(before, after))
    proved require kept_days

    kept_needed = tx.keeps_rule(
      "a band isn't removed while an offer or a member needs it",
      needed_bands_stay(before, after),
    )
    proved require kept_needed

    kept_times = tx.keeps_rule(
      "limited hours are accepted only at the times that were offered",
      offered_times_stay(before, after),
    )
    proved require kept_times

    kept_afresh = tx.keeps_rule(
      "a band that gains hours starts afresh",
      new_hours_start_afresh(before, after, today),
    )
    proved require kept_afresh

    kept_counts = tx.keeps_rule(
      "a head count is for one of its band's last four sittings",
      only_recent_counts(before, after, today),
    )
    proved require kept_counts

    kept_places = tx.keeps_rule(
      "people join the list at its end, and change only their own place",
      is_secretary or only_own_place(before, after, tx.user_id, today),
    )
    proved require kept_places

    // A proof doesn't know that each `tx.new_id()` sorts after the last, so this is only guarded.
    tx.guard_rule("a new place has the highest ticket, and keeps it", tickets_go_up(before, after))

    kept_dates =
      tx.keeps_rule("nobody is backdated to before 1900", dates_are_plausible(before, after, today))
    proved require kept_dates

    kept_memberships = tx.keeps_rule(
      "someone on the list or in the register gains hours only by accepting an offer",
      memberships_are_earned(before, after, tx.user_id, is_secretary),
    )
    proved require kept_memberships

    kept_accounts = tx.keeps_rule(
      "nobody is deleted while they're on the list or in the register",
      names.all_changes(before.names, (id, _, name) => {
        name is not none or not (places.has(id) or memberships.has(id))
      }),
    )
    proved require kept_accounts

    kept_leaving = tx.keeps_rule(
      "someone who leaves the list has no open offer",
      leavers_hold_nothing(before, after),
    )
    proved require kept_leaving

    kept_off_list =
      tx.keeps_rule("a full member isn't on the list", full_members_are_off_list(before, after))
    proved require kept_off_list

    kept_visits = tx.keeps_rule(
      "only a member logs their own visits, in their own hours",
      only_own_visits(before, after, tx.user_id),
    )
    proved require kept_visits

    kept_sittings = tx.keeps_rule(
      "a visit is to a sitting that began in the past week",
      only_recent_sittings(before, after, tx.now),
    )
    proved require kept_sittings
  }

  // This is also tested of the rows that an earlier release saved, as the server starts.
  fn invariants(before: State, after: State, edit checks: saved_state.Checks) {
    end_in_time = after.offers.all_new_values(
      before.offers,
      offer => time.days_between(offer.made, offer.answer_by),
      days => days <= 21,
    )

    kept_ends = checks.keeps_rule("no offer's last day is after its 21st", end_in_time)
    proved require kept_ends
    proved require if before.has_no_late_offer() and checks.have_passed() {
      after.has_no_late_offer()
    }
  }
}

// The order of the list. `State.line` sorts by a key of its own, and is proved to agree with this.
pub fn Place.is_ahead_of(self, other: Place) -> Bool {
  @since < other.since or (@since == other.since and @ticket < other.ticket)
}

// People may rename themselves, but a secretary can't do so by entering their own address.
fn settled_names_stay(before: State, after: State, tx: saved_state.Tx) -> Bool {
  after.names.all_changes(before.names, (id, old_name, name) => {
    if old_name is none or name is none or old_name == name { return true }
    standing = (before.places.has(id), before.memberships.has(id))
    (id == tx.user_id and standing == (after.places.has(id), after.memberships.has(id)))
      or (standing == (false, false) and tx.members.get(id)?.invited == true)
  })
}

fn only_own_place(before: State, after: State, user_id: Str, today: Date) -> Bool {
  after.places.all_changes(before.places, (id, old_place, new_place) => {
    if id != user_id { return false }
    place = new_place else return true
    earlier = old_place else return before.is_joining_date(place.since, today)
    place.since == earlier.since and place.ticket == earlier.ticket
  })
}

// That's today, unless the clock has been set back and the list ends with a later date.
fn State.is_joining_date(self, since: Date, today: Date) -> Bool {
  places = @places.all().values()
  since >= today
    and places.all(place => place.since <= since)
    and (since == today or places.any(place => place.since == since))
}

// This binds the secretary too, so of two people with one date, the first entered stays ahead.
fn tickets_go_up(before: State, after: State) -> Bool {
  after.places.all_changes(before.places, (_, old_place, new_place) => {
    place = new_place else return true
    if old_place is some(earlier) { return place.ticket == earlier.ticket }
    before.places.all().values().all(other => other.ticket < place.ticket)
  })
}

// This isn't a `where` on the dates' type, since one that an earlier release saved has to stay.
fn dates_are_plausible(before: State, after: State, today: Date) -> Bool {
  earliest = min(today, Date { year: 1900, month: 1, day: 1 })
  after.places.all_new_values(before.places, place => place.since, date => date >= earliest)
    and after.memberships.all_new_values(
      before.memberships,
      it => it.joined,
      date => date >= earliest,
    )
}

fn memberships_are_earned(before: State, after: State, user_id: Str, is_secretary: Bool) -> Bool {
  after.memberships.all_changes(before.memberships, (id, old_membership, new_membership) => {
    membership = new_membership else return is_secretary or id == user_id
    if id == user_id
        and old_membership is some(earlier)
        and is_giving_back(before, after, earlier, membership) {
      return true
    }

    offer_id = membership.offer_id
      else return is_secretary and old_membership is none and not before.places.has(id)

    before.offers.get(offer_id) is some(offer)
      and offer.person_id == id
      and offer.status is :unanswered
      and after.offers.get(offer_id)?.status == some(:accepted)
  })
}

fn full_members_are_off_list(before: State, after: State) -> Bool {
  no_member_joins = after.places.all_changes(before.places, (id, old_place, _) => {
    old_place is not none or after.memberships.get(id)?.hours is not some(:full)
  })

  no_member_joins and after.memberships.all_changes(before.memberships, (id, _, membership) => {
    membership?.hours is not some(:full) or not after.places.has(id)
  })
}

// The claims don't call `is_open`, which the mutations do, so that a slip there would show.
fn Offer.awaits_answer(self, today: Date) -> Bool { @status is :unanswered and today <= @answer_by }

// Whether it could ever be accepted. Its last day doesn't settle that, since the clock may be set
// back.
fn Offer.is_binding(self) -> Bool { @status is :unanswered }

fn leavers_hold_nothing(before: State, after: State) -> Bool {
  after.places.all_changes(before.places, (id, _, place) => {
    place is not none
      or not after.offers.all().values().any(it => it.person_id == id and it.is_binding())
  })
}

fn only_own_visits(before: State, after: State, user_id: Str) -> Bool {
  after.visits.all_changes(before.visits, (key, _, _) => {
    (_, band_id, member_id) = key
    member_id == user_id
      and before.memberships.get(user_id) is some(membership)
      and membership.hours.includes(band_id)
  })
}

// This covers taking a visit back too.
fn only_recent_sittings(before: State, after: State, now: Moment) -> Bool {
  after.visits.all_changes(before.visits, (key, _, _) => {
    (date, band_id, member_id) = key
    before.is_recent_sitting(member_id, band_id, date, now)
  })
}

// Whether the band had a sitting on that date, which has begun, and is from the member's time.
pub fn State.is_recent_sitting(
  self,
  member_id: Str,
  band_id: Str,
  date: Date,
  now: Moment,
) -> Bool {
  band = @bands.get(band_id) else return false
  membership = @memberships.get(member_id) else return false
  local = clock.local(now)
  days_ago = time.days_between(date, local.date)
  band.is_held_on(date)
    and membership.joined <= date
    and 0 <= days_ago <= 7
    and (days_ago > 0 or band.slot.from <= local.time.hour * 60 + local.time.minute)
}
