// The rules that run after every change, whichever mutation, job or sign-up made it. If one is
// broken, nothing is saved. The mutations check first, so that they can say what's wrong.
// A `keeps_rule` is proved for every mutation too. band_rules.stet, change_rules.stet,
// extra_week_rules.stet, limit_rule.stet and offer_rules.stet have the details of some.
part of state

pub State is saved_state.Stored {
  keeps_members = true
  keeps_jobs = true
  staff_role = Role.secretary.rank()

  fn rules(before: State, after: State, edit tx: saved_state.Tx) {
    // A new table won't compile until it's listed here, and so has been thought about.
    State {
      names: _,
      bands,
      head_counts,
      places: _,
      memberships: _,
      offers: _,
      requests: _,
      visits: _,
    } = after

    is_secretary = tx.role >= Role.secretary.rank()
    today = clock.today(tx.now)

    check_limit(before, after, edit tx, today)
    check_new_offers(before, after, edit tx, is_secretary, today)
    check_answers(before, after, edit tx, is_secretary, today)
    check_another_week(before, after, edit tx, is_secretary, today)
    check_changes_of_hours(before, after, edit tx, today)
    check_memberships(before, after, edit tx, is_secretary)
    check_list(before, after, edit tx, is_secretary, today)
    check_names(before, after, edit tx, is_secretary)

    same_bands = bands.all_changes(before.bands, (_, _, _) => false)
      and head_counts.all_changes(before.head_counts, (_, _, _) => false)
    kept_bands =
      tx.keeps_rule("only the secretary sets the bands and head counts", is_secretary or same_bands)
    proved require kept_bands

    kept_apart = tx.keeps_rule("bands never overlap", bands_stay_apart(before, after))
    proved require kept_apart

    kept_days = tx.keeps_rule("a band keeps its day", bands_keep_days(before, after))
    proved require kept_days

    kept_needed = tx.keeps_rule(
      "a band isn't removed while an offer or a member needs it",
      needed_bands_stay(before, after),
    )
    proved require kept_needed

    kept_times = tx.keeps_rule(
      "limited hours are accepted only at the times that were offered",
      offered_times_stay(before, after),
    )
    proved require kept_times

    kept_afresh = tx.keeps_rule(
      "a band that gains hours starts afresh",
      new_hours_start_afresh(before, after, today),
    )
    proved require kept_afresh

    kept_counts = tx.keeps_rule(
      "a head count is for one of its band's last four sittings",
      only_recent_counts(before, after, today),
    )
    proved require kept_counts

    kept_visits = tx.keeps_rule(
      "only a member logs their own visits, in their own hours",
      only_own_visits(before, after, tx.user_id),
    )
    proved require kept_visits

    kept_sittings = tx.keeps_rule(
      "a visit is to a sitting that began in the past week",
      only_recent_sittings(before, after, tx.now),
    )
    proved require kept_sittings
  }

  // This is also tested of the rows that an earlier release saved, as the server starts.
  fn invariants(before: State, after: State, edit checks: saved_state.Checks) {
    end_in_time = after.offers.all_new_values(
      before.offers,
      offer => time.days_between(offer.made, offer.answer_by),
      days => days <= 21,
    )

    kept_ends = checks.keeps_rule("no offer's last day is after its 21st", end_in_time)
    proved require kept_ends
    proved require if before.has_no_late_offer() and checks.have_passed() {
      after.has_no_late_offer()
    }
  }
}

// The claims don't call `is_open`, which the mutations do, so that a slip there would show.
fn Offer.awaits_answer(self, today: Date) -> Bool { @status is :unanswered and today <= @answer_by }

// Whether it could ever be accepted. Its last day doesn't settle that, since the clock may be set
// back.
fn Offer.is_binding(self) -> Bool { @status is :unanswered }

fn only_own_visits(before: State, after: State, user_id: Str) -> Bool {
  after.visits.all_changes(before.visits, (key, _, _) => {
    (_, band_id, member_id) = key
    member_id == user_id
      and before.memberships.get(user_id) is some(membership)
      and membership.hours.includes(band_id)
  })
}

// This covers taking a visit back too.
fn only_recent_sittings(before: State, after: State, now: Moment) -> Bool {
  after.visits.all_changes(before.visits, (key, _, _) => {
    (date, band_id, member_id) = key
    before.is_recent_sitting(member_id, band_id, date, now)
  })
}

// Whether the band had a sitting on that date, which has begun, and is from the member's time.
pub fn State.is_recent_sitting(
  self,
  member_id: Str,
  band_id: Str,
  date: Date,
  now: Moment,
) -> Bool {
  band = @bands.get(band_id) else return false
  membership = @memberships.get(member_id) else return false
  local = clock.local(now)
  days_ago = time.days_between(date, local.date)
  band.is_held_on(date)
    and membership.joined <= date
    and 0 <= days_ago <= 7
    and (days_ago > 0 or band.slot.from <= local.time.hour * 60 + local.time.minute)
}
