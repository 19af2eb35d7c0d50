// The rules that run after every save, whichever mutation, job or sign-up made it. If one is
// broken, nothing is saved, and the log names the first. The mutations check beforehand, so that
// they can say what's wrong. A `keeps_rule` is proved for every mutation too.
//
// The limit comes first. Each other subject has a file in rules/, which begins with its rules, and
// the tests beside it break them.
part of state

pub State is saved_state.Stored {
  keeps_members = true
  keeps_jobs = true
  staff_role = Role.secretary.rank()

  fn rules(before: State, after: State, edit tx: saved_state.Tx) {
    // A new table won't compile until it's listed here, and so has been thought about.
    State {
      names: _,
      bands: _,
      head_counts: _,
      places: _,
      memberships: _,
      offers: _,
      requests: _,
      visits: _,
    } = after

    is_secretary = tx.role >= Role.secretary.rank()
    today = clock.today(tx.now)

    // This is the brief's main rule, and rules/limit.stet has its details. Keep it here: without a
    // `proved require` of its own, this function wouldn't pass on the others' to the mutations.
    kept_limits = tx.keeps_rule(
      "no offer pushes a band over its limit",
      offers_keep_limits(before, after, today),
    )
    proved require kept_limits

    check_new_offers(before, after, edit tx, is_secretary, today)
    check_answers(before, after, edit tx, is_secretary, today)
    check_another_week(before, after, edit tx, is_secretary, today)
    check_changes_of_hours(before, after, edit tx, today)
    check_memberships(before, after, edit tx, is_secretary)
    check_list(before, after, edit tx, is_secretary, today)
    check_names(before, after, edit tx, is_secretary)
    check_bands(before, after, edit tx, is_secretary, today)
    check_visits(before, after, edit tx)
  }

  // This is also tested of the rows that an earlier release saved, as the server starts.
  fn invariants(before: State, after: State, edit checks: saved_state.Checks) {
    end_in_time = after.offers.all_new_values(
      before.offers,
      offer => time.days_between(offer.made, offer.answer_by),
      days => days <= 21,
    )

    kept_ends = checks.keeps_rule("no offer's last day is after its 21st", end_in_time)
    proved require kept_ends
    proved require if before.has_no_late_offer() and checks.have_passed() {
      after.has_no_late_offer()
    }
  }
}

// Whether no answer, withdrawal or lapse has been saved, whatever its last day. Such an offer could
// still be accepted, since the clock may be set back.
fn Offer.is_saved_as_open(self) -> Bool { @status is :unanswered }

// Whether it's saved as open, and its last day isn't over. The claims use this in place of
// `is_open`, which the mutations call, so that a slip there would show.
fn Offer.can_be_answered_on(self, today: Date) -> Bool {
  @status is :unanswered and today <= @answer_by
}
