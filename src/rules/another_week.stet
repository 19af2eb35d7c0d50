// When an offer may be given another week, and what binds one that has lapsed as it's opened again.
part of state

fn check_another_week(
  before: State,
  after: State,
  edit tx: saved_state.Tx,
  is_secretary: Bool,
  today: Date,
) {
  kept_weeks = tx.keeps_rule(
    "only the secretary gives another week, once, through an offer's 21st day",
    all_given_another_week(before, after, (_, earlier, offer) => {
      is_secretary and offer.is_given_week_from(earlier, today)
    }),
  )
  proved require kept_weeks

  // This rests on `State.invariants`, which `keeps_rule` can't assume, so its two halves are
  // written out. `skips_proof` is set by the tests that break rules on purpose, which would
  // otherwise have to prove this one. No mutation can set it, since package.stet forbids that.
  is_in_time = answers_are_in_time(before, after, today)
  tx.guard_rule("no offer is answered after its 21st day", is_in_time)
  if not tx.skips_proof {
    proved require if before.has_no_late_offer() { is_in_time }
  }

  kept_line = tx.keeps_rule(
    "giving another week moves nobody on the list",
    another_week_keeps_positions(before, after),
  )
  proved require kept_line

  kept_room = tx.keeps_rule(
    "opening a lapsed offer again pushes no band over its limit",
    all_reopened_offers(
      before,
      after,
      today,
      (_, _, it) => after.is_within_limits(it.hours, today),
    ),
  )
  proved require kept_room

  kept_waiters = tx.keeps_rule(
    "a lapsed offer is only opened again for whoever is next on the list",
    all_reopened_offers(before, after, today, (_, _, offer) => after.is_next_again(offer, today)),
  )
  proved require kept_waiters

  kept_slots = tx.keeps_rule(
    "a lapsed offer is only opened again for the bands and times that were offered",
    all_reopened_offers(before, after, today, (_, earlier, _) => after.has_offered_bands(earlier)),
  )
  proved require kept_slots

  kept_standing = tx.keeps_rule(
    "a lapsed offer isn't opened again once another offer or membership has taken its place",
    all_reopened_offers(before, after, today, (id, _, offer) => {
      after.is_still_for_person(id, offer, today)
    }),
  )
  proved require kept_standing
}

// Applies `rule` to each offer whose last day changes, with its id, as it was and as it now is.
fn all_given_another_week(
  before: State,
  after: State,
  rule: fn(Str, Offer, Offer) -> Bool,
) -> Bool {
  after.offers.all_changes(before.offers, (id, old_offer, new_offer) => {
    (some(earlier), some(offer)) = (old_offer, new_offer) else return true
    offer.answer_by == earlier.answer_by or rule(id, earlier, offer)
  })
}

// Whether it's the same offer, now open through its 21st day. That can only happen once.
fn Offer.is_given_week_from(self, earlier: Offer, today: Date) -> Bool {
  earlier.status is :unanswered | :lapsed
    and self == Offer { ..earlier, answer_by: @answer_by, status: :unanswered, lapsed_slots: [] }
    and time.days_between(@made, @answer_by) == 21
    and earlier.answer_by < @answer_by
    and today <= @answer_by
}

fn answers_are_in_time(before: State, after: State, today: Date) -> Bool {
  after.offers.all_changes(before.offers, (_, old_offer, new_offer) => {
    (some(earlier), some(offer)) = (old_offer, new_offer) else return true
    offer.status is not :accepted | :declined or time.days_between(earlier.made, today) <= 21
  })
}

fn another_week_keeps_positions(before: State, after: State) -> Bool {
  after.places.all_changes(before.places, (_, _, _) => false)
    or all_given_another_week(before, after, (_, _, _) => false)
}

// The same as `all_given_another_week`, for just those that had lapsed, whether or not that was
// saved.
fn all_reopened_offers(
  before: State,
  after: State,
  today: Date,
  rule: fn(Str, Offer, Offer) -> Bool,
) -> Bool {
  all_given_another_week(before, after, (id, earlier, offer) => {
    earlier.can_be_answered_on(today) or rule(id, earlier, offer)
  })
}

fn State.is_within_limits(self, hours: Hours, today: Date) -> Bool {
  claim result == every (id, band) in @bands.entries() {
    if hours.includes(id) { @keeps_limit(id, band, today) }
  }

  @bands.all()
    .to_list()
    .all(((id, band)) => { not hours.includes(id) or @is_within_limit(id, band, today) })
}

// This is the order that binds a new offer, with one exception: whoever had their turn on the day
// that it was made doesn't stop limited hours or a change of hours.
fn State.is_next_again(self, offer: Offer, today: Date) -> Bool {
  claim result == @is_still_in_turn(offer, today)

  own_place = @places.get(offer.person_id) else return false
  @places.all().to_list().all(((id, place)) => {
    if not place.is_ahead_of(own_place) { return true }
    ahead = @applicant(id, place, today)
    :limited(band_ids) = offer.hours else return not ahead.can_take_full
    @offers_to(id).any(other => other.was_turn_on(offer.made))
      or not band_ids.any(band_id => ahead.band_ids.has(band_id))
  })
}

fn Offer.was_turn_on(self, day: Date) -> Bool {
  @made == day and @status is :unanswered | :accepted | :declined | :lapsed
}

// A band keeps its times until its offers are saved as lapsed, so only those need comparing.
fn State.has_offered_bands(self, earlier: Offer) -> Bool {
  :limited(band_ids) = earlier.hours else return @bands.size() > 0
  band_ids.all(id => @bands.has(id))
    and (earlier.is_saved_as_open()
      or earlier.lapsed_slots == band_ids.map(id => @bands.get(id)?.slot))
}

// Limited hours are for someone who isn't a member, and a change of hours is for the membership
// that it was offered to. Neither is for someone who has another open offer.
fn State.is_still_for_person(self, id: Str, offer: Offer, today: Date) -> Bool {
  if offer.hours is :full { return @is_only_one_open(id, offer) }
  is_alone = @offers
    .all_with_key(it => it.person, offer.person_id)
    .to_list()
    .all(((other_id, other)) => other_id == id or not other.is_saved_as_open())
  is_alone and match @memberships.get(offer.person_id) {
    none => offer.gives_up is none
    some(membership) => offer.gives_up is not none
      and membership.hours is :limited(_)
      and membership.hours_since <= offer.made
      and not @is_too_soon_for(offer, today)
  }
}

// ## What the claims mean

spec fn State.has_no_late_offer(self) -> Bool {
  every id: Text {
    if @offers.row(id) is some(offer) { time.days_between(offer.made, offer.answer_by) <= 21 }
  }
}

pub proof fn new_state_has_no_late_offer() { claim State {}.has_no_late_offer() }

// Its bands are as they were when it lapsed, and so is its person's membership or lack of one.
spec fn State.can_still_give(self, offer: Offer, today: Date) -> Bool {
  :limited(band_ids) = offer.hours else return @bands.size() > 0
  (every id in band_ids { @bands.row(id) is not none })
    and offer.lapsed_slots.size > 0
    and offer.lapsed_slots == @slots_of(offer.hours)
    and match @memberships.row(offer.person_id) {
      none => offer.gives_up is none
      some(membership) => offer.gives_up is not none
        and membership.hours is :limited(_)
        and membership.hours_since <= offer.made
        and not @has_changed_hours_lately(offer.person_id, today)
    }
}

// Its person has no open offer, unless this is a full membership and that one isn't.
spec fn State.has_no_rival(self, offer: Offer, today: Date) -> Bool {
  every id: Text {
    if @offers.row(id) is some(other) and other.person_id == offer.person_id {
      not other.can_be_answered_on(today) or (offer.hours is :full and other.hours is not :full)
    }
  }
}

// Its person is on the list, and nobody who has waited longer is owed its hours.
spec fn State.is_still_in_turn(self, offer: Offer, today: Date) -> Bool {
  @places.row(offer.person_id) is some(own_place) and every (id, place) in @places.entries() {
    if place.is_ahead_of(own_place) { not @is_owed_first(id, place.wish, offer, today) }
  }
}

spec fn State.is_owed_first(self, person_id: Str, wish: Wish, offer: Offer, today: Date) -> Bool {
  @could_take_any_of(person_id, wish, offer.hours, today)
    and (offer.hours is :full or not @had_turn_on(person_id, offer.made))
}

spec fn State.had_turn_on(self, person_id: Str, day: Date) -> Bool {
  any id: Text {
    @offers.row(id) is some(other) and other.person_id == person_id and other.was_turn_on(day)
  }
}

spec fn State.has_room_for_one(self, hours: Hours, today: Date) -> Bool {
  every (id, band) in @bands.entries() {
    if hours.includes(id) { @fits_one_more(id, band, today) }
  }
}

spec fn State.fits_one_more(self, band_id: Str, band: Band, today: Date) -> Bool {
  sittings = @recent_sittings(band_id, band, today)
  held = @new_members_in(band_id, band, today) + @places_offered(band_id, today) + 1
  sittings > 0 and @recent_visitors(band_id, band, today) + held * sittings <= band.limit * sittings
}
