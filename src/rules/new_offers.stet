// Who may be offered what, and in which order. These don't use `Desk.refusal`, so that a slip there
// can't get past them too.
part of state

fn check_new_offers(
  before: State,
  after: State,
  edit tx: saved_state.Tx,
  is_secretary: Bool,
  today: Date,
) {
  are_made_properly = after.offers.all_changes(before.offers, (_, old_offer, new_offer) => {
    old_offer is not none or (is_secretary and new_offer?.status == some(:unanswered))
  })

  kept_making = tx.keeps_rule("only the secretary makes an offer", are_made_properly)
  proved require kept_making

  kept_order = tx.keeps_rule(
    "offers go to those who have waited longest",
    all_new_offers(
      before,
      after,
      (_, offer) => after.is_next_for(offer.person_id, offer.hours, today),
    ),
  )
  proved require kept_order

  kept_terms = tx.keeps_rule(
    "an offer is open for 14 days from today",
    all_new_offers(before, after, (_, offer) => offer.is_made_on(today)),
  )
  proved require kept_terms

  kept_hours = tx.keeps_rule(
    "an offer is of bands that exist, and limited hours suit a non-member or were asked for",
    all_new_offers(before, after, (_, offer) => after.suits_person(offer)),
  )
  proved require kept_hours

  kept_single = tx.keeps_rule(
    "someone has only one open offer of each kind",
    all_new_offers(before, after, (id, offer) => after.is_only_one_open(id, offer)),
  )
  proved require kept_single

  kept_turns = tx.keeps_rule(
    "hours that were turned down aren't offered again for 8 weeks",
    all_new_offers(before, after, (_, offer) => not before.had_turn_at(offer, today)),
  )
  proved require kept_turns
}

// The rules ask this first, which settles their proofs for the mutations that only answer offers.
fn adds_no_offer(before: State, after: State) -> Bool {
  after.offers.all_changes(before.offers, (_, old_offer, _) => old_offer is not none)
}

fn all_new_offers(before: State, after: State, rule: fn(Str, Offer) -> Bool) -> Bool {
  adds_no_offer(before, after)
    or after.offers.all_changes(before.offers, (id, old_offer, new_offer) => {
      (none, some(offer)) = (old_offer, new_offer) else return true
      rule(id, offer)
    })
}

// This is asked once all of a round's offers are in place, so those who got one aren't passed over.
fn State.is_next_for(self, person_id: Str, hours: Hours, today: Date) -> Bool {
  claim result == @passes_nobody_over(person_id, hours, today)

  own_place = @places.get(person_id) else return false
  @places.all().to_list().all(((id, place)) => {
    if not place.is_ahead_of(own_place) { return true }
    ahead = @applicant(id, place, today)
    match hours {
      :full => not ahead.can_take_full
      :limited(band_ids) => not band_ids.any(band_id => ahead.band_ids.has(band_id))
    }
  })
}

fn Offer.is_made_on(self, today: Date) -> Bool {
  @made == today and time.days_between(today, @answer_by) == 14
}

fn State.suits_person(self, offer: Offer) -> Bool {
  place = @places.get(offer.person_id) else return false
  :limited(band_ids) = offer.hours else return @bands.size() > 0
  not band_ids.is_empty() and band_ids.all(id => {
    @bands.has(id) and match @memberships.get(offer.person_id)?.hours {
      none => place.wish.suits(id)
      some(:limited(own)) =>
        not own.has(id) and @requests.get(offer.person_id)?.wanted.has(id) == true
      some(:full) => false
    }
  })
}

fn State.is_only_one_open(self, id: Str, offer: Offer) -> Bool {
  claim result == @has_no_twin(id, offer)

  @offers.all_with_key(it => it.person, offer.person_id).to_list().all(((other_id, other)) => {
    other_id == id
      or not other.is_saved_as_open()
      or (other.hours is :full) != (offer.hours is :full)
  })
}

// A full membership and limited hours are counted apart.
fn State.had_turn_at(self, offer: Offer, today: Date) -> Bool {
  @offers_to(offer.person_id).any(earlier => match offer.hours {
    :full => earlier.hours is :full and earlier.was_turned_down_lately(today)
    :limited(ids) => ids.any(id => earlier.had_band_turned_down_lately(id, today))
  })
}

// Whether it was made less than 8 weeks ago, and was declined or never answered.
fn Offer.was_turned_down_lately(self, today: Date) -> Bool {
  @status is :declined | :unanswered | :lapsed and time.days_between(@made, today) < 56
}

// That includes a band which was left out when the rest were accepted.
fn Offer.had_band_turned_down_lately(self, band_id: Str, today: Date) -> Bool {
  @hours is :limited(ids)
    and ids.has(band_id)
    and (@was_turned_down_lately(today)
      or (@status is :accepted
        and @declined_ids.has(band_id)
        and time.days_between(@made, today) < 56))
}

// ## What the claims mean

// They're on the list, and nobody who has waited longer could be offered any of these hours.
spec fn State.passes_nobody_over(self, person_id: Str, hours: Hours, today: Date) -> Bool {
  @places.row(person_id) is some(own_place) and every (id, place) in @places.entries() {
    if place.is_ahead_of(own_place) { not @could_take_any_of(id, place.wish, hours, today) }
  }
}

spec fn State.could_take_any_of(
  self,
  person_id: Str,
  wish: Wish,
  hours: Hours,
  today: Date,
) -> Bool {
  match hours {
    :full => @could_take_full(person_id, today)
    :limited(band_ids) => any band_id in band_ids {
      @could_take_band(person_id, wish, band_id, today)
    }
  }
}

// Its person has no other open offer of its kind.
spec fn State.has_no_twin(self, id: Str, offer: Offer) -> Bool {
  every other_id: Text {
    if other_id != id
        and @offers.row(other_id) is some(other)
        and other.person_id == offer.person_id {
      not other.is_saved_as_open() or (other.hours is :full) != (offer.hours is :full)
    }
  }
}

// Only an offer of a full membership can stand in the way of another. So no answer to limited
// hours costs anyone their turn.
spec fn State.could_take_full(self, person_id: Str, today: Date) -> Bool {
  every id: Text {
    if @offers.row(id) is some(offer) and offer.person_id == person_id and offer.hours is :full {
      not offer.can_be_answered_on(today) and not offer.was_turned_down_lately(today)
    }
  }
}

spec fn State.could_take_band(self, person_id: Str, wish: Wish, band_id: Str, today: Date) -> Bool {
  is_member = @memberships.row(person_id) is not none
  @bands.row(band_id) is not none
    and (if is_member { @asks_for(person_id, band_id) } else { wish.suits(band_id) })
    and every id: Text {
      if @offers.row(id) is some(offer) and offer.person_id == person_id {
        not offer.can_be_answered_on(today)
          and not offer.had_band_turned_down_lately(band_id, today)
          and not (is_member and offer.changed_hours_lately(today))
      }
    }
}

spec fn State.describes(self, person: Applicant, place: Place, today: Date) -> Bool {
  person.can_take_full == @could_take_full(person.id, today) and every band_id: Text {
    person.band_ids.has(band_id) == @could_take_band(person.id, place.wish, band_id, today)
  }
}

// The line has everyone on the list and nobody else, in order, with just what each could take.
spec fn State.has_line(self, today: Date, line: [Applicant]) -> Bool {
  (every person in line {
    @places.row(person.id) is some(place) and @describes(person, place, today)
  })
    and (every (id, _) in @places.entries() {
      any person in line { person.id == id }
    })
    and every later in 0..line.size {
      every earlier in 0..later { not @is_ahead(line[later].id, line[earlier].id) }
    }
}

spec fn State.is_ahead(self, id: Str, other_id: Str) -> Bool {
  @places.row(id) is some(place)
    and @places.row(other_id) is some(other)
    and place.is_ahead_of(other)
}
