// Proves that a round which `Desk.refusal` accepts keeps the rules once it's saved. None of this
// runs.
part of state

// Whether this is `before` with an offer for each of the proposals, and with no other edit.
pub spec fn State.has_added(self, before: State, round: [Proposal], today: Date) -> Bool {
  identical(self, State { ..before, offers: @offers })
    and (every id: Text {
      match (before.offers.row(id), @offers.row(id)) {
        (some(earlier), offer) => offer == some(earlier)
        (none, some(offer)) => any proposal in round { offer.is_made_from(proposal, today) }
        (none, none) => true
      }
    })
    and (every proposal in round {
      any id: Text {
        @offers.row(id) is some(offer) and offer.is_made_from(proposal, today)
      }
    })
    and (if round.all_distinct(it => it.person_id) { @has_one_new_offer_each(before) })
    and every band_id: Text {
      @places_promised(band_id)
        == before.places_promised(band_id) + round.count(it => it.hours.includes(band_id))
    }
}

// Each new offer gives up what the desk says that it would.
pub spec fn State.new_offers_give_up_as_planned(self, before: State, desk: Desk) -> Bool {
  every id: Text {
    if @new_offer(before, id) is some(offer) { offer.gives_up_as_planned(desk) }
  }
}

pub spec fn Offer.gives_up_as_planned(self, desk: Desk) -> Bool {
  @gives_up == desk.given_up_for(@person_id, @hours)
}

spec fn State.has_one_new_offer_each(self, before: State) -> Bool {
  every id: Text {
    every other_id: Text {
      if @new_offer(before, id) is some(offer) and @new_offer(before, other_id) is some(other) {
        id == other_id or offer.person_id != other.person_id
      }
    }
  }
}

spec fn State.has_saved_lapses(self, today: Date) -> Bool {
  every id: Text {
    if @offers.row(id) is some(offer) and offer.is_saved_as_open() {
      offer.can_be_answered_on(today)
    }
  }
}

spec fn State.new_offer(self, before: State, id: Str) -> Offer? {
  if before.offers.row(id) is none { @offers.row(id) } else { none }
}

spec fn Offer.is_made_from(self, proposal: Proposal, today: Date) -> Bool {
  @person_id == proposal.person_id
    and @hours == proposal.hours
    and @status is :unanswered
    and @is_made_on(today)
}

// The desk had room for the round's offers, and they're all that has changed the count.
pub proof fn round_keeps_limits(
  before: State,
  after: State,
  desk: Desk,
  round: [Proposal],
  today: Date,
) {
  require before.has_crowds(today, desk.bands) and desk.keeps_limits(round)
  require before.has_saved_lapses(today) and after.has_added(before, round, today)
  claim every (band_id, band) in after.bands.entries() {
    if any proposal in round { proposal.hours.includes(band_id) } {
      after.keeps_limit(band_id, band, today)
    }
  } by {
    listed = desk.bands.first_where(it => it.id == band_id) else never
    prove before.has_crowd(band_id, band, today, listed.crowd)
    prove after.recent_visitors(band_id, band, today) == listed.crowd.visitors
    prove after.recent_sittings(band_id, band, today) == listed.crowd.sittings
    prove after.new_members_in(band_id, band, today) == listed.crowd.new_members
    prove before.places_promised(band_id) == listed.crowd.open_offers
    more = round.count(it => it.hours.includes(band_id))
    prove after.places_promised(band_id) == listed.crowd.open_offers + more
    prove listed.crowd.has_room_for(more)
  }
}

// Anyone who has waited longer came earlier in the desk's line, and so has had their turn.
pub proof fn round_keeps_order(
  before: State,
  after: State,
  desk: Desk,
  round: [Proposal],
  today: Date,
) {
  require before.has_line(today, desk.line)
    and desk.suits_everyone(round)
    and desk.keeps_order(round)
  require after.has_added(before, round, today)
  claim every proposal in round {
    after.passes_nobody_over(proposal.person_id, proposal.hours, today)
  } by {
    later = desk.line.find_where(it => it.id == proposal.person_id) else never
    own_place = before.places.row(proposal.person_id) else never
    prove every (id, place) in before.places.entries() {
      if place.is_ahead_of(own_place) {
        not after.could_take_any_of(id, place.wish, proposal.hours, today)
      }
    } by {
      earlier = desk.line.find_where(it => it.id == id) else never
      prove earlier < later  // The desk's line is in the list's order.
      turn_is_used(before, after, desk.line[earlier], place, proposal.hours, round, today)
    }
  }
}

// Either they couldn't take the hours before the round, or its offer to them now stands in the way.
proof fn turn_is_used(
  before: State,
  after: State,
  person: Applicant,
  place: Place,
  hours: Hours,
  round: [Proposal],
  today: Date,
) {
  require before.describes(person, place, today) and person.has_had_turn_at(hours, round)
  require after.has_added(before, round, today)
  claim not after.could_take_any_of(person.id, place.wish, hours, today)
}

// The desk only lists hours that a person could take, and a round has one offer for each person.
pub proof fn round_suits_people(
  before: State,
  after: State,
  desk: Desk,
  round: [Proposal],
  today: Date,
) {
  require before.has_crowds(today, desk.bands) and before.has_line(today, desk.line)
  require desk.suits_everyone(round) and before.has_saved_lapses(today)
  require after.has_added(before, round, today)
  claim every id: Text {
    if after.new_offer(before, id) is some(offer) {
      after.suits_person(offer) and before.could_take_all_of(offer.person_id, offer.hours, today)
    }
  } by {
    offer = after.new_offer(before, id) else never
    proposal = round.first_where(it => offer.is_made_from(it, today)) else never
    prove before.bands.size() > 0 by { prove before.bands.row(desk.bands[0].id) is not none }
    prove before.could_take_all_of(proposal.person_id, proposal.hours, today)
  }

  claim every id: Text {
    if after.new_offer(before, id) is some(offer) { after.has_no_twin(id, offer) }
  } by {
    offer = after.new_offer(before, id) else never
    prove before.could_take_all_of(offer.person_id, offer.hours, today)
    prove if offer.hours is :limited(ids) { ids.has(ids[0]) }
  }

  prove round.all_distinct(it => it.person_id)
}

// The desk has each member's request, and lists no band for one who has just had a change of hours.
pub proof fn round_follows_requests(
  before: State,
  after: State,
  desk: Desk,
  round: [Proposal],
  today: Date,
) {
  require before.has_line(today, desk.line) and before.has_requests(desk.line)
  require desk.suits_everyone(round)
  require after.has_added(before, round, today)
    and after.new_offers_give_up_as_planned(before, desk)
  claim every id: Text {
    if after.new_offer(before, id) is some(offer) {
      after.gives_up_as_requested(offer) and not after.is_too_soon_for(offer, today)
    }
  } by {
    offer = after.new_offer(before, id) else never
    proposal = round.first_where(it => offer.is_made_from(it, today)) else never
    prove before.could_take_all_of(proposal.person_id, proposal.hours, today)
    person = desk.line.first_where(it => it.id == offer.person_id) else never
    prove if offer.hours is :limited(_) { offer.gives_up == person.request?.given_up }
    offer_follows_request(before, after, offer, person.request, today)
  }
}

proof fn offer_follows_request(
  before: State,
  after: State,
  offer: Offer,
  request: Request?,
  today: Date,
) {
  require identical(after, State { ..before, offers: after.offers })
  require every id: Text {
    if after.offers.row(id) is some(other) and other.status is :accepted {
      before.offers.row(id) == some(other)
    }
  }

  require before.could_take_all_of(offer.person_id, offer.hours, today)
  require before.is_request_of(offer.person_id, request)
  require offer.gives_up == if offer.hours is :full { none } else { request?.given_up }
  claim after.gives_up_as_requested(offer)
  claim not after.is_too_soon_for(offer, today)
}

spec fn State.could_take_all_of(self, person_id: Str, hours: Hours, today: Date) -> Bool {
  @places.row(person_id) is some(place) and match hours {
    :full => @could_take_full(person_id, today)
    :limited(ids) => ids.size > 0
      and every id in ids { @could_take_band(person_id, place.wish, id, today) }
  }
}
