// The desk that a round is planned from: what each person on the list could be offered next.
part of state

pub fn State.desk(self, today: Date) -> Desk {
  claim @has_crowds(today, result.bands)
  claim @has_line(today, result.line)
  claim @has_requests(result.line)

  Desk { bands: @crowds(today), line: @line().map(((id, place)) => @applicant(id, place, today)) }
}

fn State.applicant(self, id: Str, place: Place, today: Date) -> Applicant {
  claim result.id == id and @describes(result, place, today)
  claim @is_request_of(id, result.request)

  offers = @offers_to(id)
  (membership, request) = (@memberships.get(id), @request_of(id))
  may_be_offered = not offers.any(offer => offer.is_open(today))
    and (membership is none or is_due_change_of_hours(offers, today))
  band_ids = @bands.all().keys().filter(band_id => {
    is_wanted = if membership is none {
      place.wish.suits(band_id)
    } else {
      request is some(asked) and asked.wanted.has(band_id)
    }

    may_be_offered and is_wanted and is_due_band(offers, band_id, today)
  })

  prove is_due_full(offers, today) == @could_take_full(id, today)
  prove every band_id in band_ids { @could_take_band(id, place.wish, band_id, today) }
  prove every band_id: Text {
    if @could_take_band(id, place.wish, band_id, today) { band_ids.has(band_id) }
  }

  Applicant {
    id,
    name: @names.get(id) else "",
    since: place.since,
    can_take_full: is_due_full(offers, today),
    band_ids,
    hours: membership?.hours,
    request,
  }
}

// ## Whose turn it is

// How long it is before the same hours are offered to the same person again, or another change of
// hours after one that they accepted.
const days_between_offers = 56

pub fn Offer.next_turn(self) -> Date {
  claim time.days_between(@made, result) == 56

  @made.plus_days(days_between_offers) else panic("it isn't the year 9999")
}

// Whether its person has had their turn at its hours for now. Without this, someone who always
// declines or never answers would hold up everyone behind them.
fn Offer.used_turn(self, today: Date) -> Bool {
  claim result == (@can_be_answered_on(today) or @was_turned_down_lately(today))

  @is_open(today) or (@status is :unanswered | :declined | :lapsed and @is_recent(today))
}

fn Offer.is_recent(self, today: Date) -> Bool {
  time.days_between(@made, today) < days_between_offers
}

fn is_due_full(offers: [Offer], today: Date) -> Bool {
  // No offer of limited hours, however it was answered, can hold someone back from a full one.
  claim if every offer in offers { offer.hours is :limited(_) } { result }

  not offers.any(offer => offer.hours is :full and offer.used_turn(today))
}

fn is_due_change_of_hours(offers: [Offer], today: Date) -> Bool {
  not offers.any(offer => {
    offer.gives_up is not none and offer.status is :accepted and offer.is_recent(today)
  })
}

fn is_due_band(offers: [Offer], band_id: Str, today: Date) -> Bool {
  not offers.any(offer => {
    :limited(ids) = offer.hours else return false
    was_left_out = offer.status is :accepted and offer.declined_ids.has(band_id)
    ids.has(band_id) and (offer.used_turn(today) or (was_left_out and offer.is_recent(today)))
  })
}
