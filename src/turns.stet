// Offers, and what each person on the list could be offered next.
part of state

pub type Status = unanswered | accepted | declined | withdrawn | lapsed

// One that's still unanswered after `answer_by` has lapsed. That's only saved as its status once a
// change relies on it, so a clock that's briefly ahead doesn't end everyone's offers.
// `declined_ids` has the bands that were left out when it was accepted. A change is an offer of
// limited hours to a member, and only that has `gives_up`, which may be empty.
// Its bands keep their times until it's saved as lapsed, and `lapsed_slots` then records them.
pub data Offer {
  person_id: Text,
  hours: Hours,
  made: Date,
  answer_by: Date,
  status: Status = :unanswered,
  declined_ids: List<Text> = [],
  gives_up: List<Text>? = none,
  lapsed_slots: List<Slot?> = [],
}

// `unanswered` is by the last day's number, since a proof can follow a range of Ints but not of
// Dates.
pub data OfferIndexes { person: store.Index<Text>, unanswered: store.Index<Int> }

pub OfferIndexes is store.Indexes<Text, Offer> {
  fn add_keys(edit self, _id: Text, offer: Offer) {
    @person.add(offer.person_id)
    if offer.status is :unanswered { @unanswered.add(offer.answer_by.day_number()) }
  }
}

pub const days_to_answer = 14

// How long it is before the same hours are offered to the same person again, or another change
// after one that they accepted.
const days_between_offers = 56

pub fn Offer.is_open(self, today: Date) -> Bool { @status is :unanswered and today <= @answer_by }

pub type OfferKind = full | limited_hours | change_of_hours(gained: [Text], given_up: [Text])

pub fn Offer.kind(self) -> OfferKind {
  :limited(gained) = @hours else return :full
  if @gives_up is some(given_up) { :change_of_hours(gained, given_up) } else { :limited_hours }
}

// The hours that its person took, once it has been accepted.
pub fn Offer.taken(self) -> Hours {
  :limited(ids) = @hours else return :full
  :limited(ids.filter(id => not @declined_ids.has(id)))
}

// An offer's status as people are told it.
pub table Outcome | label: Str {
  open            | "Open"
  accepted        | "Accepted"
  declined        | "Declined"
  lapsed          | "Lapsed"
  withdrawn       | "Withdrawn"
}

pub fn Offer.outcome(self, today: Date) -> Outcome {
  match @status {
    :unanswered => if @is_open(today) { :open } else { :lapsed }
    :accepted => :accepted
    :declined => :declined
    :withdrawn => :withdrawn
    :lapsed => :lapsed
  }
}

pub fn Offer.next_turn(self) -> Date {
  claim time.days_between(@made, result) == 56

  @made.plus_days(days_between_offers) else panic("it isn't the year 9999")
}

// Whether its person has had their turn at its hours for now. Without this, someone who always
// declines or never answers would hold up everyone behind them.
fn Offer.used_turn(self, today: Date) -> Bool {
  claim result == (@awaits_answer(today) or @was_turned_down_lately(today))

  @is_open(today) or (@status is :unanswered | :declined | :lapsed and @is_recent(today))
}

fn Offer.is_recent(self, today: Date) -> Bool {
  time.days_between(@made, today) < days_between_offers
}

fn State.open_offers(self, today: Date) -> Map<Text, Offer> {
  claim every id, offer in result {
    @offers.row(id) == some(offer) and offer.awaits_answer(today)
  }

  claim every id: Text {
    if @offers.row(id) is some(offer) and offer.awaits_answer(today) { result.get(id) == offer }
  }

  @offers.all_by(it => it.unanswered).from(today.day_number()).to_map()
}

// The times of each band of limited hours, or none for one that has been removed.
fn State.slots_of(self, hours: Hours) -> List<Slot?> {
  // The rules and the code that they judge both rest on this.
  claim if hours is :limited(ids) {
    result.size == ids.size and every i in 0..ids.size { result[i] == @bands.row(ids[i])?.slot }
  }

  :limited(ids) = hours else return []
  ids.map(id => @bands.get(id)?.slot)
}

fn State.as_lapsed(self, offer: Offer) -> Offer {
  Offer { ..offer, status: :lapsed, lapsed_slots: @slots_of(offer.hours) }
}

// Call this before relying on an offer's having lapsed, or it would be open again if the clock were
// set back.
pub fn State.save_lapses(edit self, today: Date) {
  claim identical(self, State { ..old self, offers: @offers })
  claim every id: Text { @offers.row(id) == (old self).offer_as_of(id, today) }

  ids = @offers.all_by(it => it.unanswered).before(today.day_number()).keys()
  for done, id in ids {
    invariant identical(self, State { ..old self, offers: @offers })
    invariant every other: Text {
      @offers.row(other) == (old self).offer_as_of(other, today)
        or (ids[done..].has(other) and @offers.row(other) == (old self).offers.row(other))
    }

    offer = @offers.get(id) else panic("the index has only saved offers")
    @offers.put(id, @as_lapsed(offer))
  }
}

spec fn State.offer_as_of(self, id: Str, today: Date) -> Offer? {
  offer = try @offers.row(id)
  if offer.is_binding() and offer.answer_by < today { @as_lapsed(offer) } else { offer }
}

// Their request goes too, and their open offers, so that those stop holding places.
pub fn State.take_off_list(edit self, person_id: Str, today: Date) {
  @places.remove(person_id)
  @requests.remove(person_id)
  @withdraw_offers(person_id, today, only_changes: false)
}

fn State.withdraw_offers(edit self, person_id: Str, today: Date, only_changes: Bool) {
  claim identical(self, State { ..old self, offers: @offers })
  claim every id: Text {
    @offers.row(id) == (old self).offer_once_withdrawn(id, person_id, today, only_changes)
  }

  ids = @offers.all_with_key(it => it.person, person_id).keys()
  for done, id in ids {
    invariant every other: Text {
      @offers.row(other) == (old self).offer_once_withdrawn(other, person_id, today, only_changes)
        or (ids[done..].has(other) and @offers.row(other) == (old self).offers.row(other))
    }

    offer = @offers.get(id) else panic("the index has only saved offers")
    if offer.status is :unanswered and (offer.gives_up is not none or not only_changes) {
      withdrawn = Offer { ..offer, status: :withdrawn }
      @offers.put(id, if offer.is_open(today) { withdrawn } else { @as_lapsed(offer) })
    }
  }
}

spec fn State.offer_once_withdrawn(
  self,
  id: Str,
  person_id: Str,
  today: Date,
  only_changes: Bool,
) -> Offer? {
  offer = try @offers.row(id)
  is_spared = offer.person_id != person_id or (only_changes and offer.gives_up is none)
  if is_spared or not offer.is_binding() { return offer }
  if offer.answer_by < today { @as_lapsed(offer) } else { Offer { ..offer, status: :withdrawn } }
}

pub fn State.desk(self, today: Date) -> Desk {
  claim @has_crowds(today, result.bands)
  claim @has_line(today, result.line)
  claim @has_requests(result.line)

  Desk { bands: @crowds(today), line: @line().map(((id, place)) => @applicant(id, place, today)) }
}

fn State.applicant(self, id: Str, place: Place, today: Date) -> Applicant {
  claim result.id == id and @describes(result, place, today)
  claim @is_request_of(id, result.request)

  offers = @offers_to(id)
  (membership, request) = (@memberships.get(id), @request_of(id))
  may_be_offered = not offers.any(offer => offer.is_open(today))
    and (membership is none or is_due_change(offers, today))
  band_ids = @bands.all().keys().filter(band_id => {
    is_wanted = if membership is none {
      place.wish.suits(band_id)
    } else {
      request is some(asked) and asked.wanted.has(band_id)
    }

    may_be_offered and is_wanted and is_due_band(offers, band_id, today)
  })

  prove is_due_full(offers, today) == @could_take_full(id, today)
  prove every band_id in band_ids { @could_take_band(id, place.wish, band_id, today) }
  prove every band_id: Text {
    if @could_take_band(id, place.wish, band_id, today) { band_ids.has(band_id) }
  }

  Applicant {
    id,
    name: @names.get(id) else "",
    since: place.since,
    can_take_full: is_due_full(offers, today),
    band_ids,
    hours: membership?.hours,
    request,
  }
}

fn State.offers_to(self, person_id: Str) -> List<Offer> {
  claim every offer in result {
    offer.person_id == person_id and any id: Text { @offers.row(id) == some(offer) }
  }

  claim every id: Text {
    if @offers.row(id) is some(offer) and offer.person_id == person_id { result.has(offer) }
  }

  @offers.all_with_key(it => it.person, person_id).values()
}

fn is_due_full(offers: [Offer], today: Date) -> Bool {
  // No offer of limited hours, however it was answered, can hold someone back from a full one.
  claim if every offer in offers { offer.hours is :limited(_) } { result }

  not offers.any(offer => offer.hours is :full and offer.used_turn(today))
}

fn is_due_change(offers: [Offer], today: Date) -> Bool {
  not offers.any(offer => {
    offer.gives_up is not none and offer.status is :accepted and offer.is_recent(today)
  })
}

fn is_due_band(offers: [Offer], band_id: Str, today: Date) -> Bool {
  not offers.any(offer => {
    :limited(ids) = offer.hours else return false
    was_left_out = offer.status is :accepted and offer.declined_ids.has(band_id)
    ids.has(band_id) and (offer.used_turn(today) or (was_left_out and offer.is_recent(today)))
  })
}
