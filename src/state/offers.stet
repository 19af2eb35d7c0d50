// An offer as it's saved, and what has become of it.
part of state

pub type Status = unanswered | accepted | declined | withdrawn | lapsed

// One that's still unanswered after `answer_by` has lapsed. That only becomes its status once a
// save relies on it, so a clock that's briefly ahead doesn't end everyone's offers.
// `declined_ids` has the bands that were left out when it was accepted. A change of hours is an
// offer of limited hours to a member, and only that has `gives_up`, which may be empty.
// Its bands keep their times until it's saved as lapsed, and `lapsed_slots` then records them.
pub data Offer {
  person_id: Text,
  hours: Hours,
  made: Date,
  answer_by: Date,
  status: Status = :unanswered,
  declined_ids: List<Text> = [],
  gives_up: List<Text>? = none,
  lapsed_slots: List<Slot?> = [],
}

// `unanswered` is by the last day's number, since a proof can follow a range of Ints but not of
// Dates.
pub data OfferIndexes { person: store.Index<Text>, unanswered: store.Index<Int> }

pub OfferIndexes is store.Indexes<Text, Offer> {
  fn add_keys(edit self, _id: Text, offer: Offer) {
    @person.add(offer.person_id)
    if offer.status is :unanswered { @unanswered.add(offer.answer_by.day_number()) }
  }
}

pub const days_to_answer = 14

pub fn Offer.is_open(self, today: Date) -> Bool { @status is :unanswered and today <= @answer_by }

pub type OfferKind = full | limited_hours | change_of_hours(gained: [Text], given_up: [Text])

pub fn Offer.kind(self) -> OfferKind {
  :limited(gained) = @hours else return :full
  if @gives_up is some(given_up) { :change_of_hours(gained, given_up) } else { :limited_hours }
}

// The hours that its person took, once it has been accepted.
pub fn Offer.taken(self) -> Hours {
  :limited(ids) = @hours else return :full
  :limited(ids.filter(id => not @declined_ids.has(id)))
}

// An offer's status as people are told it.
pub table Outcome | label: Str {
  open            | "Open"
  accepted        | "Accepted"
  declined        | "Declined"
  lapsed          | "Lapsed"
  withdrawn       | "Withdrawn"
}

pub fn Offer.outcome(self, today: Date) -> Outcome {
  match @status {
    :unanswered => if @is_open(today) { :open } else { :lapsed }
    :accepted => :accepted
    :declined => :declined
    :withdrawn => :withdrawn
    :lapsed => :lapsed
  }
}

fn State.open_offers(self, today: Date) -> Map<Text, Offer> {
  claim every id, offer in result {
    @offers.row(id) == some(offer) and offer.can_be_answered_on(today)
  }

  claim every id: Text {
    if @offers.row(id) is some(offer) and offer.can_be_answered_on(today) {
      result.get(id) == offer
    }
  }

  @offers.all_by(it => it.unanswered).from(today.day_number()).to_map()
}

fn State.offers_to(self, person_id: Str) -> List<Offer> {
  claim every offer in result {
    offer.person_id == person_id and any id: Text { @offers.row(id) == some(offer) }
  }

  claim every id: Text {
    if @offers.row(id) is some(offer) and offer.person_id == person_id { result.has(offer) }
  }

  @offers.all_with_key(it => it.person, person_id).values()
}
