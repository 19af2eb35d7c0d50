// People read and answer their own offers.
import calls { Seen }
import time { Date }
import server/backend { Now, Tx, User }
import ./access
import ./bands
import ./clock
import ./register { Kind }
import ./state { Membership, Offer, State }

pub type Outcome = state.Outcome

// What someone is saying yes or no to. `hours` is in words.
pub data Terms { id: Text, kind: Kind, hours: Text }

// If it's declined or lapses, the same hours aren't offered again before `next_turn`.
pub data OwnOffer { terms: Terms, made: Date, answer_by: Date, next_turn: Date, outcome: Outcome }

fn Terms.new(db: State, id: Str, offer: Offer) -> Terms {
  Terms { id, kind: Kind(offer.hours), hours: bands.describe(db, offer.hours) }
}

// The newest comes first.
export query mine(user: User, db: State, now: Now) -> List<OwnOffer> {
  access.own_offers(db, user).reversed().map(((id, offer)) => OwnOffer {
    terms: Terms(db, id, offer),
    made: offer.made,
    answer_by: offer.answer_by,
    next_turn: offer.next_turn(),
    outcome: offer.outcome(clock.today(now)),
  })
}

// The offer has held its place since it was made, so this doesn't look at the limits again.
export mutation accept(edit db: State, edit tx: Tx, seen: Seen<Terms>) {
  today = clock.today(tx.now)
  offer = offer_to_answer(db, tx.user_id, seen, today)
  membership = Membership {
    hours: offer.hours,
    joined: db.memberships.get(tx.user_id)?.joined else today,
    hours_since: today,
    offer_id: seen.value.id,
  }

  db.offers.put(seen.value.id, Offer { ..offer, status: :accepted })
  db.memberships.put(tx.user_id, membership)
  if offer.hours is :full { db.take_off_list(tx.user_id, today) }
}

export mutation decline(edit db: State, edit tx: Tx, seen: Seen<Terms>) {
  offer = offer_to_answer(db, tx.user_id, seen, clock.today(tx.now))
  db.offers.put(seen.value.id, Offer { ..offer, status: :declined })
}

fn offer_to_answer(db: State, user_id: Str, seen: Seen<Terms>, today: Date) -> Offer {
  offer = access.own_offer(db, user_id, seen.value.id)
  check_open(offer, today)
  seen.check_unchanged(Terms(db, seen.value.id, offer))
  offer
}

pub fn check_open(offer: Offer, today: Date) {
  if why_closed(offer.outcome(today)) is some(reason) { fail calls.invalid(reason) }
}

table why_closed(outcome: Outcome) -> Str? {
  :open      => none
  :accepted  => "That offer has already been accepted."
  :declined  => "That offer has already been declined."
  :lapsed    => "The time to answer that offer has run out."
  :withdrawn => "That offer has been withdrawn."
}
