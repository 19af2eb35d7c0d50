// People read and answer their own offers.
import calls { Seen }
import time { Date }
import server/backend { Now, Tx, User }
import ./access
import ./bands { ListedBand }
import ./clock
import ./offer_words
import ./register { Kind }
import ./state { Offer, State }

pub type Outcome = state.Outcome

// What someone is saying yes or no to. `hours` is in words, with any that they give up.
pub data Terms { id: Text, kind: Kind, hours: Text }

// If it's declined or lapses, the same hours aren't offered again before `next_turn`.
// `choices` has the bands of limited hours that are still open.
pub data OwnOffer {
  terms: Terms,
  title: Text,
  summary: Text,
  is_change: Bool,
  made: Date,
  answer_by: Date,
  next_turn: Date,
  outcome: Outcome,
  choices: List<ListedBand>,
  taken: Text?,
}

fn Terms.new(db: State, id: Str, offer: Offer) -> Terms {
  Terms { id, kind: Kind(offer.hours), hours: offer_words.hours(db, offer) }
}

// The newest comes first.
export query mine(user: User, db: State, now: Now) -> List<OwnOffer> {
  today = clock.today(now)
  access.own_offers(db, user).reversed().map(((id, offer)) => {
    has_choices = offer.is_open(today) and offer.kind() is not :full
    OwnOffer {
      terms: Terms(db, id, offer),
      title: offer_words.title(offer),
      summary: offer_words.summary(db, offer),
      is_change: offer.kind() is :change_of_hours(_, _),
      made: offer.made,
      answer_by: offer.answer_by,
      next_turn: offer.next_turn(),
      outcome: offer.outcome(today),
      choices: if has_choices { bands.listed(db, offer.hours) } else { [] },
      taken: offer_words.part_taken(db, offer),
    }
  })
}

// The offer has held its place since it was made, so this doesn't look at the limits again.
// With no `band_ids`, all of it is accepted.
export mutation accept(
  edit db: State,
  edit tx: Tx,
  seen: Seen<Terms>,
  band_ids: List<Text>? = none,
) {
  today = clock.today(tx.now)
  open = offer_to_answer(db, tx.user_id, seen, today)
  offer = Offer { ..open, status: :accepted, declined_ids: left_out(open, band_ids) }
  match offer.kind() {
    :full | :limited_hours => db.grant_hours(seen.value.id, offer, today)
    :change_of_hours(_, _) => db.change_hours(seen.value.id, offer, today)
  }

  db.offers.put(seen.value.id, offer)
  if offer.kind() is :full { db.take_off_list(tx.user_id, today) }
}

// The offer's bands that aren't among those chosen.
fn left_out(offer: Offer, band_ids: List<Text>?) -> List<Text> {
  // What's accepted is just what was chosen, and that's never nothing.
  claim if succeeds and offer.hours is :limited(ids) {
    (any id in ids { not result.has(id) }) and every id in ids {
      result.has(id) == (band_ids is some(own) and not own.has(id))
    }
  }

  :limited(offered) = offer.hours else {
    if band_ids is none { return [] }
    fail calls.invalid("A full membership can't be accepted in part.")
  }

  chosen = band_ids else offered
  if chosen.is_empty() { fail calls.invalid("Tick at least one band to accept.") }
  if not chosen.all(id => offered.has(id)) {
    fail calls.invalid("You can only accept bands that you were offered.")
  }

  offered.filter(id => not chosen.has(id))
}

export mutation decline(edit db: State, edit tx: Tx, seen: Seen<Terms>) {
  offer = offer_to_answer(db, tx.user_id, seen, clock.today(tx.now))
  db.offers.put(seen.value.id, Offer { ..offer, status: :declined })
}

fn offer_to_answer(db: State, user_id: Str, seen: Seen<Terms>, today: Date) -> Offer {
  offer = access.own_offer(db, user_id, seen.value.id)
  check_open(offer, today)
  seen.check_unchanged(Terms(db, seen.value.id, offer))
  offer
}

pub fn check_open(offer: Offer, today: Date) {
  if why_closed(offer.outcome(today)) is some(reason) { fail calls.invalid(reason) }
}

table why_closed(outcome: Outcome) -> Str? {
  :open      => none
  :accepted  => "That offer has already been accepted."
  :declined  => "That offer has already been declined."
  :lapsed    => "The time to answer that offer has run out."
  :withdrawn => "That offer has been withdrawn."
}
