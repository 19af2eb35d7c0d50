// The secretary's list of offers, and withdrawing one. rounds.stet has the routes.
import fields
import time { Date }
import server/backend { Staff, Tx }
import ./access
import ./account
import ./another_week { AnotherWeekStatus }
import ./clock
import ./notices
import ./offer_words
import ./offers
import ./state { Offer, Outcome, State }

// Pages that are already open read `extra_week` and `extended_last_day`, so those keep their names.
pub data SentOffer {
  key id: Text,
  name: Text,
  hours: Text,
  made: Date,
  answer_by: Date,
  outcome: Outcome,
  taken: Text?,  // if it was accepted in part
  extra_week: AnotherWeekStatus,
  extended_last_day: Date,
}

pub SentOffer is fields.Fields

// Open offers come first, and then the newest.
pub fn list(staff: Staff, db: State, today: Date) -> List<SentOffer> {
  sent = access.all_offers(db, staff).reversed().map(((id, offer)) => SentOffer {
    id,
    name: account.name_of(db, offer.person_id),
    hours: offer_words.summary(db, offer),
    made: offer.made,
    answer_by: offer.answer_by,
    outcome: offer.outcome(today),
    taken: offer_words.part_taken(db, offer),
    extra_week: AnotherWeekStatus(offer, today),
    extended_last_day: offer.last_day_with_another_week(),
  })

  sent.sorted_by(offer => offer.outcome is not :open)
}

// An id is enough here, since an offer's person and hours never change.
pub fn withdraw(staff: Staff, edit db: State, edit tx: Tx, id: Str) {
  offer = access.any_offer(db, staff, id)
  offers.check_open(offer, clock.today(tx.now))
  db.offers.put(id, Offer { ..offer, status: :withdrawn })
  notices.announce_withdrawal(db, edit tx, offer)
}
