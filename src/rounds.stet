// The secretary makes offers, and follows what becomes of them.
import calls
import fields
import time { Date }
import server/backend { After, Now, Staff, Tx }
import ../share/dates
import ../share/round { Desk, Proposal }
import ./access
import ./account
import ./account_mail
import ./clock
import ./notices
import ./offer_mail
import ./offer_words { OfferWords }
import ./offers
import ./people
import ./state { Offer, Outcome, State, days_to_answer }

export query desk(staff: Staff, db: State, now: Now) -> Desk {
  access.desk(db, staff, clock.today(now))
}

export mutation send(_: Staff, round: List<Proposal>) -> After<Round, ()> {
  account_mail.check_can_send()
  After(Round { proposals: round })
}

data Round { proposals: List<Proposal> }

Round is backend.Change {
  // Saves all of the round's offers, or else none. The page may be out of date, so the round is
  // judged by the rows as they are now.
  fn save(self, staff: Staff, edit db: State, edit tx: Tx) {
    if @proposals.is_empty() { fail calls.invalid("Choose at least one offer to send.") }
    today = clock.today(tx.now)
    db.save_lapses(today)
    spec before = db
    judged_by = access.desk(db, staff, today)
    if judged_by.refusal(@proposals) is some(reason) { fail calls.invalid(reason) }

    answer_by = today.plus_days(days_to_answer) else panic("it isn't the year 9999")
    for done, Proposal { person_id, hours } in @proposals {
      invariant db.has_added(before, @proposals[..done], today)
      invariant db.has_added_returns(before, judged_by)

      id = tx.new_id()
      gives_up = judged_by.given_up_for(person_id, hours)
      db.offers.insert(id, Offer { person_id, hours, made: today, answer_by, gives_up })
      offer_mail.announce(edit tx, id)
      people.renew_invitation(staff, edit tx, person_id)
    }

    proof state.round_keeps_limits(before, db, judged_by, @proposals, today)
    proof state.round_keeps_order(before, db, judged_by, @proposals, today)
    proof state.round_suits_people(before, db, judged_by, @proposals, today)
    proof state.round_follows_requests(before, db, judged_by, @proposals, today)
  }
}

// Whether an offer could be given another week. One that has lapsed may still be refused it.
pub type ExtraWeek = possible | given | too_late | not_needed

fn ExtraWeek.new(offer: Offer, today: Date) -> ExtraWeek {
  if offer.outcome(today) is not :open | :lapsed { return :not_needed }
  if offer.has_extra_week() { return :given }
  if today > offer.extended_last_day() { :too_late } else { :possible }
}

pub data SentOffer {
  key id: Text,
  name: Text,
  hours: Text,
  made: Date,
  answer_by: Date,
  outcome: Outcome,
  taken: Text?,  // if it was accepted in part
  extra_week: ExtraWeek,
  extended_last_day: Date,
}

pub SentOffer is fields.Fields

// Open offers come first, and then the newest.
export query history(staff: Staff, db: State, now: Now) -> List<SentOffer> {
  today = clock.today(now)
  sent = access.all_offers(db, staff).reversed().map(((id, offer)) => SentOffer {
    id,
    name: account.name_of(db, offer.person_id),
    hours: OfferWords(db, offer).summary,
    made: offer.made,
    answer_by: offer.answer_by,
    outcome: offer.outcome(today),
    taken: offer_words.part_taken(db, offer),
    extra_week: ExtraWeek(offer, today),
    extended_last_day: offer.extended_last_day(),
  })

  sent.sorted_by(offer => offer.outcome is not :open)
}

// An id is enough here, since an offer's person and hours never change.
export mutation withdraw(staff: Staff, edit db: State, edit tx: Tx, id: Text) {
  offer = access.any_offer(db, staff, id)
  offers.check_open(offer, clock.today(tx.now))
  db.offers.put(id, Offer { ..offer, status: :withdrawn })
  notices.announce_withdrawal(db, edit tx, offer)
}

// Gives an offer another week. Its new last day depends only on when it was made.
export mutation extend(_: Staff, id: Text) -> After<Extension, ()> {
  account_mail.check_can_send()
  After(Extension { id })
}

data Extension { id: Text }

Extension is backend.Change {
  fn save(self, staff: Staff, edit db: State, edit tx: Tx) {
    (offer, today) = (access.any_offer(db, staff, @id), clock.today(tx.now))
    has_lapsed = offer.outcome(today) is :lapsed
    if not has_lapsed { offers.check_open(offer, today) }
    if offer.has_extra_week() {
      fail calls.invalid("That offer has already had another week.")
    }

    if today > offer.extended_last_day() {
      last_day = dates.in_full(offer.extended_last_day())
      fail calls.invalid("It's too late, since another week would have ended on {last_day}.")
    }

    if has_lapsed {
      db.save_lapses(today)
      if db.reopening_refusal(access.any_offer(db, staff, @id), today) is some(reason) {
        fail calls.invalid("That offer has lapsed, and can't be opened again. {reason}")
      }
    }

    spec before = db
    db.offers.put(@id, offer.with_extra_week())
    if has_lapsed {
      proof state.reopening_keeps_limits(before, db, offer.hours, today)
      proof state.reopening_keeps_order(before, db, @id, offer, today)
    }

    offer_mail.announce(edit tx, @id)
    people.renew_invitation(staff, edit tx, offer.person_id)
  }
}
