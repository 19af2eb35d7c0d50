// The secretary sends a round of offers.
import calls
import server/backend { After, Now, Staff, Tx }
import ../share/round { Desk, Proposal }
import ./access
import ./another_week { AnotherWeek }
import ./clock
import ./mail_settings
import ./offer_mail
import ./people
import ./sent_offers { SentOffer }
import ./state { Offer, State, days_to_answer }

export query desk(staff: Staff, db: State, now: Now) -> Desk {
  access.desk(db, staff, clock.today(now))
}

export mutation send(_: Staff, round: List<Proposal>) -> After<Round, ()> {
  mail_settings.check_can_send()
  After(Round { proposals: round })
}

data Round { proposals: List<Proposal> }

Round is backend.Change {
  // Saves all of the round's offers, or else none. The page may be out of date, so the round is
  // judged by the rows as they are now.
  fn save(self, staff: Staff, edit db: State, edit tx: Tx) {
    if @proposals.is_empty() { fail calls.invalid("Choose at least one offer to send.") }
    today = clock.today(tx.now)
    db.save_lapses(today)
    spec before = db
    judged_by = access.desk(db, staff, today)
    if judged_by.refusal(@proposals) is some(reason) { fail calls.invalid(reason) }

    answer_by = today.plus_days(days_to_answer) else panic("it isn't the year 9999")
    for done, Proposal { person_id, hours } in @proposals {
      invariant db.has_added(before, @proposals[..done], today)
      invariant db.new_offers_give_up_as_planned(before, judged_by)

      id = tx.new_id()
      gives_up = judged_by.given_up_for(person_id, hours)
      db.offers.insert(id, Offer { person_id, hours, made: today, answer_by, gives_up })
      offer_mail.announce(edit tx, id)
      people.renew_invitation(staff, edit tx, person_id)
    }

    proof state.round_keeps_limits(before, db, judged_by, @proposals, today)
    proof state.round_keeps_order(before, db, judged_by, @proposals, today)
    proof state.round_suits_people(before, db, judged_by, @proposals, today)
    proof state.round_follows_requests(before, db, judged_by, @proposals, today)
  }
}

// ## Routes for offers that have been sent
// A route's address is its file and its name, so these stay here for pages that are already open.

export query history(staff: Staff, db: State, now: Now) -> List<SentOffer> {
  sent_offers.list(staff, db, clock.today(now))
}

export mutation withdraw(staff: Staff, edit db: State, edit tx: Tx, id: Text) {
  sent_offers.withdraw(staff, edit db, edit tx, id)
}

// Gives an offer another week. Its new last day depends only on when it was made.
export mutation extend(_: Staff, id: Text) -> After<AnotherWeek, ()> {
  mail_settings.check_can_send()
  After(AnotherWeek { id })
}
