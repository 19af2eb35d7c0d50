// The secretary makes offers.
import calls
import server/backend { Now, Staff, Tx }
import ../share/round { Desk, Proposal }
import ./access
import ./clock
import ./state { Offer, State, days_to_answer }

export query desk(staff: Staff, db: State, now: Now) -> Desk {
  access.desk(db, staff, clock.today(now))
}

// Saves all of the round's offers, or else none. The page may be out of date, so the round is
// judged by the rows as they are now.
export mutation send(staff: Staff, edit db: State, edit tx: Tx, round: List<Proposal>) {
  if round.is_empty() { fail calls.invalid("Choose at least one offer to send.") }
  today = clock.today(tx.now)
  if access.desk(db, staff, today).refusal(round) is some(reason) { fail calls.invalid(reason) }

  answer_by = today.plus_days(days_to_answer) else panic("it isn't the year 9999")
  for Proposal { person_id, hours } in round {
    id = tx.new_id()
    db.offers.insert(id, Offer { person_id, hours, made: today, answer_by })
  }
}
