// The secretary gives an offer another week. rounds.stet has the route, and state/another_week.stet
// judges an offer that has lapsed.
import calls
import time { Date }
import server/backend { Staff, Tx }
import ../share/dates
import ./access
import ./clock
import ./offer_mail
import ./offers
import ./people
import ./state { Offer, State }

// Whether an offer could be given another week. One that has lapsed may still be refused it.
pub type AnotherWeekStatus = possible | given | too_late | not_needed

pub fn AnotherWeekStatus.new(offer: Offer, today: Date) -> AnotherWeekStatus {
  if offer.outcome(today) is not :open | :lapsed { return :not_needed }
  if offer.has_had_another_week() { return :given }
  if today > offer.last_day_with_another_week() { :too_late } else { :possible }
}

fn check_possible(offer: Offer, today: Date) {
  match AnotherWeekStatus(offer, today) {
    :possible => {}
    :not_needed => offers.check_open(offer, today)  // It isn't, and this says why.
    :given => fail calls.invalid("That offer has already had another week.")
    :too_late => {
      last_day = dates.in_full(offer.last_day_with_another_week())
      fail calls.invalid("It's too late, since another week would have ended on {last_day}.")
    }
  }
}

pub data AnotherWeek { id: Text }

pub AnotherWeek is backend.Change {
  fn save(self, staff: Staff, edit db: State, edit tx: Tx) {
    (offer, today) = (access.any_offer(db, staff, @id), clock.today(tx.now))
    check_possible(offer, today)
    has_lapsed = offer.outcome(today) is :lapsed
    if has_lapsed {
      db.save_lapses(today)
      if db.reopening_refusal(access.any_offer(db, staff, @id), today) is some(reason) {
        fail calls.invalid("That offer has lapsed, and can't be opened again. {reason}")
      }
    }

    spec before = db
    db.offers.put(@id, offer.with_another_week())
    if has_lapsed {
      proof state.reopening_keeps_limits(before, db, offer.hours, today)
      proof state.reopening_keeps_order(before, db, @id, offer, today)
    }

    offer_mail.announce(edit tx, @id)
    people.renew_invitation(staff, edit tx, offer.person_id)
  }
}
