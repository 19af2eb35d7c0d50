// Members log their own visits.
import calls
import time { Date }
import server/backend { Now, Tx, User }
import ../share/week { Slot }
import ./access
import ./clock
import ./state { State, days_to_log }

pub data Sitting { key band_id: Text, slot: Slot, came: Bool }
pub data Day { key date: Date, sittings: List<Sitting> }

// `days` has the sittings that can be logged now, with the latest day first.
pub data Logbook { today: Date, days: List<Day>, visit_count: Int }

export query logbook(user: User, db: State, now: Now) -> Logbook {
  (today, visits) = (clock.today(now), db.own_visits(user))
  var days = List<Day>()
  for age in 0..=days_to_log {
    date = today.plus_days(-age) else continue
    sittings = db.timetable()
      .filter(((id, _)) => access.visit_refusal(db, user.id, now, date, id) is none)
      .map(((id, band)) => Sitting { band_id: id, slot: band.slot, came: visits.has((date, id)) })
    if not sittings.is_empty() { days.push(Day { date, sittings }) }
  }

  Logbook { today, days, visit_count: visits.size }
}

// This takes the new value and isn't a toggle, since the screen may be out of date.
export mutation log(edit db: State, edit tx: Tx, date: Date, band_id: Text, came: Bool) {
  if access.visit_refusal(db, tx.user_id, tx.now, date, band_id) is some(reason) {
    fail calls.invalid(reason)
  }

  db.set_own_visit(tx, date, band_id, came)
}
