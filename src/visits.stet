// Members log their own visits. state/visits.stet keeps them.
import calls
import time { Date }
import server/backend { Now, Tx, User }
import ./access
import ./logbook { Logbook }
import ./state { State }

export query logbook(user: User, db: State, now: Now) -> Logbook { Logbook(db, user, now) }

// This takes the new value and isn't a toggle, since the screen may be out of date.
export mutation log(edit db: State, edit tx: Tx, date: Date, band_id: Text, came: Bool) {
  if access.visit_refusal(db, tx.user_id, tx.now, date, band_id) is some(reason) {
    fail calls.invalid(reason)
  }

  db.set_own_visit(tx, date, band_id, came)
}
