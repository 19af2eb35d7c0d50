// The secretary divides the week into bands, which everyone with an account can see.
import calls
import time { TimeOfDay }
import server/backend { Staff, Tx, User }
import ../share/crowd { Limit }
import ../share/hours { Hours }
import ../share/week { Slot, Weekday }
import ./clock
import ./state { Band, State }

pub data ListedBand { key id: Text, slot: Slot, limit: Limit }

pub fn find(db: State, id: Str) -> Band {
  db.bands.get(id) else fail calls.not_found("That band has been removed.")
}

// As in "Mon 6–9, Wed 6–9". A band that has been removed is left out.
pub fn describe(db: State, hours: Hours) -> Text {
  if hours is :full { return "Every band" }
  included = db.timetable().filter(((id, _)) => hours.includes(id))
  included.map(((_, band)) => band.slot.label()).join(", ")
}

export query list(_: User, db: State) -> List<ListedBand> {
  db.timetable().map(((id, band)) => ListedBand { id, slot: band.slot, limit: band.limit })
}

// Adds the same hours on each of `days`, or else on none of them.
export mutation add(
  _: Staff,
  edit db: State,
  edit tx: Tx,
  days: List<Weekday>,
  from: TimeOfDay,
  until: TimeOfDay,
  limit: Limit,
) {
  if days.is_empty() {
    fail calls.invalid("Choose at least one day.", field: "days")
  }

  for day in days {
    id = tx.new_id()
    slot = free_slot(db, id, day, from, until)
    db.bands.insert(id, Band { slot, limit, added: clock.today(tx.now) })
  }
}

// Refuses times that are backward, or that overlap any band other than `band_id`.
fn free_slot(db: State, band_id: Str, day: Weekday, from: TimeOfDay, until: TimeOfDay) -> Slot {
  slot = week.slot_between(day, from, until)
    else fail calls.invalid("A band has to end after it begins.", field: "until")

  for (id, other) in db.timetable() {
    if id != band_id and other.slot.overlaps(slot) {
      fail calls.invalid("That overlaps the band {other.slot.label()}.")
    }
  }

  slot
}
