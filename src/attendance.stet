// How crowded the sauna gets. Everyone with an account sees these figures, which name nobody.
import calls { Edit }
import fields
import time { Date }
import server/backend { Now, Staff, Tx, User }
import ../share/crowd { BandCrowd, Crowd, recent_weeks }
import ../share/week { Slot }
import ./access
import ./bands
import ./clock
import ./state { State }

pub type HeadCount = state.HeadCount

export query week(_: User, db: State, now: Now) -> List<BandCrowd> { db.crowds(clock.today(now)) }

// Up to three of a member's own bands, starting with the one that has the fewest visitors.
export query quietest(user: User, db: State, now: Now) -> List<BandCrowd> {
  hours = access.own_membership(db, user)?.hours else return []
  var own =
    db.crowds(clock.today(now)).filter(it => hours.includes(it.id) and it.crowd.sittings > 0)
  own.sort_with((a, b) => a.crowd.visitors * b.crowd.sittings < b.crowd.visitors * a.crowd.sittings)
  own.truncate(3)
  own
}

// `turnout` is none if it isn't known.
pub data PastSitting { key date: Date, turnout: Int?, is_in_average: Bool }

// The oldest sitting comes first. `left_out` is the latest one's date, if it isn't in the average.
pub data History { band: BandCrowd, sittings: List<PastSitting>, left_out: Date? }

const weeks_of_history = 12

export query history(_: User, db: State, now: Now, id: Text) -> History {
  (band, today) = (bands.find(db, id), clock.today(now))
  recent = band.slot.day.dates_before(today, recent_weeks)
  left_out = if db.latest_turnout(id, band, today) is none { recent.last() } else { none }
  sittings = band.slot.day.dates_before(today, weeks_of_history).map(date => PastSitting {
    date,
    turnout: db.turnout(id, band, date),
    is_in_average: recent.has(date) and left_out != date,
  })

  History {
    band: BandCrowd { id, slot: band.slot, crowd: db.crowd(id, band, today) },
    sittings,
    left_out,
  }
}

pub data CountedSitting { date: Date, logged: Int, head_count: HeadCount? }

pub data CountRow {
  key id: Text,
  label: Text,
  slot: Slot,
  crowd: Crowd,
  sittings: List<CountedSitting>,
}

pub CountRow is fields.Fields

// Each band's last four sittings, oldest first.
export query count_sheet(_: Staff, db: State, now: Now) -> List<CountRow> {
  today = clock.today(now)
  db.timetable().map(((id, band)) => {
    sittings = band.slot.day.dates_before(today, recent_weeks).map(date => CountedSitting {
      date,
      logged: db.logged_for(id, band, date),
      head_count: db.head_counts.get((id, date)),
    })

    CountRow {
      id,
      label: band.slot.label(),
      slot: band.slot,
      crowd: db.crowd(id, band, today),
      sittings,
    }
  })
}

// Records how many really came to one of a band's last four sittings, or with none, forgets it.
// `shown` is the band's times on the sheet, which a page from an earlier release doesn't send.
export mutation set_head_count(
  _: Staff,
  edit db: State,
  edit tx: Tx,
  band_id: Text,
  date: Date,
  change: Edit<HeadCount?>,
  shown: Slot? = none,
) -> HeadCount? {
  band = bands.find(db, band_id)
  if not band.slot.day.dates_before(clock.today(tx.now), recent_weeks).has(date) {
    fail calls.invalid("That isn't one of the band's last {recent_weeks} sittings.")
  }

  if shown is some(slot) and not slot.covers(band.slot) {
    fail calls.invalid(
      "That band has gained hours, and is now {band.slot.label()}. Enter the count for those."
    )
  }

  count = change.over(db.head_counts.get((band_id, date)))
  match count {
    some(heads) => db.head_counts.put((band_id, date), heads)
    none => db.head_counts.remove((band_id, date))
  }

  count
}
