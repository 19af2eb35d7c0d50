// How crowded the sauna gets. Everyone with an account sees these figures, which name nobody.
import calls { Edit }
import time { Date }
import server/backend { Now, Staff, Tx, User }
import ../share/crowd { BandCrowd, recent_weeks }
import ./bands
import ./clock
import ./state { State }

pub type HeadCount = state.HeadCount

export query week(_: User, db: State, now: Now) -> List<BandCrowd> { db.crowds(clock.today(now)) }

// Records how many really came to one of the sittings in a band's average, or with none, forgets
// it.
export mutation set_head_count(
  _: Staff,
  edit db: State,
  edit tx: Tx,
  band_id: Text,
  date: Date,
  change: Edit<HeadCount?>,
) -> HeadCount? {
  band = bands.find(db, band_id)
  if not band.slot.day.dates_before(clock.today(tx.now), recent_weeks).has(date) {
    fail calls.invalid("That isn't one of the band's last {recent_weeks} sittings.")
  }

  count = change.over(db.head_counts.get((band_id, date)))
  match count {
    some(heads) => db.head_counts.put((band_id, date), heads)
    none => db.head_counts.remove((band_id, date))
  }

  count
}
