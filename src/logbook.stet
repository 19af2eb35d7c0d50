// The logbook that a member sees, where they tick the sittings that they came to.
import time { Date }
import server/backend { User }
import ../share/week { Slot }
import ./access
import ./clock
import ./state { State, days_to_log }

// A visit `is_fixed` if it's to a band that the member no longer has.
pub data Sitting { key band_id: Text, slot: Slot, came: Bool, is_fixed: Bool }
pub data Day { key date: Date, sittings: List<Sitting> }

// `days` has the sittings that can be logged now and the week's fixed visits, with the latest day
// first.
pub data Logbook { today: Date, days: List<Day>, visit_count: Int }

pub fn Logbook.new(db: State, user: User, now: Moment) -> Logbook {
  (today, visits) = (clock.today(now), db.own_visits(user))
  hours = access.own_membership(db, user)?.hours
  var days = List<Day>()
  for age in 0..=days_to_log {
    date = today.plus_days(-age) else continue
    sittings = db.timetable().filter_map(((id, band)) => {
      is_fixed = hours is some(own) and not own.includes(id) and visits.has((date, id))
      if not is_fixed and access.visit_refusal(db, user.id, now, date, id) is not none {
        return none
      }

      some(Sitting { band_id: id, slot: band.slot, came: visits.has((date, id)), is_fixed })
    })

    if not sittings.is_empty() { days.push(Day { date, sittings }) }
  }

  Logbook { today, days, visit_count: visits.size }
}
