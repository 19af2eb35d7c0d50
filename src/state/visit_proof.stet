// Proves that logging a visit makes room in no band. None of this runs.
part of state

// `has_crowd` gives the figures that the charts show, and that a round is judged by.
spec fn State.has_no_more_room_than(self, before: State, today: Date) -> Bool {
  every (id, band) in @bands.entries() {
    every was: Crowd {
      every now: Crowd {
        if before.has_crowd(id, band, today, was) and @has_crowd(id, band, today, now) {
          now.room() <= was.room()
        }
      }
    }
  }
}

// Whether this is `before` with one more visit, and with no other edit.
spec fn State.has_logged(self, before: State, key: VisitKey) -> Bool {
  identical(self, State { ..before, visits: @visits })
    and @visits.differs_only_at(before.visits, key)
    and @visits.row(key) is not none
}

proof fn visit_makes_no_room(before: State, after: State, key: VisitKey, today: Date) {
  require after.has_logged(before, key) and time.days_between(key.0, today) <= 7
  claim after.has_no_more_room_than(before, today)

  prove every (id, band) in after.bands.entries() {
    every was: Crowd {
      every now: Crowd {
        if before.has_crowd(id, band, today, was) and after.has_crowd(id, band, today, now) {
          now.room() <= was.room()
        }
      }
    }
  } by {
    visit_lowers_no_average(before, after, key, id, band, today)
    fuller_has_no_more_room(was, now)
  }
}

// The sittings that can no longer be logged are as they were, and the latest is no emptier.
proof fn visit_lowers_no_average(
  before: State,
  after: State,
  key: VisitKey,
  id: Text,
  band: Band,
  today: Date,
) {
  require after.has_logged(before, key) and time.days_between(key.0, today) <= 7

  spec sittings_before = before.recent_sittings(id, band, today)
  spec sittings = after.recent_sittings(id, band, today)
  claim (sittings == 0) == (sittings_before == 0)
  claim after.recent_visitors(id, band, today) * sittings_before
    >= before.recent_visitors(id, band, today) * sittings

  prove every date in band.settled_dates(today) {
    after.came_to(id, band, date) == before.came_to(id, band, date)
      and after.has_figure(id, band, date) == before.has_figure(id, band, date)
  } by {
    visit_adds_to_its_day(before, after, key, id, band, date)
  }

  prove after.settled_visitors(id, band, today) == before.settled_visitors(id, band, today)
  prove after.settled_sittings(id, band, today) == before.settled_sittings(id, band, today)

  if band.slot.day.dates_in_weeks_before(today, 1).first() is some(latest) {
    visit_adds_to_its_day(before, after, key, id, band, latest)
  }
}

proof fn fuller_has_no_more_room(was: Crowd, now: Crowd) {
  require now == Crowd { ..was, visitors: now.visitors, sittings: now.sittings }
  require (now.sittings == 0) == (was.sittings == 0)
  require now.visitors * was.sittings >= was.visitors * now.sittings
  claim now.room() <= was.room()

  // The room that's left now would have fitted before too, under the lower average.
  if now.room() > 0 {
    prove now.has_room_for(now.room())
    spare = was.limit - was.new_members - was.open_offers - now.room()
    prove now.visitors <= spare * now.sittings
    prove was.visitors * now.sittings <= spare * now.sittings * was.sittings
    prove was.visitors <= spare * was.sittings
    prove was.has_room_for(now.room())
  }
}

proof fn visit_adds_to_its_day(
  before: State,
  after: State,
  key: VisitKey,
  id: Text,
  band: Band,
  date: Date,
) {
  require after.has_logged(before, key)
  claim after.came_to(id, band, date) >= before.came_to(id, band, date)
  claim if date != key.0 {
    after.came_to(id, band, date) == before.came_to(id, band, date)
      and after.has_figure(id, band, date) == before.has_figure(id, band, date)
  }
}
