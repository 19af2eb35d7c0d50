// The days of the week, and the stretches of them that the secretary makes into bands.
import time { Date, TimeOfDay }

pub table Weekday | label: Str  | short: Str {
  monday          | "Monday"    | "Mon"
  tuesday         | "Tuesday"   | "Tue"
  wednesday       | "Wednesday" | "Wed"
  thursday        | "Thursday"  | "Thu"
  friday          | "Friday"    | "Fri"
  saturday        | "Saturday"  | "Sat"
  sunday          | "Sunday"    | "Sun"
}

pub fn weekday_of(date: Date) -> Weekday { Weekday.all[date.weekday() - 1] }

expect weekday_of(Date { year: 2027, month: 3, day: 7 }) is :sunday

// The last `count` dates of this weekday, oldest first. Today is never one of them.
pub fn Weekday.dates_before(self, today: Date, count: Int) -> List<Date> {
  claim result == @dates_in_weeks_before(today, count)
  claim every date in result {
    date.weekday() == Int(self) + 1 and 1 <= time.days_between(date, today) <= 7 * count
  }

  var dates = List<Date>()
  for days in -7 * count..0 {
    if today.plus_days(days) is some(date) and weekday_of(date) == self { dates.push(date) }
  }

  dates
}

pub spec fn Weekday.dates_in_weeks_before(self, today: Date, weeks: Int) -> List<Date> {
  opaque

  range_list(-7 * weeks, 0).flat_map(days => {
    date = time.date_of_epoch_day(time.epoch_day(today) + days)
    is_in_calendar = time.days_between(today, date) == days
    if is_in_calendar and date.weekday() == Int(self) + 1 { [date] } else { [] }
  })
}

test "a weekday's recent dates are the ones in that many weeks before today" {
  (day, today) = (Weekday.all[each(0..7)], Date { year: 2027, month: 3, day: each(1..=7) })
  two_weeks = (today.plus_days(-14) else never).through(today.plus_days(-1) else never)
  expect day.dates_before(today, 2) == two_weeks.filter(date => weekday_of(date) == day)
}

const minutes_in_day = 1440

// A time of day, in minutes since midnight.
pub type Minute = Int where 0 <= it <= minutes_in_day

// When a band is. It includes `from`, and ends just before `until`.
pub data Slot { day: Weekday, from: Minute, until: Minute } where from < until

// Returns none unless it ends after it begins. An end of 00:00 is the midnight that ends the day.
pub fn slot_between(day: Weekday, from: TimeOfDay, until: TimeOfDay) -> Slot? {
  start = minute_of(from)
  end = if minute_of(until) == 0 { minutes_in_day } else { minute_of(until) }
  if start < end { Slot { day, from: start, until: end } } else { none }
}

pub fn minute_of(clock: TimeOfDay) -> Minute { clock.hour * 60 + clock.minute }

pub fn time_at(minute: Minute) -> TimeOfDay {
  TimeOfDay.from_ms_since_midnight(minute % minutes_in_day * 60_000)
}

pub fn Slot.overlaps(self, other: Slot) -> Bool {
  claim result == (@day == other.day and max(@from, other.from) < min(@until, other.until))

  @day == other.day and @from < other.until and other.from < @until
}

// Whether it includes every minute that `other` does.
pub fn Slot.covers(self, other: Slot) -> Bool {
  @day == other.day and @from <= other.from and other.until <= @until
}

// Sorting by this puts slots in the order of the week.
pub fn Slot.order(self) -> Int { Int(@day) * minutes_in_day + @from }

// As in "6–9" or "17:30–20".
pub fn Slot.times(self) -> Text { "{clock_text(@from)}–{clock_text(@until)}" }

// As in "Tue 17:30–20".
pub fn Slot.label(self) -> Text { "{@day.short} {@times()}" }

fn clock_text(minute: Minute) -> Text {
  if minute % 60 == 0 { "{minute / 60}" } else { "{minute / 60}:{(minute % 60).zero_pad(2)}" }
}

expect Slot { day: :tuesday, from: 1025, until: 1440 }.label() == "Tue 17:05–24"
