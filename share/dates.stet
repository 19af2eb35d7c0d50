// Dates in words. The page and the mail share these, so that they always agree.
import time { Date }
import ./week

// As in "2 Mar 2027".
pub fn in_full(date: Date) -> Text { "{date.day} {month(date)} {date.year}" }

// As in "2 Mar".
pub fn short(date: Date) -> Text { "{date.day} {month(date)}" }

// As in "Tue 2 Mar".
pub fn with_weekday(date: Date) -> Text { "{week.weekday_of(date).short} {date.day} {month(date)}" }

fn month(date: Date) -> Str { time.month_names[date.month - 1].first_bytes(3) }

// Says so if the date is too early for anyone to have been waiting or a member since.
pub fn too_early(since: Date) -> Str? {
  if since.year < 1900 { "The date can't be before 1 January 1900." } else { none }
}

// How long it's been, rounded down, as in "12 days" or "2 years 3 months".
pub fn span(since: Date, today: Date) -> Text {
  calendar_months = (today.year - since.year) * 12 + today.month - since.month
  months = if today.day < since.day { calendar_months - 1 } else { calendar_months }
  if months < 1 {
    // `since` can be later than today if the server's clock has been set back.
    return max(0, time.days_between(since, today)).with_noun("day", "days")
  }

  years = (months / 12).with_noun("year", "years")
  rest = (months % 12).with_noun("month", "months")
  if months < 12 { rest } else if months % 12 == 0 { years } else { "{years} {rest}" }
}

test "a span is in whole days, months or years" {
  today = Date { year: 2027, month: 3, day: 10 }
  span_since = [
    "2027-03-10", "2027-02-11", "2027-02-10", "2026-03-11", "2026-03-10", "2024-11-30",
  ].map(text => span(Date.parse(text) else never, today))
  expect span_since == ["0 days", "27 days", "1 month", "11 months", "1 year", "2 years 3 months"]
}
