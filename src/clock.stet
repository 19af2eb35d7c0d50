// The club keeps Helsinki's time, wherever the server or the reader is.
import calls
import time { Date }
import tzdata
import zone { LocalTime }
import ../share/dates

const helsinki = tzdata.load("Europe/Helsinki") else panic("tzdata has every zone")

pub fn local(now: Moment) -> LocalTime { helsinki.to_local(now) }
pub fn today(now: Moment) -> Date { local(now).date }

// Refuses a date that nobody can have been waiting or a member since.
pub fn check_since(date: Date, now: Moment) {
  if dates.too_early(date) is some(reason) { fail calls.invalid(reason, field: "since") }
  if date > today(now) {
    fail calls.invalid("That date hasn't come yet.", field: "since")
  }
}

expect "{today(time.parse("2027-01-09T21:59:00Z") else never)}" == "2027-01-09"
expect "{today(time.parse("2027-01-09T22:00:00Z") else never)}" == "2027-01-10"
expect "{today(time.parse("2027-07-09T21:00:00Z") else never)}" == "2027-07-10"
