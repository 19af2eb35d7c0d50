// Giving an offer another week.
part of state

pub const days_with_extra_week = days_to_answer + 7

// Its last day if it's given another week, which is also the last day for giving that.
pub fn Offer.extended_last_day(self) -> Date {
  claim time.days_between(@made, result) == 21

  @made.plus_days(days_with_extra_week) else panic("it isn't the year 9999")
}

pub fn Offer.has_extra_week(self) -> Bool { @answer_by >= @extended_last_day() }
