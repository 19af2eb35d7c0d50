// The brief's main rule: no offer pushes a band over its limit. It's judged on the rows as a change
// leaves them, with all of its offers in place.
//
// This counts the rows afresh, and writes out the numbers in NOTES.md, so that a slip in
// crowds.stet can't get past it too. Don't merge the two.
part of state

fn offers_keep_limits(before: State, after: State, today: Date) -> Bool {
  after.bands.all().to_list().all(((id, band)) => {
    after.offers.all_new_values(
      before.offers,
      offer => offer.hours,
      hours => not hours.includes(id),
    ) or after.is_within_limit(id, band, today)
  })
}

fn State.is_within_limit(self, band_id: Str, band: Band, today: Date) -> Bool {
  (visitors, sittings) = @attendance(band_id, band, today)
  new_members = @memberships.all().values().count(it => it.holds_place(band_id, today))
  open_offers = @offers.all().values().count(it => it.holds_place(band_id, today))
  sittings > 0 and visitors <= (band.limit - new_members - open_offers) * sittings
}

// How many came to the band's last four sittings, and how many of those sittings have a figure.
fn State.attendance(self, band_id: Str, band: Band, today: Date) -> (Int, Int) {
  dates = band.slot.day.dates_before(today, 4)
  (
    dates.sum(date => @came_to(band_id, date)),
    dates.count(date => @has_figure(band_id, band, date)),
  )
}

fn State.came_to(self, band_id: Str, date: Date) -> Int {
  max(@visits.count_under((date, band_id)), @head_counts.get((band_id, date)) else 0)
}

// A sitting that nobody came to counts if the band was there, and the sauna was open that day.
fn State.has_figure(self, band_id: Str, band: Band, date: Date) -> Bool {
  @head_counts.has((band_id, date))
    or @visits.count_under((date, band_id)) > 0
    or (band.added < date and @visits.count_under(date) > 0)
}

fn Membership.holds_place(self, band_id: Str, today: Date) -> Bool {
  @hours.includes(band_id) and today.day_number() <= @hours_since.day_number() + 28
}

fn Offer.holds_place(self, band_id: Str, today: Date) -> Bool {
  @hours.includes(band_id) and @awaits_answer(today)
}
