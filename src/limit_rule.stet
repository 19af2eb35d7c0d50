// The brief's main rule: no offer pushes a band over its limit. It's judged on the rows as a change
// leaves them, with all of its offers in place.
//
// This counts the rows afresh, and writes out the numbers in NOTES.md, so that a slip in
// crowds.stet can't get past it too. Don't merge the two.
part of state

fn offers_keep_limits(before: State, after: State, today: Date) -> Bool {
  adds_no_offer(before, after) or after.bands.all().to_list().all(((id, band)) => {
    gets_no_offer = after.offers.all_changes(before.offers, (_, old_offer, new_offer) => {
      old_offer is not none or new_offer?.hours.includes(id) != true
    })

    gets_no_offer or after.is_within_limit(id, band, today)
  })
}

fn State.is_within_limit(self, band_id: Str, band: Band, today: Date) -> Bool {
  claim result == @keeps_limit(band_id, band, today)

  dates = band.slot.day.dates_before(today, 4)
  visitors = dates.sum(date => @came_to(band_id, date))
  sittings = dates.count(date => @has_figure(band_id, band, date))
  new_members = @memberships.all().values().count(it => it.holds_place(band_id, today))
  open_offers = @offers.all().values().count(it => it.is_binding() and it.hours.includes(band_id))
  prove visitors == @recent_visitors(band_id, band, today)
  prove sittings == @recent_sittings(band_id, band, today)
  prove new_members == @new_members_in(band_id, today)
  prove open_offers == @places_promised(band_id)
  sittings > 0 and visitors <= (band.limit - new_members - open_offers) * sittings
}

fn State.came_to(self, band_id: Str, date: Date) -> Int {
  max(@visits.count_under((date, band_id)), @head_counts.get((band_id, date)) else 0)
}

// A sitting that nobody came to counts if the band was there, and the sauna was open that day.
fn State.has_figure(self, band_id: Str, band: Band, date: Date) -> Bool {
  @head_counts.has((band_id, date))
    or @visits.count_under((date, band_id)) > 0
    or (band.added < date and @visits.count_under(date) > 0)
}

fn Membership.holds_place(self, band_id: Str, today: Date) -> Bool {
  @hours.includes(band_id) and today.day_number() <= @hours_since.day_number() + 28
}

// ## What the claims mean

// The average, the new members and the open offers come to no more than the limit. Both
// sides are multiplied by the number of sittings in the average.
spec fn State.keeps_limit(self, band_id: Str, band: Band, today: Date) -> Bool {
  sittings = @recent_sittings(band_id, band, today)
  held = @new_members_in(band_id, today) + @places_promised(band_id)
  sittings > 0 and @recent_visitors(band_id, band, today) + held * sittings <= band.limit * sittings
}

spec fn State.recent_visitors(self, band_id: Str, band: Band, today: Date) -> Int {
  band.slot.day.dates_in_weeks_before(today, 4).sum(date => @came_to(band_id, date))
}

spec fn State.recent_sittings(self, band_id: Str, band: Band, today: Date) -> Int {
  band.slot.day.dates_in_weeks_before(today, 4).count(date => @has_figure(band_id, band, date))
}

spec fn State.new_members_in(self, band_id: Str, today: Date) -> Int {
  @memberships.entries().count(((_, membership)) => membership.holds_place(band_id, today))
}

spec fn State.places_promised(self, band_id: Str) -> Int {
  @offers.entries().count(((_, offer)) => offer.is_binding() and offer.hours.includes(band_id))
}
