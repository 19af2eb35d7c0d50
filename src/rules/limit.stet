// The brief's main rule: no offer pushes a band over its limit. It's judged on the rows as a save
// leaves them, with all of its offers in place.
//
// This counts the rows afresh, and writes out the numbers in NOTES.md, so that a slip in
// state/crowds.stet can't get past it too. Don't merge the two.
part of state

fn offers_keep_limits(before: State, after: State, today: Date) -> Bool {
  adds_no_offer(before, after) or after.bands.all().to_list().all(((id, band)) => {
    gets_no_offer = after.offers.all_changes(before.offers, (_, old_offer, new_offer) => {
      old_offer is not none or new_offer?.hours.includes(id) != true
    })

    gets_no_offer or after.is_within_limit(id, band, today)
  })
}

fn State.is_within_limit(self, band_id: Str, band: Band, today: Date) -> Bool {
  claim result == @keeps_limit(band_id, band, today)

  dates = band.slot.day.dates_before(today, 4).filter(date => time.days_between(date, today) > 7)
  var visitors = dates.sum(date => @heads_at(band_id, band, date))
  var sittings = dates.count(date => @is_counted(band_id, band, date))
  prove visitors == @settled_visitors(band_id, band, today)
  prove sittings == @settled_sittings(band_id, band, today)
  if band.slot.day.dates_before(today, 1).first() is some(latest) {
    came = @heads_at(band_id, band, latest)
    if @head_counts.has((band_id, latest)) or (sittings > 0 and came * sittings > visitors) {
      visitors += came
      sittings += 1
    }
  }

  new_members = @memberships.all().values().count(it => it.holds_place(band_id, band, today))
  open_offers =
    @offers.all().values().count(it => it.is_saved_as_open() and it.hours.includes(band_id))
  prove visitors == @recent_visitors(band_id, band, today)
  prove sittings == @recent_sittings(band_id, band, today)
  prove new_members == @new_members_in(band_id, band, today)
  prove open_offers == @places_promised(band_id)
  sittings > 0 and visitors <= (band.limit - new_members - open_offers) * sittings
}

fn State.heads_at(self, band_id: Str, band: Band, date: Date) -> Int {
  claim result == @came_to(band_id, band, date)

  if date <= band.added and not @head_counts.has((band_id, date)) { return 0 }
  logged = if band.is_void_on(date) { 0 } else { @visits.count_under((date, band_id)) }
  max(logged, @head_counts.get((band_id, date)) else 0)
}

fn State.is_counted(self, band_id: Str, band: Band, date: Date) -> Bool {
  claim result == @has_figure(band_id, band, date)

  @head_counts.has((band_id, date)) or @heads_at(band_id, band, date) > 0
}

fn Band.is_void_on(self, date: Date) -> Bool { @void_through is some(last) and date <= last }

fn Membership.holds_place(self, band_id: Str, band: Band, today: Date) -> Bool {
  earliest = today.day_number() - 28
  has_new_times = band.void_through is some(date) and date.day_number() >= earliest
  is_gained = @gains.any(gain => gain.date.day_number() >= earliest and gain.band_ids.has(band_id))
  @hours.includes(band_id)
    and (@hours_since.day_number() >= earliest
      or is_gained
      or (@hours is not :full and has_new_times))
}

// ## What the claims mean

// The average, the new members and the open offers come to no more than the limit. Both
// sides are multiplied by the number of sittings in the average.
spec fn State.keeps_limit(self, band_id: Str, band: Band, today: Date) -> Bool {
  sittings = @recent_sittings(band_id, band, today)
  held = @new_members_in(band_id, band, today) + @places_promised(band_id)
  sittings > 0 and @recent_visitors(band_id, band, today) + held * sittings <= band.limit * sittings
}

spec fn State.recent_visitors(self, band_id: Str, band: Band, today: Date) -> Int {
  @settled_visitors(band_id, band, today) + (@latest_figure(band_id, band, today) else 0)
}

spec fn State.recent_sittings(self, band_id: Str, band: Band, today: Date) -> Int {
  latest = if @latest_figure(band_id, band, today) is none { 0 } else { 1 }
  @settled_sittings(band_id, band, today) + latest
}

// The sitting in the past 7 days counts if it has a head count, or is above the others' average.
spec fn State.latest_figure(self, band_id: Str, band: Band, today: Date) -> Int? {
  date = try band.slot.day.dates_in_weeks_before(today, 1).first()
  (came, others) = (@came_to(band_id, band, date), @settled_sittings(band_id, band, today))
  is_above = others > 0 and came * others > @settled_visitors(band_id, band, today)
  if is_above or @head_counts.row((band_id, date)) is not none { came } else { none }
}

spec fn State.settled_visitors(self, band_id: Str, band: Band, today: Date) -> Int {
  band.settled_dates(today).sum(date => @came_to(band_id, band, date))
}

spec fn State.settled_sittings(self, band_id: Str, band: Band, today: Date) -> Int {
  band.settled_dates(today).count(date => @has_figure(band_id, band, date))
}

// The other three of its last four sittings.
spec fn Band.settled_dates(self, today: Date) -> List<Date> {
  @slot.day.dates_in_weeks_before(today, 4).filter(date => time.days_between(date, today) > 7)
}

// Up to and including the day that the band was added, visits count only beside a head count.
spec fn State.came_to(self, band_id: Str, band: Band, date: Date) -> Int {
  if date <= band.added and @head_counts.row((band_id, date)) is none { return 0 }
  logged = if band.is_void_on(date) { 0 } else { @visits.count_in(:under((date, band_id))) }
  max(logged, @head_counts.row((band_id, date)) else 0)
}

// Only a head count says that nobody came.
spec fn State.has_figure(self, band_id: Str, band: Band, date: Date) -> Bool {
  @head_counts.row((band_id, date)) is not none or @came_to(band_id, band, date) > 0
}

spec fn State.new_members_in(self, band_id: Str, band: Band, today: Date) -> Int {
  @memberships.entries().count(((_, membership)) => membership.holds_place(band_id, band, today))
}

spec fn State.places_promised(self, band_id: Str) -> Int {
  @offers.entries()
    .count(((_, offer)) => offer.is_saved_as_open() and offer.hours.includes(band_id))
}
