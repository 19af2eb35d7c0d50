// Works out each band's crowd from the saved rows. The offers and the charts share this, and
// it's proved to agree with the plain count in rules/limit.stet.
part of state

// The bands with their ids, in the order of the week.
pub fn State.timetable(self) -> List<(Text, Band)> {
  claim is_permutation(result, @bands.entries())

  @bands.all().to_list().sorted_by(((_, band)) => band.slot.order())
}

fn Band.counts_visits_on(self, date: Date) -> Bool {
  last_void = @void_through else return true
  date > last_void
}

// How many of the visits that were logged for a sitting count for its band.
pub fn State.logged_for(self, band_id: Str, band: Band, date: Date) -> Size {
  if band.counts_visits_on(date) { @visits_to(date, band_id) } else { 0 }
}

// How many came to a sitting, or none if it isn't known. People forget to log, so only a head count
// says that nobody came. Nor could everyone log a sitting from before its band was there.
pub fn State.turnout(self, band_id: Str, band: Band, date: Date) -> Size? {
  claim (result is not none) == @has_figure(band_id, band, date)
  claim (result else 0) == @came_to(band_id, band, date)

  // A sitting never passes for a quiet one because nobody recorded it, or few knew to log it.
  claim if result is not none and @head_counts.row((band_id, date)) is none {
    @visits.count_in(:under((date, band_id))) > 0 and result != 0 and date > band.added
  }

  logged = @logged_for(band_id, band, date)
  if @head_counts.get((band_id, date)) is some(counted) { return max(logged, counted) }
  if logged > 0 and date > band.added { logged } else { none }
}

// The figures of the sittings in a band's average that can no longer be logged.
fn State.settled_turnouts(self, band_id: Str, band: Band, today: Date) -> List<Size> {
  claim result.size == @settled_sittings(band_id, band, today)
  claim result.sum() == @settled_visitors(band_id, band, today)

  dates = band.slot.day.dates_before(today, recent_weeks)
    .filter(date => time.days_between(date, today) > days_to_log)
  @turnouts(band_id, band, dates)
}

fn State.turnouts(self, band_id: Str, band: Band, dates: [Date]) -> List<Size> {
  claim result.size == dates.count(date => @has_figure(band_id, band, date))
  claim result.sum() == dates.sum(date => @came_to(band_id, band, date))

  var turnouts = List<Size>()
  for done, date in dates {
    invariant turnouts.size == dates[..done].count(it => @has_figure(band_id, band, it))
    invariant turnouts.sum() == dates[..done].sum(it => @came_to(band_id, band, it))

    if @turnout(band_id, band, date) is some(turnout) { turnouts.push(turnout) }
  }

  turnouts
}

// What the latest sitting adds to a band's average, or none if it's left out. It's still being
// logged, so without a head count it may raise an average, but never lower one or make one.
pub fn State.latest_turnout(self, band_id: Str, band: Band, today: Date) -> Size? {
  claim result == @latest_figure(band_id, band, today)

  date = try band.slot.day.dates_before(today, 1).first()
  turnout = try @turnout(band_id, band, date)
  if @head_counts.has((band_id, date)) { return turnout }
  others = @settled_turnouts(band_id, band, today)
  if not others.is_empty() and turnout * others.size > others.sum() { turnout } else { none }
}

pub fn State.crowd(self, band_id: Str, band: Band, today: Date) -> Crowd {
  claim @has_crowd(band_id, band, today, result)

  var turnouts = @settled_turnouts(band_id, band, today)
  if @latest_turnout(band_id, band, today) is some(latest) { turnouts.push(latest) }
  Crowd {
    limit: band.limit,
    visitors: turnouts.sum(),
    sittings: turnouts.size,
    new_members: @memberships.all().values().count(it => it.is_new_in(band_id, band, today)),
    open_offers: @open_offers_in(band_id, today),
  }
}

fn State.open_offers_in(self, band_id: Str, today: Date) -> Size {
  claim result == @places_offered(band_id, today)

  open = @open_offers(today)

  // Each offer that the index finds is one of the rows, and the other way round.
  spec found = open.entry_list().filter(entry => entry.value.hours.includes(band_id))
  spec rows = @offers.entries().filter(((_, offer)) => offer.holds_place(band_id, today))
  proof pigeonhole(found, entry => entry.key, rows.map(row => row.0))
  prove @offers.entries().all_distinct(row => row.0)
  prove rows.all_distinct(row => row.0)
  prove every row in rows {
    open.get(row.0) == some(row.1) and row.1.hours.includes(band_id)
  }

  prove every row in rows {
    any entry in found { entry.key == row.0 }
  }

  proof pigeonhole(rows, row => row.0, found.map(entry => entry.key))

  open.count((_, offer) => offer.hours.includes(band_id))
}

pub fn State.crowds(self, today: Date) -> List<BandCrowd> {
  claim @has_crowds(today, result)

  @timetable()
    .map(((id, band)) => BandCrowd { id, slot: band.slot, crowd: @crowd(id, band, today) })
}

pub fn State.forget_head_counts(edit self, band_id: Str) {
  claim identical(self, State { ..old self, head_counts: @head_counts })
  claim every key: (Text, Date) {
    @head_counts.row(key) == if key.0 == band_id { none } else { (old self).head_counts.row(key) }
  }

  keys = @head_counts.keys_in(:under(band_id))
  for done, key in keys {
    invariant every other: (Text, Date) {
      @head_counts.row(other)
        == if keys[..done].has(other) { none } else { (old self).head_counts.row(other) }
    }

    @head_counts.remove(key)
  }
}

// A member is new until every sitting in the average is from after they got their hours. When a
// band gains hours, so do its limited members, whom the earlier head counts leave out.
fn Membership.is_new_in(self, band_id: Str, band: Band, today: Date) -> Bool {
  claim result == @holds_place(band_id, band, today)

  if not @hours.includes(band_id) { return false }
  is_recent(@hours_since, today)
    or @gains.any(gain => gain.band_ids.has(band_id) and is_recent(gain.date, today))
    or (@hours is :limited(_) and band.void_through is some(moved) and is_recent(moved, today))
}

fn is_recent(date: Date, today: Date) -> Bool { time.days_between(date, today) <= recent_weeks * 7 }

// ## What the claims mean

spec fn State.has_crowd(self, band_id: Str, band: Band, today: Date, crowd: Crowd) -> Bool {
  crowd.limit == band.limit
    and crowd.visitors == @recent_visitors(band_id, band, today)
    and crowd.sittings == @recent_sittings(band_id, band, today)
    and crowd.new_members == @new_members_in(band_id, band, today)
    and crowd.open_offers == @places_offered(band_id, today)
}

// The charts leave out an offer as soon as its last day is over. The limit counts the same ones
// once lapses have been saved, as they are before a round.
spec fn State.places_offered(self, band_id: Str, today: Date) -> Int {
  @offers.entries().count(((_, offer)) => offer.holds_place(band_id, today))
}

spec fn Offer.holds_place(self, band_id: Str, today: Date) -> Bool {
  @hours.includes(band_id) and @can_be_answered_on(today)
}

// Every band is listed with its true figures, and nothing else is.
spec fn State.has_crowds(self, today: Date, crowds: [BandCrowd]) -> Bool {
  (every listed in crowds {
    @bands.row(listed.id) is some(band) and @has_crowd(listed.id, band, today, listed.crowd)
  })
    and every (id, _) in @bands.entries() {
      any listed in crowds { listed.id == id }
    }
}
