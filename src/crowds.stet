// Works out each band's crowd from the saved rows. The rules, the offers and the charts share this.
part of state

// The bands with their ids, in the order of the week.
pub fn State.timetable(self) -> List<(Text, Band)> {
  claim is_permutation(result, @bands.entries())

  @bands.all().to_list().sorted_by(((_, band)) => band.slot.order())
}

// How many came to a sitting, or none if it isn't known. A day on which nobody came at all is
// taken to be closed, or else a holiday or the summer would make a packed band look quiet.
pub fn State.turnout(self, band_id: Str, band: Band, date: Date) -> Size? {
  logged = @visits_to(date, band_id)
  if @head_counts.get((band_id, date)) is some(counted) { return max(logged, counted) }
  if logged > 0 or (date > band.added and @had_visits(date)) { logged } else { none }
}

pub fn State.crowd(self, band_id: Str, band: Band, today: Date) -> Crowd {
  dates = band.slot.day.dates_before(today, recent_weeks)
  turnouts = dates.filter_map(date => @turnout(band_id, band, date))
  Crowd {
    limit: band.limit,
    visitors: turnouts.sum(),
    sittings: turnouts.size,
    new_members: @memberships.all()
      .values()
      .count(it => it.is_new(today) and it.hours.includes(band_id)),
    open_offers: @open_offers(today).count((_, offer) => offer.hours.includes(band_id)),
  }
}

pub fn State.crowds(self, today: Date) -> List<BandCrowd> {
  @timetable()
    .map(((id, band)) => BandCrowd { id, slot: band.slot, crowd: @crowd(id, band, today) })
}

// A member is new until every sitting in the average is from after they got their hours.
fn Membership.is_new(self, today: Date) -> Bool {
  time.days_between(@hours_since, today) <= recent_weeks * 7
}
