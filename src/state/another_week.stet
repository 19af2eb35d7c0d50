// What another week does to an offer, and whether one that has lapsed may have it.
part of state

pub const days_with_another_week = days_to_answer + 7

// Its last day if it's given another week, which is also the last day for giving that.
pub fn Offer.last_day_with_another_week(self) -> Date {
  claim time.days_between(@made, result) == 21

  @made.plus_days(days_with_another_week) else panic("it isn't the year 9999")
}

pub fn Offer.has_had_another_week(self) -> Bool { @answer_by >= @last_day_with_another_week() }

// Opens the offer through its 21st day. Call `reopening_refusal` first if it has lapsed.
pub fn Offer.with_another_week(self) -> Offer {
  Offer { ..self, answer_by: @last_day_with_another_week(), status: :unanswered, lapsed_slots: [] }
}

// Returns why an offer that's saved as lapsed can't be opened again, in words for the secretary, or
// none if it can. It has let its place go, so much that binds a new offer binds it too.
pub fn State.reopening_refusal(self, offer: Offer, today: Date) -> Text? {
  // Refusing every offer would be safe too, so this says exactly which are opened again.
  claim (result is none)
    == (@can_still_give(offer, today)
      and @has_no_rival(offer, today)
      and @has_room_for_one(offer.hours, today)
      and @is_still_in_turn(offer, today))

  own_place = @places.get(offer.person_id) else return "They're no longer on the waiting list."
  if @why_outdated(offer, today) is some(reason) { return reason }
  is_in_the_way = @offers_to(offer.person_id)
    .any(other => other.is_open(today) and (other.hours is :full or offer.hours is not :full))
  if is_in_the_way { return "They have another offer that's still open." }

  if @first_without_room(offer.hours, today) is some(band) {
    if band.crowd.sittings == 0 { return "{band.slot.label()} has no attendance figures." }
    return "{band.slot.label()} no longer has room for it."
  }

  ahead = try @first_owed(offer, own_place, today)
  "{ahead.name} has waited longer, and has to be offered a place first."
}

// Says so if it could no longer give its person just what it offered.
fn State.why_outdated(self, offer: Offer, today: Date) -> Str? {
  claim (result is none) == @can_still_give(offer, today)

  :limited(band_ids) = offer.hours else {
    return if @bands.size() == 0 { "All of the bands have been removed." } else { none }
  }

  if not band_ids.all(id => @bands.has(id)) { return "One of its bands has been removed." }
  if offer.lapsed_slots.is_empty() { return "The times that it offered weren't recorded." }
  if offer.lapsed_slots != @slots_of(offer.hours) {
    return "One of its bands no longer has the times that were offered."
  }

  membership = @memberships.get(offer.person_id)
  if offer.gives_up is none {
    return if membership is none { none } else { "They've become a member since it was made." }
  }

  is_same = membership is some(own) and own.hours is :limited(_) and own.hours_since <= offer.made
  if not is_same {
    return "The membership that it would have changed has ended."
  }

  if is_due_change_of_hours(@offers_to(offer.person_id), today) { return none }
  "They've accepted another change since it was made."
}

fn State.first_without_room(self, hours: Hours, today: Date) -> BandCrowd? {
  claim (result is none) == @has_room_for_one(hours, today)

  crowds = @crowds(today)
  prove every listed in crowds {
    @bands.row(listed.id) is some(band)
      and @bands.entries().has((listed.id, band))
      and (listed.crowd.room() > 0) == @fits_one_more(listed.id, band, today)
  } by {
    prove (listed.crowd.room() > 0) == listed.crowd.has_room_for(1)
  }

  crowds.first_where(band => hours.includes(band.id) and band.crowd.room() == 0)
}

// The first person ahead of that place who could be offered any of the offer's hours. Whoever got
// an offer on the day that it was made has had their turn at limited hours.
fn State.first_owed(self, offer: Offer, own_place: Place, today: Date) -> Applicant? {
  claim (result is none) == every (id, place) in @places.entries() {
    if place.is_ahead_of(own_place) { not @is_owed_first(id, place.wish, offer, today) }
  }

  for (id, place) in @line() {
    if not place.is_ahead_of(own_place) { continue }
    person = @applicant(id, place, today)
    is_owed = match offer.hours {
      :full => person.can_take_full
      :limited(band_ids) => band_ids.any(band_id => person.band_ids.has(band_id))
        and not @offers_to(id).any(it => it.made == offer.made and it.status is not :withdrawn)
    }

    if is_owed { return person }
  }

  none
}

// There was room for one more, and the offer is all that has changed the count.
pub proof fn reopening_keeps_limits(before: State, after: State, hours: Hours, today: Date) {
  require before.has_saved_lapses(today)
    and identical(after, State { ..before, offers: after.offers })
  require before.has_room_for_one(hours, today)
  require every band_id: Text {
    after.places_promised(band_id) <= before.places_promised(band_id) + 1
  }

  claim every (band_id, band) in after.bands.entries() {
    if hours.includes(band_id) { after.keeps_limit(band_id, band, today) }
  } by {
    prove before.fits_one_more(band_id, band, today)
    prove after.recent_visitors(band_id, band, today)
      == before.recent_visitors(band_id, band, today)
    prove after.recent_sittings(band_id, band, today)
      == before.recent_sittings(band_id, band, today)
    prove after.new_members_in(band_id, band, today) == before.new_members_in(band_id, band, today)
    prove before.places_promised(band_id) == before.places_offered(band_id, today)
  }
}

// Only its own person's offers have changed, so those ahead could take just what they could before.
pub proof fn reopening_keeps_order(
  before: State,
  after: State,
  id: Str,
  offer: Offer,
  today: Date,
) {
  require identical(after, State { ..before, offers: after.offers })
  require after.offers.differs_only_at(before.offers, id)
  require before.offers.row(id)?.person_id == some(offer.person_id)
  require before.is_still_in_turn(offer, today)
  claim after.is_still_in_turn(offer, today)

  own_place = before.places.row(offer.person_id) else never
  prove every (other_id, place) in before.places.entries() {
    if place.is_ahead_of(own_place) { not after.is_owed_first(other_id, place.wish, offer, today) }
  } by {
    prove other_id != offer.person_id
    prove not before.is_owed_first(other_id, place.wish, offer, today)
  }
}
