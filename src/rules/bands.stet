// What may happen to a band and its head counts.
part of state

fn check_bands(
  before: State,
  after: State,
  edit tx: saved_state.Tx,
  is_secretary: Bool,
  today: Date,
) {
  same_bands = after.bands.all_changes(before.bands, (_, _, _) => false)
    and after.head_counts.all_changes(before.head_counts, (_, _, _) => false)
  kept_bands =
    tx.keeps_rule("only the secretary sets the bands and head counts", is_secretary or same_bands)
  proved require kept_bands

  kept_apart = tx.keeps_rule("bands never overlap", bands_stay_apart(before, after))
  proved require kept_apart

  kept_days = tx.keeps_rule("a band keeps its day", bands_keep_days(before, after))
  proved require kept_days

  kept_needed = tx.keeps_rule(
    "a band isn't removed while an offer or a member needs it",
    needed_bands_stay(before, after),
  )
  proved require kept_needed

  kept_times = tx.keeps_rule(
    "limited hours are accepted only at the times that were offered",
    offered_times_stay(before, after),
  )
  proved require kept_times

  kept_afresh = tx.keeps_rule(
    "a band that gains hours starts afresh",
    new_hours_start_afresh(before, after, today),
  )
  proved require kept_afresh

  kept_counts = tx.keeps_rule(
    "a head count is for one of its band's last four sittings",
    only_recent_counts(before, after, today),
  )
  proved require kept_counts
}

fn Band.is_held_on(self, date: Date) -> Bool { date.weekday() == Int(@slot.day) + 1 }

fn bands_stay_apart(before: State, after: State) -> Bool {
  after.bands.all_changes(before.bands, (id, _, new_band) => {
    band = new_band else return true
    after.is_free(band.slot, id)
  })
}

// Whether no band overlaps the slot, apart from `band_id`.
pub fn State.is_free(self, slot: Slot, band_id: Str) -> Bool {
  claim result == every id: Text {
    if id != band_id and @bands.row(id) is some(other) { not other.slot.overlaps(slot) }
  }

  @bands.all().to_list().all(((id, other)) => id == band_id or not other.slot.overlaps(slot))
}

// With another day, or a later date of adding, its busy sittings would drop out of its average.
fn bands_keep_days(before: State, after: State) -> Bool {
  after.bands.all_changes(before.bands, (_, old_band, new_band) => {
    (some(earlier), some(band)) = (old_band, new_band) else return true
    band.slot.day == earlier.slot.day and band.added == earlier.added
  })
}

fn needed_bands_stay(before: State, after: State) -> Bool {
  after.bands.all_changes(before.bands, (id, _, new_band) => {
    if new_band is not none { return true }
    is_offered = after.offers.all().values().any(offer => {
      offer.is_saved_as_open() and offer.hours is :limited(ids) and ids.has(id)
    })

    strands_member = after.memberships.all().values().any(membership => {
      membership.hours is :limited(ids) and ids.has(id) and not ids.any(it => after.bands.has(it))
    })

    not is_offered and not strands_member
  })
}

// From the save that makes an offer to the one that accepts it, its bands keep their times.
fn offered_times_stay(before: State, after: State) -> Bool {
  after.bands.all_changes(before.bands, (id, old_band, new_band) => {
    if old_band?.slot == new_band?.slot or old_band is none { return true }
    after.offers.all().to_list().all(((offer_id, offer)) => {
      is_just_accepted = offer.status is :accepted and before.offers.get(offer_id) != some(offer)
      not ((offer.is_saved_as_open() or is_just_accepted)
        and offer.hours is :limited(ids)
        and ids.has(id))
    })
  })
}

fn Band.has_gained_on(self, earlier: Band) -> Bool {
  @slot.from < earlier.slot.from or earlier.slot.until < @slot.until
}

// No other save moves `void_through`, so none brings back a figure that was lost.
fn new_hours_start_afresh(before: State, after: State, today: Date) -> Bool {
  after.bands.all_changes(before.bands, (id, old_band, new_band) => {
    (some(earlier), some(band)) = (old_band, new_band) else return true
    if not band.has_gained_on(earlier) { return band.void_through == earlier.void_through }
    band.is_void_on(today) and after.has_no_figures(id, band)
  })
}

fn State.has_no_figures(self, band_id: Str, band: Band) -> Bool {
  claim result == @is_wiped(band_id, band)
  claim if result {
    every date: Date { not @has_figure(band_id, band, date) }
  }

  prove every date: Date {
    if @visits.count_in(:under((date, band_id))) > 0 {
      any (key, _) in @visits.entries() { key.0 == date }
    }
  } by {
    counted_visit_exists(self, band_id, date)
  }

  @head_counts.all().keys().all(key => key.0 != band_id)
    and @visits.all().keys().all(key => band.is_void_on(key.0))
}

fn only_recent_counts(before: State, after: State, today: Date) -> Bool {
  after.head_counts.all_changes(before.head_counts, (key, _, count) => {
    (band_id, date) = key
    band = after.bands.get(band_id) else return count is none  // They go along with their band.
    if count is none
        and before.bands.get(band_id) is some(earlier)
        and band.has_gained_on(earlier) {
      return true
    }

    band.is_held_on(date) and 1 <= time.days_between(date, today) <= 28
  })
}

// ## What the claims mean

// It has no head count, and every visit that has been logged is too early to count for it.
pub spec fn State.is_wiped(self, band_id: Str, band: Band) -> Bool {
  (every date: Date { @head_counts.row((band_id, date)) is none })
    and every (key, _) in @visits.entries() { band.is_void_on(key.0) }
}

proof fn counted_visit_exists(db: State, band_id: Str, date: Date) {
  claim if db.visits.count_in(:under((date, band_id))) > 0 {
    any (key, _) in db.visits.entries() { key.0 == date }
  }
}
