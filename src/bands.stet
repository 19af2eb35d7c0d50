// The secretary divides the week into bands, which everyone with an account can see.
import calls { Edit, Seen }
import time { TimeOfDay }
import server/backend { Staff, Tx, User }
import ../share/band_words
import ../share/crowd { Limit }
import ../share/hours { Hours }
import ../share/week { Slot, Weekday }
import ./access
import ./clock
import ./notices
import ./state { Band, State }

pub data ListedBand { key id: Text, slot: Slot, limit: Limit }

pub fn find(db: State, id: Str) -> Band {
  db.bands.get(id) else fail calls.not_found("That band has been removed.")
}

// As in "Every band" or "Mon 6–9, Wed 6–9".
pub fn describe(db: State, hours: Hours) -> Text {
  :limited(ids) = hours else return "Every band"
  band_words.capitalized(in_words(db, ids))
}

// As in "Tue 17–21, giving up Mon 6–9".
pub fn describe_change(db: State, gained: [Text], given_up: [Text]) -> Text {
  "{in_words(db, gained)}, giving up {in_words(db, given_up)}"
}

fn in_words(db: State, ids: [Text]) -> Text { band_words.list(ids, id => db.bands.get(id)?.slot) }

// The bands that some hours include, in the order of the week.
pub fn listed(db: State, hours: Hours) -> List<ListedBand> {
  db.timetable()
    .filter(((id, _)) => hours.includes(id))
    .map(((id, band)) => ListedBand { id, slot: band.slot, limit: band.limit })
}

export query list(_: User, db: State) -> List<ListedBand> { listed(db, :full) }

// How many limited members have the band.
export query limited_members(staff: Staff, db: State, id: Text) -> Int {
  access.all_memberships(db, staff)
    .count(((_, membership)) => membership.hours is :limited(ids) and ids.has(id))
}

// Adds the same hours on each of `days`, or else on none of them.
export mutation add(
  _: Staff,
  edit db: State,
  edit tx: Tx,
  days: List<Weekday>,
  from: TimeOfDay,
  until: TimeOfDay,
  limit: Limit,
) {
  if days.is_empty() {
    fail calls.invalid("Choose at least one day.", field: "days")
  }

  for day in days {
    invariant every id: Text {
      match ((old db).bands.row(id), db.bands.row(id)) {
        (some(earlier), band) => band == some(earlier)
        (none, some(band)) => db.is_free(band.slot, id)
        (none, none) => true
      }
    }

    id = tx.new_id()
    slot = free_slot(db, id, day, from, until)
    db.bands.insert(id, Band { slot, limit, added: clock.today(tx.now) })
  }
}

// A band's day can't be changed, since its past visits would then say nothing about it.
pub data Terms { from: TimeOfDay, until: TimeOfDay, limit: Limit }

fn Terms.new(band: Band) -> Terms {
  Terms {
    from: week.time_at(band.slot.from),
    until: week.time_at(band.slot.until),
    limit: band.limit,
  }
}

export mutation update(
  _: Staff,
  edit db: State,
  edit tx: Tx,
  id: Text,
  change: Edit<Terms>,
) -> Terms {
  band = find(db, id)
  Terms { from, until, limit } = change.over(Terms(band))
  var changed = Band { ..band, slot: free_slot(db, id, band.slot.day, from, until), limit }
  today = clock.today(tx.now)
  if changed.slot != band.slot {
    db.save_lapses(today)
    if is_offered(db, id) {
      fail calls.invalid(
        "That band is in an open offer, so its times can't be changed. Wait for the answer, or withdraw the offer."
      )
    }
  }

  // Its figures say nothing about the hours that it gains, so it starts afresh.
  if not band.slot.covers(changed.slot) {
    changed.void_through = db.last_logging_day(today)
    db.forget_head_counts(id)
    prove db.is_wiped(id, changed)
  }

  db.bands.put(id, changed)
  prove db.is_free(changed.slot, id)
  if changed.slot != band.slot { notices.announce_band(db, edit tx, id, band.slot) }
  Terms(changed)
}

// Its visits stay in their members' logbooks.
export mutation remove(_: Staff, edit db: State, edit tx: Tx, seen: Seen<ListedBand>) {
  id = seen.value.id
  band = find(db, id)
  seen.check_unchanged(ListedBand { id, slot: band.slot, limit: band.limit })
  db.save_lapses(clock.today(tx.now))
  check_not_needed(db, id)
  db.bands.remove(id)
  db.forget_head_counts(id)
  notices.announce_band(db, edit tx, id, band.slot)
}

// Whether it's in an offer of limited hours that hasn't been saved as closed.
fn is_offered(db: State, band_id: Str) -> Bool {
  claim result == any (_, offer) in db.offers.entries() {
    offer.status is :unanswered and offer.hours is :limited(ids) and ids.has(band_id)
  }

  unanswered = db.offers.all_by(it => it.unanswered).values()
  unanswered.any(offer => offer.hours is :limited(ids) and ids.has(band_id))
}

fn check_not_needed(db: State, band_id: Str) {
  claim if succeeds {
    every (_, offer) in db.offers.entries() {
      if offer.status is :unanswered and offer.hours is :limited(ids) { not ids.has(band_id) }
    }
  }

  claim if succeeds {
    every (_, membership) in db.memberships.entries() {
      if membership.hours is :limited(ids) and ids.has(band_id) {
        any id in ids { id != band_id and db.bands.has(id) }
      }
    }
  }

  if is_offered(db, band_id) {
    fail calls.invalid("That band is in an open offer. Wait for the answer, or withdraw the offer.")
  }

  for membership in db.memberships.all().values() {
    :limited(ids) = membership.hours else continue
    if ids.has(band_id) and not ids.any(id => id != band_id and db.bands.has(id)) {
      fail calls.invalid(
        "That's the only band that a member has. You can change its times instead."
      )
    }
  }
}

// Refuses times that are backward, or that overlap any band other than `band_id`.
fn free_slot(db: State, band_id: Str, day: Weekday, from: TimeOfDay, until: TimeOfDay) -> Slot {
  claim if succeeds { result.day == day and db.is_free(result, band_id) }

  slot = week.slot_between(day, from, until)
    else fail calls.invalid("A band has to end after it begins.", field: "until")

  for (id, other) in db.timetable() {
    if id != band_id and other.slot.overlaps(slot) {
      fail calls.invalid("That overlaps the band {other.slot.label()}.")
    }
  }

  slot
}
