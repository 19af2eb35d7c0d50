// Who came when is the most personal thing that the club knows, so State's `visits` is private.
// Apart from the rules, these functions are the only way to it. They give out counts, and the
// caller's own visits.
part of state

// A visit is to one band on one date, by one member, so none can be counted twice.
type VisitKey = (Date, Text, Text)

data Visit { logged_at: Moment }
data VisitIndexes { member: store.Index<Text> }

VisitIndexes is store.Indexes<VisitKey, Visit> {
  fn add_keys(edit self, key: VisitKey, _visit: Visit) { @member.add(key.2) }
}

// How long after a visit it can still be logged or taken back.
pub const days_to_log = 7

fn State.visits_to(self, date: Date, band_id: Str) -> Size { @visits.count_under((date, band_id)) }

// That's today, unless the clock has been set back since someone logged a later sitting.
pub fn State.last_logging_day(self, today: Date) -> Date {
  claim today <= result and every (key, _) in @visits.entries() { key.0 <= result }

  max(today, @visits.all().keys().map(key => key.0).max() else today)
}

// The date and the band of each.
pub fn State.own_visits(self, user: User) -> List<(Date, Text)> {
  claim every (date, band_id) in result { @visits.row((date, band_id, user.id)) is not none }
  claim every ((date, band_id, member_id), _) in @visits.entries() {
    if member_id == user.id { result.has((date, band_id)) }
  }

  @visits.all_with_key(it => it.member, user.id).keys().map(key => (key.0, key.1))
}

pub fn State.set_own_visit(edit self, tx: saved_state.Tx, date: Date, band_id: Str, came: Bool) {
  // A visit can only show that the sauna is fuller than it seemed, so it makes room in no band.
  spec today = clock.today(tx.now)
  proved require time.days_between(date, today) <= 7
  claim if came { @has_no_more_room_than(old self, today) }

  key: VisitKey = (date, band_id, tx.user_id)
  if not came {
    @visits.remove(key)
  } else if not @visits.has(key) {
    @visits.insert(key, Visit { logged_at: tx.now })
    proof visit_makes_no_room(old self, self, key, today)
  }
}

// Proves that no count tells who came: none changes if a visit was someone else's instead. Nothing
// calls this.
pub fn counts_hide_visitors(
  db: State,
  visit: (Date, Text, Text),
  other_id: Text,
  date: Date,
  band_id: Text,
) -> Bool fails nothing {
  claim result

  row = db.visits.get(visit) else return true
  others_visit: VisitKey = (visit.0, visit.1, other_id)
  if db.visits.has(others_visit) { return true }
  var swapped = copy db

  // allow(lost-edit): the copy is only compared with the original.
  swapped.visits.remove(visit)
  swapped.visits.insert(others_visit, row)
  swapped.visits_to(date, band_id) == db.visits_to(date, band_id)
}
