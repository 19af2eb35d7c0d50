// Who came when is the most personal thing that the club knows, so State's `visits` is private.
// These functions are the only way to it. They give out counts, and the caller's own visits.
part of state

// A visit is to one band on one date, by one member, so none can be counted twice.
type VisitKey = (Date, Text, Text)

data Visit { logged_at: Moment }
data VisitIndexes { member: store.Index<Text> }

VisitIndexes is store.Indexes<VisitKey, Visit> {
  fn add_keys(edit self, key: VisitKey, _visit: Visit) { @member.add(key.2) }
}

// How long after a visit it can still be logged or taken back.
pub const days_to_log = 7

pub fn State.visits_to(self, date: Date, band_id: Str) -> Size {
  @visits.count_under((date, band_id))
}

fn State.had_visits(self, date: Date) -> Bool { @visits.count_under(date) > 0 }

// The date and the band of each.
pub fn State.own_visits(self, user: User) -> List<(Date, Text)> {
  @visits.all_with_key(it => it.member, user.id).keys().map(key => (key.0, key.1))
}

pub fn State.set_own_visit(edit self, tx: saved_state.Tx, date: Date, band_id: Str, came: Bool) {
  key: VisitKey = (date, band_id, tx.user_id)
  if not came {
    @visits.remove(key)
  } else if not @visits.has(key) {
    @visits.insert(key, Visit { logged_at: tx.now })
  }
}
