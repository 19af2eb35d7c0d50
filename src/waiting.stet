// What people do about their own place on the waiting list.
import calls { Edit }
import time { Date }
import server/backend { Now, Tx, User }
import ../share/hours { Wish }
import ./access
import ./clock
import ./state { Place, State }

pub data OwnPlace { position: Int, since: Date, wish: Wish }

// `place` is none for someone who isn't on the list.
pub data Standing { today: Date, list_length: Int, place: OwnPlace? }

export query standing(user: User, db: State, now: Now) -> Standing {
  place = access.own_position(db, user)
    .map(((position, saved)) => OwnPlace { position, since: saved.since, wish: saved.wish })
  Standing { today: clock.today(now), list_length: db.places.size(), place }
}

// Joining again from a second device changes nothing, so it can't cost anyone their position.
export mutation join(edit db: State, edit tx: Tx) {
  if db.places.has(tx.user_id) { return }
  if db.is_full_member(tx.user_id) { fail calls.invalid("You're already a full member.") }

  // If the clock has been set back, today's date would put them ahead of those who joined last.
  today = clock.today(tx.now)
  since = if db.line().last() is some((_, last)) and last.since > today {
    last.since
  } else {
    today
  }

  place = Place { since, ticket: tx.new_id() }
  db.places.insert(tx.user_id, place)
}

export mutation leave(edit db: State, edit tx: Tx) {
  db.take_off_list(tx.user_id, clock.today(tx.now))
}

export mutation set_wish(user: User, edit db: State, edit tx: Tx, change: Edit<Wish>) -> Wish {
  place = access.own_place(db, user)
  typed = change.over(place.wish)
  band_ids = db.bands.all().keys().filter(id => typed.band_ids.has(id))
  if typed.meanwhile is :chosen_bands and band_ids.is_empty() {
    fail calls.invalid("Tick at least one band that would suit you.")
  }

  wish = Wish { meanwhile: typed.meanwhile, band_ids }
  db.places.put(tx.user_id, Place { ..place, wish })
  wish
}
