// What limited members do about their own hours.
import calls { Seen }
import server/backend { Tx, User }
import ../share/week { Slot }
import ./access
import ./bands
import ./state { Membership, State }

pub data OwnBand { key id: Text, slot: Slot }
pub data OwnHours { bands: List<OwnBand> }

// Returns none unless the user is a limited member.
export query mine(user: User, db: State) -> OwnHours? {
  membership = try access.own_membership(db, user)
  if membership.hours is :full { return none }
  OwnHours {
    bands: bands.listed(db, membership.hours).map(band => OwnBand { id: band.id, slot: band.slot }),
  }
}

export mutation give_back(edit db: State, edit tx: Tx, seen: Seen<OwnBand>) {
  id = seen.value.id
  (membership, own_ids) = access.own_limited_hours(db, tx.user_id)
  if not own_ids.has(id) { fail calls.invalid("That band isn't in your hours.") }
  seen.check_unchanged(OwnBand { id, slot: bands.find(db, id).slot })

  // A membership still names the bands that have been removed.
  kept = own_ids.filter(other => other != id)
  if not kept.any(other => db.bands.has(other)) {
    fail calls.invalid("That's your last band. To stop coming, give up your membership.")
  }

  db.memberships.put(tx.user_id, Membership { ..membership, hours: :limited(kept) })
}
