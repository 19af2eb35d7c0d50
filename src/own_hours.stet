// What limited members do about their own hours.
import calls { Edit, Seen }
import server/backend { Tx, User }
import ../share/hours { Request }
import ../share/week { Slot }
import ./access
import ./bands
import ./state { Membership, State }

pub data OwnBand { key id: Text, slot: Slot }
pub data OwnHours { bands: List<OwnBand>, request: Request? }

// Returns none unless the user is a limited member.
export query mine(user: User, db: State) -> OwnHours? {
  membership = try access.own_membership(db, user)
  if membership.hours is :full { return none }
  OwnHours {
    bands: bands.listed(db, membership.hours).map(band => OwnBand { id: band.id, slot: band.slot }),
    request: access.own_request(db, user.id),
  }
}

// Makes a request, or alters the one that they have. A band that has been removed is dropped.
export mutation ask(edit db: State, edit tx: Tx, change: Edit<Request>) -> Request {
  claim keeps_list_and_offers(old db, db)

  (_, own_ids) = access.own_limited_hours(db, tx.user_id)
  if not db.places.has(tx.user_id) {
    fail calls.invalid("Join the waiting list to ask for other hours.")
  }

  typed = change.over(access.own_request(db, tx.user_id) else Request {})
  band_ids = db.bands.all().keys()
  wanted = band_ids.filter(id => typed.wanted.has(id))
  given_up = band_ids.filter(id => typed.given_up.has(id))
  if wanted.is_empty() { fail calls.invalid("Tick at least one band that you want.") }
  if wanted.any(id => own_ids.has(id)) {
    fail calls.invalid("You can only ask for bands that you don't have.")
  }

  if not given_up.all(id => own_ids.has(id)) {
    fail calls.invalid("You can only give up bands that you have.")
  }

  request = Request { wanted, given_up }
  db.set_request(tx.user_id, request)
  request
}

export mutation cancel(edit db: State, edit tx: Tx, seen: Seen<Request>) {
  claim keeps_list_and_offers(old db, db)

  seen.check_unchanged(access.own_request(db, tx.user_id) else return)
  db.set_request(tx.user_id, none)
}

export mutation give_back(edit db: State, edit tx: Tx, seen: Seen<OwnBand>) {
  claim keeps_list_and_offers(old db, db)

  id = seen.value.id
  (membership, own_ids) = access.own_limited_hours(db, tx.user_id)
  if not own_ids.has(id) { fail calls.invalid("That band isn't in your hours.") }
  seen.check_unchanged(OwnBand { id, slot: bands.find(db, id).slot })

  // A membership still names the bands that have been removed.
  kept = own_ids.filter(other => other != id)
  if not kept.any(other => db.bands.has(other)) {
    fail calls.invalid("That's your last band. To stop coming, give up your membership.")
  }

  db.memberships.put(tx.user_id, Membership { ..membership, hours: :limited(kept) })
}

// Someone's position, and whether they're due a full membership, depend on just these.
spec fn keeps_list_and_offers(before: State, after: State) -> Bool {
  identical(after.places, before.places) and identical(after.offers, before.offers)
}
