// Who may see and do what. Queries and mutations get people's rows from these functions, and don't
// test the user themselves. An export that's only for the secretary takes `Staff`.
import calls
import time { Date }
import server/backend { Staff, User }
import ../share/hours { Request }
import ../share/round { Desk }
import ../share/week
import ./clock
import ./state { Membership, Offer, Place, State, days_to_log }

// ## The waiting list

// The user's place, and its position, which is 1 for whoever has waited longest.
pub fn own_position(db: State, user: User) -> (Int, Place)? {
  claim (result is none) == (db.places.row(user.id) is none)
  claim if result is some((position, place)) {
    others = db.places.entries()
    db.places.row(user.id) == some(place)
      and position > others.count(((_, other)) => other.is_ahead_of(place))
      and position <= others.count(((_, other)) => not place.is_ahead_of(other))
  }

  line = db.line()
  index = try line.find_where(((id, _)) => id == user.id)
  (index + 1, line[index].1)
}

pub fn own_place(db: State, user: User) -> Place {
  db.places.get(user.id) else fail calls.not_found("You aren't on the waiting list.")
}

pub fn whole_line(db: State, _: Staff) -> List<(Text, Place)> { db.line() }

pub fn place_of(db: State, _: Staff, id: Str) -> Place {
  db.places.get(id) else fail calls.not_found("They're no longer on the waiting list.")
}

// ## Members

pub fn own_membership(db: State, user: User) -> Membership? { db.memberships.get(user.id) }

// The user's membership, and the ids of its bands.
pub fn own_limited_hours(db: State, user_id: Str) -> (Membership, List<Text>) {
  if db.memberships.get(user_id) is some(membership) and membership.hours is :limited(ids) {
    return (membership, ids)
  }

  fail calls.invalid("You aren't a limited member.")
}

pub fn all_memberships(db: State, _: Staff) -> List<(Text, Membership)> {
  db.memberships.all().to_list()
}

pub fn membership_of(db: State, _: Staff, id: Str) -> Membership {
  db.memberships.get(id) else fail calls.not_found("They're no longer a member.")
}

// ## Requests

pub fn own_request(db: State, user_id: Str) -> Request? { db.request_of(user_id) }

pub fn request_of(db: State, _: Staff, id: Str) -> Request? { db.request_of(id) }

// ## Offers

// With their ids, oldest first.
pub fn own_offers(db: State, user: User) -> List<(Text, Offer)> {
  claim every (id, offer) in result {
    db.offers.row(id) == some(offer) and offer.person_id == user.id
  }

  claim every (id, offer) in db.offers.entries() {
    if offer.person_id == user.id { result.has((id, offer)) }
  }

  db.offers.all_with_key(it => it.person, user.id).to_list()
}

// Someone else's offer gets the same refusal as one that doesn't exist.
pub fn own_offer(db: State, user_id: Str, id: Str) -> Offer {
  claim succeeds == (db.offers.row(id) is some(offer) and offer.person_id == user_id)
  claim if succeeds { db.offers.row(id) == some(result) }

  if db.offers.get(id) is some(offer) and offer.person_id == user_id { return offer }
  fail calls.not_found("That isn't one of your offers.")
}

pub fn all_offers(db: State, _: Staff) -> List<(Text, Offer)> { db.offers.all().to_list() }

pub fn any_offer(db: State, _: Staff, id: Str) -> Offer {
  db.offers.get(id) else fail calls.not_found("There's no such offer.")
}

pub fn desk(db: State, _: Staff, today: Date) -> Desk { db.desk(today) }

// ## Visits

// Returns why someone may not log this visit or take it back, or none if they may. The logbook asks
// this too, so the page offers only what the server would allow.
pub fn visit_refusal(db: State, user_id: Str, now: Moment, date: Date, band_id: Str) -> Str? {
  // It refuses only what the rules would, so a member can always log a visit that they made.
  claim (result is none)
    == (db.is_recent_sitting(user_id, band_id, date, now)
      and db.memberships.row(user_id) is some(member)
      and member.hours.includes(band_id))

  membership = db.memberships.get(user_id) else return "Only members can log visits."
  band = db.bands.get(band_id) else return "That band has been removed."
  if not membership.hours.includes(band_id) { return "That band isn't in your hours." }
  if week.weekday_of(date) != band.slot.day { return "That band isn't on that day." }
  if date < membership.joined { return "That was before you joined." }

  age = time.days_between(date, clock.today(now))
  if age > days_to_log {
    return "A visit can only be logged or taken back for a week."
  }

  has_begun = age > 0 or (age == 0 and band.slot.from <= week.minute_of(clock.local(now).time))
  if has_begun { none } else { "That sitting hasn't begun yet." }
}
