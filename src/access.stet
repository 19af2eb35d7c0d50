// Who may see and do what. Queries and mutations get people's rows from these functions, and don't
// test the user themselves. An export that's only for the secretary takes `Staff`.
import calls
import server/backend { Staff, User }
import ./state { Membership, Place, State }

// ## The waiting list

// The user's place, and its position, which is 1 for whoever has waited longest.
pub fn own_position(db: State, user: User) -> (Int, Place)? {
  line = db.line()
  index = try line.find_where(((id, _)) => id == user.id)
  (index + 1, line[index].1)
}

pub fn own_place(db: State, user: User) -> Place {
  db.places.get(user.id) else fail calls.not_found("You aren't on the waiting list.")
}

pub fn whole_line(db: State, _: Staff) -> List<(Text, Place)> { db.line() }

pub fn place_of(db: State, _: Staff, id: Str) -> Place {
  db.places.get(id) else fail calls.not_found("They're no longer on the waiting list.")
}

// ## Members

pub fn own_membership(db: State, user: User) -> Membership? { db.memberships.get(user.id) }

pub fn all_memberships(db: State, _: Staff) -> List<(Text, Membership)> {
  db.memberships.all().to_list()
}

pub fn membership_of(db: State, _: Staff, id: Str) -> Membership {
  db.memberships.get(id) else fail calls.not_found("They're no longer a member.")
}
