// The register of members. People on the waiting list only get into it by accepting an offer.
import calls { Seen }
import fields
import time { Date }
import server/backend { After, Staff, Tx, User }
import ../share/hours { Hours }
import ./access
import ./account { UserName }
import ./bands
import ./clock
import ./mail_settings
import ./people
import ./state { Membership, State }

pub table Kind | label: Str {
  full         | "Full"
  limited      | "Limited"
}

pub fn Kind.new(hours: Hours) -> Kind {
  if hours is :full { :full } else { :limited }
}

// `hours` is in words.
pub data Row { key id: Text, name: Text, kind: Kind, hours: Text, joined: Date }
pub Row is fields.Fields

fn Row.new(db: State, id: Str, membership: Membership) -> Row {
  Row {
    id,
    name: account.name_of(db, id),
    kind: Kind(membership.hours),
    hours: bands.describe(db, membership.hours),
    joined: membership.joined,
  }
}

export query everyone(staff: Staff, db: State) -> List<Row> {
  access.all_memberships(db, staff).map(((id, membership)) => Row(db, id, membership))
}

export query mine(user: User, db: State) -> Row? {
  access.own_membership(db, user).map(membership => Row(db, user.id, membership))
}

// Enters a full member from the club's paper records, and invites them if they have no account.
export mutation add(_: Staff, name: UserName, email: Text, since: Date) -> After<NewMember, ()> {
  mail_settings.check_can_send()
  After(NewMember { name, email, since })
}

data NewMember { name: UserName, email: Text, since: Date }

NewMember is backend.Change {
  fn save(self, staff: Staff, edit db: State, edit tx: Tx) {
    // Nobody gets a membership that was entered under another name.
    claim every id: Text {
      if db.memberships.row(id) != (old db).memberships.row(id) { db.names.row(id) == some(@name) }
    }

    clock.check_since(@since, tx.now)
    id = people.find_or_invite(staff, edit tx, @email)
    if db.memberships.has(id) { fail calls.invalid("They're already a member.") }
    if db.places.has(id) {
      fail calls.invalid(
        "They're on the waiting list, so they need an offer. If they joined it by mistake, take them off it first."
      )
    }

    people.match_name(edit db, tx, id, @name)
    db.memberships.insert(id, Membership { hours: :full, joined: @since, hours_since: @since })
  }
}

export mutation remove(staff: Staff, edit db: State, edit tx: Tx, seen: Seen<Row>) {
  id = seen.value.id
  seen.check_unchanged(Row(db, id, access.membership_of(db, staff, id)))
  db.end_membership(id, clock.today(tx.now))
}

export mutation resign(user: User, edit db: State, edit tx: Tx, seen: Seen<Row>) {
  membership = access.own_membership(db, user) else return
  seen.check_unchanged(Row(db, user.id, membership))
  db.end_membership(tx.user_id, clock.today(tx.now))
}
