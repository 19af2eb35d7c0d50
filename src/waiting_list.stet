// The secretary's view of the waiting list, and corrections to it.
import calls { Edit, Seen }
import fields
import time { Date }
import server/backend { After, Now, Staff, Tx }
import ../share/hours { Wish }
import ./access
import ./account { UserName }
import ./bands
import ./clock
import ./mail_settings
import ./people
import ./state { Place, State }

// What the secretary saw of a place before removing it.
pub data Entry { id: Text, since: Date }

pub data Row { key id: Text, position: Int, name: Text, since: Date, meanwhile: Text }
pub Row is fields.Fields

pub data WaitingList { today: Date, rows: List<Row> = [] }

export query everyone(staff: Staff, db: State, now: Now) -> WaitingList {
  var list = WaitingList { today: clock.today(now) }
  for index, (id, place) in access.whole_line(db, staff) {
    list.rows.push(Row {
      id,
      position: index + 1,
      name: account.name_of(db, id),
      since: place.since,
      meanwhile: describe(db, staff, id, place.wish),
    })
  }

  list
}

fn describe(db: State, staff: Staff, person_id: Str, wish: Wish) -> Text {
  if db.memberships.get(person_id) is some(membership) {
    has: Text = "Has {bands.describe(db, membership.hours)}"
    request = access.request_of(db, staff, person_id) else return has
    return "{has}. Wants {bands.describe_change(db, request.wanted, request.given_up)}"
  }

  if wish.meanwhile is :any_band { return "Any band" }
  suitable = db.bands.all().keys().filter(id => wish.suits(id))
  if suitable.is_empty() { "Full membership only" } else { bands.describe(db, :limited(suitable)) }
}

// Enters someone from the club's paper list, and invites them if they have no account.
export mutation add(_: Staff, name: UserName, email: Text, since: Date) -> After<NewEntry, ()> {
  mail_settings.check_can_send()
  After(NewEntry { name, email, since })
}

data NewEntry { name: UserName, email: Text, since: Date }

NewEntry is backend.Change {
  fn save(self, staff: Staff, edit db: State, edit tx: Tx) {
    // Nobody gets a place that was entered under another name.
    claim every id: Text {
      if db.places.row(id) != (old db).places.row(id) { db.names.row(id) == some(@name) }
    }

    clock.check_since(@since, tx.now)
    id = people.find_or_invite(staff, edit tx, @email)
    if db.is_full_member(id) { fail calls.invalid("They're already a full member.") }
    if db.places.has(id) {
      fail calls.invalid("They're already on the list. You can correct their date there.")
    }

    people.match_name(edit db, tx, id, @name)
    db.places.insert(id, Place { since: @since, ticket: tx.new_id() })
  }
}

export mutation set_date(
  staff: Staff,
  edit db: State,
  edit tx: Tx,
  id: Text,
  change: Edit<Date>,
) -> Date {
  place = access.place_of(db, staff, id)
  since = change.over(place.since)
  clock.check_since(since, tx.now)
  db.places.put(id, Place { ..place, since })
  since
}

export mutation remove(staff: Staff, edit db: State, edit tx: Tx, seen: Seen<Entry>) {
  id = seen.value.id
  seen.check_unchanged(Entry { id, since: access.place_of(db, staff, id).since })
  db.take_off_list(id, clock.today(tx.now))
}
