// The club on Monday 5 April 2027, which the tests of limited members' hours start from.
import calls { Edit }
import time
import server/scenarios { TestClient, move_clock }
import ../share/round { Proposal }
import ./account { signed_in }
import ./bands { add_band }
import ./clock
import ./offers { newest_offer }
import ./waiting { applicant }
import ./waiting_list { date, row_for }
import ./attendance
import ./register
import ./rounds

with scenarios

// Ann, Bo and Cy are waiting, in that order, and Ann accepted Monday and Thursday on 1 March. The
// bands are Mon 6–9, Tue 17–21, Wed 17–21 and Thu 12–16, and have room for 6, 1, 3 and 8.
pub data AprilClub {
  secretary: TestClient,
  mon: Text,
  tue: Text,
  wed: Text,
  thu: Text,
  ann: TestClient,
  bo: TestClient,
  cy: TestClient,
  uncounted: List<Text> = [],  // the bands that get no more head counts as time passes
}

pub fn AprilClub.new() -> AprilClub {
  secretary = signed_in("admin")
  var club = AprilClub {
    mon: add_band(secretary, :monday, 6, 9),
    tue: add_band(secretary, :tuesday, 17, 21),
    wed: add_band(secretary, :wednesday, 17, 21),
    thu: add_band(secretary, :thursday, 12, 16),
    secretary,
    ann: applicant("ann"),
    bo: applicant("bo"),
    cy: applicant("cy"),
  }

  club.count_heads()
  expect club.offer("ann", [club.mon, club.thu]) == "sent"
  club.ann.send(Server.offers.accept(newest_offer(club.ann)))
  club.go_to("2027-04-05")
  club
}

// Everyone signs in again, since a session doesn't last for months.
pub fn AprilClub.go_to(edit self, day: Str) {
  move_clock(24h * time.days_between(clock.today(Clock.now()), date(day)))
  @secretary = signed_in("admin")
  (@ann, @bo, @cy) = (signed_in("ann"), signed_in("bo"), signed_in("cy"))
  @count_heads()
}

// The crowds are the same every week.
fn AprilClub.count_heads(self) {
  for row in @secretary.send(Server.attendance.count_sheet()) {
    if @uncounted.has(row.id) { continue }
    heads = [4, 9, 7, 2][Int(row.slot.day)]
    for sitting in row.sittings {
      if sitting.head_count is not none { continue }
      _ = @secretary.send(
        Server.attendance.set_head_count(row.id, sitting.date, Edit.of(none, heads))
      )
    }
  }
}

pub fn AprilClub.room(self) -> List<Int> {
  @secretary.send(Server.attendance.week()).map(band => Int(band.crowd.room()))
}

pub fn AprilClub.limited(self, name: Str, take band_ids: List<Text>) -> Proposal {
  Proposal { person_id: row_for(@secretary, name).id, hours: :limited(band_ids) }
}

pub fn AprilClub.full(self, name: Str) -> Proposal {
  Proposal { person_id: row_for(@secretary, name).id, hours: :full }
}

// Returns "sent", or why the round was refused.
pub fn AprilClub.send(self, round: List<Proposal>) -> Text {
  @secretary.send(Server.rounds.send(round)) catch refusal { return refusal.message }
  "sent"
}

// Sends a round that has just this offer.
pub fn AprilClub.offer(self, name: Str, take band_ids: List<Text>) -> Text {
  @send([@limited(name, band_ids)])
}

pub fn hours_of(person: TestClient) -> Text? { person.send(Server.register.mine())?.hours }
