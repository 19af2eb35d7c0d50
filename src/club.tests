// The clubs that scenes start from.
import time
import server/scenarios { TestClient, move_clock }
import ../share/round { Proposal }
import ./attendance { HeadCount }
import ./clock
import ./helpers {
  add_band, applicant, ask_for, count_heads, date, newest_offer, row_for, signed_in,
}
import ./offers
import ./rounds

with scenarios

// Ann, Bo and Cy are waiting, in that order. `mon` to `thu` are the ids of the bands that it starts
// with, each with a limit of 10, and are empty for a day that has none.
pub data Club {
  secretary: TestClient,
  ann: TestClient,
  bo: TestClient,
  cy: TestClient,
  mon: Text = "",
  tue: Text = "",
  wed: Text = "",
  thu: Text = "",
  usual_heads: Map<Text, HeadCount> = Map(),  // what `go_to` counts in each band, by its id
}

// It's Monday 1 March 2027, just after 11:00 in Helsinki, as it is when any scene starts.
pub fn club_without_bands() -> Club { with_applicants(signed_in("admin")) }

fn with_applicants(secretary: TestClient) -> Club {
  Club { secretary, ann: applicant("ann"), bo: applicant("bo"), cy: applicant("cy") }
}

// Mon 6–9 has room for 2, and Tue 17–20 for 1.
pub fn small_club() -> Club {
  secretary = signed_in("admin")
  (mon, tue) = (add_band(secretary, :monday, 6, 9), add_band(secretary, :tuesday, 17, 20))
  count_heads(secretary, mon, "2027-02-22", 8)
  count_heads(secretary, tue, "2027-02-23", 9)
  Club { ..with_applicants(secretary), mon, tue }
}

// It's Monday 5 April, and Ann accepted Monday and Thursday on 1 March. The bands are Mon 6–9,
// Tue 17–21, Wed 17–21 and Thu 12–16, and have room for 6, 1, 3 and 8.
pub fn april_club() -> Club {
  secretary = signed_in("admin")
  (mon, tue) = (add_band(secretary, :monday, 6, 9), add_band(secretary, :tuesday, 17, 21))
  (wed, thu) = (add_band(secretary, :wednesday, 17, 21), add_band(secretary, :thursday, 12, 16))
  var club = Club { ..with_applicants(secretary), mon, tue, wed, thu }
  club.usual_heads[club.mon] = 4
  club.usual_heads[club.tue] = 9
  club.usual_heads[club.wed] = 7
  club.usual_heads[club.thu] = 2
  club.count_usual_heads()
  expect club.offer("ann", [club.mon, club.thu]) == "sent"
  club.ann.send(Server.offers.accept(newest_offer(club.ann)))
  club.go_to("2027-04-05")
  club
}

// The April club, where Ann has asked for Tuesday, giving up Monday, and has been offered that.
pub fn tuesday_for_monday() -> Club {
  club = april_club()
  expect ask_for(club.ann, [club.tue], given_up: [club.mon]) == "asked"
  expect club.offer("ann", [club.tue]) == "sent"
  club
}

// Everyone signs in again, since a session doesn't last for months.
pub fn Club.go_to(edit self, day: Str) {
  move_clock(24h * time.days_between(clock.today(Clock.now()), date(day)))
  @secretary = signed_in("admin")
  (@ann, @bo, @cy) = (signed_in("ann"), signed_in("bo"), signed_in("cy"))
  @count_usual_heads()
}

fn Club.count_usual_heads(self) {
  for row in @secretary.send(Server.attendance.count_sheet()) {
    heads = @usual_heads.get(row.id) else continue
    for sitting in row.sittings {
      if sitting.head_count is none { count_heads(@secretary, row.id, "{sitting.date}", heads) }
    }
  }
}

// What each band has room for, in the order of the week.
pub fn Club.room(self) -> List<Int> {
  @secretary.send(Server.attendance.week()).map(band => Int(band.crowd.room()))
}

// ## Rounds

pub fn Club.full(self, name: Str) -> Proposal {
  Proposal { person_id: row_for(@secretary, name).id, hours: :full }
}

pub fn Club.limited(self, name: Str, take band_ids: List<Text>) -> Proposal {
  Proposal { person_id: row_for(@secretary, name).id, hours: :limited(band_ids) }
}

// Returns "sent", or why the round was refused.
pub fn Club.send(self, round: List<Proposal>) -> Text {
  @secretary.send(Server.rounds.send(round)) catch refusal { return refusal.message }
  "sent"
}

// Sends a round that has just this offer of limited hours.
pub fn Club.offer(self, name: Str, take band_ids: List<Text>) -> Text {
  @send([@limited(name, band_ids)])
}
