import tasks
import test_tabs { css }
import server/scenarios { TestClient }
import ./april_club { AprilClub, hours_of }
import ./main { play }
import ./offers { newest_offer }
import ./register { old_member }
import ./waiting { position_of }
import ./waiting_list { date }
import ./attendance
import ./visits

with scenarios, test_tabs

// ## Giving back

fn seen_band(person: TestClient, id: Str) -> Seen<OwnBand> {
  band = person.send(Server.bands.list()).first_where(it => it.id == id) else never
  Seen.of(OwnBand { id, slot: band.slot })
}

// Returns "given back", or why it was refused.
pub fn hand_back(person: TestClient, id: Str) -> Text {
  call = Server.own_hours.give_back(seen_band(person, id))
  person.send(call) catch refusal { return refusal.message }
  "given back"
}

pub fn remove_band(secretary: TestClient, id: Str) {
  band = secretary.send(Server.bands.list()).first_where(it => it.id == id) else never
  secretary.send(Server.bands.remove(Seen.of(band)))
}

test "a member gives back any band but their last, and is then no longer new in it" {
  play(() => {
    club = AprilClub()
    club.ann.send(Server.visits.log(date("2027-04-05"), club.mon, true))
    expect hand_back(club.ann, club.mon) == "given back"
    expect hours_of(club.ann) == "Thu 12–16" and position_of(club.ann) == 1
    expect club.ann.send(Server.visits.logbook()).visit_count == 1 and club.room() == [6, 1, 3, 8]
    expect hand_back(club.ann, club.thu).starts_with("That's your last band.")

    expect club.offer("bo", [club.mon, club.wed]) == "sent"
    club.bo.send(Server.offers.accept(newest_offer(club.bo)))
    expect club.room() == [5, 1, 2, 8]
    expect hand_back(club.bo, club.wed) == "given back" and club.room() == [5, 1, 3, 8]
  })
}

test "a visit to a band that was given back still counts, and can't be taken back" {
  play(() => {
    var club = AprilClub()
    club.ann.send(Server.visits.log(date("2027-04-05"), club.mon, true))
    expect hand_back(club.ann, club.mon) == "given back"
    expect club.ann.send(Server.visits.log(date("2027-04-05"), club.mon, false)) fails e
      and e.message == "That band isn't in your hours."
    tab = club.ann.open_tab("/")
    expect tab.texts(css(".logbook label")) == ["6–9", "12–16"]
    expect tab.is_checked("Mon 5 Apr, 6–9") and tab.is_disabled("Mon 5 Apr, 6–9")

    club.go_to("2027-04-06")
    expect club.secretary.send(Server.attendance.count_sheet())[0].sittings.last()?.logged == 1
  })
}

test "only a limited member gives back a band, and only their own, but needn't be on the list" {
  play(() => {
    club = AprilClub()
    for other in [copy club.bo, old_member(club.secretary, "aino")] {
      expect hand_back(other, club.mon) == "You aren't a limited member."
    }

    expect hand_back(club.ann, club.tue) == "That band isn't in your hours."
    club.ann.send(Server.waiting.leave())
    expect hand_back(club.ann, club.mon) == "given back"
  })
}

test "a band that has been removed doesn't count as another" {
  play(() => {
    club = AprilClub()
    remove_band(club.secretary, club.thu)
    expect hand_back(club.ann, club.mon).starts_with("That's your last band.")
  })
}

test "a member keeps one band, even if both are given back and one is removed at once" {
  play(() => {
    simulate(only: [], () => {
      club = AprilClub()
      giving = [club.mon, club.thu].map(id => Server.own_hours.give_back(seen_band(club.ann, id)))
      removal = Server.bands.remove(Seen.of(club.secretary.send(Server.bands.list())[0]))
      _ = tasks.map_index(3, i => match i {
        2 => club.secretary.post_call(removal).status()
        else => club.ann.post_call(giving[i]).status()
      })

      expect club.ann.send(Server.own_hours.mine())?.bands.size == 1
    })
  })
}

test "a limited member's front page has one picture, and gives back a band once that's confirmed" {
  play(() => {
    club = AprilClub()
    if each(false, true) { club.ann.send(Server.waiting.leave()) }
    tab = club.ann.open_tab("/")
    expect tab.count(css(".hero")) == 1
    tab.click("Give back Mon 6–9")
    tab.click("Cancel")
    expect tab.texts(css(".own-hours li b")) == ["Mon 6–9", "Thu 12–16"]
    tab.click("Give back Mon 6–9")
    tab.click("Give it back")
    expect tab.texts(css(".own-hours li")) == ["Thu 12–16"]

    tab.click("Give up my membership")
    tab.click("Give it up")
    expect hours_of(club.ann) is none and tab.count(css(".own-hours")) == 0
  })
}
