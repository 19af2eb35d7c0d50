import tasks
import test_tabs { BrowserTab, css }
import server/scenarios { TestClient, anonymous, kill, move_clock, start, wait }
import ./attendance
import ./club { april_club, club_without_bands, small_club }
import ./helpers {
  add_band, add_older_band, at_hour, average_and_room, change_band, count_heads, joined, log_visits,
  newest_offer, old_member, signed_in,
}
import ./main { play }
import ./offers
import ./register
import ./rounds
import ./visits

with scenarios, test_tabs

fn labels(reader: TestClient) -> List<Text> {
  reader.send(Server.bands.list()).map(band => band.slot.label())
}

test "the secretary adds a band on several days, and they're listed in the week's order" {
  play(() => {
    secretary = signed_in("admin")
    secretary.send(Server.bands.add([:tuesday], at_hour(18), at_hour(0), 12))
    tab = secretary.open_tab("/week")
    tab.click("Add bands")
    tab.click("Mon")
    tab.click("Tue")
    tab.type("From", "06:30")
    tab.type("Until", "09:00")
    tab.type("Crowd limit", "8")
    tab.click("Add")
    expect labels(joined("ann")) == ["Mon 6:30–9", "Tue 6:30–9", "Tue 18–24"]
    expect tab.count(css("dialog")) == 0
  })
}

test "a band that overlaps, runs backward or has no day is refused, along with the rest" {
  play(() => {
    secretary = signed_in("admin")
    secretary.send(Server.bands.add([:tuesday], at_hour(17), at_hour(20), 12))
    overlapping = Server.bands.add([:monday, :tuesday], at_hour(19), at_hour(21), 12)
    expect secretary.send(overlapping) fails e and e.message == "That overlaps the band Tue 17–20."
    backward = Server.bands.add([:monday], at_hour(9), at_hour(9), 12)
    expect secretary.send(backward) fails e and e.message == "A band has to end after it begins."
    no_day = Server.bands.add([], at_hour(6), at_hour(9), 12)
    expect secretary.send(no_day) fails e and e.message == "Choose at least one day."
    expect labels(secretary) == ["Tue 17–20"]
  })
}

test "the secretary changes a band's hours and limit, but not over its neighbor" {
  play(() => {
    secretary = signed_in("admin")
    _ = add_band(secretary, :monday, 6, 9)
    tab = secretary.open_tab("/week/{add_band(secretary, :monday, 18, 0)}")
    tab.click("Change")
    expect tab.value("Until") == "00:00"
    tab.type("From", "08:00")
    tab.click("Save")
    expect tab.is_visible("That overlaps the band Mon 6–9.")
    tab.type("From", "17:30")
    tab.type("Crowd limit", "7")
    tab.click("Save")
    expect tab.is_visible("Monday 17:30–24") and secretary.send(Server.bands.list())[1].limit == 7
  })
}

test "the secretary removes a band, and a link to it then says so" {
  play(() => {
    secretary = signed_in("admin")
    address: Text = "/week/{add_band(secretary, :monday, 6, 9)}"
    tab = secretary.open_tab(address)
    tab.click("Remove")
    tab.click("Remove it")
    expect tab.address() == "/week" and labels(secretary).is_empty()
    tab.visit(address)
    expect tab.is_visible("That band has been removed.")
  })
}

test "only the secretary adds bands, and a visitor can't see them" {
  play(() => {
    ann = joined("ann")
    expect not ann.open_tab("/week").is_visible("Add bands")
    expect ann.send(Server.bands.add([:monday], at_hour(6), at_hour(9), 12)) fails e
      and e.kind is :forbidden
    expect anonymous().send(Server.bands.list()) fails e and e.kind is :signed_out
  })
}

// ## New times

// The figures on a band's own screen, oldest first.
fn turnouts(reader: TestClient, id: Str) -> List<Int> {
  reader.send(Server.attendance.history(id)).sittings.filter_map(sitting => sitting.turnout)
}

test "a band that's shortened keeps its figures, and one that's moved loses them" {
  play(() => {
    club = club_without_bands()
    monday = add_band(club.secretary, :monday, 6, 9)
    for day in ["2027-02-15", "2027-02-22"] { count_heads(club.secretary, monday, day, 2) }
    expect change_band(club.secretary, monday, 7, 9) == "saved"
    expect average_and_room(club.secretary, monday) == (some(2.0), 8)

    expect change_band(club.secretary, monday, 17, 21) == "saved"
    expect average_and_room(club.secretary, monday) == (none, 0)
    expect club.offer("ann", [monday]) == "Mon 17–21 has no attendance figures yet."
    expect club.send([club.full("ann")]) == "Mon 17–21 has no attendance figures yet."
    count_heads(club.secretary, monday, "2027-02-22", 9)
    expect average_and_room(club.secretary, monday) == (some(9.0), 1)
  })
}

test "visits from before a band gained hours no longer count, but stay in the logbooks" {
  play(() => {
    secretary = signed_in("admin")
    tuesday = add_band(secretary, :tuesday, 6, 9)
    wait(24h)
    members = log_visits(secretary, tuesday, "2027-03-02", 5)
    wait(24h * 8)
    expect average_and_room(secretary, tuesday) == (some(5.0), 5)

    expect change_band(secretary, tuesday, 6, 10) == "saved"
    expect average_and_room(secretary, tuesday) == (none, 0)
    count_heads(secretary, tuesday, "2027-03-02", 3)
    expect average_and_room(secretary, tuesday) == (some(3.0), 7)
    expect secretary.send(Server.attendance.count_sheet())[0].sittings.all(it => it.logged == 0)
    for member in members { expect member.send(Server.visits.logbook()).visit_count == 1 }
  })
}

test "a band loses its older figures too, and changing its times back restores none" {
  play(() => {
    secretary = signed_in("admin")
    monday = add_older_band(secretary, :monday, 6, 9)
    count_heads(secretary, monday, "2027-02-01", 2)
    _ = log_visits(secretary, monday, "2027-03-01", 1)
    wait(24h * 8)
    expect turnouts(secretary, monday) == [2, 1]
    for (from, until) in [(17, 21), (6, 9)] {
      expect change_band(secretary, monday, from, until) == "saved"
      kill()
      start([])
      expect turnouts(secretary, monday).is_empty()
    }
  })
}

test "a visit that was logged before a band gained hours doesn't count if the clock had gone back" {
  play(() => {
    secretary = signed_in("admin")
    tuesday = add_band(secretary, :tuesday, 0, 2)
    wait(13h)  // It's just after midnight.
    _ = log_visits(secretary, tuesday, "2027-03-02", 1)
    move_clock(-1h)
    expect change_band(secretary, tuesday, 17, 21) == "saved"
    wait(24h * 9)
    expect turnouts(secretary, tuesday).is_empty()
  })
}

test "a limited member is new in a band for 28 days after it gains hours, and a full one isn't" {
  play(() => {
    var club = april_club()
    _ = old_member(club.secretary, "aino")
    expect change_band(club.secretary, club.thu, 13, 16) == "saved"
    expect change_band(club.secretary, club.mon, 6, 10) == "saved"
    count_heads(club.secretary, club.mon, "2027-03-29", 4)
    expect club.room() == [5, 1, 3, 8]
    club.go_to("2027-05-03")
    expect club.room() == [5, 1, 3, 8]
    club.go_to("2027-05-04")
    expect club.room() == [6, 1, 3, 8]
  })
}

fn warnings(tab: BrowserTab) -> List<Text> { tab.texts(css("dialog .warning")) }

test "a band's times wait for the answer to an offer of it, and its members then keep it" {
  play(() => {
    club = small_club()
    expect club.offer("ann", [club.mon]) == "sent"
    expect change_band(club.secretary, club.mon, 7, 9, limit: 12)
      == "That band is in an open offer, so its times can't be changed. Wait for the answer, or withdraw the offer."
    expect labels(club.secretary)[0] == "Mon 6–9"
      and club.secretary.send(Server.bands.list())[0].limit == 10
    expect change_band(club.secretary, club.mon, 6, 9, limit: 12) == "saved"
    expect club.room() == [3, 1]

    club.ann.send(Server.offers.accept(newest_offer(club.ann)))
    tab = club.secretary.open_tab("/week/{club.mon}")
    tab.click("Change")
    tab.type("From", "17:00")
    tab.type("Until", "21:00")
    expect warnings(tab) == [
      "1 limited member has this band, and will keep it at the new times. Its figures will be lost, since it gains hours.",
    ]
    tab.click("Save")
    expect tab.is_visible("Monday 17–21") and tab.is_visible("over 0 sittings")
    expect club.ann.send(Server.register.mine())?.hours == "Mon 17–21"
  })
}

test "an offer of a full membership, or of another band, doesn't hold a band's times" {
  play(() => {
    club = small_club()
    expect club.send([club.full("ann"), club.limited("bo", [club.mon])]) == "sent"
    expect change_band(club.secretary, club.tue, 6, 9) == "saved"
    club.ann.send(Server.offers.accept(newest_offer(club.ann)))
  })
}

test "the form warns of new times alone, and counts just the band's own limited members" {
  play(() => {
    club = small_club()
    _ = old_member(club.secretary, "aino")
    expect club.send(["ann", "bo"].map(name => club.limited(name, [club.mon]))) == "sent"
    for person in [copy club.ann, copy club.bo] {
      person.send(Server.offers.accept(newest_offer(person)))
    }

    tab = club.secretary.open_tab("/week/{club.mon}")
    tab.click("Change")
    tab.type("Crowd limit", "12")
    expect warnings(tab).is_empty()
    tab.type("From", "06:01")
    expect warnings(tab) == [
      "2 limited members have this band, and will keep it at the new times. It keeps its figures, since it's only shortened.",
    ]
    tab.click("Cancel")

    tab.visit("/week/{club.tue}")
    tab.click("Change")
    tab.type("Until", each("20:01", "00:00"))
    expect warnings(tab)
      == ["No limited member has this band. Its figures will be lost, since it gains hours."]
  })
}

test "new times can't be saved until the form knows who has the band" {
  play(() => {
    club = small_club()
    tab = club.secretary.open_tab("/week/{club.mon}")
    tab.set_network(:late_request(5s), only: "limited_members")
    tab.click("Change")
    tab.type("From", "05:00")
    expect warnings(tab).is_empty() and tab.is_disabled("Save")
    wait(6s)
    expect warnings(tab).size == 1 and tab.is_enabled("Save")
  })
}

test "if a band is moved just as it's offered, only one of the two is saved" {
  play(() => {
    simulate(only: [], () => {
      club = small_club()
      round = Server.rounds.send([club.limited("ann", [club.mon])])
      morning = Terms { from: at_hour(6), until: at_hour(9), limit: 10 }
      evening = Terms { ..morning, from: at_hour(17), until: at_hour(21) }
      moving = Server.bands.update(club.mon, Edit.of(morning, evening))
      statuses = tasks.map_index(2, i => match i {
        0 => club.secretary.post_call(round).status()
        else => club.secretary.post_call(moving).status()
      })

      expect statuses.sorted() == [200, 400]
      offered = club.ann.send(Server.offers.mine()).map(offer => offer.terms.hours)
      expect offered == if statuses[0] == 200 { ["Mon 6–9"] } else { [] }
    })
  })
}
