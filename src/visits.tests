import test_tabs { css }
import server/scenarios { TestClient, wait }
import ./club { april_club }
import ./helpers { add_band, applicant, date, newest_offer, old_member, signed_in }
import ./main { play }
import ./offers

with scenarios, test_tabs

// A scene starts on Monday 1 March 2027, just after 11:00 in Helsinki.

fn visit_count(member: TestClient) -> Int { member.send(Server.visits.logbook()).visit_count }

test "a member ticks the sittings of the past week that have begun, and can untick them" {
  play(() => {
    secretary = signed_in("admin")
    _ = add_band(secretary, :monday, 11, 13)
    _ = add_band(secretary, :monday, 17, 20)
    _ = add_band(secretary, :sunday, 8, 10)
    _ = add_band(secretary, :tuesday, 6, 9)
    aino = old_member(secretary, "aino")
    tab = aino.open_tab("/")
    expect tab.texts(css(".logbook strong")) == ["Today", "Yesterday", "Tue 23 Feb", "Mon 22 Feb"]
    expect tab.texts(css(".logbook label")) == ["11–13", "8–10", "6–9", "11–13", "17–20"]

    tab.click("Mon 1 Mar, 11–13")
    tab.click("Sun 28 Feb, 8–10")
    tab.reload()
    expect tab.is_checked("Mon 1 Mar, 11–13") and not tab.is_checked("Mon 22 Feb, 11–13")
    expect tab.is_visible("You've logged 2 visits in all.")
    tab.click("Sun 28 Feb, 8–10")
    expect tab.is_visible("You've logged 1 visit in all.")
    expect visit_count(old_member(secretary, "eino")) == 0
  })
}

test "a visit counts once, even from two devices or with a lost reply" {
  play(() => {
    secretary = signed_in("admin")
    (morning, aino) = (add_band(secretary, :monday, 6, 9), old_member(secretary, "aino"))
    tab = aino.open_tab("/")
    tab.set_network(:lost_reply(1))
    tab.click("Mon 1 Mar, 6–9")
    aino.send(Server.visits.log(date("2027-03-01"), morning, true))
    wait(45s)
    expect visit_count(aino) == 1 and tab.is_checked("Mon 1 Mar, 6–9")
  })
}

test "a visit is refused if it's too early, too late, on the wrong day or not a member's" {
  play(() => {
    secretary = signed_in("admin")
    (evening, sunday) = (add_band(secretary, :monday, 17, 20), add_band(secretary, :sunday, 8, 10))
    aino = old_member(secretary, "aino")
    for (day, band_id, reason) in [
      ("2027-03-01", evening, "That sitting hasn't begun yet."),
      ("2027-03-07", sunday, "That sitting hasn't begun yet."),
      ("2027-02-21", sunday, "A visit can only be logged or taken back for a week."),
      ("2027-02-27", sunday, "That band isn't on that day."),
      ("2027-02-28", "gone", "That band has been removed."),
    ] {
      expect aino.send(Server.visits.log(date(day), band_id, true)) fails e and e.message == reason
    }

    expect applicant("ann").send(Server.visits.log(date("2027-02-28"), sunday, true)) fails e
      and e.message == "Only members can log visits."
  })
}

test "a new member logs only the sittings since they joined" {
  play(() => {
    var club = april_club()
    expect club.offer("bo", [club.wed, club.thu]) == "sent"
    club.bo.send(Server.offers.accept(newest_offer(club.bo)))
    expect club.bo.send(Server.visits.log(date("2027-04-01"), club.thu, true)) fails e
      and e.message == "That was before you joined."

    club.go_to("2027-04-08")
    wait(2h)  // It's just after 14:00.
    expect club.bo.open_tab("/").texts(css(".logbook strong, .logbook label"))
      == ["Today", "12–16", "Yesterday", "17–21"]
  })
}
