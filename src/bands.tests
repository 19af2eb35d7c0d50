import test_tabs { css }
import server/scenarios { TestClient, anonymous }
import ./account { joined, signed_in }
import ./main { play }

with scenarios, test_tabs

pub fn at_hour(hour: Int) -> TimeOfDay { TimeOfDay.of(hour, 0, 0) else never }

// Returns the new band's id.
pub fn add_band(
  secretary: TestClient,
  day: Weekday,
  from: Int,
  until: Int,
  limit: Limit = 10,
) -> Text {
  secretary.send(Server.bands.add([day], at_hour(from), at_hour(until), limit))
  secretary.send(Server.bands.list()).map(band => band.id).max() else never
}

fn labels(reader: TestClient) -> List<Text> {
  reader.send(Server.bands.list()).map(band => band.slot.label())
}

test "the secretary adds a band on several days, and they're listed in the week's order" {
  play(() => {
    secretary = signed_in("admin")
    secretary.send(Server.bands.add([:tuesday], at_hour(18), at_hour(0), 12))
    tab = secretary.open_tab("/week")
    tab.click("Add bands")
    tab.click("Mon")
    tab.click("Tue")
    tab.type("From", "06:30")
    tab.type("Until", "09:00")
    tab.type("Crowd limit", "8")
    tab.click("Add")
    expect labels(joined("ann")) == ["Mon 6:30–9", "Tue 6:30–9", "Tue 18–24"]
    expect tab.count(css("dialog")) == 0
  })
}

test "a band that overlaps, runs backward or has no day is refused, along with the rest" {
  play(() => {
    secretary = signed_in("admin")
    secretary.send(Server.bands.add([:tuesday], at_hour(17), at_hour(20), 12))
    overlapping = Server.bands.add([:monday, :tuesday], at_hour(19), at_hour(21), 12)
    expect secretary.send(overlapping) fails e and e.message == "That overlaps the band Tue 17–20."
    backward = Server.bands.add([:monday], at_hour(9), at_hour(9), 12)
    expect secretary.send(backward) fails e and e.message == "A band has to end after it begins."
    no_day = Server.bands.add([], at_hour(6), at_hour(9), 12)
    expect secretary.send(no_day) fails e and e.message == "Choose at least one day."
    expect labels(secretary) == ["Tue 17–20"]
  })
}

test "the secretary changes a band's hours and limit, but not over its neighbor" {
  play(() => {
    secretary = signed_in("admin")
    _ = add_band(secretary, :monday, 6, 9)
    tab = secretary.open_tab("/week/{add_band(secretary, :monday, 18, 0)}")
    tab.click("Change")
    expect tab.value("Until") == "00:00"
    tab.type("From", "08:00")
    tab.click("Save")
    expect tab.is_visible("That overlaps the band Mon 6–9.")
    tab.type("From", "17:30")
    tab.type("Crowd limit", "7")
    tab.click("Save")
    expect tab.is_visible("Monday 17:30–24") and secretary.send(Server.bands.list())[1].limit == 7
  })
}

test "the secretary removes a band, and a link to it then says so" {
  play(() => {
    secretary = signed_in("admin")
    address: Text = "/week/{add_band(secretary, :monday, 6, 9)}"
    tab = secretary.open_tab(address)
    tab.click("Remove")
    tab.click("Remove it")
    expect tab.address() == "/week" and labels(secretary).is_empty()
    tab.visit(address)
    expect tab.is_visible("That band has been removed.")
  })
}

test "only the secretary adds bands, and a visitor can't see them" {
  play(() => {
    ann = joined("ann")
    expect not ann.open_tab("/week").is_visible("Add bands")
    expect ann.send(Server.bands.add([:monday], at_hour(6), at_hour(9), 12)) fails e
      and e.kind is :forbidden
    expect anonymous().send(Server.bands.list()) fails e and e.kind is :signed_out
  })
}
