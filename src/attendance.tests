import server/scenarios { TestClient, wait }
import ../share/crowd { Crowd }
import ./account { signed_in }
import ./bands { add_band }
import ./main { play }
import ./register { old_member }
import ./waiting_list { date }
import ./visits

with scenarios

pub fn crowd_in(reader: TestClient, band_id: Str) -> Crowd {
  found = reader.send(Server.attendance.week()).first_where(band => band.id == band_id)
  found?.crowd else panic("there's no such band")
}

pub fn count_heads(secretary: TestClient, band_id: Str, day: Str, heads: HeadCount) {
  _ = secretary.send(Server.attendance.set_head_count(band_id, date(day), Edit.of(none, heads)))
}

fn visitors_and_sittings(reader: TestClient, band_id: Str) -> (Int, Int) {
  found = crowd_in(reader, band_id)
  (found.visitors, found.sittings)
}

test "a sitting counts as the higher of its head count and its logged visits" {
  play(() => {
    secretary = signed_in("admin")
    sunday = add_band(secretary, :sunday, 8, 10)
    expect visitors_and_sittings(secretary, sunday) == (0, 0)
    for name in ["aino", "eino"] {
      old_member(secretary, name).send(Server.visits.log(date("2027-02-28"), sunday, true))
    }

    expect visitors_and_sittings(secretary, sunday) == (2, 1)
    count_heads(secretary, sunday, "2027-02-28", 1)
    count_heads(secretary, sunday, "2027-02-14", 0)
    count_heads(secretary, sunday, "2027-02-07", 7)
    expect visitors_and_sittings(secretary, sunday) == (9, 3)
    _ = secretary.send(Server.attendance.set_head_count(sunday, date("2027-02-28"), Edit.of(1, 5)))
    _ = secretary.send(
      Server.attendance.set_head_count(sunday, date("2027-02-07"), Edit.of(7, none))
    )
    expect visitors_and_sittings(secretary, sunday) == (5, 2)
  })
}

test "an empty sitting counts as nobody, but not on a closed day or before its band was added" {
  play(() => {
    secretary = signed_in("admin")
    (morning, evening) =
      (add_band(secretary, :tuesday, 6, 9), add_band(secretary, :tuesday, 17, 20))
    closed = add_band(secretary, :wednesday, 6, 9)
    aino = old_member(secretary, "aino")
    aino.send(Server.visits.log(date("2027-02-23"), evening, true))
    wait(72h)
    aino.send(Server.visits.log(date("2027-03-02"), evening, true))
    expect visitors_and_sittings(aino, evening) == (2, 2)
    expect visitors_and_sittings(aino, morning) == (0, 1)
    expect visitors_and_sittings(aino, closed) == (0, 0)
  })
}

test "at Helsinki's midnight the day's sitting enters the average, and the oldest leaves it" {
  play(() => {
    secretary = signed_in("admin")
    monday = add_band(secretary, :monday, 6, 9)
    count_heads(secretary, monday, "2027-02-01", 30)
    count_heads(secretary, monday, "2027-02-08", 4)
    old_member(secretary, "aino").send(Server.visits.log(date("2027-03-01"), monday, true))
    wait(12h)
    expect visitors_and_sittings(secretary, monday) == (34, 2)
    wait(1h)
    expect visitors_and_sittings(secretary, monday) == (5, 2)
  })
}

test "a member is new for 28 days" {
  play(() => {
    secretary = signed_in("admin")
    monday = add_band(secretary, :monday, 6, 9)
    secretary.send(Server.register.add("Aino", "aino@example.com", date("2027-02-01")))
    secretary.send(Server.register.add("Eino", "eino@example.com", date("2027-01-31")))
    expect crowd_in(secretary, monday).new_members == 1
    wait(24h)
    expect crowd_in(secretary, monday).new_members == 0
  })
}

test "a head count is only for a recent sitting, from the secretary, and never over a newer one" {
  play(() => {
    secretary = signed_in("admin")
    monday = add_band(secretary, :monday, 6, 9)
    for day in ["2027-01-25", "2027-02-23", "2027-03-01"] {
      expect count_heads(secretary, monday, day, 3) fails e
        and e.message.contains("last 4 sittings")
    }

    aino = old_member(secretary, "aino")
    expect count_heads(aino, monday, "2027-02-22", 3) fails e and e.kind is :forbidden
    count_heads(secretary, monday, "2027-02-22", 3)
    expect count_heads(secretary, monday, "2027-02-22", 4) fails e and e.code == "changed_elsewhere"
  })
}
