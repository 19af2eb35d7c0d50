import test_tabs { css }
import server/scenarios { TestClient, wait }
import ./club { april_club, club_without_bands }
import ./helpers {
  add_band, add_older_band, average_and_room, change_band, count_heads, crowd_in, date, height,
  joined, log_visits, old_member, signed_in,
}
import ./main { play }
import ./register
import ./visits

with scenarios, test_tabs

fn visitors_and_sittings(reader: TestClient, band_id: Str) -> (Int, Int) {
  found = crowd_in(reader, band_id)
  (found.visitors, found.sittings)
}

test "a sitting counts as the higher of its head count and its logged visits" {
  play(() => {
    secretary = signed_in("admin")
    sunday = add_band(secretary, :sunday, 8, 10)
    expect visitors_and_sittings(secretary, sunday) == (0, 0)
    for name in ["aino", "eino"] {
      old_member(secretary, name).send(Server.visits.log(date("2027-02-28"), sunday, true))
    }

    count_heads(secretary, sunday, "2027-02-28", 1)
    expect visitors_and_sittings(secretary, sunday) == (2, 1)
    count_heads(secretary, sunday, "2027-02-14", 0)
    count_heads(secretary, sunday, "2027-02-07", 7)
    expect visitors_and_sittings(secretary, sunday) == (9, 3)
    _ = secretary.send(Server.attendance.set_head_count(sunday, date("2027-02-28"), Edit.of(1, 5)))
    _ = secretary.send(
      Server.attendance.set_head_count(sunday, date("2027-02-07"), Edit.of(7, none))
    )
    expect visitors_and_sittings(secretary, sunday) == (5, 2)
  })
}

test "a sitting that nobody logged is left out, whether or not the sauna was open that day" {
  play(() => {
    secretary = signed_in("admin")
    (morning, evening) =
      (add_band(secretary, :tuesday, 6, 9), add_older_band(secretary, :tuesday, 17, 20))
    closed = add_band(secretary, :wednesday, 6, 9)
    aino = old_member(secretary, "aino")
    aino.send(Server.visits.log(date("2027-02-23"), evening, true))
    wait(72h)
    aino.send(Server.visits.log(date("2027-03-02"), evening, true))
    wait(24h * 6)  // so that neither day is still being logged
    expect visitors_and_sittings(aino, evening) == (2, 2)
    expect visitors_and_sittings(aino, morning) == (0, 0)
    expect visitors_and_sittings(aino, closed) == (0, 0)
  })
}

test "at Helsinki's midnight the day's sitting enters the average, and the oldest leaves it" {
  play(() => {
    secretary = signed_in("admin")
    monday = add_older_band(secretary, :monday, 6, 9)
    count_heads(secretary, monday, "2027-02-01", 30)
    count_heads(secretary, monday, "2027-02-08", 0)
    old_member(secretary, "aino").send(Server.visits.log(date("2027-03-01"), monday, true))
    wait(12h)
    expect visitors_and_sittings(secretary, monday) == (30, 2)
    wait(1h)
    expect visitors_and_sittings(secretary, monday) == (1, 2)
  })
}

test "a member is new for 28 days" {
  play(() => {
    secretary = signed_in("admin")
    monday = add_band(secretary, :monday, 6, 9)
    secretary.send(Server.register.add("Aino", "aino@example.com", date("2027-02-01")))
    secretary.send(Server.register.add("Eino", "eino@example.com", date("2027-01-31")))
    expect crowd_in(secretary, monday).new_members == 1
    wait(24h)
    expect crowd_in(secretary, monday).new_members == 0
  })
}

test "a head count is only for a recent sitting, from the secretary, and never over a newer one" {
  play(() => {
    secretary = signed_in("admin")
    monday = add_band(secretary, :monday, 6, 9)
    for day in ["2027-01-25", "2027-02-23", "2027-03-01"] {
      expect count_heads(secretary, monday, day, 3) fails e
        and e.message.contains("last 4 sittings")
    }

    aino = old_member(secretary, "aino")
    expect count_heads(aino, monday, "2027-02-22", 3) fails e and e.kind is :forbidden
    count_heads(secretary, monday, "2027-02-22", 3)
    expect count_heads(secretary, monday, "2027-02-22", 4) fails e and e.code == "changed_elsewhere"
  })
}

// ## The latest sitting

// Adds Sun 17–21 with the same head count for three weeks, and waits until Monday 8 March.
fn counted_evening(secretary: TestClient, limit: Int, heads: HeadCount) -> Text {
  evening = add_band(secretary, :sunday, 17, 21, limit)
  for day in ["2027-02-14", "2027-02-21", "2027-02-28"] {
    count_heads(secretary, evening, day, heads)
  }

  wait(24h * 7)
  evening
}

test "a packed evening gets no room from a sitting that people haven't logged yet" {
  play(() => {
    club = club_without_bands()
    morning = add_band(club.secretary, :sunday, 6, 9)
    evening = counted_evening(club.secretary, limit: 20, heads: 20)
    aino = old_member(club.secretary, "aino")
    for band_id in [copy morning, copy evening] {
      aino.send(Server.visits.log(date("2027-03-07"), band_id, true))
      expect average_and_room(club.secretary, evening) == (some(20.0), 0)
      expect club.offer("ann", [evening]) == "Sun 17–21 has room for 0, and this round would add 1."
    }

    count_heads(club.secretary, evening, "2027-03-07", 12)
    expect average_and_room(club.secretary, evening) == (some(18.0), 2)
  })
}

test "a quiet sitting is left out of the average until its 8th day" {
  play(() => {
    secretary = signed_in("admin")
    evening = counted_evening(secretary, limit: 10, heads: 6)
    _ = log_visits(secretary, evening, "2027-03-07", 1)
    expect average_and_room(secretary, evening) == (some(6.0), 4)
    wait(24h * 6 + 12h)  // It's just after 23:00 on Sunday 14 March.
    expect average_and_room(secretary, evening) == (some(6.0), 4)
    wait(1h)
    expect visitors_and_sittings(secretary, evening) == (13, 3)
      and crowd_in(secretary, evening).room() == 5
  })
}

test "the latest sitting enters the average once its visits are above it" {
  play(() => {
    secretary = signed_in("admin")
    evening = counted_evening(secretary, limit: 10, heads: 6)
    _ = log_visits(secretary, evening, "2027-03-07", 6)
    expect visitors_and_sittings(secretary, evening) == (18, 3)
    for name in ["aino", "eino"] {
      old_member(secretary, name).send(Server.visits.log(date("2027-03-07"), evening, true))
    }

    expect average_and_room(secretary, evening) == (some(6.5), 3)
  })
}

test "the latest sitting makes no average by itself, until it has a head count" {
  play(() => {
    club = club_without_bands()
    morning = add_band(club.secretary, :sunday, 6, 9)
    wait(24h * 7)
    _ = log_visits(club.secretary, morning, "2027-03-07", 3)
    expect average_and_room(club.secretary, morning) == (none, 0)
    expect club.offer("ann", [morning]) == "Sun 6–9 has no attendance figures yet."
    count_heads(club.secretary, morning, "2027-03-07", 2)
    expect average_and_room(club.secretary, morning) == (some(3.0), 7)
  })
}

// ## Sittings that are left out

test "an evening that nobody counts or logs has no average, whatever is logged that morning" {
  play(() => {
    var club = april_club()
    morning = add_band(club.secretary, :tuesday, 6, 9)
    club.usual_heads.retain((id, _) => id != club.tue)
    _ = old_member(club.secretary, "aino")
    for day in ["06", "13", "20", "27"] {
      club.go_to("2027-04-{day}")
      signed_in("aino").send(Server.visits.log(date("2027-04-{day}"), morning, true))
      wait(24h)
      if day == "13" {
        expect average_and_room(club.secretary, club.tue) == (some(9.0), 1)
      }
    }

    expect average_and_room(club.secretary, club.tue) == (none, 0)
    no_figures = "Tue 17–21 has no attendance figures yet."
    expect club.offer("bo", [club.tue]) == no_figures
      and club.send([club.full("ann")]) == no_figures
    count_heads(club.secretary, club.tue, "2027-04-20", 0)
    expect average_and_room(club.secretary, club.tue) == (some(0.0), 10)
  })
}

test "visits from up to the day that a band was added give it no average without a head count" {
  play(() => {
    var club = april_club()
    club.go_to("2027-04-09")
    friday = add_band(club.secretary, :friday, 17, 21)
    wait(7h)  // It's just after 19:00.
    members = log_visits(club.secretary, friday, "2027-04-09", 9)
    members[0].send(Server.visits.log(date("2027-04-02"), friday, true))

    wait(14h)
    expect average_and_room(club.secretary, friday) == (none, 0)
    expect club.offer("bo", [friday]) == "Fri 17–21 has no attendance figures yet."
    expect members.map(member => member.send(Server.visits.logbook()).visit_count)
      == [2, 1, 1, 1, 1, 1, 1, 1, 1]
    count_heads(club.secretary, friday, "2027-04-09", 8)
    expect average_and_room(club.secretary, friday) == (some(9.0), 1)
  })
}

// ## Some weeks of one band
// Things happen in any order, and the band's average is compared with a guest book that's kept by
// hand. Days are counted from Monday 1 March, when the band is added.

table Times | from: Int | until: Int {
  usual     | 6         | 9
  shorter   | 7         | 9
  longer    | 6         | 10
  earlier   | 5         | 8
  elsewhere | 2         | 4
}

fn Times.has(self, hour: Int) -> Bool { @from <= hour < @until }

type Few = Int where 0 <= it <= 3

type Event =
  | visits(members: Few, is_a_week_ago: Bool)
  | visit_to_other_band
  | head_count(weeks_ago: Few, heads: Few?)
  | new_times(Times)
  | pass_days(Few)
  | pass_a_week

data GuestBook {
  today: Int = 0,
  times: Times = :usual,
  gained_hours: Int? = none,
  logged: Map<Int, Int> = Map(),
  head_counts: Map<Int, HeadCount> = Map(),
}

fn GuestBook.latest_sitting(self) -> Int { (@today - 1).floor_div(7) * 7 }

fn GuestBook.figure(self, day: Int) -> Int? {
  if @gained_hours is some(changed) and day <= changed { return @head_counts.get(day) }
  logged = @logged.get(day) else 0
  if @head_counts.get(day) is some(heads) { return max(heads, logged) }
  if logged > 0 and day > 0 { logged } else { none }
}

fn GuestBook.visitors_and_sittings(self) -> (Int, Int) {
  latest = @latest_sitting()
  var figures = [7, 14, 21].filter_map(days => @figure(latest - days))
  if @figure(latest) is some(figure) {
    is_above = not figures.is_empty() and F64(figure) > F64(figures.sum()) / F64(figures.size)
    if is_above or @head_counts.has(latest) { figures.push(figure) }
  }

  (figures.sum(), figures.size)
}

fn date_of(day: Int) -> Date { date("2027-03-01").plus_days(day) else never }

test "whatever happens to a band, its average is of its present hours, and no visit makes room" (
  events: [Event; 24],
) {
  set_time_limit(5m)
  play(() => {
    secretary = signed_in("admin")
    (band, other) = (add_band(secretary, :monday, 6, 9), add_band(secretary, :monday, 10, 11))
    for i in 0..3 { _ = old_member(secretary, "member{i}") }
    var book = GuestBook {}, room = 0
    for event in events {
      play_event(edit book, event, band, other)
      found = crowd_in(signed_in("admin"), band)
      expect (Int(found.visitors), Int(found.sittings)) == book.visitors_and_sittings()
      if event is :visits(_, _) | :visit_to_other_band { expect found.room() <= room }
      room = found.room()
    }
  })
}

// Everyone signs in each time, since a session doesn't last for months.
fn play_event(edit book: GuestBook, event: Event, band: Str, other: Str) {
  monday = book.today / 7 * 7
  match event {
    :visits(members, is_a_week_ago) => for i in 0..members {
      day = if is_a_week_ago { book.latest_sitting() } else { monday }
      signed_in("member{i}").send(Server.visits.log(date_of(day), band, true))
      book.logged[day] = max(book.logged.get(day) else 0, i + 1)
    }
    :visit_to_other_band =>
      signed_in("member0").send(Server.visits.log(date_of(monday), other, true))
    :head_count(weeks_ago, heads) => {
      day = book.latest_sitting() - weeks_ago * 7
      change = Edit.of(book.head_counts.get(day), heads.map(it => HeadCount(it)))
      _ = signed_in("admin").send(Server.attendance.set_head_count(band, date_of(day), change))
      _ = book.head_counts.swap_remove(day)
      if heads is some(count) { book.head_counts[day] = count }
    }
    :new_times(times) => {
      expect change_band(signed_in("admin"), band, times.from, times.until) == "saved"
      if any hour in times.from..times.until { not book.times.has(hour) } {
        (book.gained_hours, book.head_counts) = (book.today, Map())
      }

      book.times = times
    }
    :pass_days(days) => pass_days(edit book, days)
    :pass_a_week => pass_days(edit book, 7)
  }
}

fn pass_days(edit book: GuestBook, days: Int) {
  wait(24h * days)
  book.today += days
}

// ## Through the page

test "the chart draws each band's average, new members, limit and room to one scale" {
  play(() => {
    secretary = signed_in("admin")
    packed = add_band(secretary, :tuesday, 17, 20, 16)
    quiet = add_band(secretary, :tuesday, 6, 9, 10)
    unknown = add_band(secretary, :monday, 6, 9, 4)
    count_heads(secretary, packed, "2027-02-23", 19)
    count_heads(secretary, quiet, "2027-02-23", 4)
    count_heads(secretary, quiet, "2027-02-16", 5)
    secretary.send(Server.register.add("Aino", "aino@example.com", date("2027-02-20")))

    tab = joined("ann").open_tab("/week")
    expect tab.texts(css(".day h2")) == ["Monday", "Tuesday"]
    expect tab.texts(css(".band .times")) == ["6–9", "6–9", "17–20"]
    expect tab.texts(css(".band .figures")) == ["?/4", "4.5/10", "19/16"]
    expect tab.texts(css(".band .badge")) == ["No data", "+4", "Full"]
    ids: List<Text> = [unknown, quiet, packed]
    expect ids.map(id => height(tab, id, "capacity")) == ["20%", "50%", "80%"]
    expect ids.map(id => height(tab, id, "average")) == ["0%", "22.5%", "95%"]
    expect ids.map(id => height(tab, id, "new")) == ["5%", "5%", "5%"]
    expect tab.texts(css(".stats dd"))
      == ["1 of 3", "1 has no figures yet", "1", "Tue 17–20", "0", "Each needs room in every band"]
  })
}

test "the week says so when it has no bands" {
  play(() => {
    tab = joined("ann").open_tab("/week")
    expect tab.is_visible("The secretary hasn't divided the week into bands yet.")
  })
}

test "a band's own screen has its past sittings, and the sum behind its room" {
  play(() => {
    secretary = signed_in("admin")
    tuesday = add_band(secretary, :tuesday, 17, 20, 10)
    count_heads(secretary, tuesday, "2027-02-02", 20)
    count_heads(secretary, tuesday, "2027-02-09", 4)
    count_heads(secretary, tuesday, "2027-02-23", 7)
    secretary.send(Server.register.add("Aino", "aino@example.com", date("2027-02-20")))
    wait(48h)

    tab = joined("ann").open_tab("/week/{tuesday}")
    expect tab.texts(css(".history .times")) == ["2 Feb", "9 Feb", "16 Feb", "23 Feb", "2 Mar"]
    expect tab.texts(css(".history b")) == ["20", "4", "–", "7", "–"]
    expect tab.texts(css(".history .is-left-out .times")) == ["2 Feb", "2 Mar"]
    expect tab.attribute(css(".history li:nth-child(4) .bar"), "style")?.contains("35%") == true
    expect tab.attribute(css(".history li:first-child .capacity"), "style")?.contains("50%") == true
    expect tab.texts(css(".stats dd")) == ["10", "5.5", "over 2 sittings", "1", "0", "3"]
    expect not tab.is_visible("Change")
  })
}

test "a band's own screen says that its latest sitting is left out, for just as long as it is" {
  play(() => {
    secretary = signed_in("admin")
    evening = counted_evening(secretary, limit: 10, heads: 1)
    _ = log_visits(secretary, evening, "2027-03-07", 1)
    tab = joined("ann").open_tab("/week/{evening}")
    expect tab.is_visible("Sun 7 Mar is still being logged, and is left out of the average.")
    expect tab.texts(css(".history b")) == ["1", "1", "1", "1"]
    expect tab.texts(css(".history .is-left-out .times")) == ["7 Mar"]
    expect tab.is_visible("over 3 sittings")

    if each(true, false) {
      count_heads(secretary, evening, "2027-03-07", 0)
    } else {
      old_member(secretary, "aino").send(Server.visits.log(date("2027-03-07"), evening, true))
    }

    tab.reload()
    expect tab.is_visible("over 4 sittings") and tab.count(css(".history .is-left-out")) == 0
    expect not tab.has_text(css("main"), "still being logged")
  })
}

test "the secretary types head counts into the sheet, beside what was logged" {
  play(() => {
    secretary = signed_in("admin")
    sunday = add_older_band(secretary, :sunday, 8, 10)
    old_member(secretary, "aino").send(Server.visits.log(date("2027-02-28"), sunday, true))
    tab = secretary.open_tab("/week")
    tab.click("Head counts")
    expect tab.has_text(css("main"), "Only a head count of 0 says that nobody came.")
    expect tab.texts(css(".count small")).map(text => text.contains("1 logged"))
      == [false, false, false, true]
    for (typed, average) in [("6", "6"), ("0", "0.5"), ("", "?")] {
      tab.type("Sun 8–10, 14 Feb", typed)
      tab.press("tab")
      expect tab.texts(css("tbody b")) == [average]
    }

    tab.type("Sun 8–10, 14 Feb", "1000")
    tab.press("tab")
    expect tab.has_text(css("body"), "Enter a head count from 0 to 999.")
    expect visitors_and_sittings(secretary, sunday) == (0, 0)
  })
}

test "a head count that was typed before its band gained hours isn't saved after it" {
  play(() => {
    secretary = signed_in("admin")
    monday = add_band(secretary, :monday, 6, 9)
    tab = secretary.open_tab("/week/counts")
    tab.set_network(:late_request(5s))
    tab.type("Mon 6–9, 22 Feb", "2")
    tab.press("tab")
    times = Times.all[each(0..5)]
    expect change_band(secretary, monday, times.from, times.until) == "saved"

    wait(10s)
    is_kept = times is :usual | :shorter
    expect visitors_and_sittings(secretary, monday) == if is_kept { (2, 1) } else { (0, 0) }
    expect tab.has_text(css("body"), "That band has gained hours") != is_kept
  })
}

test "a member's front page has their three quietest bands, by average" {
  play(() => {
    secretary = signed_in("admin")
    ids = [6, 9, 12, 15, 18].map(hour => add_band(secretary, :sunday, hour, hour + 2))
    for i, heads in [9, 4, 7, 5] { count_heads(secretary, ids[i], "2027-02-28", heads) }
    count_heads(secretary, ids[1], "2027-02-21", 5)
    tab = old_member(secretary, "aino").open_tab("/")
    expect tab.texts(css(".quietest a")) == ["Sun 9–11", "Sun 15–17", "Sun 12–14"]
    expect tab.texts(css(".quietest span")) == ["4.5 on average", "5 on average", "7 on average"]
  })
}
