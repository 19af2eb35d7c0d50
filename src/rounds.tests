import calls { Edit }
import tasks
import test_tabs { BrowserTab, css }
import server/scenarios { TestClient, becomes_true, wait }
import ../share/crowd { Limit }
import ../share/hours { Wish }
import ../share/week { Weekday }
import ./attendance
import ./bands
import ./club { small_club }
import ./helpers {
  add_band, applicant, at_hour, count_heads, crowd_in, height, invited, remove_band, seen_band,
  signed_in,
}
import ./main { play }
import ./offers
import ./waiting

with scenarios, test_tabs

test "an open offer takes a place in each of its bands" {
  play(() => {
    club = small_club()
    expect club.send([club.full("ann")]) == "sent" and club.room() == [1, 0]
    expect club.send([club.full("bo")]) == "Tue 17–20 has room for 0, and this round would add 1."
    expect club.offer("bo", [club.mon]) == "sent" and club.room() == [0, 0]
  })
}

test "a round that's too large saves none of its offers" {
  play(() => {
    club = small_club()
    round = ["ann", "bo", "cy"].map(name => club.limited(name, [club.mon]))
    expect club.send(round) == "Mon 6–9 has room for 2, and this round would add 3."
    expect club.send([]) == "Choose at least one offer to send."
    expect club.room() == [2, 1]
  })
}

test "of two secretaries who offer the last place at once, one is refused" {
  play(() => {
    simulate(only: [], () => {
      club = small_club()
      secretaries = [copy club.secretary, invited("di", :secretary).0]
      rounds: List<List<Proposal>> = [
        [club.limited("ann", [club.tue])],
        [club.limited("ann", [club.mon]), club.limited("bo", [club.tue])],
      ]
      replies = tasks.map_index(2, i => secretaries[i].post_call(Server.rounds.send(rounds[i])))
      expect replies.map(reply => reply.status()).sorted() == [200, 400]
      expect crowd_in(club.secretary, club.tue).open_offers == 1
    })
  })
}

test "an offer is never left open if its band is removed, or its person leaves, at the same time" {
  play(() => {
    simulate(only: [], () => {
      club = small_club()
      round = Server.rounds.send([club.limited("ann", [club.mon])])
      removal = Server.bands.remove(seen_band(club.secretary, club.mon))
      statuses = tasks.map_index(3, i => match i {
        0 => club.secretary.post_call(round).status()
        1 => club.secretary.post_call(removal).status()
        else => club.ann.post_call(Server.waiting.leave()).status()
      })

      // The band is only kept for an offer that was sent, and leaving withdraws that.
      expect statuses[..] is [200, 200 | 400, 200] | [400, 200, 200]
      outcomes = club.ann.send(Server.offers.mine()).map(offer => offer.outcome)
      expect outcomes == if statuses[0] == 200 { [:withdrawn] } else { [] }
      expect club.secretary.send(Server.bands.list()).size == if statuses[1] == 200 { 1 } else { 2 }
    })
  })
}

test "a round is saved once and whole, even if the server crashes or its disk fails" {
  play(() => {
    club = small_club()
    call = Server.rounds.send([club.full("ann"), club.limited("bo", [club.mon])])
    same_call = club.secretary.with_header("idempotency-key", "first-round")
    _ = simulate(() => same_call.post_call(call))
    same_call.send(call)
    expect crowd_in(club.secretary, club.mon).open_offers == 2
  })
}

test "an offer holds its place through its 14th day" {
  play(() => {
    club = small_club()
    expect club.send([club.full("ann")]) == "sent"
    wait(24h * 14 + 12h)
    expect crowd_in(signed_in("admin"), club.tue).open_offers == 1
    wait(1h)
    expect crowd_in(signed_in("admin"), club.tue).open_offers == 0
  })
}

test "nobody is passed over, unless they've said that the band wouldn't suit them" {
  play(() => {
    club = small_club()
    expect club.offer("bo", [club.mon]).starts_with("ann has waited longer")
    only_tuesday = Wish { meanwhile: :chosen_bands, band_ids: [club.tue] }
    _ = club.ann.send(Server.waiting.set_wish(Edit.of(Wish {}, only_tuesday)))
    expect club.offer("ann", [club.mon]) == "ann can't be offered those hours now."
    expect club.offer("bo", [club.mon]) == "sent"
  })
}

test "only the secretary makes offers, or sees who could take one" {
  play(() => {
    club = small_club()
    expect club.ann.send(Server.rounds.send([club.full("ann")])) fails e and e.kind is :forbidden
    expect club.ann.send(Server.rounds.desk()) fails e and e.kind is :forbidden
    expect club.ann.send(Server.rounds.history()) fails e and e.kind is :forbidden
  })
}

// ## Through the page

fn tick(tab: BrowserTab, name: Str, hours: Str) {
  tab.click("Hours for {name}")
  tab.click("{hours} for {name}")
}

test "the secretary ticks a round, is told what's wrong with it, and sends it" {
  play(() => {
    club = small_club()
    tab = club.secretary.open_tab("/offers")
    tab.click("New round")
    expect tab.texts(css(".who b")) == ["ann", "bo", "cy"] and tab.is_disabled("Send offers")
    expect tab.texts(css(".meters b")) == ["2 left", "1 left"]

    tick(tab, "bo", "Tue 17–20")
    expect tab.count(css("input:checked")) == 1
    expect tab.is_visible("ann has waited longer, and has to be offered a place first.")
    tick(tab, "ann", "Full membership")
    expect tab.texts(css(".meters b")) == ["1 left", "1 over"] and tab.is_disabled("Send offers")
    tick(tab, "bo", "Mon 6–9")
    tab.click("Tue 17–20 for bo")
    expect tab.texts(css(".chosen")) == ["Full membership", "Mon 6–9", "No offer"]
    expect tab.attribute(css(".meters li:first-child .offered"), "style")?.contains("20%") == true
    expect tab.attribute(css(".meters li:first-child .average"), "style")?.contains("80%") == true
    expect tab.is_visible("1 full and 1 with limited hours, all within the limits.")

    tab.set_network(:lost_reply(1))
    tab.click("Send offers")
    expect becomes_true(45s, () => tab.is_visible("2 offers are waiting for an answer."))
    tab.click("New round")
    expect tab.is_visible("There's no room that anyone on the list could take just now.")
  })
}

test "a suggested round can be sent as it is" {
  play(() => {
    club = small_club()
    tab = club.secretary.open_tab("/offers/new")
    tab.click("Suggest a round")
    expect tab.texts(css(".chosen")) == ["Full membership", "Mon 6–9", "No offer"]
    expect tab.texts(css(".meters b")) == ["Full", "Full"]
    tab.click("Send offers")
    expect club.room() == [0, 0] and tab.address() == "/offers"
  })
}

test "a round that another secretary has overtaken is refused, with the reason" {
  play(() => {
    club = small_club()
    (tab, (di, _)) = (club.secretary.open_tab("/offers/new"), invited("di", :secretary))
    tick(tab, "ann", "Mon 6–9")
    tick(tab, "bo", "Tue 17–20")
    tab.set_network(:late_request(2s))
    tab.click("Send offers")
    di.send(Server.rounds.send([club.limited("ann", [club.tue])]))
    expect becomes_true(
      10s,
      () => tab.has_text(css(".send-bar"), "ann can't be offered those hours"),
    )
    expect club.room() == [2, 0]
  })
}

type Upset = band_removed | band_filled | person_left | wish_changed | offered_elsewhere

test "whatever changes under a round, its ticks are all that it has, so unticking mends it" {
  play(() => {
    club = small_club()
    tab = club.secretary.open_tab("/offers/new")
    tick(tab, "bo", "Mon 6–9")
    tick(tab, "ann", "Mon 6–9")
    tab.click("Tue 17–20 for ann")

    upset = Upset.all[each(0..5)]
    match upset {
      :band_removed => remove_band(club.secretary, club.mon)
      :band_filled => count_heads(club.secretary, club.mon, "2027-02-15", 30)
      :person_left => club.bo.send(Server.waiting.leave())
      :wish_changed => {
        _ = club.bo.send(Server.waiting.set_wish(Edit.of(Wish {}, Wish { meanwhile: :nothing })))
      }
      :offered_elsewhere => { expect club.offer("ann", [club.mon]) == "sent" }
    }

    wait(15s)
    if upset is not :band_removed { tab.click("Mon 6–9 for ann") }
    if upset is not :band_removed | :person_left { tick(tab, "bo", "Mon 6–9") }
    expect tab.count(css("input:checked")) == 1
    expect tab.has_text(
      css(".send-bar"),
      if upset is :offered_elsewhere {
        "ann can't be offered"
      } else {
        "0 full and 1 with limited hours"
      },
    )
  })
}

test "the chart draws an open offer in its band alone" {
  play(() => {
    club = small_club()
    expect club.offer("ann", [club.mon]) == "sent"
    tab = club.cy.open_tab("/week")
    expect height(tab, club.mon, "offered") == "10%" and height(tab, club.tue, "offered") == "0%"
    expect tab.texts(css(".band .badge")) == ["+1", "+1"]
  })
}

test "the secretary's front page leads from an empty club to its first round" {
  play(() => {
    secretary = signed_in("admin")
    tab = secretary.open_tab("/")
    expect tab.is_visible("Go to the week")
    monday = add_band(secretary, :monday, 6, 9)
    expect becomes_true(15s, () => tab.is_visible("Enter head counts"))
    count_heads(secretary, monday, "2027-02-22", 8)
    expect becomes_true(15s, () => tab.is_visible("Go to the list"))
    ann = applicant("ann")
    expect becomes_true(15s, () => tab.is_visible("Plan a round"))
    expect not ann.open_tab("/").is_visible("The secretary's desk")
  })
}

// ## Three bands a day

// What's written beside a band, which decides how much space it wants.
type Labels = short | no_figures | longest

// A week of 21 bands, and that many people who are waiting. Returns the secretary.
fn busy_club(labels: Labels, waiting: Int) -> TestClient {
  secretary = signed_in("admin")
  (minutes, limit) = if labels is :longest { (30m, Limit(999)) } else { (0m, Limit(20)) }
  for hour in [10, 14, 20] {
    (from, until) = (at_hour(hour).plus(minutes), at_hour(hour + 3).plus(minutes))
    secretary.send(Server.bands.add(Weekday.all, from, until, limit))
  }

  for row in secretary.send(Server.attendance.count_sheet()) {
    if labels is :no_figures { continue }
    heads = if labels is :longest { 888 } else { 18 }
    for i in 0..2 {
      count_heads(secretary, row.id, "{row.sittings[i].date}", heads + i)
    }
  }

  for i in 0..waiting { _ = applicant("person{i}") }
  secretary
}

test "in a window of 1280 by 800, three bands a day fit in one row, whatever their labels" {
  play(() => {
    tab = busy_club(Labels.all[each(0..3)], waiting: 0).open_tab("/week")
    tab.resize(1280, 800)
    plots = tab.bounding_boxes(css(".band .plot"))
    expect plots.size == 21 and plots.all(box => box.y == plots[0].y)
    expect not tab.overflows_horizontally(css("html, .day, .band, .band > *"))
  })
}

test "in a window of 1280 by 800, all 21 meters are in sight, however far the round is scrolled" {
  set_time_limit(2m)
  play(() => {
    (labels, waiting) = each((Labels.short, 16), (Labels.longest, 16), (Labels.no_figures, 1))
    tab = busy_club(labels, waiting).open_tab("/offers/new")
    tab.resize(1280, 800)
    for distance in [0.0, 60.0, 5000.0] {
      tab.scroll_by(css(".send-bar"), 0.0, distance)
      meters = tab.bounding_boxes(css(".meters li"))
      (bar, card) = (tab.bounding_box(css(".send-bar")), tab.bounding_box(css(".round aside")))
      expect meters.size == 21 and not meters.any(meter => meter.overlaps(bar))
      header = tab.bounding_box(css(".shell > header"))
      expect meters[0].y >= header.y + header.height
      expect meters[20].y + meters[20].height <= min(800.0, card.y + card.height)
    }
  })
}
