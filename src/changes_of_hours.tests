// A limited member is offered other hours, and answers.
import calls { Edit, Seen }
import tasks
import test_tabs { BrowserTab, css }
import server/scenarios { move_clock, wait }
import ../share/hours { Request, Wish }
import ./club { april_club, tuesday_for_monday }
import ./helpers {
  after_mail, ask_for, change_band, column, date, end_membership, hand_back, hours_of, newest_offer,
  outcomes, position_of, remove_band, request_of, resign, take_off, withdraw_offer,
}
import ./main { play }
import ./offers
import ./own_hours
import ./waiting
import ./register
import ./visits

with scenarios, test_tabs

const ann_cannot = "ann can't be offered those hours now."
const ann_is_first = "ann has waited longer, and has to be offered a place first."

test "a member is offered only what they ask for, and takes their turn for it" {
  play(() => {
    club = april_club()
    expect club.offer("ann", [club.tue]) == ann_cannot
    expect ask_for(club.ann, [club.tue], given_up: [club.mon]) == "asked"
    expect club.room() == [6, 1, 3, 8]
    expect club.offer("bo", [club.tue]) == ann_is_first
    expect club.send(["ann", "bo"].map(name => club.limited(name, [club.tue])))
      == "Tue 17–21 has room for 1, and this round would add 2."
    expect club.offer("ann", [club.wed]) == ann_cannot
    expect club.offer("bo", [club.wed]) == "sent"
  })
}

test "an accepted change swaps the bands, and the next has to wait for 8 weeks" {
  play(() => {
    var club = tuesday_for_monday()
    expect club.room() == [6, 0, 3, 8]
    club.ann.send(Server.visits.log(date("2027-04-05"), club.mon, true))
    club.go_to("2027-04-07")
    club.ann.send(Server.offers.accept(newest_offer(club.ann)))
    expect hours_of(club.ann) == "Tue 17–21, Thu 12–16" and request_of(club.ann) is none
    expect position_of(club.ann) == 1
    expect club.ann.send(Server.register.mine())?.joined == date("2027-03-01")
    for (day, tuesday) in [("2027-04-07", 0), ("2027-05-05", 0), ("2027-05-06", 1)] {
      club.go_to(day)
      expect club.room() == [6, tuesday, 3, 8]
    }

    expect ask_for(club.ann, [club.wed]) == "asked"
    club.go_to("2027-05-30")
    expect club.offer("ann", [club.wed]) == ann_cannot
    if each(true, false) {
      expect club.offer("bo", [club.wed]) == "sent"
    } else {
      club.go_to("2027-05-31")
      expect club.offer("ann", [club.wed]) == "sent"
    }
  })
}

test "a declined change leaves the hours and the request, and lets the next person have a turn" {
  play(() => {
    var club = tuesday_for_monday()
    club.ann.send(Server.offers.decline(newest_offer(club.ann)))
    expect hours_of(club.ann) == "Mon 6–9, Thu 12–16" and position_of(club.ann) == 1
    expect request_of(club.ann) == Request { wanted: [club.tue], given_up: [club.mon] }
    match each(0..3) {
      0 => { expect club.offer("bo", [club.tue]) == "sent" }
      1 => { expect club.send([club.full("ann")]) == "sent" }
      else => {
        club.go_to("2027-05-30")
        expect club.offer("ann", [club.tue]) == ann_cannot
        club.go_to("2027-05-31")
        expect club.offer("ann", [club.tue]) == "sent"
      }
    }
  })
}

test "a band that was left out of limited hours waits its 8 weeks in a change too" {
  play(() => {
    var club = april_club()
    expect club.offer("bo", [club.tue, club.wed]) == "sent"
    club.bo.send(Server.offers.accept(newest_offer(club.bo), band_ids: some([club.wed])))
    expect ask_for(club.bo, [club.mon, club.tue]) == "asked"
    expect club.offer("bo", [club.tue]) == "bo can't be offered those hours now."
    if each(true, false) {
      expect club.offer("bo", [club.mon]) == "sent"
    } else {
      club.go_to("2027-05-30")
      expect club.offer("bo", [club.tue]) == "bo can't be offered those hours now."
      club.go_to("2027-05-31")
      expect club.offer("bo", [club.tue]) == "sent"
    }
  })
}

test "a member is new in each band for 28 days after getting it" {
  play(() => {
    var club = april_club()
    expect club.offer("bo", [club.wed]) == "sent"
    club.bo.send(Server.offers.accept(newest_offer(club.bo)))
    expect ask_for(club.bo, [club.mon]) == "asked"
    club.go_to("2027-04-19")
    expect club.offer("bo", [club.mon]) == "sent"
    club.bo.send(Server.offers.accept(newest_offer(club.bo)))
    for (day, monday, wednesday) in [
      ("2027-04-19", 5, 2), ("2027-05-03", 5, 2), ("2027-05-04", 5, 3), ("2027-05-17", 5, 3),
      ("2027-05-18", 6, 3),
    ] {
      club.go_to(day)
      expect club.room() == [monday, 1, wednesday, 8]
    }
  })
}

test "an open change keeps its terms and its band's times, until its member resigns" {
  play(() => {
    club = tuesday_for_monday()
    expect ask_for(club.ann, [club.wed], given_up: [club.thu]) == "asked"
    offer = newest_offer(club.ann)
    expect offer.value.hours == "Gaining Tue 17–21, giving up Mon 6–9"
    for other in [copy club.bo, copy club.secretary] {
      expect other.send(Server.offers.accept(offer)) fails e and e.kind is :not_found
    }

    expect change_band(club.secretary, club.tue, 18, 21).contains("in an open offer")
    resign(club.ann)
    expect outcomes(club.ann) == [:withdrawn, :accepted] and club.room() == [6, 1, 3, 8]
    expect position_of(club.ann) == 1

    // The request doesn't come back with a new membership.
    expect club.offer("ann", [club.thu]) == "sent"
    club.ann.send(Server.offers.accept(newest_offer(club.ann)))
    expect hours_of(club.ann) == "Thu 12–16" and request_of(club.ann) is none
  })
}

test "the hours that suited an applicant don't limit their request" {
  play(() => {
    club = april_club()
    _ = club.ann.send(Server.waiting.set_wish(Edit.of(Wish {}, Wish { meanwhile: :nothing })))
    expect ask_for(club.ann, [club.tue]) == "asked" and club.offer("ann", [club.tue]) == "sent"
    expect newest_offer(club.ann).value.hours == "Gaining Tue 17–21, giving up nothing"
  })
}

test "a change that lapses or is withdrawn leaves the hours and the request" {
  play(() => {
    var club = tuesday_for_monday()
    is_withdrawn = each(true, false)
    if is_withdrawn { withdraw_offer(club.secretary, club.ann) }

    club.go_to("2027-04-20")
    expect hours_of(club.ann) == "Mon 6–9, Thu 12–16" and club.room() == [6, 1, 3, 8]
    expect request_of(club.ann) == Request { wanted: [club.tue], given_up: [club.mon] }
    expect club.offer("ann", [club.tue]) == if is_withdrawn { "sent" } else { ann_cannot }
  })
}

type Meanwhile = cancelled | altered | gave_back_monday | gave_back_thursday | monday_removed

test "a change takes away just what it named, whatever has happened since it was offered" {
  play(() => {
    club = tuesday_for_monday()
    meanwhile = Meanwhile.all[each(0..5)]
    match meanwhile {
      :cancelled => club.ann.send(Server.own_hours.cancel(Seen.of(request_of(club.ann) else never)))
      :altered => {
        expect ask_for(club.ann, [club.wed], given_up: [club.thu]) == "asked"
      }
      :gave_back_monday => { expect hand_back(club.ann, club.mon) == "given back" }
      :gave_back_thursday => { expect hand_back(club.ann, club.thu) == "given back" }
      :monday_removed => remove_band(club.secretary, club.mon)
    }

    loss = if meanwhile is :monday_removed { "a band that has been removed" } else { "Mon 6–9" }
    expect newest_offer(club.ann).value.hours == "Gaining Tue 17–21, giving up {loss}"
    club.ann.send(Server.offers.accept(newest_offer(club.ann)))
    expect hours_of(club.ann)
      == if meanwhile is :gave_back_thursday { "Tue 17–21" } else { "Tue 17–21, Thu 12–16" }
    expect request_of(club.ann) is none
  })
}

test "a change frees the place of a new member only once it's accepted" {
  play(() => {
    club = april_club()
    expect club.offer("bo", [club.tue]) == "sent"
    club.bo.send(Server.offers.accept(newest_offer(club.bo)))
    expect ask_for(club.bo, [club.wed], given_up: [club.tue]) == "asked"
    expect club.send([club.limited("bo", [club.wed]), club.limited("cy", [club.tue])])
      == "Tue 17–21 has room for 0, and this round would add 1."
    expect club.offer("bo", [club.wed]) == "sent" and club.room() == [6, 0, 2, 8]
    club.bo.send(Server.offers.accept(newest_offer(club.bo)))
    expect hours_of(club.bo) == "Wed 17–21" and club.room() == [6, 1, 2, 8]
  })
}

test "a member who gets back a band that they gave back is new in it again" {
  play(() => {
    club = april_club()
    expect hand_back(club.ann, club.mon) == "given back"
    expect ask_for(club.ann, [club.mon]) == "asked" and club.offer("ann", [club.mon]) == "sent"
    club.ann.send(Server.offers.accept(newest_offer(club.ann)))
    expect club.room() == [5, 1, 3, 8]
  })
}

type Ending = resigned | membership_ended | left_list | taken_off_list | became_full_member

test "however the membership or the wait ends, the request and the open change end too" {
  play(() => {
    club = april_club()
    expect ask_for(club.ann, [club.wed]) == "asked" and club.offer("ann", [club.wed]) == "sent"
    change = newest_offer(club.ann)
    expect club.send([club.full("ann")]) == "sent"
    ending = Ending.all[each(0..5)]
    match ending {
      :resigned => resign(club.ann)
      :membership_ended => end_membership(club.secretary, "ann")
      :left_list => club.ann.send(Server.waiting.leave())
      :taken_off_list => take_off(club.secretary, "ann")
      :became_full_member => club.ann.send(Server.offers.accept(newest_offer(club.ann)))
    }

    expect request_of(club.ann) is none
    expect club.ann.send(Server.offers.accept(change)) fails e
      and e.message == "That offer has been withdrawn."
    expect (outcomes(club.ann)[0] is :open) == (ending is :resigned | :membership_ended)
  })
}

test "ending a membership frees the place of its change, and a full offer can still be accepted" {
  play(() => {
    club = april_club()
    expect ask_for(club.ann, [club.wed]) == "asked" and club.offer("ann", [club.wed]) == "sent"
    expect club.send([club.full("ann")]) == "sent" and club.room() == [5, 0, 1, 7]
    since = after_mail()
    end_membership(club.secretary, "ann")
    wait(30m)
    expect since.outgoing_calls("MAIL").is_empty()
    expect outcomes(club.ann) == [:open, :withdrawn, :accepted] and club.room() == [5, 0, 2, 7]

    club.ann.send(Server.offers.accept(newest_offer(club.ann)))
    expect club.ann.open_tab("/").is_visible("Every band. You joined on 5 Apr 2027.")
    expect position_of(club.bo) == 1 and club.room() == [5, 0, 2, 7]
  })
}

test "a lapsed change whose member has resigned stays lapsed if the clock is set back" {
  play(() => {
    var club = tuesday_for_monday()
    club.go_to("2027-04-20")
    resign(club.ann)
    move_clock(-24h)
    expect outcomes(club.ann) == [:lapsed, :accepted]
  })
}

test "a change isn't accepted, nor a band given back, by a member who resigns at the same time" {
  play(() => {
    simulate(only: [], () => {
      club = tuesday_for_monday()
      accepting = Server.offers.accept(newest_offer(club.ann))
      own = club.ann.send(Server.own_hours.mine()) else never
      giving = Server.own_hours.give_back(Seen.of(own.bands[1]))
      resigning = Server.register.resign(Seen.of(club.ann.send(Server.register.mine()) else never))
      statuses = tasks.map_index(3, i => match i {
        0 => club.ann.post_call(accepting).status()
        1 => club.ann.post_call(giving).status()
        else => club.ann.post_call(resigning).status()
      })

      // Resigning is refused if either of the others has changed the hours that it was shown.
      expect match statuses[..] {
        [400, 400, 200] => hours_of(club.ann) is none and club.room() == [6, 1, 3, 8]
        [200, 200, 400] => hours_of(club.ann) == "Tue 17–21" and club.room() == [6, 0, 3, 8]
        else => false
      }
    })
  })
}

// ## Through the page

test "a member accepts part of a change, and both lists say what was gained, given up and taken" {
  play(() => {
    club = april_club()
    expect ask_for(club.ann, [club.tue, club.wed], given_up: [club.mon]) == "asked"
    expect club.offer("ann", [club.tue, club.wed]) == "sent"
    (tab, terms) = (club.ann.open_tab("/"), "Gaining Tue 17–21, Wed 17–21, giving up Mon 6–9")
    expect tab.is_visible("You're offered a change of hours")
      and tab.texts(css(".offer-hours")) == [terms]
    expect tab.has_text(css(".offer"), "another change before 31 May 2027.")
    tab.click("Take Tue 17–21")
    tab.click("Accept a change of hours")
    expect tab.texts(css(".own-hours li b")) == ["Wed 17–21", "Thu 12–16"]
    expect tab.is_visible("Ask for other hours") and club.room() == [6, 1, 2, 8]
    expect tab.texts(css(".past-offers li"))[0].starts_with(terms)
      and tab.is_visible("You took only Wed 17–21")

    desk = club.secretary.open_tab("/offers")
    expect column(desk, 2)[0].starts_with(terms) and desk.is_visible("Took only Wed 17–21")
  })
}

test "the round shows a member's request, and suggests their change if no full member fits" {
  play(() => {
    club = april_club()
    expect ask_for(club.ann, [club.tue], given_up: [club.mon]) == "asked"
    tab = club.secretary.open_tab("/offers/new")
    expect tab.texts(css(".asking small"))
      == ["Has Mon 6–9, Thu 12–16", "Wants Tue 17–21", "Would give up Mon 6–9"]
    tab.click("Suggest a round")
    expect tab.texts(css(".applicants li:first-child .chosen")) == ["Full membership"]
    tab.click("Hours for ann")
    expect tab.texts(css(".applicants li:first-child .pick")) == ["Full membership", "Tue 17–21"]

    expect change_band(club.secretary, club.wed, 17, 21, limit: 7) == "saved"
    tab.reload()
    tab.click("Suggest a round")
    expect tab.texts(css(".applicants li:first-child .chosen")) == ["Tue 17–21"]
    expect tab.texts(css(".meters b")) == ["4 left", "Full", "Full", "6 left"]
    expect tab.is_visible("0 full, 2 with limited hours and 1 change, all within the limits.")
    tab.click("Send offers")
    expect newest_offer(club.ann).value.hours == "Gaining Tue 17–21, giving up Mon 6–9"
  })
}

test "a change gives up what the request does as the round arrives, and needs it to stand" {
  play(() => {
    club = april_club()
    expect ask_for(club.ann, [club.tue], given_up: [club.mon]) == "asked"
    (round, is_still_wanted) = ([club.limited("ann", [club.tue])], each(true, false))
    wanted = if is_still_wanted { copy club.tue } else { copy club.wed }
    expect ask_for(club.ann, [wanted], given_up: [club.thu]) == "asked"
    expect club.send(round) == if is_still_wanted { "sent" } else { ann_cannot }
    if is_still_wanted {
      expect newest_offer(club.ann).value.hours == "Gaining Tue 17–21, giving up Thu 12–16"
    }
  })
}

// Checks that these are the bands in that part of the page, and that each is one line high.
fn check_unbroken(tab: BrowserTab, part: Str, bands: List<Text>) {
  labels = css("{part} .band-label")
  expect tab.texts(labels).map(text => text.replace(",", "").replace(".", "")) == bands
  expect tab.bounding_boxes(labels).all(box => box.height < 26.0)
  expect not tab.overflows_horizontally(css("html, {part}"))
}

test "on a phone, no band of a request or an offer is split between lines" {
  set_time_limit(3m)
  play(() => {
    club = april_club()
    (wanted, own): (List<Text>, List<Text>) = (["Tue 17–21", "Wed 17–21"], ["Mon 6–9", "Thu 12–16"])
    expect ask_for(club.ann, [club.tue, club.wed], given_up: [club.mon, club.thu]) == "asked"
    desk = club.secretary.open_tab("/offers/new")
    desk.resize(390, 800)
    check_unbroken(desk, ".asking", own + wanted + own)
    desk.visit("/waiting")
    check_unbroken(desk, "tbody", own + wanted + own)

    expect club.offer("ann", [club.tue, club.wed]) == "sent"
    desk.visit("/offers")
    check_unbroken(desk, ".offer-terms", wanted + own + own)
    tab = club.ann.open_tab("/")
    for width in [320, 360, 390] {
      tab.resize(width, 800)
      for part in [".request", ".offer"] { check_unbroken(tab, part, wanted + own) }
      check_unbroken(tab, ".past-offers", own)
    }
  })
}
