import tasks
import test_tabs { css }
import server/scenarios { becomes_true, kill, start }
import ../share/hours { Wish }
import ./club { april_club }
import ./helpers {
  ask_for, column, date, hand_back, hours_of, newest_offer, old_member, position_of, remove_band,
  request_of, row_for, seen_band, seen_own_band,
}
import ./main { play }
import ./offers
import ./attendance
import ./visits
import ./waiting

with scenarios, test_tabs

// ## Giving back

test "a member gives back any band but their last, and is then no longer new in it" {
  play(() => {
    club = april_club()
    club.ann.send(Server.visits.log(date("2027-04-05"), club.mon, true))
    expect hand_back(club.ann, club.mon) == "given back"
    expect hours_of(club.ann) == "Thu 12–16" and position_of(club.ann) == 1
    expect club.ann.send(Server.visits.logbook()).visit_count == 1 and club.room() == [6, 1, 3, 8]
    expect hand_back(club.ann, club.thu).starts_with("That's your last band.")

    expect club.offer("bo", [club.mon, club.wed]) == "sent"
    club.bo.send(Server.offers.accept(newest_offer(club.bo)))
    expect club.room() == [5, 1, 2, 8]
    expect hand_back(club.bo, club.wed) == "given back" and club.room() == [5, 1, 3, 8]
  })
}

test "a visit to a band that was given back still counts, and can't be taken back" {
  play(() => {
    var club = april_club()
    club.ann.send(Server.visits.log(date("2027-04-05"), club.mon, true))
    expect hand_back(club.ann, club.mon) == "given back"
    expect club.ann.send(Server.visits.log(date("2027-04-05"), club.mon, false)) fails e
      and e.message == "That band isn't in your hours."
    tab = club.ann.open_tab("/")
    expect tab.texts(css(".logbook label")) == ["6–9", "12–16"]
    expect tab.is_checked("Mon 5 Apr, 6–9") and tab.is_disabled("Mon 5 Apr, 6–9")

    club.go_to("2027-04-06")
    expect club.secretary.send(Server.attendance.count_sheet())[0].sittings.last()?.logged == 1
  })
}

test "only a limited member gives back a band, and only their own, but needn't be on the list" {
  play(() => {
    club = april_club()
    for other in [copy club.bo, old_member(club.secretary, "aino")] {
      expect hand_back(other, club.mon) == "You aren't a limited member."
    }

    expect hand_back(club.ann, club.tue) == "That band isn't in your hours."
    club.ann.send(Server.waiting.leave())
    expect hand_back(club.ann, club.mon) == "given back"
  })
}

test "a band that has been removed doesn't count as another" {
  play(() => {
    club = april_club()
    remove_band(club.secretary, club.thu)
    expect hand_back(club.ann, club.mon).starts_with("That's your last band.")
  })
}

test "a member keeps one band, even if both are given back and one is removed at once" {
  play(() => {
    simulate(only: [], () => {
      club = april_club()
      giving =
        [club.mon, club.thu].map(id => Server.own_hours.give_back(seen_own_band(club.ann, id)))
      removal = Server.bands.remove(seen_band(club.secretary, club.mon))
      _ = tasks.map_index(3, i => match i {
        2 => club.secretary.post_call(removal).status()
        else => club.ann.post_call(giving[i]).status()
      })

      expect club.ann.send(Server.own_hours.mine())?.bands.size == 1
    })
  })
}

test "a limited member's front page has one picture, and gives back a band once that's confirmed" {
  play(() => {
    club = april_club()
    if each(false, true) { club.ann.send(Server.waiting.leave()) }
    tab = club.ann.open_tab("/")
    expect tab.count(css(".hero")) == 1
    tab.click("Give back Mon 6–9")
    tab.click("Cancel")
    expect tab.texts(css(".own-hours li b")) == ["Mon 6–9", "Thu 12–16"]
    tab.click("Give back Mon 6–9")
    tab.click("Give it back")
    expect tab.texts(css(".own-hours li")) == ["Thu 12–16"]

    tab.click("Give up my membership")
    tab.click("Give it up")
    expect hours_of(club.ann) is none and tab.count(css(".own-hours")) == 0
  })
}

// ## Asking

test "a request holds no room, costs no position, and outlasts a restart" {
  play(() => {
    club = april_club()
    expect request_of(club.ann) is none
    expect ask_for(club.ann, [club.tue, club.tue], given_up: [club.mon]) == "asked"
    kill()
    start([])
    expect request_of(club.ann) == Request { wanted: [club.tue], given_up: [club.mon] }
    expect club.room() == [6, 1, 3, 8] and position_of(club.ann) == 1
    expect hours_of(club.ann) == "Mon 6–9, Thu 12–16"
  })
}

test "a request is from a limited member on the list, for bands that they don't have" {
  play(() => {
    club = april_club()
    for other in [copy club.bo, copy club.secretary, old_member(club.secretary, "aino")] {
      expect ask_for(other, [club.tue]) == "You aren't a limited member."
    }

    expect ask_for(club.ann, [], given_up: [club.mon]) == "Tick at least one band that you want."
    expect ask_for(club.ann, ["gone"]) == "Tick at least one band that you want."
    expect ask_for(club.ann, [club.tue, club.mon])
      == "You can only ask for bands that you don't have."
    expect ask_for(club.ann, [club.tue], given_up: [club.wed])
      == "You can only give up bands that you have."
    club.ann.send(Server.waiting.leave())
    expect ask_for(club.ann, [club.tue]) == "Join the waiting list to ask for other hours."
  })
}

test "a request isn't altered or cancelled from a screen that shows an older one" {
  play(() => {
    club = april_club()
    older = Request { wanted: [club.tue] }
    expect ask_for(club.ann, [club.wed]) == "asked"
    expect club.ann.send(Server.own_hours.cancel(Seen.of(older))) fails e
      and e.code == "changed_elsewhere"
    altering = Edit.of(older, Request { ..older, given_up: [club.mon] })
    expect club.ann.send(Server.own_hours.ask(altering)) fails e and e.code == "changed_elsewhere"
  })
}

test "a band that's removed or given back drops out of a request, which ends with its last" {
  play(() => {
    club = april_club()
    expect ask_for(club.ann, [club.tue, club.wed], given_up: [club.mon, club.thu]) == "asked"
    if each(true, false) {
      expect hand_back(club.ann, club.mon) == "given back"
    } else {
      remove_band(club.secretary, club.mon)
    }

    remove_band(club.secretary, club.tue)
    expect request_of(club.ann) == Request { wanted: [club.wed], given_up: [club.thu] }
    remove_band(club.secretary, club.wed)
    expect request_of(club.ann) is none
      and row_for(club.secretary, "ann").meanwhile == "Has Thu 12–16"
  })
}

test "a request doesn't come back when its member rejoins the list" {
  play(() => {
    club = april_club()
    expect ask_for(club.ann, [club.tue]) == "asked"
    club.ann.send(Server.waiting.leave())
    club.ann.send(Server.waiting.join())
    expect request_of(club.ann) is none
    expect club.ann.open_tab("/").is_visible("Ask for other hours")
  })
}

test "a member makes, alters and cancels a request, and the secretary's list follows it" {
  play(() => {
    club = april_club()
    (tab, list) = (club.ann.open_tab("/"), club.secretary.open_tab("/waiting"))
    tab.click("Ask for other hours")
    expect tab.texts(css("dialog fieldset:first-of-type .pick")) == ["Tue 17–21", "Wed 17–21"]
    expect tab.texts(css("dialog fieldset:last-of-type .pick")) == ["Mon 6–9", "Thu 12–16"]
    tab.click("Save my request")
    expect tab.is_visible("Tick at least one band that you want.")
    tab.click("Want Wed 17–21")
    tab.click("Save my request")
    expect tab.texts(css(".request dd")) == ["Wed 17–21", "Nothing"]

    tab.click("Alter my request")
    expect tab.is_checked("Want Wed 17–21")
    for label in ["Want Tue 17–21", "Give up Mon 6–9", "Save my request"] { tab.click(label) }
    expect tab.texts(css(".request dd")) == ["Tue 17–21, Wed 17–21", "Mon 6–9"]
    shown = "Has Mon 6–9, Thu 12–16. Wants Tue 17–21, Wed 17–21, giving up Mon 6–9"
    expect becomes_true(15s, () => column(list, 4) == [shown, "Any band", "Any band"])

    tab.click("Cancel my request")
    expect request_of(club.ann) is none and tab.is_visible("Ask for other hours")
    tab.click("Leave the list")
    tab.click("Leave")
    expect tab.is_visible("Join the waiting list to ask for other hours.")
  })
}

test "each screen has its word for no bands, and the waiting list drops those that are removed" {
  play(() => {
    club = april_club()
    expect ask_for(club.ann, [club.tue, club.wed]) == "asked"
    expect club.ann.open_tab("/").texts(css(".request dt, .request dd"))
      == ["You want", "Tue 17–21, Wed 17–21", "You'd give up", "Nothing"]
    expect club.secretary.open_tab("/offers/new").texts(css(".asking small"))[2]
      == "Would give up nothing"
    wish = Wish { meanwhile: :chosen_bands, band_ids: [club.mon, club.wed] }
    _ = club.bo.send(Server.waiting.set_wish(Edit.of(Wish {}, wish)))
    expect column(club.secretary.open_tab("/waiting"), 4)[1] == "Mon 6–9, Wed 17–21"

    for id in [copy club.mon, copy club.wed] { remove_band(club.secretary, id) }
    expect column(club.secretary.open_tab("/waiting"), 4)
      == ["Has Thu 12–16. Wants Tue 17–21, giving up nothing", "Full membership only", "Any band"]
  })
}

test "a request can still be saved if a band that's ticked in its form goes meanwhile" {
  play(() => {
    club = april_club()
    tab = club.ann.open_tab("/")
    tab.click("Ask for other hours")
    for label in ["Want Tue 17–21", "Want Wed 17–21", "Give up Mon 6–9"] { tab.click(label) }
    remove_band(club.secretary, club.tue)
    expect hand_back(club.ann, club.mon) == "given back"
    expect becomes_true(15s, () => tab.is_visible("Want Mon 6–9"))
    expect tab.count(css("dialog input:checked")) == 0
    tab.click("Want Wed 17–21")
    tab.click("Save my request")
    expect request_of(club.ann) == Request { wanted: [club.wed] }
  })
}

test "a member's hours and request are in sight without scrolling, on a phone too" {
  set_time_limit(2m)
  play(() => {
    club = april_club()
    expect ask_for(club.ann, [club.tue, club.wed], given_up: [club.mon]) == "asked"
    tab = club.ann.open_tab("/")
    for width in [1280, 390] {
      tab.resize(width, 800)
      for card in tab.bounding_boxes(css(".own-hours, .request")) {
        expect card.y + card.height < 740.0  // A phone's navigation is along the bottom.
      }

      expect not tab.overflows_horizontally(css("html, .limited-cards > *"))
    }

    // The picture is as tall as the logbook beside it, so it leaves no gap.
    tab.resize(1280, 800)
    (picture, logbook) =
      (tab.bounding_box(css(".hero")), tab.bounding_box(css(".card:has(.logbook)")))
    expect picture.y == logbook.y and picture.height == logbook.height
  })
}
