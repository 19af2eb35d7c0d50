import calls { Edit }
import tasks
import test_tabs { css }
import server/scenarios { becomes_true, checkpoint, move_clock, wait }
import ../share/hours { Wish }
import ./bands
import ./club { Club, april_club, tuesday_for_monday }
import ./helpers {
  add_band, ask_for, change_band, column, date, give_week, hours_of, letters_to, newest_id,
  newest_offer, outcomes, position_of, remove_band, resign, withdraw_offer,
}
import ./main { play }
import ./offers
import ./waiting
import ./waiting_list
import ./register
import ./rounds

with scenarios, test_tabs

const run_out = "The time to answer that offer has run out."

// Bo is offered Wednesday on 5 April. This returns the offer's id too.
fn wednesday_for_bo() -> (Club, Text) {
  club = april_club()
  expect club.offer("bo", [club.wed]) == "sent"
  id = newest_id(club.bo)
  (club, id)
}

test "only the secretary gives another week, and the same offer is then open through its 21st day" {
  play(() => {
    var (club, id) = wednesday_for_bo()
    expect club.bo.send(Server.offers.mine())[0].answer_by == date("2027-04-19")
    wait(1m)
    club.go_to("2027-04-12")
    since = checkpoint()
    for other in [copy club.bo, copy club.cy] {
      expect other.send(Server.rounds.extend(id)) fails e and e.kind is :forbidden
    }

    expect give_week(club.secretary, id) == "given"
    wait(1m)
    [letter] = letters_to("bo", since) else panic("Bo should get one more letter")
    expect letter.contains("another week") and letter.contains("by the end of 26 Apr 2027")
    expect club.secretary.send(Server.rounds.history())
        .filter(it => it.name == "bo")
        .map(it => (it.made, it.answer_by))
      == [(date("2027-04-05"), date("2027-04-26"))]
    expect [club.ann, club.bo, club.cy].map(position_of) == [some(1), some(2), some(3)]

    club.go_to("2027-04-26")
    expect club.room() == [6, 1, 2, 8]
    club.bo.send(Server.offers.accept(newest_offer(club.bo)))
    expect club.bo.send(Server.register.mine())?.joined == date("2027-04-26")
    expect position_of(club.bo) == 2
  })
}

test "another week is given only once, and the 8 weeks run from the day that the offer was made" {
  play(() => {
    var (club, id) = wednesday_for_bo()
    club.go_to("2027-04-12")
    expect give_week(club.secretary, id) == "given"
    expect give_week(club.secretary, id) == "That offer has already had another week."

    club.go_to("2027-04-27")
    expect outcomes(club.bo) == [:lapsed] and club.room() == [6, 1, 3, 8]
    expect club.bo.send(Server.offers.accept(newest_offer(club.bo))) fails e
      and e.message == run_out
    club.go_to("2027-05-30")
    expect club.offer("bo", [club.wed]) == "bo can't be offered those hours now."
    club.go_to("2027-05-31")
    expect club.offer("bo", [club.wed]) == "sent"
  })
}

test "an offer that was accepted, declined or withdrawn gets no other week" {
  play(() => {
    var (club, id) = wednesday_for_bo()
    (closing, reason) = each(
      (0, "That offer has already been accepted."),
      (1, "That offer has already been declined."),
      (2, "That offer has been withdrawn."),
    )

    match closing {
      0 => club.bo.send(Server.offers.accept(newest_offer(club.bo)))
      1 => club.bo.send(Server.offers.decline(newest_offer(club.bo)))
      else => club.secretary.send(Server.rounds.withdraw(id))
    }

    club.go_to("2027-04-06")
    expect give_week(club.secretary, id) == reason
  })
}

test "a change that's accepted after being given another week waits 8 weeks from the day that it was made" {
  play(() => {
    var club = tuesday_for_monday()
    club.go_to("2027-04-19")
    expect give_week(club.secretary, newest_id(club.ann)) == "given"
    club.go_to("2027-04-26")
    club.ann.send(Server.offers.accept(newest_offer(club.ann)))
    expect hours_of(club.ann) == "Tue 17–21, Thu 12–16" and ask_for(club.ann, [club.wed]) == "asked"
    club.go_to("2027-05-30")
    expect club.offer("ann", [club.wed]) == "ann can't be offered those hours now."
    club.go_to("2027-05-31")
    expect club.offer("ann", [club.wed]) == "sent"
  })
}

test "an open offer gets its week whatever has filled up, and holds its place and times meanwhile" {
  play(() => {
    var (club, id) = wednesday_for_bo()
    expect change_band(club.secretary, club.wed, 17, 21, limit: 7) == "saved"
    expect ask_for(club.ann, [club.wed]) == "asked"
    expect give_week(club.secretary, id) == "given"

    club.go_to("2027-04-26")
    expect change_band(club.secretary, club.wed, 18, 21).contains("in an open offer")
    expect change_band(club.secretary, club.wed, 17, 21, limit: 8) == "saved"
    expect club.offer("ann", [club.wed]) == "Wed 17–21 has room for 0, and this round would add 1."
    if each(true, false) {
      club.secretary.send(Server.rounds.withdraw(id))
    } else {
      club.bo.send(Server.offers.decline(newest_offer(club.bo)))
    }

    expect club.offer("ann", [club.wed]) == "sent"
  })
}

// ## Offers that have lapsed

fn not_reopened(reason: Str) -> Text {
  "That offer has lapsed, and can't be opened again. {reason}"
}

test "a lapsed offer is opened again, takes back its place, and can be accepted in part" {
  play(() => {
    var club = april_club()
    expect club.offer("bo", [club.wed, club.thu]) == "sent"
    club.go_to("2027-04-21")
    expect outcomes(club.bo) == [:lapsed] and club.room() == [6, 1, 3, 8]
    expect club.bo.send(Server.offers.accept(newest_offer(club.bo))) fails e
      and e.message == run_out

    expect give_week(club.secretary, newest_id(club.bo)) == "given"
    expect outcomes(club.bo) == [:open] and club.room() == [6, 1, 2, 7]
    expect club.bo.send(Server.offers.mine())[0].answer_by == date("2027-04-26")
    club.go_to("2027-04-22")
    club.bo.send(Server.offers.accept(newest_offer(club.bo), band_ids: some([club.thu])))
    expect hours_of(club.bo) == "Thu 12–16"
  })
}

test "a week that's given on the 21st day is just that day, and on the 22nd it's too late" {
  play(() => {
    var (club, id) = wednesday_for_bo()
    is_in_time = each(true, false)
    club.go_to("2027-04-26")
    if is_in_time {
      expect give_week(club.secretary, id) == "given" and outcomes(club.bo) == [:open]
    }

    club.go_to("2027-04-27")
    expect give_week(club.secretary, id)
      == if is_in_time {
        "That offer has already had another week."
      } else {
        "It's too late, since another week would have ended on 26 Apr 2027."
      }

    expect outcomes(club.bo) == [:lapsed]
  })
}

// What happens between the lapse of Bo's offer of Tuesday and Wednesday, and the secretary's try.
table Sequel        | refusal: Str {
  other_hours_given | ""
  wish_changed      | ""
  other_band_moved  | ""
  place_given_away  | "Tue 17–21 no longer has room for it."
  limit_lowered     | "Wed 17–21 no longer has room for it."
  band_shortened    | "One of its bands no longer has the times that were offered."
  band_moved        | "One of its bands no longer has the times that were offered."
  band_moved_back   | "Wed 17–21 has no attendance figures."
  band_removed      | "One of its bands has been removed."
  left_list         | "They're no longer on the waiting list."
  went_to_end       | "cy has waited longer, and has to be offered a place first."
  ann_asked         | "ann has waited longer, and has to be offered a place first."
  offered_monday    | "They have another offer that's still open."
  accepted_monday   | "They've become a member since it was made."
}

fn bring_about(club: Club, sequel: Sequel) {
  match sequel {
    :other_hours_given => { expect club.offer("cy", [club.wed]) == "sent" }
    :wish_changed => {
      _ = club.bo.send(Server.waiting.set_wish(Edit.of(Wish {}, Wish { meanwhile: :nothing })))
    }
    :other_band_moved => {
      expect change_band(club.secretary, club.mon, 7, 10) == "saved"
    }
    :place_given_away => { expect club.offer("cy", [club.tue]) == "sent" }
    :limit_lowered => {
      expect change_band(club.secretary, club.wed, 17, 21, limit: 7) == "saved"
    }
    :band_shortened => {
      expect change_band(club.secretary, club.wed, 18, 21) == "saved"
    }
    :band_moved => {
      expect change_band(club.secretary, club.wed, 6, 9) == "saved"
    }
    :band_moved_back => for from in [18, 17] {
      expect change_band(club.secretary, club.wed, from, 21) == "saved"
    }
    :band_removed => remove_band(club.secretary, club.wed)
    :left_list => club.bo.send(Server.waiting.leave())
    :went_to_end => {
      club.bo.send(Server.waiting.leave())
      club.bo.send(Server.waiting.join())
    }
    :ann_asked => { expect ask_for(club.ann, [club.wed]) == "asked" }
    :offered_monday => { expect club.offer("bo", [club.mon]) == "sent" }
    :accepted_monday => {
      expect club.offer("bo", [club.mon]) == "sent"
      club.bo.send(Server.offers.accept(newest_offer(club.bo)))
    }
  }
}

test "a lapsed offer isn't opened again if the club has moved on, even if the clock is set back" {
  set_time_limit(3m)
  play(() => {
    var club = april_club()
    expect club.offer("bo", [club.tue, club.wed]) == "sent"
    (id, sequel) = (newest_id(club.bo), Sequel.all[each(0..Sequel.all.size)])
    club.go_to("2027-04-20")
    bring_about(club, sequel)
    if sequel is :place_given_away | :band_shortened and each(false, true) { move_clock(-24h) }
    expect give_week(club.secretary, id)
      == if sequel.refusal == "" { "given" } else { not_reopened(sequel.refusal) }
  })
}

test "once whoever has waited longer has their offer, a lapsed one can be opened again" {
  play(() => {
    var (club, id) = wednesday_for_bo()
    club.go_to("2027-04-20")
    expect ask_for(club.ann, [club.wed]) == "asked" and club.offer("ann", [club.wed]) == "sent"
    expect give_week(club.secretary, id) == "given" and club.room() == [6, 1, 1, 8]
  })
}

// What else happens, once a round has offered Bo Monday and Cy Wednesday.
table Aftermath | refusal: Str {
  nothing       | ""
  bo_withdrawn  | "bo has waited longer, and has to be offered a place first."
  ann_asked     | "ann has waited longer, and has to be offered a place first."
  limit_lowered | "Wed 17–21 no longer has room for it."
}

test "someone who declined other hours in the same round doesn't stop a lapsed offer's week" {
  play(() => {
    var club = april_club()
    aftermath = Aftermath.all[each(0..Aftermath.all.size)]
    expect club.send([club.limited("bo", [club.mon]), club.limited("cy", [club.wed])]) == "sent"
    if aftermath is :bo_withdrawn {
      withdraw_offer(club.secretary, club.bo)
    } else {
      club.bo.send(Server.offers.decline(newest_offer(club.bo)))
    }

    club.go_to("2027-04-06")
    if aftermath is :ann_asked { expect ask_for(club.ann, [club.wed]) == "asked" }
    club.go_to("2027-04-20")
    if aftermath is :limit_lowered {
      expect change_band(club.secretary, club.wed, 17, 21, limit: 7) == "saved"
    }

    reply = give_week(club.secretary, newest_id(club.cy))
    if aftermath is :nothing {
      expect reply == "given" and club.room() == [6, 1, 2, 8]
      expect club.cy.send(Server.offers.mine())[0].answer_by == date("2027-04-26")
    } else {
      expect reply == not_reopened(aftermath.refusal)
    }
  })
}

test "of two offers that lapsed together, the first to be given its week takes the last place" {
  play(() => {
    var club = april_club()
    expect club.send(["bo", "cy"].map(name => club.limited(name, [club.wed]))) == "sent"
    club.go_to("2027-04-20")
    expect change_band(club.secretary, club.wed, 17, 21, limit: 8) == "saved"
    expect give_week(club.secretary, newest_id(club.cy)) == "given"
    expect give_week(club.secretary, newest_id(club.bo))
      == not_reopened("Wed 17–21 no longer has room for it.")
  })
}

test "a lapsed full membership needs room in every band, as they now are" {
  play(() => {
    var club = april_club()
    expect club.send([club.full("ann")]) == "sent"
    id = newest_id(club.ann)
    club.go_to("2027-04-20")
    match each(0..4) {
      0 => {
        expect club.send([club.full("bo")]) == "sent"
        expect give_week(club.secretary, id) == not_reopened("Tue 17–21 no longer has room for it.")
      }
      1 => {
        _ = add_band(club.secretary, :friday, 6, 9)
        expect give_week(club.secretary, id) == not_reopened("Fri 6–9 has no attendance figures.")
      }
      2 => {
        club.secretary.send(Server.waiting_list.add("Di", "di@example.com", date("2020-01-01")))
        expect give_week(club.secretary, id).contains("Di has waited longer")
      }
      else => {
        // Neither new times nor an open change stands in its way.
        expect change_band(club.secretary, club.tue, 18, 21) == "saved"
        expect ask_for(club.ann, [club.wed]) == "asked" and club.offer("ann", [club.wed]) == "sent"
        expect give_week(club.secretary, id) == "given" and club.room() == [5, 0, 1, 7]
      }
    }
  })
}

test "a lapsed full membership isn't opened again once every band has been removed" {
  play(() => {
    var club = april_club()
    resign(club.ann)
    expect club.send([club.full("ann")]) == "sent"
    club.go_to("2027-04-20")
    for band in club.secretary.send(Server.bands.list()) { remove_band(club.secretary, band.id) }
    expect give_week(club.secretary, newest_id(club.ann))
      == not_reopened("All of the bands have been removed.")
  })
}

test "a lapsed change keeps its terms, and is only opened again for the same membership" {
  play(() => {
    var club = tuesday_for_monday()
    (change, sequel) = (newest_offer(club.ann), each(0..4))
    club.go_to("2027-04-20")
    expect ask_for(club.ann, [club.wed], given_up: [club.thu]) == "asked"
    if sequel >= 2 { resign(club.ann) }
    if sequel is 1 | 3 {
      expect club.offer("ann", [club.wed]) == "sent"
      club.ann.send(Server.offers.accept(newest_offer(club.ann)))
    }

    expect give_week(club.secretary, change.value.id) == match sequel {
      0 => "given"
      1 => not_reopened("They've accepted another change since it was made.")
      else => not_reopened("The membership that it would have changed has ended.")
    }

    if sequel == 0 {
      club.ann.send(Server.offers.accept(change))
      expect hours_of(club.ann) == "Tue 17–21, Thu 12–16"
    }
  })
}

test "if a lapsed offer's place is given away as it's twice given a week, just one is saved" {
  set_time_limit(3m)
  play(() => {
    simulate(only: [], () => {
      var club = april_club()
      expect club.offer("bo", [club.tue]) == "sent"
      club.go_to("2027-04-20")
      giving_week = Server.rounds.extend(newest_id(club.bo))
      round = Server.rounds.send([club.limited("cy", [club.tue])])
      statuses = tasks.map_index(3, i => match i {
        0 => club.secretary.post_call(round).status()
        else => club.secretary.post_call(giving_week).status()
      })

      expect statuses.sorted() == [200, 400, 400]
      expect outcomes(club.bo) == if statuses[0] == 200 { [:lapsed] } else { [:open] }
      expect outcomes(club.cy) == if statuses[0] == 200 { [:open] } else { [] }
    })
  })
}

// ## Through the page

test "the secretary confirms another week, and both pages show the new last day" {
  play(() => {
    var (club, _) = wednesday_for_bo()
    wait(1m)
    club.go_to(each("2027-04-12", "2027-04-21"))
    (tab, since) = (club.secretary.open_tab("/offers"), checkpoint())
    tab.click("Another week for bo")
    expect tab.has_text(css("dialog"), "open through 26 Apr 2027")
    tab.click("Cancel")
    expect column(tab, 4) == ["19 Apr 2027", "15 Mar 2027"]

    tab.click("Another week for bo")
    tab.set_network(:lost_reply(1))
    tab.click("Give another week")
    expect becomes_true(45s, () => tab.is_visible("bo can now answer through 26 Apr 2027."))
    expect column(tab, 1) == ["bo", "ann"] and column(tab, 3) == ["5 Apr 2027", "1 Mar 2027"]
    expect column(tab, 4) == ["26 Apr 2027", "15 Mar 2027"]
      and column(tab, 5) == ["Open", "Accepted"]
    expect tab.texts(css(".offer-changes > *")) == ["Given another week", "Withdraw"]
    expect club.bo.open_tab("/").has_text(css(".offer"), "through Mon 26 Apr.")
    wait(1m)
    expect letters_to("bo", since).size == 1
  })
}

test "the list of offers says why the week can't be given" {
  play(() => {
    var (club, _) = wednesday_for_bo()
    club.go_to("2027-04-26")
    expect change_band(club.secretary, club.wed, 17, 21, limit: 7) == "saved"
    tab = club.secretary.open_tab("/offers")
    tab.click("Another week for bo")
    tab.click("Give another week")
    expect tab.is_visible(not_reopened("Wed 17–21 no longer has room for it."))
    expect column(tab, 5) == ["Lapsed", "Accepted"]

    club.go_to("2027-04-27")
    expect club.secretary.open_tab("/offers").texts(css(".offer-changes > *"))
      == ["Too late for another week"]
  })
}
