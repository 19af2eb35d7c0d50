import tasks
import test_tabs { css }
import server/scenarios { kill, move_clock, start, wait }
import ./club { april_club, small_club }
import ./helpers {
  change_band, column, crowd_in, date, hours_of, newest_offer, outcomes, position_of, remove_band,
  resign, row_for, signed_in, take_off,
}
import ./main { play }
import ./rounds
import ./waiting
import ./visits

with scenarios, test_tabs

test "someone who accepts limited hours may log just those, and is still first for a full place" {
  play(() => {
    club = small_club()
    expect club.offer("ann", [club.mon]) == "sent"
    tab = club.ann.open_tab("/")
    expect tab.texts(css(".offer-hours")) == ["Mon 6–9"]
      and tab.has_text(css(".offer"), "Mon 15 Mar")
    tab.click("Accept limited hours")
    expect tab.texts(css(".own-hours li")) == ["Mon 6–9"]
      and tab.is_visible("Limited membership. You joined on 1 Mar 2027.")
      and tab.is_visible("You're number 1 of 3")
    expect tab.texts(css(".logbook label")) == ["6–9"]
      and tab.texts(css(".quietest a")) == ["Mon 6–9"]
    expect club.ann.send(Server.visits.log(date("2027-02-23"), club.tue, true)) fails e
      and e.message == "That band isn't in your hours."

    expect row_for(club.secretary, "ann").meanwhile == "Has Mon 6–9"
    expect club.secretary.open_tab("/members").is_visible("0 full and 1 with limited hours.")

    // She now counts as a new member, in place of her offer.
    expect crowd_in(club.secretary, club.mon).new_members == 1 and club.room() == [1, 1]
    expect club.send([club.full("bo")]).starts_with("ann has waited longer")
    expect club.send([club.full("ann")]) == "sent"
  })
}

test "a limited member is next offered only a full membership, and keeps the day they joined" {
  play(() => {
    club = small_club()
    expect club.offer("ann", [club.mon]) == "sent"
    club.ann.send(Server.offers.accept(newest_offer(club.ann)))
    expect club.offer("ann", [club.tue]) == "ann can't be offered those hours now."
    wait(48h)
    expect club.send([club.full("ann")]) == "sent"
    club.ann.send(Server.offers.accept(newest_offer(club.ann)))
    expect club.ann.open_tab("/").is_visible("Every band. You joined on 1 Mar 2027.")
  })
}

test "declining limited hours frees them for the next person, and costs nothing" {
  play(() => {
    club = small_club()
    expect club.offer("ann", [club.mon]) == "sent"
    tab = club.ann.open_tab("/")
    tab.click("Decline limited hours")
    expect tab.has_text(css("dialog"), "again before 26 Apr 2027.")
    tab.click("Yes, decline")
    expect tab.is_visible("You're number 1 of 3")
      and tab.texts(css(".past-offers .badge")) == ["Declined"]

    expect club.offer("ann", [club.mon]) == "ann can't be offered those hours now."
    expect club.offer("bo", [club.mon]) == "sent"
    expect club.send([club.full("bo")]).starts_with("ann has waited longer")
    expect club.send([club.full("ann")]) == "sent"
  })
}

test "someone with both offers can decline limited hours, and then accept a full membership" {
  play(() => {
    club = small_club()
    expect club.offer("ann", [club.mon]) == "sent"
    expect club.send([club.full("ann")]) == "sent"
    tab = club.ann.open_tab("/")
    tab.click("Decline limited hours")
    tab.click("Yes, decline")
    tab.click("Accept a full membership")
    expect outcomes(club.ann) == [:accepted, :declined]
  })
}

test "accepting a full membership ends the wait, and withdraws the other offer" {
  play(() => {
    club = small_club()
    expect club.offer("ann", [club.mon]) == "sent"
    limited_hours = newest_offer(club.ann)
    expect club.send([club.full("ann")]) == "sent"
    club.ann.open_tab("/").click("Accept a full membership")
    kill()
    start([])
    expect club.ann.send(Server.offers.accept(limited_hours)) fails e
      and e.message == "That offer has been withdrawn."
    expect club.ann.send(Server.register.mine())?.kind == some(:full) and club.room() == [1, 0]
    expect position_of(club.ann) is none and position_of(club.bo) == 1
  })
}

test "someone who declines a full membership lets the next have a turn, for eight weeks" {
  play(() => {
    club = small_club()
    expect club.send([club.full("ann")]) == "sent"
    club.ann.send(Server.offers.decline(newest_offer(club.ann)))
    expect position_of(club.ann) == 1 and club.send([club.full("bo")]) == "sent"

    wait(24h * 55)
    expect not signed_in("admin").send(Server.rounds.desk()).line[0].can_take_full
    wait(24h)
    expect signed_in("admin").send(Server.rounds.desk()).line[0].can_take_full
  })
}

test "nobody else can answer an offer, even the secretary" {
  play(() => {
    club = small_club()
    expect club.send([club.full("ann")]) == "sent"
    anns = newest_offer(club.ann)
    for other in [copy club.bo, copy club.secretary] {
      expect other.send(Server.offers.accept(anns)) fails e and e.kind is :not_found
      expect other.send(Server.offers.decline(anns)) fails e and e.kind is :not_found
      expect outcomes(other).is_empty()
    }
  })
}

test "an offer that's accepted and declined at once gets one answer" {
  play(() => {
    simulate(only: [], () => {
      club = small_club()
      expect club.send([club.full("ann")]) == "sent"
      answers = [
        Server.offers.accept(newest_offer(club.ann)),
        Server.offers.decline(newest_offer(club.ann)),
      ]
      replies = tasks.map_index(2, i => club.ann.post_call(answers[i]))
      expect replies.map(reply => reply.status()).sorted() == [200, 400]
      expect (club.ann.send(Server.register.mine()) is not none) == (replies[0].status() == 200)
    })
  })
}

test "an offer can't be accepted once it has lapsed, but its person keeps their position" {
  play(() => {
    club = small_club()
    expect club.offer("ann", [club.mon]) == "sent"
    wait(24h * 15)
    ann = signed_in("ann")
    expect ann.send(Server.offers.accept(newest_offer(ann))) fails e
      and e.message == "The time to answer that offer has run out."
    expect outcomes(ann) == [:lapsed] and position_of(ann) == 1
  })
}

type Sequel =
  | given_to_bo
  | offered_other_hours
  | left_list
  | became_full_member
  | band_removed
  | band_moved

test "a lapsed offer that the club has moved on from stays lapsed if the clock is set back" {
  play(() => {
    club = small_club()
    expect club.offer("ann", [club.mon]) == "sent"
    lapsed = newest_offer(club.ann)
    sequel = Sequel.all[each(0..6)]
    wait(48h)
    if sequel is :became_full_member { expect club.send([club.full("ann")]) == "sent" }

    wait(24h * 12 + 13h)  // It's just after midnight, at the end of the offer's last day.
    match sequel {
      :given_to_bo => {
        expect club.send(["bo", "cy"].map(name => club.limited(name, [club.mon]))) == "sent"
      }
      :offered_other_hours => { expect club.offer("ann", [club.tue]) == "sent" }
      :left_list => club.ann.send(Server.waiting.leave())
      :became_full_member => club.ann.send(Server.offers.accept(newest_offer(club.ann)))
      :band_removed => remove_band(club.secretary, club.mon)
      :band_moved => {
        expect change_band(club.secretary, club.mon, 17, 21) == "saved"
      }
    }

    move_clock(-1h)
    expect outcomes(club.ann).last() == :lapsed
    expect club.ann.send(Server.offers.accept(lapsed)) fails e
      and e.message == "The time to answer that offer has run out."
  })
}

test "an offer stands if its band fills up, but isn't accepted for hours that it doesn't name" {
  play(() => {
    club = small_club()
    expect club.offer("ann", [club.mon]) == "sent"
    as_first_read = newest_offer(club.ann)
    expect change_band(club.secretary, club.mon, 6, 9, limit: 1) == "saved"
    misread = Seen.of(Terms { ..as_first_read.value, hours: "Mon 6–7" })
    expect club.ann.send(Server.offers.accept(misread)) fails e and e.code == "changed_elsewhere"
    club.ann.send(Server.offers.accept(as_first_read))
  })
}

test "leaving the list, or being taken off it, frees the place that was held" {
  play(() => {
    club = small_club()
    expect club.send([club.full("ann"), club.limited("bo", [club.mon])]) == "sent"
    club.ann.send(Server.waiting.leave())
    take_off(club.secretary, "bo")
    expect club.room() == [2, 1]
      and outcomes(club.ann) + outcomes(club.bo) == [:withdrawn, :withdrawn]
  })
}

test "a band can't be removed from under an open offer, or a member who has no other" {
  play(() => {
    club = small_club()
    expect club.offer("ann", [club.mon]) == "sent"
    expect remove_band(club.secretary, club.mon) fails e and e.message.contains("open offer")
    club.ann.send(Server.offers.accept(newest_offer(club.ann)))
    expect remove_band(club.secretary, club.mon) fails e and e.message.contains("the only band")
  })
}

// ## Accepting in part

test "some of an offer's bands can be accepted, but not none or another, and the rest are freed" {
  play(() => {
    club = april_club()
    expect club.offer("bo", [club.tue, club.wed]) == "sent" and club.room() == [6, 0, 2, 8]
    offer = newest_offer(club.bo)
    expect club.bo.send(Server.offers.accept(offer, band_ids: some([]))) fails e
      and e.message == "Tick at least one band to accept."
    expect club.bo.send(Server.offers.accept(offer, band_ids: some([club.wed, club.thu]))) fails e
      and e.message == "You can only accept bands that you were offered."

    club.bo.send(Server.offers.accept(offer, band_ids: some([club.wed])))
    expect hours_of(club.bo) == "Wed 17–21" and club.room() == [6, 1, 2, 8]
    expect position_of(club.bo) == 2
    expect club.bo.send(Server.offers.accept(offer, band_ids: some([club.tue]))) fails e
      and e.message == "That offer has already been accepted."
  })
}

test "a band that was left out waits its 8 weeks, and one that was taken doesn't" {
  play(() => {
    var club = april_club()
    expect club.offer("bo", [club.tue, club.wed]) == "sent"
    club.bo.send(Server.offers.accept(newest_offer(club.bo), band_ids: some([club.wed])))
    resign(club.bo)
    club.go_to("2027-05-30")
    expect club.secretary.send(Server.rounds.desk()).line[1].band_ids
      == [club.mon, club.wed, club.thu]
    club.go_to("2027-05-31")
    expect club.offer("bo", [club.tue]) == "sent"
  })
}

test "a full membership is all or nothing" {
  play(() => {
    club = small_club()
    expect club.send([club.full("ann")]) == "sent"
    expect club.ann.open_tab("/").count(css(".offer input")) == 0
    in_part = Server.offers.accept(newest_offer(club.ann), band_ids: some([club.mon]))
    expect club.ann.send(in_part) fails e and e.message.contains("can't be accepted in part")
  })
}

test "someone unticks a band of their offer, and both lists of offers show what they took" {
  play(() => {
    club = april_club()
    expect club.offer("bo", [club.wed, club.tue]) == "sent"
    tab = club.bo.open_tab("/")
    expect tab.texts(css(".offer .pick")) == ["Tue 17–21", "Wed 17–21"]
    expect tab.has_text(css(".offer"), "again before 31 May 2027.")
    for label in ["Take Tue 17–21", "Take Wed 17–21"] { tab.click(label) }
    expect tab.is_disabled("Accept limited hours")
    tab.click("Take Wed 17–21")
    tab.click("Accept limited hours")
    expect hours_of(club.bo) == "Wed 17–21"
    expect tab.texts(css(".past-offers small"))
      == ["You took only Wed 17–21", "Offered on 5 Apr 2027"]

    desk = club.secretary.open_tab("/offers")
    expect column(desk, 1) == ["bo", "ann"] and column(desk, 5) == ["Accepted", "Accepted"]
    expect column(desk, 2)[0].starts_with("Tue 17–21, Wed 17–21")
    expect desk.texts(css(".offer-terms small")) == ["Took only Wed 17–21"]
  })
}
