// A limited member is offered other hours, and answers.
import calls { Seen }
import server/scenarios { TestClient }
import ../share/hours { Request }
import ./april_club { AprilClub, hours_of }
import ./bands { change_band }
import ./main { play }
import ./offers { newest_offer, outcomes }
import ./own_hours { ask_for, request_of }
import ./waiting { position_of }
import ./waiting_list { date }
import ./register
import ./visits

with scenarios

const ann_cannot = "ann can't be offered those hours now."
const ann_is_first = "ann has waited longer, and has to be offered a place first."

// Ann has asked for Tuesday, giving up Monday, and has been offered that.
pub fn tuesday_for_monday() -> AprilClub {
  club = AprilClub()
  expect ask_for(club.ann, [club.tue], given_up: [club.mon]) == "asked"
  expect club.offer("ann", [club.tue]) == "sent"
  club
}

fn resign(person: TestClient) {
  person.send(Server.register.resign(Seen.of(person.send(Server.register.mine()) else never)))
}

test "a member is offered only what they ask for, and takes their turn for it" {
  play(() => {
    club = AprilClub()
    expect club.offer("ann", [club.tue]) == ann_cannot
    expect ask_for(club.ann, [club.tue], given_up: [club.mon]) == "asked"
    expect club.room() == [6, 1, 3, 8]
    expect club.offer("bo", [club.tue]) == ann_is_first
    expect club.send(["ann", "bo"].map(name => club.limited(name, [club.tue])))
      == "Tue 17–21 has room for 1, and this round would add 2."
    expect club.offer("ann", [club.wed]) == ann_cannot
    expect club.offer("bo", [club.wed]) == "sent"
  })
}

test "an accepted change swaps the bands, and the next has to wait for 8 weeks" {
  play(() => {
    var club = tuesday_for_monday()
    expect club.room() == [6, 0, 3, 8]
    club.ann.send(Server.visits.log(date("2027-04-05"), club.mon, true))
    club.go_to("2027-04-07")
    club.ann.send(Server.offers.accept(newest_offer(club.ann)))
    expect hours_of(club.ann) == "Tue 17–21, Thu 12–16" and request_of(club.ann) is none
    expect position_of(club.ann) == 1
    expect club.ann.send(Server.register.mine())?.joined == date("2027-03-01")
    for (day, tuesday) in [("2027-04-07", 0), ("2027-05-05", 0), ("2027-05-06", 1)] {
      club.go_to(day)
      expect club.room() == [6, tuesday, 3, 8]
    }

    expect ask_for(club.ann, [club.wed]) == "asked"
    club.go_to("2027-05-30")
    expect club.offer("ann", [club.wed]) == ann_cannot
    if each(true, false) {
      expect club.offer("bo", [club.wed]) == "sent"
    } else {
      club.go_to("2027-05-31")
      expect club.offer("ann", [club.wed]) == "sent"
    }
  })
}

test "a declined change leaves the hours and the request, and lets the next person have a turn" {
  play(() => {
    var club = tuesday_for_monday()
    club.ann.send(Server.offers.decline(newest_offer(club.ann)))
    expect hours_of(club.ann) == "Mon 6–9, Thu 12–16" and position_of(club.ann) == 1
    expect request_of(club.ann) == Request { wanted: [club.tue], given_up: [club.mon] }
    match each(0..3) {
      0 => { expect club.offer("bo", [club.tue]) == "sent" }
      1 => { expect club.send([club.full("ann")]) == "sent" }
      else => {
        club.go_to("2027-05-30")
        expect club.offer("ann", [club.tue]) == ann_cannot
        club.go_to("2027-05-31")
        expect club.offer("ann", [club.tue]) == "sent"
      }
    }
  })
}

test "a band that was left out of limited hours waits its 8 weeks in a change too" {
  play(() => {
    var club = AprilClub()
    expect club.offer("bo", [club.tue, club.wed]) == "sent"
    club.bo.send(Server.offers.accept(newest_offer(club.bo), band_ids: some([club.wed])))
    expect ask_for(club.bo, [club.mon, club.tue]) == "asked"
    expect club.offer("bo", [club.tue]) == "bo can't be offered those hours now."
    if each(true, false) {
      expect club.offer("bo", [club.mon]) == "sent"
    } else {
      club.go_to("2027-05-30")
      expect club.offer("bo", [club.tue]) == "bo can't be offered those hours now."
      club.go_to("2027-05-31")
      expect club.offer("bo", [club.tue]) == "sent"
    }
  })
}

test "a member is new in each band for 28 days after getting it" {
  play(() => {
    var club = AprilClub()
    expect club.offer("bo", [club.wed]) == "sent"
    club.bo.send(Server.offers.accept(newest_offer(club.bo)))
    expect ask_for(club.bo, [club.mon]) == "asked"
    club.go_to("2027-04-19")
    expect club.offer("bo", [club.mon]) == "sent"
    club.bo.send(Server.offers.accept(newest_offer(club.bo)))
    for (day, monday, wednesday) in [
      ("2027-04-19", 5, 2), ("2027-05-03", 5, 2), ("2027-05-04", 5, 3), ("2027-05-17", 5, 3),
      ("2027-05-18", 6, 3),
    ] {
      club.go_to(day)
      expect club.room() == [monday, 1, wednesday, 8]
    }
  })
}

test "an open change keeps its terms and its band's times, until its member resigns" {
  play(() => {
    club = tuesday_for_monday()
    expect ask_for(club.ann, [club.wed], given_up: [club.thu]) == "asked"
    offer = newest_offer(club.ann)
    expect offer.value.hours == "Gaining Tue 17–21, giving up Mon 6–9"
    for other in [copy club.bo, copy club.secretary] {
      expect other.send(Server.offers.accept(offer)) fails e and e.kind is :not_found
    }

    expect change_band(club.secretary, club.tue, 18, 21).contains("in an open offer")
    resign(club.ann)
    expect outcomes(club.ann) == [:withdrawn, :accepted] and club.room() == [6, 1, 3, 8]
    expect position_of(club.ann) == 1

    // The request doesn't come back with a new membership.
    expect club.offer("ann", [club.thu]) == "sent"
    club.ann.send(Server.offers.accept(newest_offer(club.ann)))
    expect hours_of(club.ann) == "Thu 12–16" and request_of(club.ann) is none
  })
}
