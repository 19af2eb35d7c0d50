// The secretary gives an offer another week.
import server/scenarios { TestClient, checkpoint, wait }
import ./april_club { AprilClub, hours_of }
import ./bands { change_band }
import ./changes { tuesday_for_monday }
import ./main { play }
import ./offer_mail { letters_to }
import ./offers { newest_offer, outcomes }
import ./own_hours { ask_for }
import ./waiting { position_of }
import ./waiting_list { date }
import ./register
import ./rounds

with scenarios

const run_out = "The time to answer that offer has run out."

// Returns "given", or why the week was refused. A refusal has to change and mail nothing.
pub fn give_week(secretary: TestClient, offer_id: Text) -> Text {
  wait(1m)
  (since, listed) = (checkpoint(), secretary.send(Server.rounds.history()))
  secretary.send(Server.rounds.extend(offer_id)) catch refusal {
    wait(1m)
    expect since.outgoing_calls("MAIL").is_empty()
    expect secretary.send(Server.rounds.history()) == listed
    return refusal.message
  }

  "given"
}

fn newest_id(person: TestClient) -> Text { newest_offer(person).value.id }

// Bo is offered Wednesday on 5 April. This returns the offer's id too.
fn wednesday_for_bo() -> (AprilClub, Text) {
  club = AprilClub()
  expect club.offer("bo", [club.wed]) == "sent"
  id = newest_id(club.bo)
  (club, id)
}

test "only the secretary gives another week, and the same offer is then open through its 21st day" {
  play(() => {
    var (club, id) = wednesday_for_bo()
    expect club.bo.send(Server.offers.mine())[0].answer_by == date("2027-04-19")
    wait(1m)
    club.go_to("2027-04-12")
    since = checkpoint()
    for other in [copy club.bo, copy club.cy] {
      expect other.send(Server.rounds.extend(id)) fails e and e.kind is :forbidden
    }

    expect give_week(club.secretary, id) == "given"
    wait(1m)
    [letter] = letters_to("bo", since) else panic("Bo should get one more letter")
    expect letter.contains("another week") and letter.contains("by the end of 26 Apr 2027")
    expect club.secretary.send(Server.rounds.history())
        .filter(it => it.name == "bo")
        .map(it => (it.made, it.answer_by))
      == [(date("2027-04-05"), date("2027-04-26"))]
    expect [club.ann, club.bo, club.cy].map(position_of) == [some(1), some(2), some(3)]

    club.go_to("2027-04-26")
    expect club.room() == [6, 1, 2, 8]
    club.bo.send(Server.offers.accept(newest_offer(club.bo)))
    expect club.bo.send(Server.register.mine())?.joined == date("2027-04-26")
    expect position_of(club.bo) == 2
  })
}

test "there's no second extra week, and the 8 weeks run from the day that the offer was made" {
  play(() => {
    var (club, id) = wednesday_for_bo()
    club.go_to("2027-04-12")
    expect give_week(club.secretary, id) == "given"
    expect give_week(club.secretary, id) == "That offer has already had another week."

    club.go_to("2027-04-27")
    expect outcomes(club.bo) == [:lapsed] and club.room() == [6, 1, 3, 8]
    expect club.bo.send(Server.offers.accept(newest_offer(club.bo))) fails e
      and e.message == run_out
    club.go_to("2027-05-30")
    expect club.offer("bo", [club.wed]) == "bo can't be offered those hours now."
    club.go_to("2027-05-31")
    expect club.offer("bo", [club.wed]) == "sent"
  })
}

test "an offer that was accepted, declined or withdrawn gets no other week" {
  play(() => {
    var (club, id) = wednesday_for_bo()
    (closing, reason) = each(
      (0, "That offer has already been accepted."),
      (1, "That offer has already been declined."),
      (2, "That offer has been withdrawn."),
    )

    match closing {
      0 => club.bo.send(Server.offers.accept(newest_offer(club.bo)))
      1 => club.bo.send(Server.offers.decline(newest_offer(club.bo)))
      else => club.secretary.send(Server.rounds.withdraw(id))
    }

    club.go_to("2027-04-06")
    expect give_week(club.secretary, id) == reason
  })
}

test "a change that's accepted in its extra week waits 8 weeks from the day that it was made" {
  play(() => {
    var club = tuesday_for_monday()
    club.go_to("2027-04-19")
    expect give_week(club.secretary, newest_id(club.ann)) == "given"
    club.go_to("2027-04-26")
    club.ann.send(Server.offers.accept(newest_offer(club.ann)))
    expect hours_of(club.ann) == "Tue 17–21, Thu 12–16" and ask_for(club.ann, [club.wed]) == "asked"
    club.go_to("2027-05-30")
    expect club.offer("ann", [club.wed]) == "ann can't be offered those hours now."
    club.go_to("2027-05-31")
    expect club.offer("ann", [club.wed]) == "sent"
  })
}

test "an open offer gets its week whatever has filled up, and holds its place and times meanwhile" {
  play(() => {
    var (club, id) = wednesday_for_bo()
    expect change_band(club.secretary, club.wed, 17, 21, limit: 7) == "saved"
    expect ask_for(club.ann, [club.wed]) == "asked"
    expect give_week(club.secretary, id) == "given"

    club.go_to("2027-04-26")
    expect change_band(club.secretary, club.wed, 18, 21).contains("in an open offer")
    expect change_band(club.secretary, club.wed, 17, 21, limit: 8) == "saved"
    expect club.offer("ann", [club.wed]) == "Wed 17–21 has room for 0, and this round would add 1."
    if each(true, false) {
      club.secretary.send(Server.rounds.withdraw(id))
    } else {
      club.bo.send(Server.offers.decline(newest_offer(club.bo)))
    }

    expect club.offer("ann", [club.wed]) == "sent"
  })
}
