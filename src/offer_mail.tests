import time
import server/scenarios {
  Checkpoint, PeerResponse, anonymous, becomes_true, checkpoint, move_clock, set_peer, wait,
}
import ../share/round { Proposal }
import ../share/week { Weekday }
import ./club { Club, april_club, small_club }
import ./helpers {
  add_band, after_mail, ask_for, count_heads, date, letters_to, newest_offer, row_for, signed_in,
  withdraw_offer,
}
import ./main { play }
import ./offers
import ./reset
import ./rounds
import ./waiting_list

with scenarios

test "each person in a round is mailed their own offer" {
  play(() => {
    club = small_club()
    since = checkpoint()
    expect club.send([club.full("ann"), club.limited("bo", [club.mon])]) == "sent"
    wait(1m)
    [to_ann] = letters_to("ann", since) else panic("Ann should get one letter")
    [to_bo] = letters_to("bo", since) else panic("Bo should get one letter")
    expect to_ann.lines()[2] == "The club can offer you a full membership."
      and to_ann.contains("15 Mar 2027, at https://app.example")
    expect to_bo.contains("Hei bo,") and to_bo.contains("limited hours: Mon 6–9.")
    expect letters_to("cy", since).is_empty()
  })
}

test "a change's letter says what's gained and what's given up" {
  play(() => {
    club = april_club()
    expect ask_for(club.ann, [club.tue, club.wed], given_up: [club.mon]) == "asked"
    since = after_mail()
    expect club.offer("ann", [club.wed, club.tue]) == "sent"
    wait(1m)
    [letter] = letters_to("ann", since) else panic("Ann should get one letter")
    expect letter.contains("a change of hours: gaining Tue 17–21, Wed 17–21, giving up Mon 6–9.")
    expect letter.contains("You may accept just some of the bands")
  })
}

test "a round that's refused mails nobody" {
  play(() => {
    club = small_club()
    since = checkpoint()
    expect club.send([club.full("ann"), club.full("bo")]) != "sent"
    expect not becomes_true(1m, () => not since.outgoing_calls("MAIL").is_empty())
  })
}

// Chooses a password by the link in their invitation, and accepts their offer.
fn accept_from_mail(name: Str, since: Checkpoint) {
  invitation = letters_to(name, since).last_where(it => it.contains("/reset#")) else never
  code = invitation.lines()[0].cut('#').1 else never
  anonymous().send(Server.reset.set_password(code, "a-password"))
  person = signed_in(name)
  person.send(Server.offers.accept(newest_offer(person)))
  expect person.send(Server.offers.mine())[0].outcome is :accepted
}

// By the time that an invitation has expired, the club's first head counts are too old to count.
fn count_again(club: Club) {
  count_heads(club.secretary, club.mon, "2027-03-22", 8)
  count_heads(club.secretary, club.tue, "2027-03-23", 9)
}

test "someone from the paper list whose invitation has expired can still answer their offer" {
  play(() => {
    club = small_club()
    club.secretary.send(Server.waiting_list.add("Veikko", "veikko@example.com", date("2020-01-01")))
    wait(24h * 24)
    count_again(club)
    since = checkpoint()
    expect club.send([club.full("Veikko")]) == "sent"
    wait(1m)
    accept_from_mail("veikko", since)
  })
}

test "someone with no password can answer from their mail until the last minute of their offer" {
  // These are sent just after midnight, and the last two run over a change of the clocks.
  sent_at = each("2027-03-01T22:00:30Z", "2027-03-20T22:00:30Z", "2027-10-23T21:00:30Z")
  play(() => {
    signed_in("admin")
      .send(Server.waiting_list.add("Veikko", "veikko@example.com", date("2020-01-01")))
    wait(1m)
    move_clock((time.parse(sent_at) else never) - Clock.now())
    (secretary, since) = (signed_in("admin"), checkpoint())
    sunday = add_band(secretary, :sunday, 8, 10)
    count_heads(
      secretary,
      sunday,
      "{Weekday.sunday.dates_before(clock.today(Clock.now()), 1)[0]}",
      0,
    )
    person_id = row_for(secretary, "Veikko").id
    secretary.send(Server.rounds.send([Proposal { person_id, hours: :full }]))
    if each(false, true) {
      secretary.send(Server.rounds.extend(secretary.send(Server.rounds.history())[0].id))
    }

    last_day = secretary.send(Server.rounds.history())[0].answer_by
    wait(58m)
    while clock.today(Clock.now() + 1h) <= last_day { move_clock(1h) }
    accept_from_mail("veikko", since)
  })
}

test "another week brings a new invitation, which lasts until late on the 21st day" {
  play(() => {
    club = april_club()
    club.secretary.send(Server.waiting_list.add("Di", "di@example.com", date("2020-01-01")))
    expect club.send([club.full("Di")]) == "sent"
    since = after_mail()
    club.secretary.send(Server.rounds.extend(club.secretary.send(Server.rounds.history())[0].id))
    wait(1m)
    letters = letters_to("di", since)
    expect letters.size == 2 and letters.any(letter => letter.contains("26 Apr 2027"))
    move_clock((time.parse("2027-04-26T23:55:00+03:00") else never) - Clock.now())
    accept_from_mail("di", since)
  })
}

test "mail that was held up goes out later, but not for an offer that has been withdrawn" {
  play(() => {
    club = small_club()
    set_peer("smtp", :down)
    expect club.send([club.full("ann"), club.limited("bo", [club.mon])]) == "sent"
    wait(1m)
    withdraw_offer(club.secretary, club.ann)
    since = checkpoint()
    set_peer("smtp", :ok)
    wait(30m)
    [to_ann] = letters_to("ann", since) else panic("Ann should only hear of the withdrawal")
    expect to_ann.contains("Your offer of a full membership was withdrawn.")
    expect letters_to("bo", since).size == 1
  })
}

test "an offer is still mailed if the relay comes back after days" {
  play(() => {
    club = small_club()
    set_peer("smtp", each(PeerResponse.down, PeerResponse.status(550)))
    expect club.send([club.full("ann")]) == "sent"
    wait(24h * 4)
    since = checkpoint()
    set_peer("smtp", :ok)
    wait(2h)
    expect letters_to("ann", since).size == 1
  })
}

test "an invitation that was lost in an outage can be asked for while the offer is open" {
  play(() => {
    club = small_club()
    club.secretary.send(Server.waiting_list.add("Veikko", "veikko@example.com", date("2020-01-01")))
    wait(1m)
    move_clock(24h * 24)
    count_again(club)
    set_peer("smtp", :down)
    expect club.send([club.full("Veikko")]) == "sent"
    wait(24h * 4)
    since = checkpoint()
    set_peer("smtp", :ok)
    anonymous().send(Server.reset.send_link("veikko@example.com"))
    wait(1m)
    accept_from_mail("veikko", since)
  })
}
