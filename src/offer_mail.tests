import server/scenarios { Checkpoint, anonymous, becomes_true, checkpoint, set_peer, wait }
import ./account { signed_in }
import ./main { play }
import ./offers { newest_offer }
import ./reset
import ./rounds { small_club }
import ./waiting_list { date }

with scenarios

fn letters_to(name: Str, since: Checkpoint) -> List<Text> {
  since.outgoing_calls("MAIL {name}@example.com").map(call => call.body)
}

test "each person in a round is mailed their own offer" {
  play(() => {
    club = small_club()
    since = checkpoint()
    expect club.offer([club.full("ann"), club.limited("bo", club.monday)]) == "sent"
    wait(1m)
    [to_ann] = letters_to("ann", since) else panic("Ann should get one letter")
    [to_bo] = letters_to("bo", since) else panic("Bo should get one letter")
    expect to_ann.contains("a full membership.")
      and to_ann.contains("15 Mar 2027, at https://app.example")
    expect to_bo.contains("Hei bo,") and to_bo.contains("limited hours: Mon 6–9.")
    expect letters_to("cy", since).is_empty()
  })
}

test "a round that's refused mails nobody" {
  play(() => {
    club = small_club()
    since = checkpoint()
    expect club.offer([club.full("ann"), club.full("bo")]) != "sent"
    expect not becomes_true(1m, () => not since.outgoing_calls("MAIL").is_empty())
  })
}

test "someone from the paper list whose invitation has expired can still answer their offer" {
  play(() => {
    club = small_club()
    club.secretary.send(Server.waiting_list.add("Veikko", "veikko@example.com", date("2020-01-01")))
    wait(24h * 10)
    since = checkpoint()
    expect club.offer([club.full("Veikko")]) == "sent"
    wait(1m)
    invitation = letters_to("veikko", since).first_where(it => it.contains("/reset#")) else never
    code = invitation.lines()[0].cut('#').1 else never
    anonymous().send(Server.reset.set_password(code, "a-password"))
    veikko = signed_in("veikko")
    veikko.send(Server.offers.accept(newest_offer(veikko)))
  })
}

test "an invitation that came with an offer still works nine days later" {
  play(() => {
    club = small_club()
    club.secretary.send(Server.waiting_list.add("Veikko", "veikko@example.com", date("2020-01-01")))
    wait(24h * 10)
    since = checkpoint()
    expect club.offer([club.full("Veikko")]) == "sent"
    wait(24h * 9)
    invitation = letters_to("veikko", since).first_where(it => it.contains("/reset#")) else never
    code = invitation.lines()[0].cut('#').1 else never
    anonymous().send(Server.reset.set_password(code, "a-password"))
    veikko = signed_in("veikko")
    veikko.send(Server.offers.accept(newest_offer(veikko)))
  })
}

test "mail that was held up goes out later, but not for an offer that has been withdrawn" {
  play(() => {
    club = small_club()
    set_peer("smtp", :down)
    expect club.offer([club.full("ann"), club.limited("bo", club.monday)]) == "sent"
    wait(1m)
    club.secretary.send(Server.rounds.withdraw(newest_offer(club.ann).value.id))
    since = checkpoint()
    set_peer("smtp", :ok)
    wait(30m)
    expect letters_to("ann", since).is_empty() and letters_to("bo", since).size == 1
  })
}
