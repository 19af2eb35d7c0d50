import server/scenarios { Checkpoint, PeerResponse, checkpoint, kill, set_peer, start, wait }
import ./april_club { AprilClub, hours_of }
import ./bands { change_band }
import ./main { play }
import ./offer_mail { letters_to }
import ./offers { newest_offer, outcomes }
import ./own_hours { ask_for, remove_band }
import ./register { old_member }
import ./rounds

with scenarios

// Lets the mail that's on its way go out first.
fn after_mail() -> Checkpoint {
  wait(1m)
  checkpoint()
}

// The one letter that anyone gets, which has to be to them.
fn only_letter(name: Str, since: Checkpoint) -> Text {
  wait(30m)
  letters = letters_to(name, since)
  expect letters.size == 1 and since.outgoing_calls("MAIL").size == 1
  letters[0]
}

fn withdraw_bos_offer(club: AprilClub) {
  club.secretary.send(Server.rounds.withdraw(newest_offer(club.bo).value.id))
  expect outcomes(club.bo) == [:withdrawn]
}

test "a limited member is mailed once when their band is moved or removed, and nobody else is" {
  play(() => {
    club = AprilClub()
    _ = old_member(club.secretary, "aino")
    var since = after_mail()
    expect change_band(club.secretary, club.mon, 19, 22) == "saved"
    expect only_letter("ann", since) == """
      Hei ann,

      Your band Mon 6–9 has new times, and is now Mon 19–22. That leaves you with Mon 19–22, Thu 12–16.

      This happened on 5 Apr 2027 at 12:01. You can see how things stand now at https://app.example
      """

    since = after_mail()
    remove_band(club.secretary, club.thu)
    expect only_letter("ann", since).contains(
      "Your band Thu 12–16 has gone, since it was removed. That leaves you with Mon 19–22."
    )

    since = after_mail()
    expect change_band(club.secretary, club.mon, 19, 22, limit: 12) == "saved"
    expect remove_band(club.secretary, club.mon) fails e and e.message.contains("only band")
    wait(30m)
    expect since.outgoing_calls("MAIL").is_empty()
  })
}

test "a withdrawal takes effect at once, and its letter outlasts an outage and a restart" {
  play(() => {
    club = AprilClub()
    var since = after_mail()
    expect club.offer("bo", [club.wed]) == "sent"
    expect only_letter("bo", since).contains("limited hours: Wed 17–21.")
    set_peer("smtp", :down)
    withdraw_bos_offer(club)
    expect club.room() == [6, 1, 3, 8]
    kill()
    start([])
    wait(48h)
    since = checkpoint()
    set_peer("smtp", :ok)
    expect only_letter("bo", since).contains(
      "Your offer of Wed 17–21 was withdrawn. You keep your position on the waiting list."
    )
  })
}
