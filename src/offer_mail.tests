import server/scenarios { Checkpoint, becomes_true, checkpoint, wait }
import ./main { play }
import ./rounds { small_club }

with scenarios

fn letters_to(name: Str, since: Checkpoint) -> List<Text> {
  since.outgoing_calls("MAIL {name}@example.com").map(call => call.body)
}

test "each person in a round is mailed their own offer" {
  play(() => {
    club = small_club()
    since = checkpoint()
    expect club.offer([club.full("ann"), club.limited("bo", club.monday)]) == "sent"
    wait(1m)
    [to_ann] = letters_to("ann", since) else panic("Ann should get one letter")
    [to_bo] = letters_to("bo", since) else panic("Bo should get one letter")
    expect to_ann.contains("a full membership.")
      and to_ann.contains("15 Mar 2027, at https://app.example")
    expect to_bo.contains("Hei bo,") and to_bo.contains("limited hours: Mon 6–9.")
    expect letters_to("cy", since).is_empty()
  })
}

test "a round that's refused mails nobody" {
  play(() => {
    club = small_club()
    since = checkpoint()
    expect club.offer([club.full("ann"), club.full("bo")]) != "sent"
    expect not becomes_true(1m, () => not since.outgoing_calls("MAIL").is_empty())
  })
}
