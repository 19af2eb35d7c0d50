import tasks
import server/scenarios { PeerResponse, TestClient, checkpoint, kill, set_peer, start, wait }
import ./bands
import ./club { Club, april_club, small_club }
import ./helpers {
  after_mail, ask_for, change_band, hand_back, hours_of, letters_to, newest_id, newest_offer,
  old_member, only_letter, outcomes, remove_band, resign, withdraw_offer,
}
import ./main { play }
import ./offers
import ./own_hours
import ./rounds
import ./waiting

with scenarios

fn withdraw_bos_offer(club: Club) {
  withdraw_offer(club.secretary, club.bo)
  expect outcomes(club.bo) == [:withdrawn]
}

test "a limited member is mailed once when their band is moved or removed, and nobody else is" {
  play(() => {
    club = april_club()
    _ = old_member(club.secretary, "aino")
    var since = after_mail()
    expect change_band(club.secretary, club.mon, 19, 22) == "saved"
    expect only_letter("ann", since).trim() == """
      Hei ann,

      Your band Mon 6–9 has new times, and is now Mon 19–22. That leaves you with Mon 19–22, Thu 12–16.

      This happened on 5 Apr 2027 at 12:01. You can see how things stand now at https://app.example
      """

    since = after_mail()
    remove_band(club.secretary, club.thu)
    expect only_letter("ann", since).contains(
      "Your band Thu 12–16 has gone, since it was removed. That leaves you with Mon 19–22."
    )

    since = after_mail()
    expect change_band(club.secretary, club.mon, 19, 22, limit: 12) == "saved"
    expect remove_band(club.secretary, club.mon) fails e and e.message.contains("only band")
    wait(30m)
    expect since.outgoing_calls("MAIL").is_empty()
  })
}

test "a withdrawal takes effect at once, and its letter outlasts an outage and a restart" {
  play(() => {
    club = april_club()
    var since = after_mail()
    expect club.offer("bo", [club.wed]) == "sent"
    expect only_letter("bo", since).contains("limited hours: Wed 17–21.")
    set_peer("smtp", :down)
    withdraw_bos_offer(club)
    expect club.room() == [6, 1, 3, 8]
    kill()
    start([])
    wait(48h)
    since = checkpoint()
    set_peer("smtp", :ok)
    expect only_letter("bo", since).contains(
      "Your offer of Wed 17–21 was withdrawn. You keep your position on the waiting list."
    )
  })
}

test "a withdrawn change's letter says what it was, even if its bands change before that goes" {
  play(() => {
    club = april_club()
    expect ask_for(club.ann, [club.tue], given_up: [club.mon]) == "asked"
    expect club.offer("ann", [club.tue]) == "sent"
    since = after_mail()
    set_peer("smtp", :down)
    withdraw_offer(club.secretary, club.ann)
    remove_band(club.secretary, club.tue)
    set_peer("smtp", :ok)
    expect only_letter("ann", since).contains(
      "Your offer of a change of hours (gaining Tue 17–21, giving up Mon 6–9) was withdrawn."
    )
  })
}

test "a letter is tried for three days, whether the relay is down or refuses it" {
  play(() => {
    club = april_club()
    _ = after_mail()
    set_peer("smtp", each(PeerResponse.down, PeerResponse.status(451), PeerResponse.status(550)))
    remove_band(club.secretary, club.thu)
    wait(36h)
    start([])
    is_in_time = each(true, false)
    wait(if is_in_time { 35h } else { 37h })
    since = checkpoint()
    set_peer("smtp", :ok)
    wait(2h)
    expect letters_to("ann", since).size == if is_in_time { 1 } else { 0 }
  })
}

test "a missing mail setting stops none of these changes, and their letters go once it's back" {
  play(() => {
    club = april_club()
    expect club.offer("bo", [club.wed]) == "sent"
    since = after_mail()
    (name, value) = each(
      ("SITE_URL", "https://app.example"),
      ("MAIL_FROM", "app@example.com"),
      ("SMTP", scenarios.mail_relay_address("smtp")),
    )
    start(["{name}="])
    withdraw_bos_offer(club)
    expect change_band(club.secretary, club.mon, 7, 9) == "saved"
    remove_band(club.secretary, club.thu)
    wait(48h)
    expect hours_of(club.ann) == "Mon 7–9" and since.outgoing_calls("MAIL").is_empty()
    start(["{name}={value}"])
    wait(30m)
    expect letters_to("ann", since).size == 2 and letters_to("bo", since).size == 1
  })
}

test "of several presses of Withdraw at once, just one sends a letter" {
  set_time_limit(3m)
  play(() => {
    simulate(only: [], () => {
      club = small_club()
      expect club.send([club.limited("bo", [club.mon]), club.full("ann")]) == "sent"
      (withdrawal, since) = (Server.rounds.withdraw(newest_id(club.bo)), after_mail())
      statuses = tasks.map_index(3, _ => club.secretary.post_call(withdrawal).status())
      expect statuses.sorted() == [200, 400, 400]
      expect only_letter("bo", since).contains("Your offer of Mon 6–9 was withdrawn.")
    })
  })
}

// ## Whatever is taken away
// Things happen in any order. Whatever the secretary takes from someone's own page, they have to
// get one letter about, which says how it was then, however late it goes.

type Who = ann | bo | cy
type WhichBand = Int where 0 <= it <= 3
type Hour = Int where 6 <= it <= 8

type Event =
  | new_terms(WhichBand, from: Hour, until: Hour)
  | remove(WhichBand)
  | offer(WhichBand)
  | withdraw(Who)
  | accept(Who)
  | give_back(Who, WhichBand)
  | rejoin(Who)
  | resign(Who)

fn client(club: Club, who: Who) -> TestClient { [club.ann, club.bo, club.cy][Int(who)] }

// Each of their bands, by its id.
fn own_bands(person: TestClient) -> Map<Text, Text> {
  Map.of(person.send(Server.own_hours.mine())?.bands else [], it => (it.id, it.slot.label()))
}

// Returns each piece of news that someone is owed.
fn play_event(club: Club, event: Event) -> List<(Who, Text)> {
  ids: List<Text> = [club.mon, club.tue, club.wed, club.thu]
  present = club.secretary.send(Server.bands.list()).map(band => band.id)
  before = Who.all.map(who => own_bands(client(club, who)))
  match event {
    :new_terms(band, from, until) => if present.has(ids[band]) {
      _ = change_band(club.secretary, ids[band], from, until + 3, limit: 12)
    }
    :remove(band) => if present.has(ids[band]) {
      _ = remove_band(club.secretary, ids[band]) catch refusal { expect refusal.kind is :invalid }
    }
    :offer(band) => for who in Who.all { _ = club.offer(who.name, [ids[band]]) }
    :withdraw(who) => for offer in client(club, who).send(Server.offers.mine()) {
      status = club.secretary.post_call(Server.rounds.withdraw(offer.terms.id)).status()
      expect (status == 200) == (offer.outcome is :open)
      if status == 200 { return [(who, withdrawal_of(offer.terms.hours))] }
    }
    :accept(who) => if outcomes(client(club, who)) is [:open, ..] {
      client(club, who).send(Server.offers.accept(newest_offer(client(club, who))))
    }
    :give_back(who, band) => if before[Int(who)].has(ids[band]) {
      _ = hand_back(client(club, who), ids[band])
    }
    :rejoin(who) => {
      client(club, who).send(Server.waiting.leave())
      client(club, who).send(Server.waiting.join())
    }
    :resign(who) => if hours_of(client(club, who)) is not none { resign(client(club, who)) }
  }

  if event is not :new_terms(_, _, _) | :remove(_) { return [] }
  Who.all.flat_map(who => news_of(client(club, who), before[Int(who)]).map(news => (who, news)))
}

fn withdrawal_of(hours: Str) -> Text {
  "Your offer of {hours} was withdrawn. You keep your position on the waiting list."
}

fn news_of(person: TestClient, before: Map<Text, Text>) -> List<Text> {
  var news = List<Text>()
  (after, left) = (own_bands(person), hours_of(person) else "")
  for id, label in before {
    if after.get(id) == label { continue }
    what: Text = match after.get(id) {
      some(new_label) => "has new times, and is now {new_label}"
      none => "has gone, since it was removed"
    }

    news.push("Your band {label} {what}. That leaves you with {left}.")
  }

  news
}

test "whatever the secretary takes away, its person gets one letter, and nothing else is mailed" (
  events: [Event; 16],
  is_relay_down: Bool,
) {
  set_time_limit(5m)
  play(() => {
    club = april_club()
    _ = old_member(club.secretary, "aino")
    expect club.offer("bo", [club.mon, club.wed]) == "sent"
    club.bo.send(Server.offers.accept(newest_offer(club.bo)))
    expect club.offer("cy", [club.tue]) == "sent"
    since = after_mail()
    if is_relay_down { set_peer("smtp", :down) }
    owed = events.flat_map(event => play_event(club, event))
    set_peer("smtp", :ok)
    wait(30m)

    is_news = "This happened on"
    letters = since.outgoing_calls("MAIL").filter(it => not it.body.contains("can offer you"))
    expect letters.size == owed.size
    for who in Who.all {
      news = letters_to(who.name, since).filter(it => it.contains(is_news))
      expect news.map(letter => Text(letter.lines()[2])).sorted()
        == owed.filter(it => it.0 == who).map(it => it.1).sorted()
    }
  })
}
