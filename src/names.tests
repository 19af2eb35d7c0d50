// What becomes of the name that the secretary types beside an address.
import test_tabs { css }
import server/scenarios { TestClient, anonymous, checkpoint, wait }
import ./account
import ./club { april_club }
import ./helpers {
  date, end_membership, id_of, joined, mailed_code, old_member, position_of, signed_in, take_off,
}
import ./main { play }
import ./waiting_list
import ./people
import ./register
import ./reset

with scenarios, test_tabs

type Form = paper_list | present_member | invitation

// Returns "accepted", or why it was refused. A refusal has to change and mail nothing.
fn enter(secretary: TestClient, form: Form, name: Str, email: Str) -> Text {
  wait(1m)
  (since, before, day) = (checkpoint(), records(secretary), date("2015-01-01"))
  {
    match form {
      :paper_list => secretary.send(Server.waiting_list.add(name, email, day))
      :present_member => secretary.send(Server.register.add(name, email, day))
      :invitation => secretary.send(Server.people.invite(name, email, :swimmer))
    }
  } catch refusal {
    wait(1m)
    expect since.outgoing_calls("MAIL").is_empty() and records(secretary) == before
    return refusal.message
  }

  "accepted"
}

fn records(secretary: TestClient) -> (List<people.Person>, List<Text>, List<Text>) {
  (secretary.send(Server.people.list()), on_list(secretary), in_register(secretary))
}

fn on_list(secretary: TestClient) -> List<Text> {
  secretary.send(Server.waiting_list.everyone()).rows.map(row => row.name)
}

fn in_register(secretary: TestClient) -> List<Text> {
  secretary.send(Server.register.everyone()).map(row => row.name)
}

fn belongs_to(name: Str) -> Text {
  "That address belongs to {name}. Check the address and the name."
}

test "a misspelled name is put right by entering it again, and no invitation then changes it" {
  play(() => {
    club = april_club()
    since = checkpoint()
    expect enter(club.secretary, :paper_list, "Dd", "d@example.com") == "accepted"
    take_off(club.secretary, "Dd")
    expect enter(club.secretary, :paper_list, "D", "d@example.com") == "accepted"
    expect on_list(club.secretary) == ["D", "ann", "bo", "cy"]
    expect enter(club.secretary, :invitation, "F", "d@example.com") == belongs_to("D")

    // The first invitation is still the only one, and still works.
    expect since.outgoing_calls("MAIL").size == 1
    anonymous().send(Server.reset.set_password(mailed_code("d", since), "a-password"))
    expect signed_in("d").send(Server.account.my_name()) == "D" and position_of(signed_in("d")) == 1
  })
}

test "nobody is entered at the address of someone else who has a password" {
  play(() => {
    (club, e) = (april_club(), joined("e"))
    for form in [Form.paper_list, Form.present_member] {
      for name in ["F", "E", "e "] {
        expect enter(club.secretary, form, name, "e@example.com") == belongs_to("e")
      }

      expect enter(club.secretary, form, "F", "admin@example.com") == belongs_to("Admin")
    }

    expect enter(club.secretary, :paper_list, "e", "E@Example.com") == "accepted"
    expect position_of(e) == 1
  })
}

test "an entry for someone who is on the list or a member is refused as that, whatever its name" {
  play(() => {
    club = april_club()
    _ = old_member(club.secretary, "aino")
    expect enter(club.secretary, :paper_list, "F", "ann@example.com")
      == "They're already on the list. You can correct their date there."
    expect enter(club.secretary, :present_member, "F", "ann@example.com")
      == "They're already a member."
    expect enter(club.secretary, :paper_list, "F", "aino@example.com")
      == "They're already a full member."
  })
}

test "a member's invitation is deleted only once their membership ends, which frees the address" {
  play(() => {
    club = april_club()
    expect enter(club.secretary, :present_member, "D", "d@example.com") == "accepted"
    id = id_of(club.secretary, "d")
    expect club.secretary.send(Server.people.withdraw(id)) fails e
      and e.message == "End their membership first."
    club.secretary.send(Server.people.set_disabled(id, true))
    expect club.secretary.send(Server.people.resend(id)) fails e
      and e.message == "Enable their account first."

    end_membership(club.secretary, "D")
    club.secretary.send(Server.people.withdraw(id))
    expect enter(club.secretary, :paper_list, "E", "d@example.com") == "accepted"
    expect on_list(club.secretary) == ["E", "ann", "bo", "cy"]
  })
}

test "each form says whose address it is, and lets the name be put right" {
  play(() => {
    secretary = signed_in("admin")
    expect enter(secretary, :invitation, "D", "d@example.com") == "accepted"
    expect enter(secretary, :paper_list, "D", "d@example.com") == "accepted"
    _ = joined("e")
    (address, button, date_label) = each(
      ("/waiting", "Add from the paper list", "Waiting since"),
      ("/members", "Add a present member", "Full member since"),
    )
    tab = secretary.open_tab(address)
    tab.click(button)
    tab.type("Name", "F")
    tab.type("Email", "e@example.com")
    tab.type(date_label, "2015-01-01")
    tab.click("Add")
    expect tab.has_text(css("dialog"), belongs_to("e")) and not tab.is_visible("Added.")
    expect tab.value("Name") == "F"
    tab.type("Name", "e")
    tab.click("Add")
    expect tab.is_visible("Added.")

    tab.visit("/people")
    tab.click("Invite someone")
    tab.type("Their name", "F")
    tab.type("Their email", "d@example.com")
    tab.click("Invite")
    expect tab.has_text(css("dialog"), belongs_to("D")) and tab.value("Their name") == "F"
    tab.type("Their name", "D")
    tab.click("Invite")
    expect tab.count(css("dialog")) == 0
  })
}

// ## One address
// Things happen to it in any order, and the server is compared with a card that's kept by hand.

type Spelling = Int where 0 <= it <= 1
type Event = typed(Form, Spelling) | removed | password_chosen

// `name` is none while the address has no account.
data Card {
  name: Text? = none,
  has_password: Bool = false,
  is_on_list: Bool = false,
  is_member: Bool = false,
}

// Part of the reply to that form. A name is only looked at if nothing else is wrong.
fn Card.reply_to(self, form: Form, typed: Str) -> Text {
  match form {
    :invitation => if @has_password { return "already has an account" }
    :paper_list | :present_member => {
      if @is_member { return "They're already a" }
      if @is_on_list {
        return if form is :paper_list { "already on" } else { "need an offer" }
      }
    }
  }

  is_settled = @has_password or @is_on_list or @is_member
  if is_settled and @name is some(name) and name != typed { belongs_to(name) } else { "accepted" }
}

test "whatever is typed for an address, it's accepted under that name or refused" (
  events: [Event; 16],
) {
  set_time_limit(3m)
  play(() => {
    (secretary, since) = (signed_in("admin"), checkpoint())
    var card = Card {}
    for event in events {
      play_event(secretary, edit card, event, since)
      (accounts, listed, members) = records(secretary)
      names = accounts.filter(it => it.email == "d@example.com").map(it => it.name)
      expect names.first() == card.name
      expect listed == names.filter(_ => card.is_on_list)
        and members == names.filter(_ => card.is_member)
    }
  })
}

fn play_event(secretary: TestClient, edit card: Card, event: Event, since: scenarios.Checkpoint) {
  match event {
    :typed(form, spelling) => {
      name = ["Di", "di"][spelling]
      reply = enter(secretary, form, name, "d@example.com")
      expect reply.contains(card.reply_to(form, name))
      if reply != "accepted" { return }
      card.name = name
      if form is :paper_list { card.is_on_list = true }
      if form is :present_member { card.is_member = true }
    }
    :removed => {
      for name in on_list(secretary) { take_off(secretary, name) }
      for name in in_register(secretary) { end_membership(secretary, name) }
      (card.is_on_list, card.is_member) = (false, false)
    }
    :password_chosen => if card.name is not none and not card.has_password {
      wait(1m)
      anonymous().send(Server.reset.set_password(mailed_code("d", since), "a-password"))
      card.has_password = true
    }
  }
}
