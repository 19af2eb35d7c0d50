// What becomes of the name that the secretary types beside an address.
import calls { Seen }
import test_tabs { css }
import server/scenarios { TestClient, anonymous, checkpoint, wait }
import ./account { joined, mailed_code, signed_in }
import ./april_club { AprilClub }
import ./main { play }
import ./waiting { position_of }
import ./waiting_list { Entry, date, row_for }
import ./people
import ./register
import ./reset

with scenarios, test_tabs

type Form = paper_list | present_member | invitation

// Returns "accepted", or why it was refused. A refusal has to change and mail nothing.
fn enter(secretary: TestClient, form: Form, name: Str, email: Str) -> Text {
  wait(1m)
  (since, before, day) = (checkpoint(), records(secretary), date("2015-01-01"))
  {
    match form {
      :paper_list => secretary.send(Server.waiting_list.add(name, email, day))
      :present_member => secretary.send(Server.register.add(name, email, day))
      :invitation => secretary.send(Server.people.invite(name, email, :swimmer))
    }
  } catch refusal {
    wait(1m)
    expect since.outgoing_calls("MAIL").is_empty() and records(secretary) == before
    return refusal.message
  }

  "accepted"
}

fn records(secretary: TestClient) -> (List<people.Person>, List<Text>, List<Text>) {
  (secretary.send(Server.people.list()), on_list(secretary), in_register(secretary))
}

fn on_list(secretary: TestClient) -> List<Text> {
  secretary.send(Server.waiting_list.everyone()).rows.map(row => row.name)
}

fn in_register(secretary: TestClient) -> List<Text> {
  secretary.send(Server.register.everyone()).map(row => row.name)
}

fn take_off(secretary: TestClient, name: Str) {
  row = row_for(secretary, name)
  secretary.send(Server.waiting_list.remove(Seen.of(Entry { id: row.id, since: row.since })))
}

fn belongs_to(name: Str) -> Text {
  "That address belongs to {name}. Check the address and the name."
}

test "a misspelled name is put right by entering it again, and no invitation then changes it" {
  play(() => {
    club = AprilClub()
    since = checkpoint()
    expect enter(club.secretary, :paper_list, "Dd", "d@example.com") == "accepted"
    take_off(club.secretary, "Dd")
    expect enter(club.secretary, :paper_list, "D", "d@example.com") == "accepted"
    expect on_list(club.secretary) == ["D", "ann", "bo", "cy"]
    expect enter(club.secretary, :invitation, "F", "d@example.com") == belongs_to("D")

    // The first invitation is still the only one, and still works.
    expect since.outgoing_calls("MAIL").size == 1
    anonymous().send(Server.reset.set_password(mailed_code("d", since), "a-password"))
    expect signed_in("d").send(Server.account.my_name()) == "D" and position_of(signed_in("d")) == 1
  })
}

test "nobody is entered at the address of someone else who has a password" {
  play(() => {
    (club, e) = (AprilClub(), joined("e"))
    for form in [Form.paper_list, Form.present_member] {
      for name in ["F", "E", "e "] {
        expect enter(club.secretary, form, name, "e@example.com") == belongs_to("e")
      }

      expect enter(club.secretary, form, "F", "admin@example.com") == belongs_to("Admin")
    }

    expect enter(club.secretary, :paper_list, "e", "E@Example.com") == "accepted"
    expect position_of(e) == 1
  })
}

test "each form says whose address it is, and keeps what was typed" {
  play(() => {
    secretary = signed_in("admin")
    expect enter(secretary, :invitation, "D", "d@example.com") == "accepted"
    expect enter(secretary, :paper_list, "D", "d@example.com") == "accepted"
    _ = joined("e")
    (address, button, date_label) = each(
      ("/waiting", "Add from the paper list", "Waiting since"),
      ("/members", "Add a present member", "Full member since"),
    )
    tab = secretary.open_tab(address)
    tab.click(button)
    tab.type("Name", "F")
    tab.type("Email", "e@example.com")
    tab.type(date_label, "2015-01-01")
    tab.click("Add")
    expect tab.has_text(css("dialog"), belongs_to("e")) and not tab.is_visible("Added.")
    expect tab.value("Name") == "F"

    tab.visit("/people")
    tab.click("Invite someone")
    tab.type("Their name", "F")
    tab.type("Their email", "d@example.com")
    tab.click("Invite")
    expect tab.has_text(css("dialog"), belongs_to("D")) and tab.value("Their name") == "F"
  })
}
