import test_tabs { css }
import server/scenarios { anonymous, checkpoint, wait }
import ./bands
import ./helpers { applicant, at_hour, column, date, mailed_code, position_of, row_for, signed_in }
import ./main { play }
import ./waiting
import ./reset
import ./register

with scenarios, test_tabs

test "someone from the paper list goes in by their date, and is invited" {
  play(() => {
    (secretary, ann) = (signed_in("admin"), applicant("ann"))
    secretary.send(Server.bands.add([:monday], at_hour(6), at_hour(9), 5))
    _ = ann.send(Server.waiting.set_wish(Edit.of(Wish {}, Wish { meanwhile: :nothing })))
    (tab, since) = (secretary.open_tab("/waiting"), checkpoint())
    tab.click("Add from the paper list")
    tab.type("Name", "Veikko")
    tab.type("Email", "veikko@example.com")
    tab.type("Waiting since", "2024-11-30")
    tab.click("Add")
    tab.click("Done")
    expect tab.is_visible("2 people are waiting for a full membership.")
    expect column(tab, 1) == ["Veikko", "ann"] and column(tab, 2) == ["1", "2"]
    expect column(tab, 3) == ["30 Nov 2024 (2 years 3 months)", "1 Mar 2027 (0 days)"]
    expect column(tab, 4) == ["Any band", "Full membership only"]

    anonymous().send(Server.reset.set_password(mailed_code("veikko", since), "a-password"))
    expect position_of(signed_in("veikko")) == 1 and position_of(ann) == 2
  })
}

test "nobody is entered twice, however their address is spelled, or with a date to come" {
  play(() => {
    (secretary, _) = (signed_in("admin"), applicant("ann"))
    expect secretary.send(
      Server.waiting_list.add("Ann", "Ann@Example.com", date("2020-01-01"))
    ) fails e and e.message.contains("already on the list")
    expect secretary.send(
      Server.waiting_list.add("Bo", "bo@example.com", date("2027-03-02"))
    ) fails e and e.message == "That date hasn't come yet."
    expect secretary.send(Server.people.list()).size == 2
  })
}

test "a date before 1900 is refused for the paper list, a correction and the register" {
  play(() => {
    (secretary, _, bo) = (signed_in("admin"), applicant("ann"), applicant("bo"))
    (row, since) = (row_for(secretary, "bo"), checkpoint())
    (early, reason) =
      (date(each("0024-03-01", "1899-12-31")), "The date can't be before 1 January 1900.")
    expect secretary.send(Server.waiting_list.add("Cy", "cy@example.com", early)) fails e
      and e.message == reason
    expect secretary.send(Server.waiting_list.set_date(row.id, Edit.of(row.since, early))) fails e
      and e.message == reason
    expect secretary.send(Server.register.add("Di", "di@example.com", early)) fails e
      and e.message == reason
    wait(1m)
    expect position_of(bo) == 2 and secretary.send(Server.people.list()).size == 3
    expect since.outgoing_calls("MAIL").is_empty()

    earliest = date("1900-01-01")
    _ = secretary.send(Server.waiting_list.set_date(row.id, Edit.of(row.since, earliest)))
    secretary.send(Server.waiting_list.add("Cy", "cy@example.com", earliest))
    secretary.send(Server.register.add("Di", "di@example.com", earliest))
    expect position_of(bo) == 1 and row_for(secretary, "Cy").position == 2
    expect secretary.send(Server.register.everyone()).map(member => member.joined) == [earliest]
  })
}

test "each form that takes a date says so if its year is a slip" {
  play(() => {
    _ = applicant("ann")
    (address, button, label) = each(
      ("/waiting", "Correct the date for ann", "Waiting since"),
      ("/waiting", "Add from the paper list", "Waiting since"),
      ("/members", "Add a present member", "Full member since"),
    )
    tab = signed_in("admin").open_tab(address)
    tab.click(button)
    is_new_person = button.starts_with("Add")
    if is_new_person {
      tab.type("Name", "Veikko")
      tab.type("Email", "veikko@example.com")
    }

    for typed in ["0024-03-01", "1899-12-31", "1900-01-01"] {
      tab.type(label, typed)
      tab.click(if is_new_person { "Add" } else { "Save" })
      is_early = typed != "1900-01-01"
      expect tab.is_visible("The date can't be before 1 January 1900.") == is_early
      expect tab.has_text(css("main"), "1 Jan 1900") != is_early
    }
  })
}

test "the secretary corrects a date, and takes someone off the list" {
  play(() => {
    (ann, bo) = (applicant("ann"), applicant("bo"))
    tab = signed_in("admin").open_tab("/waiting")
    tab.click("Correct the date for bo")
    tab.type("Waiting since", "2026-01-15")
    tab.click("Save")
    expect column(tab, 1) == ["bo", "ann"]
    tab.click("Take bo off the list")
    tab.click("Take off")
    expect position_of(bo) is none and position_of(ann) == 1
  })
}

test "a place isn't removed from a screen that's out of date" {
  play(() => {
    (secretary, _) = (signed_in("admin"), applicant("ann"))
    row = row_for(secretary, "ann")
    _ = secretary.send(Server.waiting_list.set_date(row.id, Edit.of(row.since, date("2020-01-01"))))
    removal = Server.waiting_list.remove(Seen.of(Entry { id: row.id, since: row.since }))
    expect secretary.send(removal) fails e and e.code == "changed_elsewhere"
  })
}

test "an invitation can't be deleted while its person is on the list" {
  play(() => {
    secretary = signed_in("admin")
    secretary.send(Server.waiting_list.add("Veikko", "veikko@example.com", date("2020-01-01")))
    expect secretary.send(Server.people.withdraw(row_for(secretary, "Veikko").id)) fails e
      and e.message.contains("first")
  })
}

test "someone who is waiting can't read the list, or move themselves up it" {
  play(() => {
    ann = applicant("ann")
    row = row_for(signed_in("admin"), "ann")
    expect ann.send(Server.waiting_list.everyone()) fails e and e.kind is :forbidden
    backdating = Server.waiting_list.set_date(row.id, Edit.of(row.since, date("2020-01-01")))
    expect ann.send(backdating) fails e and e.kind is :forbidden
  })
}
