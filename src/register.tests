import test_tabs { css }
import server/scenarios
import ./helpers { applicant, column, date, old_member, position_of, signed_in }
import ./main { play }
import ./waiting
import ./waiting_list

with scenarios, test_tabs

test "the secretary enters present members, even themselves, and ends a membership" {
  play(() => {
    secretary = signed_in("admin")
    aino = old_member(secretary, "aino")
    tab = secretary.open_tab("/members")
    tab.click("Add a present member")
    tab.type("Name", "Admin")
    tab.type("Email", "admin@example.com")
    tab.type("Full member since", "2021-01-31")
    tab.click("Add")
    tab.click("Done")
    expect tab.is_visible("2 full and 0 with limited hours.")
    expect column(tab, 1) == ["Admin", "aino"] and column(tab, 4) == ["31 Jan 2021", "5 Oct 2019"]

    tab.click("End the membership of aino")
    tab.click("End it")
    expect column(tab, 1) == ["Admin"] and aino.send(Server.register.mine()) is none
  })
}

test "the register is no way round the waiting list" {
  play(() => {
    (secretary, ann) = (signed_in("admin"), applicant("ann"))
    entry = Server.register.add("ann", "ann@example.com", date("2020-01-01"))
    expect secretary.send(entry) fails e and e.message.contains("they need an offer")
    expect ann.send(entry) fails e and e.kind is :forbidden
    expect ann.send(Server.register.everyone()) fails e and e.kind is :forbidden
  })
}

test "a full member can't be on the list until they give up their membership" {
  play(() => {
    secretary = signed_in("admin")
    aino = old_member(secretary, "aino")
    expect aino.send(Server.waiting.join()) fails e and e.message.contains("already a full member")
    entry = Server.waiting_list.add("aino", "aino@example.com", date("2020-01-01"))
    expect secretary.send(entry) fails e and e.message.contains("already a full member")

    tab = aino.open_tab("/")
    expect tab.is_visible("Every band. You joined on 5 Oct 2019.")
    expect not tab.is_visible("Join the waiting list")
    tab.click("Give up my membership")
    tab.click("Give it up")
    tab.click("Join the waiting list")
    expect position_of(aino) == 1 and tab.count(css(".membership")) == 0
  })
}
