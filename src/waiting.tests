import tasks
import test_tabs { css }
import server/scenarios { becomes_true, kill, move_clock, start, wait }
import ./bands
import ./helpers { applicant, at_hour, joined, position_of, signed_in }
import ./main { play }

with scenarios, test_tabs

test "people join at the end, and move up when someone ahead of them leaves" {
  play(() => {
    (cy, bo) = (joined("cy"), applicant("bo"))
    _ = applicant("ann")
    tab = cy.open_tab("/")
    expect tab.has_text(css(".hero"), "You'd be number 3 in line.")
    tab.click("Join the waiting list")
    expect tab.is_visible("You're number 3 of 3")
    expect tab.is_visible("Waiting for a full membership since 1 Mar 2027 (0 days).")

    other_tab = bo.open_tab("/")
    other_tab.click("Leave the list")
    other_tab.click("Leave")
    expect becomes_true(15s, () => tab.is_visible("You're number 2 of 2"))
    other_tab.click("Join the waiting list")
    expect other_tab.is_visible("You're number 3 of 3")
  })
}

test "joining twice keeps the first position, and so does a restart" {
  play(() => {
    (ann, bo) = (applicant("ann"), applicant("bo"))
    wait(48h)
    ann.send(Server.waiting.join())
    kill()
    start([])
    expect position_of(ann) == 1 and position_of(bo) == 2
  })
}

test "someone who joins after the clock is set back to yesterday is still last, even after a restart" {
  play(() => {
    (ann, bo) = (applicant("ann"), joined("bo"))
    move_clock(-12h)
    if each(false, true) {
      kill()
      start([])
    }

    bo.send(Server.waiting.join())
    expect position_of(ann) == 1 and position_of(bo) == 2
    expect bo.open_tab("/").is_visible("Waiting for a full membership since 1 Mar 2027 (0 days).")
  })
}

test "people who join at once get different positions" {
  play(() => {
    people = ["ann", "bo", "cy"].map(name => joined(name))
    _ = tasks.map_index(people.size, i => people[i].post_call(Server.waiting.join()))
    expect people.map(person => position_of(person) else 0).sorted() == [1, 2, 3]
  })
}

test "someone who is waiting says which bands would suit them" {
  play(() => {
    signed_in("admin").send(Server.bands.add([:monday, :friday], at_hour(6), at_hour(9), 5))
    ann = applicant("ann")
    tab = ann.open_tab("/")
    expect tab.is_checked("Yes, in any band")
    tab.click("Only in certain bands")
    tab.click("Save my choice")
    expect tab.is_visible("Tick at least one band that would suit you.")
    tab.click("Fri 6–9")
    tab.click("Save my choice")
    friday = copy ann.send(Server.bands.list())[1].id
    expect ann.send(Server.waiting.standing()).place?.wish
      == Wish { meanwhile: :chosen_bands, band_ids: [friday] }

    expect joined("bo").send(Server.waiting.set_wish(Edit.of(Wish {}, Wish {}))) fails e
      and e.message == "You aren't on the waiting list."
  })
}
