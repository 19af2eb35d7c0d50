// How each kind of offer is put in words, in the letters and on the page.
import test_tabs { css }
import server/scenarios
import ./club { april_club, tuesday_for_monday }
import ./helpers {
  after_mail, ask_for, column, give_week, letters_to, newest_id, only_letter, remove_band,
  withdraw_offer,
}
import ./main { play }

with scenarios, test_tabs

test "each letter says what kind of offer it's about, and names its bands" {
  play(() => {
    club = april_club()
    expect ask_for(club.ann, [club.wed], given_up: [club.mon, club.thu]) == "asked"
    var since = after_mail()
    expect club.send([club.limited("ann", [club.wed]), club.limited("bo", [club.mon, club.wed])])
      == "sent"
    _ = after_mail()
    [to_ann] = letters_to("ann", since) else panic("Ann should get one letter")
    [to_bo] = letters_to("bo", since) else panic("Bo should get one letter")
    expect to_ann.contains("a change of hours: gaining Wed 17–21, giving up Mon 6–9, Thu 12–16.")
    expect to_bo.contains("limited hours: Mon 6–9, Wed 17–21.")
    no_cost = ". Whatever you answer, you keep your position for a full membership."
    expect to_ann.contains(no_cost) and to_bo.contains(no_cost)
    choice = "You may accept just some of the bands that you'd gain."
    expect to_bo.contains(choice) and not to_ann.contains(choice)

    since = after_mail()
    expect give_week(club.secretary, newest_id(club.bo)) == "given"
    expect only_letter("bo", since).contains("You've been given another week to answer.")
    since = after_mail()
    withdraw_offer(club.secretary, club.bo)
    expect only_letter("bo", since).contains("Your offer of Mon 6–9, Wed 17–21 was withdrawn.")
  })
}

test "a change of hours says so if its bands have been removed, in letters and in both lists" {
  play(() => {
    club = tuesday_for_monday()
    remove_band(club.secretary, club.mon)
    var since = after_mail()
    expect give_week(club.secretary, newest_id(club.ann)) == "given"
    terms = "gaining Tue 17–21, giving up a band that has been removed"
    expect only_letter("ann", since).contains(terms)
    since = after_mail()
    withdraw_offer(club.secretary, club.ann)
    expect only_letter("ann", since)
      .contains("Your offer of a change of hours ({terms}) was withdrawn.")

    remove_band(club.secretary, club.tue)
    listed = "Gaining a band that has been removed, giving up a band that has been removed"
    expect club.ann.open_tab("/").texts(css(".past-offers li"))[0].starts_with(listed)
    expect column(club.secretary.open_tab("/offers"), 2) == [listed, "Thu 12–16"]
  })
}

test "a full membership, and limited hours whose band has gone, are named in both lists" {
  play(() => {
    club = april_club()
    expect club.send([club.full("ann"), club.limited("bo", [club.wed])]) == "sent"
    expect club.ann.open_tab("/").texts(css(".offer h2, .offer-hours"))
      == ["You're offered a full membership", "Every band"]
    for person in [copy club.ann, copy club.bo] { withdraw_offer(club.secretary, person) }
    remove_band(club.secretary, club.wed)

    gone = "A band that has been removed"
    expect club.ann.open_tab("/").texts(css(".past-offers li"))[0].starts_with("Full membership")
    expect club.bo.open_tab("/").texts(css(".past-offers li"))[0].starts_with(gone)
    expect column(club.secretary.open_tab("/offers"), 2)
      == [gone, "Full membership", "Mon 6–9, Thu 12–16"]
  })
}
