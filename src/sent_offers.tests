import test_tabs
import server/scenarios
import ./club { small_club }
import ./helpers { column, newest_id, newest_offer }
import ./main { play }
import ./rounds

with scenarios, test_tabs

test "an offer that was accepted just before it's withdrawn stays accepted" {
  play(() => {
    club = small_club()
    expect club.send([club.full("ann")]) == "sent"
    withdrawal = Server.rounds.withdraw(newest_id(club.ann))
    expect club.bo.send(withdrawal) fails e and e.kind is :forbidden
    club.ann.send(Server.offers.accept(newest_offer(club.ann)))
    expect club.secretary.send(withdrawal) fails e
      and e.message == "That offer has already been accepted."
  })
}

test "the secretary sees each offer's outcome, and withdrawing one gives back its turn" {
  play(() => {
    club = small_club()
    expect club.send([club.full("ann"), club.limited("bo", [club.mon])]) == "sent"
    club.bo.send(Server.offers.decline(newest_offer(club.bo)))
    tab = club.secretary.open_tab("/offers")
    expect tab.is_visible("1 offer is waiting for an answer.")
    expect column(tab, 1) == ["ann", "bo"] and column(tab, 2) == ["Full membership", "Mon 6–9"]
    expect column(tab, 4) == ["15 Mar 2027", "15 Mar 2027"]
      and column(tab, 5) == ["Open", "Declined"]

    tab.click("Withdraw the offer to ann")
    tab.click("Withdraw it")
    expect column(tab, 5) == ["Declined", "Withdrawn"] and club.room() == [2, 1]
    expect club.send([club.full("bo")]).starts_with("ann has waited longer")
  })
}
