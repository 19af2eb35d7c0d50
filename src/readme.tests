// Plays the example in README.md, so that its steps and its figures stay true.
import test_tabs { css, open_tab }
import server/scenarios
import ./helpers { after_mail, column, letters_to, sign_in_by_form, signed_in }
import ./main { play }

with scenarios, test_tabs

test "README.md's example leads from an empty club to an accepted offer" {
  play(() => {
    desk = signed_in("admin").open_tab("/")
    for label in ["The week", "Add bands", "Mon", "Tue"] { desk.click(label) }
    desk.type("From", "17:00")
    desk.type("Until", "21:00")
    desk.type("Crowd limit", "10")
    desk.click("Add")
    expect desk.texts(css(".band .badge")) == ["No data", "No data"]

    desk.click("Head counts")
    for (day, first, counts) in [("Mon", 1, [3, 5, 4, 4]), ("Tue", 2, [9, 11, 10, 10])] {
      for week, heads in counts {
        desk.type("{day} 17–21, {first + 7 * week} Feb", "{heads}")
        desk.press("tab")
      }
    }

    desk.click("The week")
    expect desk.texts(css(".band .figures")) == ["4/10", "10/10"]
    expect desk.texts(css(".band .badge")) == ["+6", "Full"]

    for label in ["Waiting", "Add from the paper list"] { desk.click(label) }
    desk.type("Name", "Aino")
    desk.type("Email", "aino@example.com")
    desk.type("Waiting since", "2024-01-15")
    for label in ["Add", "Done"] { desk.click(label) }
    expect column(desk, 1) == ["Aino"]

    since = after_mail()
    for label in ["Offers", "New round", "Suggest a round"] { desk.click(label) }
    expect desk.texts(css(".chosen, .meters b")) == ["Mon 17–21", "5 left", "Full"]
    desk.click("Send offers")

    _ = after_mail()
    invitation = letters_to("aino", since).last_where(it => it.contains("/reset#")) else never
    aino = open_tab("/reset#{invitation.lines()[0].cut('#').1 else never}", browser: "private")
    aino.type("Password", "a-password")
    for label in ["Set password", "Sign in with it"] { aino.click(label) }
    sign_in_by_form(aino, "aino", "a-password")
    expect aino.is_visible("You're offered limited hours")
    aino.click("Accept limited hours")
    expect aino.texts(css(".own-hours li")) == ["Mon 17–21"]
    expect aino.is_visible("You're number 1 of 1")
    aino.click("The week")
    expect aino.texts(css(".band .badge")) == ["+5", "Full"]
  })
}
