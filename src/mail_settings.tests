import server/scenarios { anonymous, checkpoint, start, wait }
import ./account
import ./club { small_club }
import ./helpers { date }
import ./main { play }
import ./people
import ./register
import ./reset
import ./rounds
import ./waiting_list

with scenarios

test "whatever promises someone a mail is refused while a mail setting is wrong" {
  play(() => {
    club = small_club()
    start([each("SITE_URL=nonsense", "MAIL_FROM=nobody", "SMTP=")])
    (secretary, email, since) = (copy club.secretary, "di@example.com", date("2020-01-01"))
    replies = [
      anonymous().post_call(Server.account.join("Di", email, "a-password", none)),
      anonymous().post_call(Server.reset.send_link("ann@example.com")),
      secretary.post_call(Server.people.invite("Di", email, :swimmer)),
      secretary.post_call(Server.people.resend("anyone")),
      secretary.post_call(Server.register.add("Di", email, since)),
      secretary.post_call(Server.waiting_list.add("Di", email, since)),
      secretary.post_call(Server.rounds.send([club.full("ann")])),
      secretary.post_call(Server.rounds.extend("any")),
    ]

    for reply in replies { expect reply.contains("This site can't send email yet.") }
    expect club.room() == [2, 1] and secretary.send(Server.people.list()).size == 4
  })
}

test "a wrong mail setting is logged once as the server starts, by its name" {
  play(() => {
    (name, since) = (each("SITE_URL", "MAIL_FROM"), checkpoint())
    start(["{name}=nonsense"])
    wait(1h)
    warnings = since.log_lines().filter(line => line.contains("mail can't be sent"))
    expect warnings.size == 1 and warnings[0].contains(name)
  })
}
