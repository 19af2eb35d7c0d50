// What the club's letters about offers and hours have in common.
import error { Verdict }
import smtp
import server/jobs
import server/mail
import server/members { Member }
import ./account
import ./mail_settings { Mailer }
import ./state { database }

// Makes one attempt, for a job. Only give a `key` if every attempt has the same `text`.
pub fn try_send(
  mailer: Mailer,
  person: Member,
  subject: Str,
  text: Str,
  key: Str = "",
) -> Verdict<Text> {
  address = smtp.Address.parse_international(person.name)
    else fail jobs.give_up(error.other("the address can't be mailed"))

  message = smtp.Mail {
    sender: smtp.Mailbox { name: "Room in the Sauna", address: mailer.sender },
    to: [smtp.Mailbox { name: "", address }],
    subject,
    text: "Hei {account.name_of(database.state(), person.id)},\n\n{text}",
  }

  with mail.Transport = mailer.relay { mail.try_send(key, message) }
}
