// The mail that shows that an address is someone's: a code to join, and a link to choose a
// password.
import smtp
import server/email_codes
import server/jobs
import server/mail
import server/password_reset
import ./mail_settings { Mailer }
import ./state { database, days_with_another_week }

// The invitation that's sent with an offer has to outlast it, even if it's given another week at
// once. An offer is open for the rest of the day that it's made on too, and the clocks may go back
// an hour meanwhile. Every invitation lasts this long, since each one ends the one before.
const days_to_accept_invitation = days_with_another_week + 2

// Sends the codes to join until the server stops.
pub fn send_codes(mailer: Mailer) {
  email_codes.send_codes(database, (address, code) => send_code(mailer, address, code))
}

// If this fails, it's called again later.
fn send_code(mailer: Mailer, address: smtp.Address, code: Str) {
  message = smtp.Mail {
    sender: smtp.Mailbox { name: "", address: mailer.sender },
    to: [smtp.Mailbox { name: "", address }],
    subject: "Your code for Room in the Sauna",
    text: "{code}\n\nEnter that code within an hour. {closing}",
  }

  with mail.Transport = mailer.relay { jobs.require_sent(mail.try_send("", message)) }
}

// Sends the links to choose a password until the server stops.
pub fn send_links(mailer: Mailer) {
  with mail.Transport = mailer.relay {
    password_reset.mail_codes(
      mailer.sender.as_str(),
      database,
      code => link_text(mailer.site_url, code, "an hour"),
      subject: "Reset your password",
      invitation_lifetime: 24h * days_to_accept_invitation,
      invitation_text: code => link_text(
        mailer.site_url,
        code,
        "{days_to_accept_invitation} days of being invited",
      ),
      invitation_subject: "Your ice swimming club invites you to Room in the Sauna",
    )
  }
}

// A browser doesn't send what follows the # to any server, so the code stays out of access logs.
fn link_text(site_url: Href, code: Str, limit: Str) -> Text {
  link: Href = "{site_url}/reset#{code}"
  "{link}\n\nTo choose a password, open that link within {limit}. {closing}"
}

const closing = "If you didn't expect this email, ignore it.\n"
