// Tells people of their offers. After years on the list, nobody looks at the site every week.
import server/jobs
import server/saved_state
import ../share/dates
import ./clock
import ./letters
import ./mail_settings { Mailer }
import ./offer_words
import ./state { database, Offer, State }

// A job holds an offer's id.
data OfferMails {}
OfferMails is jobs.Queue { name = "offer_mails" }

// Call this in the same save as the offer, so that a crash can't keep one without the other.
pub fn announce(edit tx: saved_state.Tx, offer_id: Text) {
  OfferMails {}.add(edit tx, "club", offer_id)
}

// Runs until the server stops.
pub fn send_all(mailer: Mailer) {
  OfferMails {}.run_calls(
    database,
    :one_peer,
    job => send(mailer, job.value),
    options: jobs.Options { give_up: :not_ever },
  )
}

// If this fails, it's called again until it works or the offer closes.
fn send(mailer: Mailer, offer_id: Str) {
  offer = database.state().offers.get(offer_id) else return
  if not offer.is_open(clock.today(Clock.now())) { return }
  person = database.members().get(offer.person_id) else return
  text = letter(database.state(), offer, mailer.site_url)
  jobs.require_sent(letters.try_send(mailer, person, "There's room for you in the sauna", text))
}

fn letter(db: State, offer: Offer, site_url: Href) -> Text {
  no_cost = if offer.kind() is :full {
    ""
  } else {
    " Whatever you answer, you keep your position for a full membership."
  }

  has_choice = offer.hours is :limited(ids) and ids.size > 1
  choice = if has_choice { " You may accept just some of the bands that you'd gain." } else { "" }
  another_week = if offer.has_had_another_week() {
    "You've been given another week to answer. "
  } else {
    ""
  }

  """
    {another_week}The club can offer you {offer_words.in_letters(db, offer).offered}.{no_cost}{choice}

    Please accept or decline by the end of {dates.in_full(offer.answer_by)}, at {site_url}
    """
}
