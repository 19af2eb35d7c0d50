// Tells people when the secretary moves or removes a band of theirs, or withdraws their offer.
import error
import json { Json }
import server/jobs
import server/saved_state { Tx }
import ../share/dates
import ../share/week { Slot }
import ./bands
import ./clock
import ./letters
import ./mail_settings { Mailer }
import ./offer_words
import ./state { database, Offer, State }

// The news is put in words by the save that causes it, since the bands may change again before
// the letter goes. Adding one reads no setting, so trouble with mail can't stop that save.
data Notice { person_id: Text, subject: Text, news: Text }
Notice is Json { is_saved = true }

data Notices {}

Notices is jobs.Queue {
  name = "notices"
  Value = Notice
}

// Call this once the band has been given new times or removed. `was` is its old times.
pub fn announce_band(db: State, edit tx: Tx, band_id: Str, was: Slot) {
  what: Text = match db.bands.get(band_id) {
    some(band) => "has new times, and is now {band.slot.label()}"
    none => "has gone, since it was removed"
  }

  for (person_id, membership) in db.memberships.all().to_list() {
    if membership.hours is :full or not membership.hours.includes(band_id) { continue }
    left = bands.describe(db, membership.hours)
    Notices {}.add(edit tx, "club", Notice {
      person_id,
      subject: "Your hours in the sauna have changed",
      news: "Your band {was.label()} {what}. That leaves you with {left}.",
    })
  }
}

pub fn announce_withdrawal(db: State, edit tx: Tx, offer: Offer) {
  what = offer_words.in_letters(db, offer).withdrawn
  Notices {}.add(edit tx, "club", Notice {
    person_id: offer.person_id,
    subject: "Your offer has been withdrawn",
    news: "Your offer of {what} was withdrawn. You keep your position on the waiting list.",
  })
}

// Runs until the server stops.
pub fn send_all(mailer: Mailer) {
  Notices {}.run_calls(database, :one_peer, job => send(mailer, job), options: jobs.Options {
    give_up: :after(24h * 3),
  })
}

fn send(mailer: Mailer, job: jobs.Job<Notice>) {
  person = database.members().get(job.value.person_id) else return

  // Letters that were held up may arrive in any order, so each says when it was true.
  local = clock.local(job.added_at)
  when = "{dates.in_full(local.date)} at {local.time.hour}:{local.time.minute.zero_pad(2)}"
  text = """
    {job.value.news}

    This happened on {when}. You can see how things stand now at {mailer.site_url}
    """

  verdict = letters.try_send(mailer, person, job.value.subject, text, key: job.idempotency_key)

  // `require_sent` would give up at once, but a full mailbox or a wrong setting can be put right.
  if verdict is :give_up(refusal, _) { fail error.other("the relay refused it: {refusal}") }
  jobs.require_sent(verdict)
}
