// Puts an offer in words, for the page and the letters.
import ./bands
import ./state { Offer, State }

pub data OfferWords {
  title: Text,  // as in "You're offered …"
  hours: Text,  // under that title. An answer is refused if this has changed since it was shown.
  summary: Text,  // in a list of offers
  offered: Text,  // as in "The club can offer you …"
  withdrawn: Text,  // as in "Your offer of … was withdrawn"
}

pub fn OfferWords.new(db: State, offer: Offer) -> OfferWords {
  match offer.kind() {
    :full => {
      title = "a full membership"
      hours = bands.describe(db, :full)
      OfferWords { title, hours, summary: "Full membership", offered: title, withdrawn: title }
    }
    :limited_hours => {
      (title, hours) = ("limited hours", bands.describe(db, offer.hours))
      OfferWords { title, hours, summary: hours, offered: "{title}: {hours}", withdrawn: hours }
    }
    :change_of_hours(gained, given_up) => {
      (title, swap) = ("a change of hours", bands.describe_change(db, gained, given_up))
      hours: Text = "Gaining {swap}"
      OfferWords {
        title,
        hours,
        summary: hours,
        offered: "{title}: gaining {swap}",
        withdrawn: "{title} (gaining {swap})",
      }
    }
  }
}

// The bands that were taken, if it was only accepted in part.
pub fn part_taken(db: State, offer: Offer) -> Text? {
  if offer.declined_ids.is_empty() { none } else { bands.describe(db, offer.taken()) }
}
