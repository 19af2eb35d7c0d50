// Puts an offer in words, for the page and the letters.
import ./bands
import ./state { Offer, State }

// As in "You're offered …".
pub fn title(offer: Offer) -> Str {
  match offer.kind() {
    :full => "a full membership"
    :limited_hours => "limited hours"
    :change_of_hours(_, _) => "a change of hours"
  }
}

// What's shown under that title. An answer is refused if this has changed since it was shown.
pub fn hours(db: State, offer: Offer) -> Text {
  :change_of_hours(gained, given_up) = offer.kind() else return bands.describe(db, offer.hours)
  "Gaining {bands.describe_change(db, gained, given_up)}"
}

// For a list of offers.
pub fn summary(db: State, offer: Offer) -> Text {
  if offer.kind() is :full { "Full membership" } else { hours(db, offer) }
}

// As in "The club can offer you …" and "Your offer of … was withdrawn".
pub data InLetters { offered: Text, withdrawn: Text }

pub fn in_letters(db: State, offer: Offer) -> InLetters {
  what = title(offer)
  match offer.kind() {
    :full => InLetters { offered: what, withdrawn: what }
    :limited_hours => {
      labels = hours(db, offer)
      InLetters { offered: "{what}: {labels}", withdrawn: labels }
    }
    :change_of_hours(gained, given_up) => {
      swap: Text = "gaining {bands.describe_change(db, gained, given_up)}"
      InLetters { offered: "{what}: {swap}", withdrawn: "{what} ({swap})" }
    }
  }
}

// The bands that were taken, if it was only accepted in part.
pub fn part_taken(db: State, offer: Offer) -> Text? {
  if offer.declined_ids.is_empty() { none } else { bands.describe(db, offer.taken()) }
}
