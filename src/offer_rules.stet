// What the rules about new offers mean. rules.stet applies them to every change.
part of state

// This judges the rows as a change leaves them, with all of its offers in place. It doesn't use
// `Desk.refusal`, so that a slip there can't get past it too.
fn offers_keep_order(before: State, after: State, today: Date) -> Bool {
  after.offers.all_new_values(
    before.offers,
    offer => (offer.person_id, offer.hours),
    ((person_id, hours)) => {
      for (id, place) in after.line() {
        if id == person_id { return true }
        ahead = after.applicant(id, place, today)
        is_passed_over = match hours {
          :full => ahead.can_take_full
          :limited(band_ids) => band_ids.any(band_id => ahead.band_ids.has(band_id))
        }

        if is_passed_over { return false }
      }

      false  // They aren't on the list at all.
    },
  )
}

// Whether it was made less than 8 weeks ago, and was declined or hasn't been answered.
fn Offer.was_turned_down_lately(self, today: Date) -> Bool {
  @status is :declined | :unanswered and time.days_between(@made, today) < 56
}

// ## What the claims mean

// Only an offer of a full membership can stand in the way of another. So no answer to limited
// hours costs anyone their turn.
spec fn State.could_take_full(self, person_id: Str, today: Date) -> Bool {
  every id: Text {
    if @offers.row(id) is some(offer) and offer.person_id == person_id and offer.hours is :full {
      not offer.awaits_answer(today) and not offer.was_turned_down_lately(today)
    }
  }
}

spec fn State.could_take_band(self, person_id: Str, wish: Wish, band_id: Str, today: Date) -> Bool {
  @bands.row(band_id) is not none
    and @memberships.row(person_id) is none
    and wish.suits(band_id)
    and every id: Text {
      if @offers.row(id) is some(offer) and offer.person_id == person_id {
        not offer.awaits_answer(today)
          and not (offer.hours is :limited(ids)
            and ids.has(band_id)
            and offer.was_turned_down_lately(today))
      }
    }
}

spec fn State.describes(self, person: Applicant, place: Place, today: Date) -> Bool {
  person.can_take_full == @could_take_full(person.id, today) and every band_id: Text {
    person.band_ids.has(band_id) == @could_take_band(person.id, place.wish, band_id, today)
  }
}

// The line has everyone on the list and nobody else, in order, with just what each could take.
spec fn State.has_line(self, today: Date, line: [Applicant]) -> Bool {
  (every person in line {
    @places.row(person.id) is some(place) and @describes(person, place, today)
  })
    and (every (id, _) in @places.entries() {
      any person in line { person.id == id }
    })
    and every later in 0..line.size {
      every earlier in 0..later { not @is_ahead(line[later].id, line[earlier].id) }
    }
}

spec fn State.is_ahead(self, id: Str, other_id: Str) -> Bool {
  @places.row(id) is some(place)
    and @places.row(other_id) is some(other)
    and place.is_ahead_of(other)
}
