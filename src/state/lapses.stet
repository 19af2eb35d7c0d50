// An offer lapses when its last day is over, but that's only saved once something relies on it.
part of state

// Call this before relying on an offer's having lapsed, or it would be open again if the clock were
// set back.
pub fn State.save_lapses(edit self, today: Date) {
  claim identical(self, State { ..old self, offers: @offers })
  claim every id: Text { @offers.row(id) == (old self).offer_as_of(id, today) }

  ids = @offers.all_by(it => it.unanswered).before(today.day_number()).keys()
  for done, id in ids {
    invariant identical(self, State { ..old self, offers: @offers })
    invariant every other: Text {
      @offers.row(other) == (old self).offer_as_of(other, today)
        or (ids[done..].has(other) and @offers.row(other) == (old self).offers.row(other))
    }

    offer = @offers.get(id) else panic("the index has only saved offers")
    @offers.put(id, @as_lapsed(offer))
  }
}

fn State.as_lapsed(self, offer: Offer) -> Offer {
  Offer { ..offer, status: :lapsed, lapsed_slots: @slots_of(offer.hours) }
}

// The times of each band of limited hours, or none for one that has been removed.
fn State.slots_of(self, hours: Hours) -> List<Slot?> {
  // The rules and the code that they judge both rest on this.
  claim if hours is :limited(ids) {
    result.size == ids.size and every i in 0..ids.size { result[i] == @bands.row(ids[i])?.slot }
  }

  :limited(ids) = hours else return []
  ids.map(id => @bands.get(id)?.slot)
}

spec fn State.offer_as_of(self, id: Str, today: Date) -> Offer? {
  offer = try @offers.row(id)
  if offer.is_saved_as_open() and offer.answer_by < today { @as_lapsed(offer) } else { offer }
}
