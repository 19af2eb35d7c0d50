// What the rules about giving an offer another week mean. rules.stet applies them to every change.
part of state

// Applies `rule` to each offer whose last day changes, with its id, as it was and as it now is.
fn all_extended_offers(before: State, after: State, rule: fn(Str, Offer, Offer) -> Bool) -> Bool {
  after.offers.all_changes(before.offers, (id, old_offer, new_offer) => {
    (some(earlier), some(offer)) = (old_offer, new_offer) else return true
    offer.answer_by == earlier.answer_by or rule(id, earlier, offer)
  })
}

// Whether it's the same offer, now open through its 21st day. That can only happen once.
fn Offer.is_extended_from(self, earlier: Offer, today: Date) -> Bool {
  earlier.awaits_answer(today)
    and self == Offer { ..earlier, answer_by: @answer_by }
    and time.days_between(@made, @answer_by) == 21
    and earlier.answer_by < @answer_by
    and today <= @answer_by
}

fn extensions_keep_positions(before: State, after: State) -> Bool {
  after.places.all_changes(before.places, (_, _, _) => false)
    or all_extended_offers(before, after, (_, _, _) => false)
}
