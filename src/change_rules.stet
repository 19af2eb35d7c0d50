// What the rules about changing limited hours mean. rules.stet applies them to every change.
part of state

// Whether a limited member has only lost bands, and still has one. Nothing may happen to an offer
// or the list along with it, or else a slip in answering could pass for this.
fn is_giving_back(before: State, after: State, earlier: Membership, later: Membership) -> Bool {
  (:limited(had), :limited(kept)) = (earlier.hours, later.hours) else return false
  later == Membership { ..earlier, hours: later.hours }
    and kept.all(id => had.has(id))
    and kept.any(id => after.bands.has(id))
    and after.offers.all_changes(before.offers, (_, _, _) => false)
    and after.places.all_changes(before.places, (_, _, _) => false)
}
