// How someone gets hours, or gives some back. answers.stet says which hours an acceptance gives.
part of state

fn check_memberships(before: State, after: State, edit tx: saved_state.Tx, is_secretary: Bool) {
  kept_memberships = tx.keeps_rule(
    "someone on the list or in the register gains hours only by accepting an offer",
    memberships_are_earned(before, after, tx.user_id, is_secretary),
  )
  proved require kept_memberships
}

fn memberships_are_earned(before: State, after: State, user_id: Str, is_secretary: Bool) -> Bool {
  after.memberships.all_changes(before.memberships, (id, old_membership, new_membership) => {
    membership = new_membership else return is_secretary or id == user_id
    if id == user_id
        and old_membership is some(earlier)
        and is_giving_back(before, after, earlier, membership) {
      return true
    }

    offer_id = membership.offer_id
      else return is_secretary and old_membership is none and not before.places.has(id)

    before.offers.get(offer_id) is some(offer)
      and offer.person_id == id
      and offer.status is :unanswered
      and after.offers.get(offer_id)?.status == some(:accepted)
  })
}

// Whether a limited member has only lost bands, and still has one. Nothing may happen to an offer,
// a request or the list along with it, or else a slip in asking or answering could pass for this.
fn is_giving_back(before: State, after: State, earlier: Membership, later: Membership) -> Bool {
  (:limited(had), :limited(kept)) = (earlier.hours, later.hours) else return false
  later == Membership { ..earlier, hours: later.hours }
    and kept.all(id => had.has(id))
    and kept.any(id => after.bands.has(id))
    and after.offers.all_changes(before.offers, (_, _, _) => false)
    and after.requests.all_changes(before.requests, (_, _, _) => false)
    and after.places.all_changes(before.places, (_, _, _) => false)
}
