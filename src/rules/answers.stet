// Who may answer an offer, what accepting it gives, and what no answer may cost.
part of state

fn check_answers(
  before: State,
  after: State,
  edit tx: saved_state.Tx,
  is_secretary: Bool,
  today: Date,
) {
  kept_answers = tx.keeps_rule(
    "only the person who was offered a place answers, once, while it's open",
    only_own_answers(before, after, tx.user_id, is_secretary, today),
  )
  proved require kept_answers

  kept_positions = tx.keeps_rule(
    "declining an offer or taking limited hours moves nobody on the list",
    answers_keep_positions(before, after),
  )
  proved require kept_positions

  kept_full_offers = tx.keeps_rule(
    "answering limited hours leaves an offer of a full membership alone",
    answers_keep_full_offers(before, after),
  )
  proved require kept_full_offers
}

// An offer is never deleted, and only its answer can change. After its last day, it can only lapse.
// A new last day is left to the rules about another week.
fn only_own_answers(
  before: State,
  after: State,
  user_id: Str,
  is_secretary: Bool,
  today: Date,
) -> Bool {
  after.offers.all_changes(before.offers, (_, old_offer, new_offer) => {
    offer = old_offer else return true
    changed = new_offer else return false
    if changed.answer_by != offer.answer_by { return true }
    is_theirs = offer.person_id == user_id
    is_allowed = match changed.status {
      :accepted => is_theirs and after.has_granted(before, changed, today)
      :declined => is_theirs
      // If they could withdraw it and stay, they'd decline without using up their turn.
      :withdrawn => is_secretary
        or (is_theirs and not after.places.has(user_id))
        or (is_theirs and offer.gives_up is not none and not after.memberships.has(user_id))
      :lapsed => is_secretary or is_theirs
      :unanswered => false
    }

    lapsed_slots = if changed.status is :lapsed {
      before.slots_of(offer.hours)
    } else {
      offer.lapsed_slots
    }

    is_allowed
      and offer.is_saved_as_open()
      and (changed.status is :lapsed) == (offer.answer_by < today)
      and changed == Offer {
        ..offer,
        status: changed.status,
        declined_ids: changed.declined_ids,
        lapsed_slots,
      }
      and (changed.status is :accepted or changed.declined_ids == offer.declined_ids)
  })
}

fn State.has_granted(self, before: State, offer: Offer, today: Date) -> Bool {
  membership = @memberships.get(offer.person_id) else return false
  if offer.hours is :full or offer.gives_up is none { return membership.is_from(offer, today) }
  before.memberships.get(offer.person_id) is some(earlier)
    and membership.is_changed_from(earlier, offer, today)
    and not @requests.has(offer.person_id)
}

// Whether it has just the hours that were accepted, and so is new in them.
fn Membership.is_from(self, offer: Offer, today: Date) -> Bool {
  @hours_since == today and match (offer.hours, @hours) {
    (:full, :full) => true
    (:limited(offered), :limited(own)) => not own.is_empty()
      and own.all(id => offered.has(id) and not offer.declined_ids.has(id))
      and offered.all(id => own.has(id) or offer.declined_ids.has(id))
    _ => false
  }
}

fn answers_keep_positions(before: State, after: State) -> Bool {
  is_same_list = after.places.all_changes(before.places, (_, _, _) => false)
  is_same_list or after.offers.all_changes(before.offers, (_, _, new_offer) => {
    offer = new_offer else return true
    offer.status is not :declined and (offer.status is not :accepted or offer.hours is :full)
  })
}

fn answers_keep_full_offers(before: State, after: State) -> Bool {
  are_same =
    after.offers.all_changes(before.offers, (_, _, offer) => offer?.hours is not some(:full))
  are_same or after.offers.all_changes(before.offers, (_, _, new_offer) => {
    offer = new_offer else return true
    offer.hours is :full or offer.status is not :accepted | :declined
  })
}
