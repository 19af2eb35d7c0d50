// What ends along with someone's place on the list, or their membership.
part of state

// Their request goes too, and their open offers, so that those stop holding places.
pub fn State.take_off_list(edit self, person_id: Str, today: Date) {
  @places.remove(person_id)
  @requests.remove(person_id)
  @withdraw_offers(person_id, today, only_changes_of_hours: false)
}

// A limited member keeps their place on the waiting list, and any offer of a full membership.
pub fn State.end_membership(edit self, person_id: Str, today: Date) {
  @memberships.remove(person_id)
  @requests.remove(person_id)
  @withdraw_offers(person_id, today, only_changes_of_hours: true)
}

fn State.withdraw_offers(edit self, person_id: Str, today: Date, only_changes_of_hours: Bool) {
  claim identical(self, State { ..old self, offers: @offers })
  claim every id: Text {
    @offers.row(id) == (old self).offer_once_withdrawn(id, person_id, today, only_changes_of_hours)
  }

  ids = @offers.all_with_key(it => it.person, person_id).keys()
  for done, id in ids {
    invariant every other: Text {
      @offers.row(other)
          == (old self).offer_once_withdrawn(other, person_id, today, only_changes_of_hours)
        or (ids[done..].has(other) and @offers.row(other) == (old self).offers.row(other))
    }

    offer = @offers.get(id) else panic("the index has only saved offers")
    if offer.status is :unanswered and (offer.gives_up is not none or not only_changes_of_hours) {
      withdrawn = Offer { ..offer, status: :withdrawn }
      @offers.put(id, if offer.is_open(today) { withdrawn } else { @as_lapsed(offer) })
    }
  }
}

spec fn State.offer_once_withdrawn(
  self,
  id: Str,
  person_id: Str,
  today: Date,
  only_changes_of_hours: Bool,
) -> Offer? {
  offer = try @offers.row(id)
  is_spared = offer.person_id != person_id or (only_changes_of_hours and offer.gives_up is none)
  if is_spared or not offer.is_saved_as_open() { return offer }
  if offer.answer_by < today { @as_lapsed(offer) } else { Offer { ..offer, status: :withdrawn } }
}
