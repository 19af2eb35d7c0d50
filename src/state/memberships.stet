// The hours that someone gets by accepting an offer.
part of state

// Gives the offer's person the hours that they've accepted, in place of any that they had.
pub fn State.grant_hours(edit self, offer_id: Str, offer: Offer, today: Date) {
  proved require if offer.hours is :limited(ids) {
    any id in ids { not offer.declined_ids.has(id) }
  }

  claim identical(self, State { ..old self, memberships: @memberships })
  claim @memberships.differs_only_at((old self).memberships, offer.person_id)
  claim @memberships.row(offer.person_id) is some(granted)
    and granted.offer_id == some(offer_id)
    and granted.joined == ((old self).memberships.row(offer.person_id)?.joined else today)
    and granted.is_from(offer, today)

  @memberships.put(offer.person_id, Membership {
    hours: offer.taken(),
    joined: @memberships.get(offer.person_id)?.joined else today,
    hours_since: today,
    offer_id,
    gains: [],
  })
}

// Makes a change of hours that its member has accepted, which ends their request.
pub fn State.change_hours(edit self, offer_id: Str, offer: Offer, today: Date) {
  proved require offer.gives_up is not none
  proved require offer.hours is :limited(ids) and any id in ids { not offer.declined_ids.has(id) }
  claim identical(self, State { ..old self, memberships: @memberships, requests: @requests })
  claim @memberships.differs_only_at((old self).memberships, offer.person_id)
  claim @requests.differs_only_at((old self).requests, offer.person_id)
  claim @requests.row(offer.person_id) is none
  claim (old self).memberships.row(offer.person_id) is some(earlier)
    and @memberships.row(offer.person_id) is some(later)
    and later.offer_id == some(offer_id)
    and later.is_changed_from(earlier, offer, today)

  (:limited(gained), some(given_up)) = (offer.taken(), offer.gives_up) else never
  membership = @memberships.get(offer.person_id) else panic("a change ends with its membership")
  :limited(own_ids) = membership.hours else panic("a full member has no open offer")
  @memberships.put(offer.person_id, Membership {
    ..membership,
    hours: :limited(own_ids.filter(id => not given_up.has(id)) + gained),
    offer_id,
    gains: membership.gains + [Gain { band_ids: gained, date: today }],
  })

  @requests.remove(offer.person_id)
}
