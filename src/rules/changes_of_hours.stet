// A limited member's request, and the change of hours that they may be offered in answer to it.
// That's an offer of limited hours too, so the rules about those bind it as well.
part of state

fn check_changes_of_hours(before: State, after: State, edit tx: saved_state.Tx, today: Date) {
  kept_requests = tx.keeps_rule(
    "only a limited member on the list makes a request, and only their own",
    only_own_requests(before, after, tx.user_id),
  )
  proved require kept_requests

  kept_endings =
    tx.keeps_rule("a request ends with its membership or its place", requests_end(before, after))
  proved require kept_endings

  kept_given_up = tx.keeps_rule(
    "a change gives up just what its member's request does",
    all_new_offers(before, after, (_, offer) => after.gives_up_as_requested(offer)),
  )
  proved require kept_given_up

  kept_pauses = tx.keeps_rule(
    "someone who accepted a change isn't offered another for 8 weeks",
    all_new_offers(before, after, (_, offer) => not after.is_too_soon_for(offer, today)),
  )
  proved require kept_pauses

  kept_closing = tx.keeps_rule(
    "someone whose membership ends has no open change",
    changes_of_hours_end(before, after),
  )
  proved require kept_closing
}

fn only_own_requests(before: State, after: State, user_id: Str) -> Bool {
  after.requests.all_changes(before.requests, (id, _, new_request) => {
    if not (after.places.has(id) and after.memberships.has(id)) { return new_request is none }

    // They may cancel it or accept a change of hours, but no other answer ends it.
    request = new_request else return id == user_id
      and after.offers.all_changes(before.offers, (_, _, offer) => offer?.status is some(:accepted))
    id == user_id
      and after.memberships.get(id)?.hours is some(:limited(own))
      and not request.wanted.is_empty()
      and request.wanted.all(band_id => after.bands.has(band_id) and not own.has(band_id))
      and request.given_up.all(band_id => own.has(band_id))
  })
}

fn requests_end(before: State, after: State) -> Bool {
  after.places.all_changes(before.places, (id, _, place) => {
    place is not none or not after.requests.has(id)
  })
    and after.memberships.all_changes(before.memberships, (id, _, membership) => {
      membership is not none or not after.requests.has(id)
    })
}

fn changes_of_hours_end(before: State, after: State) -> Bool {
  after.memberships.all_changes(before.memberships, (id, _, membership) => {
    membership is not none
      or not after.offers_to(id)
        .any(offer => offer.is_saved_as_open() and offer.gives_up is not none)
  })
}

// Limited hours for a member give up all that their request does, and no other offer gives up any.
fn State.gives_up_as_requested(self, offer: Offer) -> Bool {
  (:limited(_), some(:limited(own))) =
    (offer.hours, @memberships.get(offer.person_id)?.hours) else return offer.gives_up is none
  (some(request), some(named)) = (@requests.get(offer.person_id), offer.gives_up) else return false
  named.all(id => request.given_up.has(id) and own.has(id))
    and request.given_up.all(id => named.has(id) or not (own.has(id) and @bands.has(id)))
}

fn State.is_too_soon_for(self, offer: Offer, today: Date) -> Bool {
  claim result == (offer.gives_up is not none and @has_changed_hours_lately(offer.person_id, today))

  offer.gives_up is not none
    and @offers_to(offer.person_id).any(earlier => earlier.changed_hours_lately(today))
}

fn Offer.changed_hours_lately(self, today: Date) -> Bool {
  @gives_up is not none and @status is :accepted and time.days_between(@made, today) < 56
}

// Whether it has gained the bands that were accepted, and lost just those that the offer gives up.
// It's new in the bands that it gained, and its other dates are as they were.
fn Membership.is_changed_from(self, earlier: Membership, offer: Offer, today: Date) -> Bool {
  (:limited(had), :limited(own)) = (earlier.hours, @hours) else return false
  (:limited(offered), some(given_up)) = (offer.hours, offer.gives_up) else return false
  gained = offered.filter(id => not offer.declined_ids.has(id))
  not gained.is_empty()
    and gained.all(id => own.has(id))
    and had.all(id => own.has(id) or given_up.has(id))
    and own.all(id => gained.has(id) or (had.has(id) and not given_up.has(id)))
    and @joined == earlier.joined
    and @hours_since == earlier.hours_since
    and @gains == earlier.gains + [Gain { band_ids: gained, date: today }]
}

// ## What the claims mean

// They're a limited member whose request wants this band, which exists and isn't theirs.
spec fn State.asks_for(self, person_id: Str, band_id: Str) -> Bool {
  @requests.row(person_id) is some(request)
    and request.wanted.has(band_id)
    and @bands.row(band_id) is not none
    and @memberships.row(person_id)?.hours is some(:limited(own))
    and not own.has(band_id)
}

spec fn State.would_give_up(self, person_id: Str, band_id: Str) -> Bool {
  @requests.row(person_id) is some(request)
    and request.given_up.has(band_id)
    and @bands.row(band_id) is not none
    and @memberships.row(person_id)?.hours is some(:limited(own))
    and own.has(band_id)
}

// It has just the bands that they still want and would give up, and is none if they want none.
spec fn State.is_request_of(self, person_id: Str, request: Request?) -> Bool {
  match request {
    none => every band_id: Text { not @asks_for(person_id, band_id) }
    some(Request { wanted, given_up }) => wanted.size > 0 and every band_id: Text {
      wanted.has(band_id) == @asks_for(person_id, band_id)
        and given_up.has(band_id) == @would_give_up(person_id, band_id)
    }
  }
}

spec fn State.has_changed_hours_lately(self, person_id: Str, today: Date) -> Bool {
  any id: Text {
    @offers.row(id) is some(offer)
      and offer.person_id == person_id
      and offer.changed_hours_lately(today)
  }
}

spec fn State.has_requests(self, line: [Applicant]) -> Bool {
  every person in line { @is_request_of(person.id, person.request) }
}
