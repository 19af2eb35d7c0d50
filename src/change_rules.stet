// What the rules about changing limited hours mean. rules.stet applies them to every change.
part of state

// Whether a limited member has only lost bands, and still has one. Nothing may happen to an offer,
// a request or the list along with it, or else a slip in asking or answering could pass for this.
fn is_giving_back(before: State, after: State, earlier: Membership, later: Membership) -> Bool {
  (:limited(had), :limited(kept)) = (earlier.hours, later.hours) else return false
  later == Membership { ..earlier, hours: later.hours }
    and kept.all(id => had.has(id))
    and kept.any(id => after.bands.has(id))
    and after.offers.all_changes(before.offers, (_, _, _) => false)
    and after.requests.all_changes(before.requests, (_, _, _) => false)
    and after.places.all_changes(before.places, (_, _, _) => false)
}

fn only_own_requests(before: State, after: State, user_id: Str) -> Bool {
  after.requests.all_changes(before.requests, (id, _, new_request) => {
    if not (after.places.has(id) and after.memberships.has(id)) { return new_request is none }
    request = new_request else return id == user_id
    id == user_id
      and after.memberships.get(id)?.hours is some(:limited(own))
      and not request.wanted.is_empty()
      and request.wanted.all(band_id => after.bands.has(band_id) and not own.has(band_id))
      and request.given_up.all(band_id => own.has(band_id))
  })
}

fn requests_end(before: State, after: State) -> Bool {
  after.places.all_changes(before.places, (id, _, place) => {
    place is not none or not after.requests.has(id)
  })
    and after.memberships.all_changes(before.memberships, (id, _, membership) => {
      membership is not none or not after.requests.has(id)
    })
}

// ## What the claims mean

// They're a limited member whose request wants this band, which exists and isn't theirs.
spec fn State.asks_for(self, person_id: Str, band_id: Str) -> Bool {
  @requests.row(person_id) is some(request)
    and request.wanted.has(band_id)
    and @bands.row(band_id) is not none
    and @memberships.row(person_id)?.hours is some(:limited(own))
    and not own.has(band_id)
}

spec fn State.would_give_up(self, person_id: Str, band_id: Str) -> Bool {
  @requests.row(person_id) is some(request)
    and request.given_up.has(band_id)
    and @bands.row(band_id) is not none
    and @memberships.row(person_id)?.hours is some(:limited(own))
    and own.has(band_id)
}
