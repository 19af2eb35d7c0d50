// Limited members' requests. A saved one may name bands that have since been removed or given back,
// so State's `requests` is private, and `request_of` gives one as it now stands.
part of state

data SavedRequest { wanted: List<Text>, given_up: List<Text> }

// Returns none if they have no request, or no band that it wanted is left.
pub fn State.request_of(self, person_id: Str) -> Request? {
  claim @is_request_of(person_id, result)

  saved = try @requests.get(person_id)
  :limited(own_ids) = (try @memberships.get(person_id)).hours else return none
  wanted = saved.wanted.filter(id => @bands.has(id) and not own_ids.has(id))
  if wanted.is_empty() { return none }
  Request { wanted, given_up: saved.given_up.filter(id => @bands.has(id) and own_ids.has(id)) }
}

// With none, this ends their request.
pub fn State.set_request(edit self, person_id: Str, request: Request?) {
  // So asking holds no room, changes no offer and moves nobody on the list.
  claim identical(self, State { ..old self, requests: @requests })
  claim @requests.differs_only_at((old self).requests, person_id)
  claim match (request, @requests.row(person_id)) {
    (some(made), some(saved)) => saved.wanted == made.wanted and saved.given_up == made.given_up
    (none, none) => true
    _ => false
  }

  match request {
    some(Request { wanted, given_up }) =>
      @requests.put(person_id, SavedRequest { wanted, given_up })
    none => @requests.remove(person_id)
  }
}
