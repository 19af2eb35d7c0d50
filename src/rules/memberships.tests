// These break the rules in memberships.stet on purpose. state.tests has the club that they start
// from.

test "the secretary enters present members, but nobody from the list" {
  expect broken_by("secretary", club => club.memberships.put("cy", full_since(90))) == ""
  expect broken_by(each("aino", "secretary"), club => club.memberships.remove("aino")) == ""

  rule = "only by accepting an offer"
  expect broken_by("cy", club => club.memberships.put("cy", full_since(90))).contains(rule)
  expect broken_by("secretary", club => club.memberships.put("bo", full_since(90))).contains(rule)
  expect broken_by("bo", club => club.memberships.remove("aino")).contains(rule)
  unaccepted = Membership { ..full_since(0), offer_id: "first" }
  expect broken_by("ann", club => club.memberships.put("ann", unaccepted)).contains(rule)
}

// Gives Eino these bands in place of the morning, the evening and one that has been removed.
fn leave_eino(user_id: Str, take band_ids: List<Text>, also: fn(edit State)) -> Text {
  var before = sample_state()
  eino = Membership { ..full_since(90), hours: :limited(["morning", "evening", "gone"]) }
  before.memberships.put("eino", eino)
  before.bands.put("noon", band_at(11, 13))
  before.places.put("eino", place_since(100))
  before.offers.put("his", offer_to("eino", :full))
  broken_in(before, user_id, club => {
    club.memberships.put("eino", Membership { ..eino, hours: :limited(band_ids) })
    also(edit club)
  })
}

test "only its member gives back a band, keeps another, and neither gains nor loses anything else" {
  expect leave_eino("eino", ["evening"], _ => {}) == ""

  rule = "only by accepting an offer"
  expect leave_eino(each("secretary", "ann"), ["evening"], _ => {}).contains(rule)
  wrong: List<Text> = each([], ["gone"], ["evening", "noon"])
  expect leave_eino("eino", wrong, _ => {}).contains(rule)
  for other in 0..4 {
    broken = leave_eino("eino", ["evening"], club => match other {
      0 => club.places.remove("eino")
      1 => club.offers.put("his", offer_to("eino", :full, :declined))
      2 => club.requests.put("eino", SavedRequest { wanted: ["noon"], given_up: [] })
      else =>
        club.memberships.put("eino", Membership { ..full_since(91), hours: :limited(["evening"]) })
    })

    expect broken.contains(rule)
  }
}
