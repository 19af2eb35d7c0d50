// These break the rules in list.stet on purpose. state.tests has the club that they start from.

test "people join the list at its end, and change only their own place" {
  expect broken_by("cy", club => club.places.put("cy", place_since(0))) == ""
  expect broken_by("bo", club => club.places.remove("bo")) == ""
  expect broken_by("secretary", club => club.places.put("bo", place_since(400, ticket: "2"))) == ""

  rule = "people join the list at its end"
  expect broken_by("cy", club => club.places.put("cy", place_since(1))).contains(rule)
  expect broken_by("bo", club => club.places.put("bo", place_since(400, ticket: "2")))
    .contains(rule)
  expect broken_by("bo", club => club.places.remove("ann")).contains(rule)
  jumped = Place { ..place_since(200), ticket: "0" }
  expect broken_by("bo", club => club.places.put("bo", jumped)).contains(rule)
}

test "nobody joins ahead of those who joined today, even if the secretary enters them" {
  var before = sample_state()
  before.places.put("cy", place_since(0, ticket: "5"))
  who = each("di", "secretary")
  expect broken_in(before, who, club => club.places.put("di", place_since(0, ticket: "6"))) == ""

  rule = "the highest ticket"
  early = place_since(0, ticket: each("4", "5"))
  expect broken_in(before, who, club => club.places.put("di", early)).contains(rule)
  expect broken_in(before, "secretary", club => club.places.put("cy", place_since(0, ticket: "9")))
    .contains(rule)
}

test "a newcomer's date is only later than today if the list's last date is" {
  var before = sample_state()
  before.places.put("cy", place_since(-2))
  expect broken_in(before, "di", club => club.places.put("di", place_since(-2, ticket: "4"))) == ""
  wrong = place_since(each(0, -1, -3), ticket: "4")
  expect broken_in(before, "di", club => club.places.put("di", wrong)).contains("at its end")
}

test "nobody is backdated to before 1900" {
  since = each(Date { year: 1899, month: 12, day: 31 }, Date { year: 1900, month: 1, day: 1 })
  broken = broken_by("secretary", club => match each(0..3) {
    0 => club.places.put("cy", Place { since, ticket: "3" })
    1 => club.places.put("bo", Place { since, ticket: "2" })
    else =>
      club.memberships.put("cy", Membership { hours: :full, joined: since, hours_since: since })
  })

  expect if since.year == 1899 { broken.contains("before 1900") } else { broken == "" }
}

test "a date from before 1900 that's already saved stays, and can be corrected" {
  var before = sample_state()
  slip = Place { since: Date { year: 24, month: 3, day: 1 }, ticket: "2" }
  before.places.put("bo", slip)
  choosier = Place { ..slip, wish: Wish { meanwhile: :nothing } }
  expect broken_in(before, "bo", club => club.places.put("bo", choosier)) == ""
  expect broken_in(
    before,
    "secretary",
    club => club.places.put("bo", place_since(200, ticket: "2")),
  ) == ""
}

test "leaving the list withdraws an open offer, which its person can't otherwise do" {
  who = each("ann", "secretary")
  expect broken_by(who, club => club.take_off_list("ann", today)) == ""
  expect broken_by(who, club => club.places.remove("ann")).contains("has no open offer")
  expect broken_by("ann", club => answer(edit club, :withdrawn)).contains("answers, once")
}

test "a full member isn't on the list" {
  expect broken_by("eino", club => club.places.put("eino", place_since(0))) == ""

  rule = "a full member isn't on the list"
  expect broken_by("aino", club => club.places.put("aino", place_since(0))).contains(rule)
  var before = sample_state()
  before.offers.put("first", offer_to("ann", :full))
  staying_on = broken_in(before, "ann", club => {
    club.offers.put("first", offer_to("ann", :full, :accepted))
    club.memberships.put("ann", Membership { ..full_since(0), offer_id: "first" })
  })

  expect staying_on.contains(rule)
}
