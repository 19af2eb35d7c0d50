// These break the rules in visits.stet on purpose. state.tests has the club that they start from.

test "only a member logs their own visits, in their own hours" {
  expect broken_by("eino", club => add_visit(edit club, "morning", "eino")) == ""

  rule = "logs their own visits"
  expect broken_by("eino", club => add_visit(edit club, "evening", "eino")).contains(rule)
  expect broken_by("ann", club => add_visit(edit club, "morning", "ann")).contains(rule)
  forger = each("aino", "secretary")
  expect broken_by(forger, club => add_visit(edit club, "morning", "eino")).contains(rule)
}

test "a visit is to a sitting that began in the past week" {
  expect broken_by("aino", club => add_visit(edit club, "evening", "aino", date: days_ago(7))) == ""

  // Too far ahead, next week, yesterday (a Sunday), too long ago, tonight, and no band at all.
  (band_id, days) = each(
    ("morning", -30),
    ("morning", -7),
    ("morning", 1),
    ("morning", 14),
    ("evening", 0),
    ("gone", 0),
  )
  expect broken_by("aino", club => add_visit(edit club, band_id, "aino", date: days_ago(days)))
    .contains("in the past week")
}

test "a visit isn't from before its member joined, and an old one isn't taken back" {
  var before = sample_state()
  before.memberships.put("cy", full_since(6))
  add_visit(edit before, "morning", "aino", date: days_ago(14))

  rule = "in the past week"
  expect broken_in(before, "cy", club => add_visit(edit club, "morning", "cy", date: days_ago(7)))
    .contains(rule)
  expect broken_in(before, "aino", club => club.visits.remove((days_ago(14), "morning", "aino")))
    .contains(rule)
}
