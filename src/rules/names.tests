// These break the rules in names.stet on purpose. state.tests has the club that they start from.

test "only the secretary sets someone else's name" {
  expect broken_by(each("ann", "secretary"), club => club.names.put("ann", "Ann")) == ""
  expect broken_by("bo", club => club.names.put("ann", "Ann")).contains("someone else's name")
}

test "only they themselves rename someone who is on the list, is a member or has a password" {
  var before = sample_state()
  id = each("ann", "aino", "eino", "cy")
  for named in [id, "secretary"] { before.names.put(named, "Old") }
  expect broken_in(before, id, club => club.names.put(id, "New")) == ""
  expect broken_in(before, "secretary", club => club.names.put(id, "Old")) == ""

  rule = "no entry or invitation renames"
  expect broken_in(before, "secretary", club => club.names.put(id, "New")).contains(rule)
  entering_themselves = broken_in(before, "secretary", club => {
    club.names.put("secretary", "New")
    club.places.put("secretary", place_since(0))
  })

  expect entering_themselves.contains(rule)
}

test "nobody is deleted while they're on the list or in the register" {
  var before = sample_state()
  for id in ["aino", "bo", "cy"] { before.names.put(id, "Someone") }
  expect broken_in(before, "secretary", club => club.names.remove("cy")) == ""
  expect broken_in(before, "secretary", club => club.names.remove(each("aino", "bo")))
    .contains("nobody is deleted")
}
