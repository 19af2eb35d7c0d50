import ./crowd { Crowd }
import ./week { Slot, Weekday }

// A band whose id is its day's short name.
pub fn band_with_room(day: Weekday, room: Size) -> BandCrowd {
  BandCrowd {
    id: day.short,
    slot: Slot { day, from: 360, until: 540 },
    crowd: Crowd { limit: room + 7, visitors: 18, sittings: 4, new_members: 1, open_offers: 1 },
  }
}

pub fn waiter(name: Str, take band_ids: List<Text>, can_take_full: Bool = true) -> Applicant {
  Applicant {
    id: name,
    name,
    since: Date { year: 2025, month: 1, day: 1 },
    can_take_full,
    band_ids,
  }
}

pub fn full(person_id: Str) -> Proposal { Proposal { person_id, hours: :full } }

pub fn limited(person_id: Str, take band_ids: List<Text>) -> Proposal {
  Proposal { person_id, hours: :limited(band_ids) }
}

// Monday has room for two, and Tuesday for one. Ann would only take Tuesday meanwhile.
fn refusal_of(round: [Proposal]) -> Text {
  desk = Desk {
    bands: [band_with_room(:monday, 2), band_with_room(:tuesday, 1)],
    line: [
      waiter("Ann", ["Tue"]),
      waiter("Bo", ["Mon", "Tue"]),
      waiter("Cy", ["Mon", "Tue"], can_take_full: false),
    ],
  }

  desk.refusal(round) else "accepted"
}

test "offers that each fit are refused if together they don't" {
  expect refusal_of([full("Ann"), limited("Bo", ["Mon"])]) == "accepted"
  expect refusal_of([full("Ann"), limited("Bo", ["Tue"])])
    == "Tue 6–9 has room for 1, and this round would add 2."
  expect refusal_of([full("Ann"), limited("Bo", ["Mon"]), limited("Cy", ["Mon"])])
    == "Mon 6–9 has room for 2, and this round would add 3."
}

test "someone is only passed over for hours that they couldn't take" {
  ann_is_first = "Ann has waited longer, and has to be offered a place first."
  expect refusal_of([limited("Cy", ["Mon"]), limited("Bo", ["Mon"])]) == "accepted"
  expect refusal_of([limited("Bo", ["Mon", "Tue"])]) == ann_is_first
  expect refusal_of([full("Bo")]) == ann_is_first
  expect refusal_of([limited("Cy", ["Mon"])]).starts_with("Bo has waited longer")
}

test "limited hours don't use up someone's turn for a full membership" {
  desk = Desk {
    bands: [band_with_room(:monday, 5)],
    line: [waiter("Ann", ["Mon"]), waiter("Bo", [])],
  }

  expect desk.refusal([limited("Ann", ["Mon"]), full("Bo")])?.starts_with("Ann has waited") == true
}

test "an offer has to be one that its person could take, and their only one in the round" {
  unsuitable = each(limited("Ann", ["Mon"]), limited("Ann", []), limited("Ann", ["Tue", "gone"]))
  expect refusal_of([unsuitable]) == "Ann can't be offered those hours now."
  expect refusal_of([full("Cy")]) == "Cy can't be offered those hours now."
  expect refusal_of([limited("Bo", ["Mon"]), limited("Bo", ["Mon"])]).starts_with("Bo can't")
  expect refusal_of([full("Di")]) == "Someone in this round is no longer on the waiting list."
}

test "a full membership isn't offered blind" {
  var unmeasured = band_with_room(:monday, 5)
  unmeasured.crowd.sittings = 0
  expect Desk { bands: [unmeasured], line: [waiter("Ann", [])] }.refusal([full("Ann")])
    == "Mon 6–9 has no attendance figures yet."
  expect Desk { bands: [], line: [waiter("Ann", [])] }.refusal([full("Ann")]) is not none
}
