import ./round { band_with_room, full, limited, waiter }
import ./week { Weekday }

test "full places go first, and then the emptiest bands that suit each person" {
  everything: List<Text> = ["Mon", "Tue", "Wed"]
  desk = Desk {
    bands: [band_with_room(:monday, 2), band_with_room(:tuesday, 1), band_with_room(:wednesday, 3)],
    line: [
      waiter("Ann", everything, can_take_full: false),
      waiter("Bo", everything),
      waiter("Cy", ["Tue"]),
      waiter("Di", everything),
      waiter("Ed", everything),
    ],
  }

  expect suggest(desk, 1)
    == [full("Bo"), limited("Ann", ["Wed"]), limited("Di", ["Mon"]), limited("Ed", ["Wed"])]
  expect suggest(desk, 2) == [full("Bo"), limited("Ann", ["Wed", "Mon"]), limited("Di", ["Wed"])]
}

type Few = Int where 0 <= it <= 4

test "a suggestion can always be sent, and leaves out nobody that there's room for" (
  rooms: [Few; 4],
  people: List<(Bool, List<Few>)>,
  bands_each: Few,
) {
  var desk = Desk { bands: [], line: [] }
  for i, room in rooms { desk.bands.push(band_with_room(Weekday.all[i], room)) }
  for i, (can_take_full, days) in people {
    desk.line.push(waiter("{i}", days.map(day => Text(Weekday.all[day].short)), can_take_full))
  }

  proposals = suggest(desk, bands_each + 1)
  expect desk.refusal(proposals) is none
  for person in desk.line {
    if proposals.any(it => it.person_id == person.id) { continue }
    for band in desk.bands {
      expect desk.refusal(proposals + [limited(person.id, [band.id])]) is not none
    }
  }
}
