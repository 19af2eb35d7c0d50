import ./hours { Request }
import ./round { band_with_room, full, limited, waiter }
import ./week { Weekday }

test "full places go first, and then the emptiest bands that suit each person" {
  everything: List<Text> = ["Mon", "Tue", "Wed"]
  desk = Desk {
    bands: [band_with_room(:monday, 2), band_with_room(:tuesday, 1), band_with_room(:wednesday, 3)],
    line: [
      waiter("Ann", everything, can_take_full: false),
      waiter("Bo", everything),
      waiter("Cy", ["Tue"]),
      waiter("Di", everything),
      waiter("Ed", everything),
    ],
  }

  expect suggest(desk, 1)
    == [full("Bo"), limited("Ann", ["Wed"]), limited("Di", ["Mon"]), limited("Ed", ["Wed"])]
  expect suggest(desk, 2) == [full("Bo"), limited("Ann", ["Wed", "Mon"]), limited("Di", ["Wed"])]
}

fn asker(name: Str, take band_ids: List<Text>) -> Applicant {
  Applicant { ..waiter(name, copy band_ids), request: Request { wanted: band_ids } }
}

// Monday has room for three, and Tuesday for two.
fn suggested(take line: List<Applicant>) -> List<Proposal> {
  suggest(Desk { bands: [band_with_room(:monday, 3), band_with_room(:tuesday, 2)], line }, 2)
}

test "a full membership comes before a change, even if it takes the change's last place" {
  (ann, bo, cy) = (waiter("Ann", []), waiter("Bo", []), waiter("Cy", []))
  expect suggested([ann, asker("Bo", ["Tue"]), cy]) == [full("Ann"), full("Bo")]
  expect suggested([asker("Ann", ["Tue"]), bo, cy]) == [full("Ann"), full("Bo")]
  expect suggested([asker("Ann", ["Tue"])]) == [full("Ann")]
  expect suggested([ann, asker("Bo", ["Mon", "Tue"]), cy]) == [full("Ann"), full("Bo")]
  expect suggested([ann, bo, asker("Cy", ["Mon", "Tue"])])
    == [full("Ann"), full("Bo"), limited("Cy", ["Mon"])]

  di = waiter("Di", ["Tue"], can_take_full: false)
  expect suggested([di, ann, asker("Bo", ["Tue"])]) == [full("Ann"), full("Bo")]
}

type Few = Int where 0 <= it <= 4

test "a suggestion can always be sent, and leaves out nobody that there's room for" (
  rooms: [Few; 4],
  people: List<(Bool, Bool, List<Few>)>,
  bands_each: Few,
) {
  var desk = Desk { bands: [], line: [] }
  for i, room in rooms { desk.bands.push(band_with_room(Weekday.all[i], room)) }
  for i, (can_take_full, is_asking, days) in people {
    band_ids = days.map(day => Text(Weekday.all[day].short))
    person = if is_asking { asker("{i}", band_ids) } else { waiter("{i}", band_ids) }
    desk.line.push(Applicant { ..person, can_take_full })
  }

  proposals = suggest(desk, bands_each + 1)
  expect desk.refusal(proposals) is none
  full_places = min(rooms.min() else never, desk.line.count(person => person.can_take_full))
  expect proposals.count(proposal => proposal.hours is :full) == full_places
  for person in desk.line {
    if proposals.any(it => it.person_id == person.id) { continue }
    for band in desk.bands {
      expect desk.refusal(proposals + [limited(person.id, [band.id])]) is not none
    }
  }
}
