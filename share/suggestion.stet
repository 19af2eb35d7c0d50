// Suggests a round for the secretary to look over. `Desk.refusal` judges it like any other.
import ./crowd
import ./round { Applicant, Desk, Proposal }

// Offers as many full memberships as there's room for, and then shares out what's left, with up to
// `bands_each` bands for each person. Both go down the line in order.
pub fn suggest(desk: Desk, bands_each: Size) -> List<Proposal> {
  var due_full = desk.line.filter(person => person.can_take_full)
  due_full.truncate(crowd.room_for_full_members(desk.bands))
  var proposals = due_full.map(person => Proposal { person_id: person.id, hours: :full })
  for person in desk.line {
    if proposals.any(it => it.person_id == person.id) { continue }
    var band_ids = roomiest_for(person, desk, proposals)
    band_ids.truncate(bands_each)
    if not band_ids.is_empty() {
      proposals.push(Proposal { person_id: person.id, hours: :limited(band_ids) })
    }
  }

  proposals
}

// The bands that they could take and that would still have room, starting with the emptiest.
fn roomiest_for(person: Applicant, desk: Desk, proposals: [Proposal]) -> List<Text> {
  desk.bands
    .map(band => (band.id, band.crowd.room() - round.added_to(band.id, proposals)))
    .filter(((id, left)) => left > 0 and person.band_ids.has(id))
    .sorted_by(((_, left)) => -left)
    .map(((id, _)) => id)
}
