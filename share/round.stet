// A round is the offers that the secretary sends together. This decides whether one may be sent.
// The page asks as it's put together, and the server asks again as it's saved.
import time { Date }
import ./crowd { BandCrowd }
import ./hours { Hours, Request }

// Someone on the waiting list, and what they could be offered now if there were room. For a limited
// member with a `request`, `band_ids` would be a change of hours, and `hours` is what they have.
pub data Applicant {
  key id: Text,
  name: Text,
  since: Date,
  can_take_full: Bool,
  band_ids: List<Text>,
  hours: Hours? = none,
  request: Request? = none,
}

pub data Proposal { person_id: Text, hours: Hours }

// What a round is judged by. `line` starts with whoever has waited longest.
pub data Desk { bands: List<BandCrowd>, line: List<Applicant> }

// Returns why the round can't be sent, in words for the secretary, or none if it can.
pub fn Desk.refusal(self, round: [Proposal]) -> Text? {
  // Refusing everything would be safe too, so this says exactly which rounds are accepted.
  claim (result is none)
    == (@suits_everyone(round) and @keeps_limits(round) and @keeps_order(round))

  if round.first_where(proposal => not @can_make(proposal, round)) is some(proposal) {
    person = @line.first_where(it => it.id == proposal.person_id)
      else return "Someone in this round is no longer on the waiting list."
    return "{person.name} can't be offered those hours now."
  }

  if @bands.first_where(band => added_to(band.id, round) > band.crowd.room()) is some(band) {
    return no_room_in(band, added_to(band.id, round))
  }

  passed_over = try @first_passed_over(round)
  "{passed_over.name} has waited longer, and has to be offered a place first."
}

// Whether there's room in any hours that they could take.
pub fn Desk.has_something_for(self, person: Applicant) -> Bool {
  (person.can_take_full and crowd.room_for_full_members(@bands) > 0)
    or @bands.any(band => person.band_ids.has(band.id) and band.crowd.room() > 0)
}

// What an offer of these hours would give up, or none if it wouldn't be a change of hours.
pub fn Desk.given_up_for(self, person_id: Str, hours: Hours) -> List<Text>? {
  if hours is :full { return none }
  @line.first_where(person => person.id == person_id)?.request?.given_up
}

// How many more visitors the round would bring to a band.
pub fn added_to(band_id: Str, round: [Proposal]) -> Size {
  round.count(proposal => proposal.hours.includes(band_id))
}

fn no_room_in(band: BandCrowd, wanted: Int) -> Text {
  if band.crowd.sittings == 0 { return "{band.slot.label()} has no attendance figures yet." }
  "{band.slot.label()} has room for {band.crowd.room()}, and this round would add {wanted}."
}

fn Desk.can_make(self, proposal: Proposal, round: [Proposal]) -> Bool {
  not @bands.is_empty()
    and round.count(other => other.person_id == proposal.person_id) == 1
    and @line.any(person => person.id == proposal.person_id and person.can_take(proposal.hours))
}

fn Applicant.can_take(self, hours: Hours) -> Bool {
  match hours {
    :full => @can_take_full
    :limited(ids) => not ids.is_empty() and ids.all(id => @band_ids.has(id))
  }
}

fn Desk.first_passed_over(self, round: [Proposal]) -> Applicant? {
  claim (result is none) == @keeps_order(round)

  for position, person in @line {
    for proposal in round {
      if proposal.person_id != person.id { continue }
      for ahead in @line[..position] {
        if ahead.comes_first_for(proposal.hours, round) { return ahead }
      }
    }
  }

  none
}

// Whether they'd be wronged if someone behind them got these hours. Limited hours never use up
// their turn for a full membership.
fn Applicant.comes_first_for(self, hours: Hours, round: [Proposal]) -> Bool {
  match hours {
    :full => @can_take_full and not round.any(it => it.person_id == @id and it.hours is :full)
    :limited(ids) => ids.any(id => @band_ids.has(id)) and not round.any(it => it.person_id == @id)
  }
}

// ## What the claims mean

pub spec fn Desk.suits_everyone(self, round: [Proposal]) -> Bool {
  every proposal in round {
    @bands.size > 0
      and round.count(other => other.person_id == proposal.person_id) == 1
      and any person in @line {
        person.id == proposal.person_id and person.would_take(proposal.hours)
      }
  }
}

spec fn Applicant.would_take(self, hours: Hours) -> Bool {
  match hours {
    :full => @can_take_full
    :limited(ids) => ids.size > 0 and every id in ids { @band_ids.has(id) }
  }
}

pub spec fn Desk.keeps_limits(self, round: [Proposal]) -> Bool {
  every band in @bands {
    more = round.count(proposal => proposal.hours.includes(band.id))
    more == 0 or band.crowd.has_room_for(more)
  }
}

pub spec fn Desk.keeps_order(self, round: [Proposal]) -> Bool {
  every later in 0..@line.size {
    every proposal in round {
      if proposal.person_id == @line[later].id {
        every ahead in @line[..later] { ahead.has_had_turn_at(proposal.hours, round) }
      }
    }
  }
}

// If they could take the hours, the round has an offer for them too, and a full one for a full one.
pub spec fn Applicant.has_had_turn_at(self, hours: Hours, round: [Proposal]) -> Bool {
  match hours {
    :full => if @can_take_full {
      any own in round { own.person_id == @id and own.hours is :full }
    }
    :limited(ids) => every id in ids {
      if @band_ids.has(id) {
        any own in round { own.person_id == @id }
      }
    }
  }
}
