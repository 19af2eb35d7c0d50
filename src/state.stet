// What the server saves. The parts in state/ read and edit the rows, and rules.stet has the rules
// that every save has to follow.
part rules
part rules/another_week
part rules/answers
part rules/bands
part rules/changes_of_hours
part rules/limit
part rules/list
part rules/memberships
part rules/names
part rules/new_offers
part rules/visits
part state/another_week
part state/crowds
part state/desk
part state/lapses
part state/leaving
part state/memberships
part state/offers
part state/requests
part state/round_proof
part state/visit_proof
part state/visits

import time { Date }
import server/backend { User }
import server/members
import server/saved_state
import server/store
import ../share/crowd { BandCrowd, Crowd, Limit, recent_weeks }
import ../share/hours { Hours, Request, Wish }
import ../share/round { Applicant, Desk, Proposal }
import ../share/week { Slot }
import ./clock
import ./roles { Role }

// A form shows the message that follows each `where`.
pub type UserName = Text
  where not it.is_blank() and it.char_count() <= 100, "Enter a name of up to 100 characters."

pub type HeadCount = Int where 0 <= it <= 999, "Enter a head count from 0 to 999."

// A stretch of the week, and the most visitors that it should have on average. If it has gained
// hours, what was logged for its sittings up to and including `void_through` no longer counts.
pub data Band { slot: Slot, limit: Limit, added: Date, void_through: Date? = none }

// Someone's place on the waiting list. Tickets go up, and settle a tie between equal dates.
pub data Place { since: Date, ticket: Text, wish: Wish = Wish {} }

// The bands that a limited member gained by a change of hours.
pub data Gain { band_ids: List<Text>, date: Date }

// `hours_since` is later than `joined` for a limited member who has become a full one. `offer_id`
// is the offer that they last accepted, or none if they were entered from the club's papers.
// A change of hours leaves `hours_since` alone, and adds to `gains`.
pub data Membership {
  hours: Hours,
  joined: Date,
  hours_since: Date,
  offer_id: Text? = none,
  gains: List<Gain> = [],
}

pub type State {
  pub names: store.Table<Text, UserName> = store.Table(),  // by account id
  pub bands: store.Table<Text, Band> = store.Table(),
  pub head_counts: store.Table<(Text, Date), HeadCount> = store.Table(),  // by band id and date
  pub places: store.Table<Text, Place> = store.Table(),                   // by account id
  pub memberships: store.Table<Text, Membership> = store.Table(),         // by account id
  pub offers: store.Table<Text, Offer, store.InMemory, OfferIndexes> = store.Table(),
  requests: store.Table<Text, SavedRequest> = store.Table(),  // by account id
  visits: store.Table<VisitKey, Visit, store.InMemory, VisitIndexes> = store.Table(),
}

pub State is store.Tables

// The waiting list with each person's id, starting with whoever has waited longest.
pub fn State.line(self) -> List<(Text, Place)> {
  claim is_permutation(result, @places.entries())
  claim every later in 0..result.size {
    every earlier in 0..later { not result[later].1.is_ahead_of(result[earlier].1) }
  }

  @places.all().to_list().sorted_by(((_, place)) => (place.since.day_number(), place.ticket[..]))
}

pub fn State.is_full_member(self, id: Str) -> Bool { @memberships.get(id)?.hours is some(:full) }

pub const database = saved_state.Database<State>.new()

// Users sign in with an email address that they've shown is theirs. Their session is in a cookie.
pub const store_options: saved_state.Options = saved_state.Options {
  members: members.Options {
    token_transport: :cookie,
    names: :confirmed_emails,
    top_role: Role.admin.rank(),  // so that an admin who leaves can be removed by another
  },
}
