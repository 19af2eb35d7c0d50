// Where the secretary puts a round of offers together, and sends it.
import icons { Icon }
import router
import widgets/toasts
import ../../share/round { Desk, Proposal }
import ../../share/suggestion
import ../../src/rounds
import ./layout { Heading, Shell }
import ./room_meters { RoomMeters }
import ./round_rows { ApplicantRow }

const rows_at_a_time = 15

view RoundScreen() at "/offers/new" in Shell {
  live desk = await Server.rounds.desk()
  var ticked: List<Proposal> = []

  live proposals = @ticked.filter_map(proposal => still_shown(proposal, @desk))
  live refusal = @desk.refusal(@proposals)

  fn send() {
    count = @proposals.size
    await Server.rounds.send(@proposals)
    @ticked = []
    toasts.show("{count.with_noun("offer", "offers")} sent.", kind: :success)
    router.push("/offers")
  }

  <Heading
    title="A new round of offers"
    about="Those who have waited longest come first. Nothing is held until you send the round."
  />
  <div class="round">
    <div class="stack">
      <Suggester desk={@desk} on.suggest={@ticked = value}/>
      <Applicants desk={@desk} proposals={@proposals} on.change={@ticked = value}/>
    </div>
    <RoomMeters bands={@desk.bands} proposals={@proposals}/>
  </div>
  <div class="send-bar">
    <p role="status" class.danger={@refusal is not none}>
      {@refusal else summary(@proposals, @desk)}
    </p>
    <button class="ghost" disabled={@proposals.is_empty()} on.click={@ticked = []}>"Clear"</button>
    <button
      class="primary"
      disabled={@proposals.is_empty() or @refusal is not none}
      on.click={await send()}
    >
      "Send offers"
    </button>
  </div>
}

// A person may leave the list or a band be removed while this screen is open. Their ticks go along
// with their boxes, since those could no longer be unticked.
fn still_shown(proposal: Proposal, desk: Desk) -> Proposal? {
  if not desk.line.any(person => person.id == proposal.person_id) { return none }
  :limited(ticked_ids) = proposal.hours else return proposal
  ids = ticked_ids.filter(id => desk.bands.any(band => band.id == id))
  if ids.is_empty() { none } else { Proposal { ..proposal, hours: :limited(ids) } }
}

view Suggester(desk: Desk, on.suggest: List<Proposal>) {
  var bands_each: Size = 2

  if desk.line.any(person => desk.has_something_for(person)) {
    <div class="row suggester">
      <button on.click={on.suggest(suggestion.suggest(desk, @bands_each))}>
        <Icon name={icons.sparkles}/>"Suggest a round"
      </button>
      <select aria-label="Bands for each person" value={edit @bands_each}>
        for count in 1..=5 {
          <option value={count}>"with up to {count.with_noun("band", "bands")} each"</option>
        }
      </select>
    </div>
  }
}

fn summary(proposals: [Proposal], desk: Desk) -> Text {
  if proposals.is_empty() { return "No offers chosen yet." }
  full = proposals.count(proposal => proposal.hours is :full)
  asking = desk.line.filter(person => person.request is not none).map(person => person.id)
  changes = proposals.count(it => it.hours is not :full and asking.has(it.person_id))
  limited: Text = "{proposals.size - full - changes} with limited hours"
  if changes == 0 { return "{full} full and {limited}, all within the limits." }
  "{full} full, {limited} and {changes.with_noun("change", "changes")}, all within the limits."
}

view Applicants(desk: Desk, proposals: List<Proposal>, on.change: List<Proposal>) {
  var row_limit = rows_at_a_time

  // These are places in the line. Whoever is in the round is always listed, so they can be
  // unticked.
  live listed = List.filled_by(desk.line.size, i => i).filter(i => {
    desk.has_something_for(desk.line[i]) or proposals.any(it => it.person_id == desk.line[i].id)
  })

  live last_in_round =
    @listed.find_last_where(i => proposals.any(it => it.person_id == desk.line[i].id))
  live shown =
    @listed[..min(@listed.size, max(@row_limit, (@last_in_round else 0) + 1))].map(i => i)

  if @listed.is_empty() {
    <p class="empty">
      if desk.line.is_empty() {
        "Nobody is on the waiting list."
      } else {
        "There's no room that anyone on the list could take just now."
      }
    </p>
  }
  <ol class="applicants">
    for i in @shown key desk.line[i].id {
      <ApplicantRow
        position={i + 1}
        person={desk.line[i]}
        bands={desk.bands}
        proposals={proposals}
        on.change={on.change(value)}
      />
    }
  </ol>
  if @shown.size < @listed.size {
    <button class="ghost" on.click={@row_limit = @shown.size + rows_at_a_time}>
      "Show more people"
    </button>
  }
  if 0 < @listed.size < desk.line.size {
    <p class="muted">
      "Left out: {(desk.line.size - @listed.size).with_noun("person", "people")} who couldn't take what has room, already had an offer of it, or must answer one first."
    </p>
  }
}
