// A limited member's own hours.
import calls
import widgets/dialog
import ../../share/dates
import ../../src/own_hours { OwnBand }
import ../../src/register { Row }
import ./member_cards { ResignButton }

pub view HoursCard(membership: Row, bands: List<OwnBand>) {
  <div class="card stack own-hours">
    <hgroup>
      <h2>"Your hours"</h2>
      <p>"Limited membership. You joined on {dates.in_full(membership.joined)}."</p>
    </hgroup>
    <ul class="list">
      for band in bands {
        <li>
          <div><b>{band.slot.label()}</b></div>
          if bands.size > 1 { <GiveBackButton band={band}/> }
        </li>
      }
    </ul>
    <ResignButton membership={membership}/>
  </div>
}

view GiveBackButton(band: OwnBand) {
  live decision = calls.deciding_on(band)

  fn give_back() {
    question = "Give back {band.slot.label()}?"
    detail = "You'd lose it at once, and could only get it again by a new offer."
    if await dialog.confirm(question, detail, accept: "Give it back", is_destructive: true) {
      await Server.own_hours.give_back(@decision.seen)
    }
  }

  <button
    class="ghost small"
    aria-label="Give back {band.slot.label()}"
    on.click={await give_back()}
  >
    "Give back"
  </button>
}
