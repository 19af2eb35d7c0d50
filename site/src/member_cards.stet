// A member's own membership.
import calls
import widgets/dialog
import ../../share/dates
import ../../src/attendance
import ../../src/register { Row }
import ./week_chart { average_text }

pub view MembershipCard(membership: Row) {
  <div class="hero membership">
    <h2>"{membership.kind.label} membership"</h2>
    <p>"{membership.hours}. You joined on {dates.in_full(membership.joined)}."</p>
    <ResignButton membership={membership}/>
  </div>
}

pub view ResignButton(membership: Row) {
  live decision = calls.deciding_on(membership)

  fn resign() {
    detail = "To come back, you'd need a new offer from the waiting list."
    if await dialog.confirm(
      "Give up your membership?",
      detail,
      accept: "Give it up",
      is_destructive: true,
    ) {
      await Server.register.resign(@decision.seen)
    }
  }

  <button class="link" on.click={await resign()}>"Give up my membership"</button>
}

pub view QuietestBands() {
  live quietest = Server.attendance.quietest()

  if @quietest is some(bands) and not bands.is_empty() {
    <div class="card">
      <h2>"Your quietest hours"</h2>
      <ul class="list quietest">
        for band in bands {
          <li>
            <div><a href="/week/{band.id}">{band.slot.label()}</a></div>
            <span class="muted">"{average_text(band.crowd)} on average"</span>
          </li>
        }
      </ul>
    </div>
  }
}
