// A member's own membership.
import calls
import widgets/dialog
import ../../share/dates
import ../../src/register { Row }

pub view MembershipCard(membership: Row) {
  live decision = calls.deciding_on(membership)

  fn resign() {
    detail = "To come back, you'd need a new offer from the waiting list."
    if await dialog.confirm(
      "Give up your membership?",
      detail,
      accept: "Give it up",
      is_destructive: true,
    ) {
      await Server.register.resign(@decision.seen)
    }
  }

  <div class="card membership">
    <hgroup>
      <h2>"{membership.kind.label} membership"</h2>
      <p>"{membership.hours}. You joined on {dates.in_full(membership.joined)}."</p>
    </hgroup>
    <button class="ghost small" on.click={await resign()}>"Give up my membership"</button>
  </div>
}
