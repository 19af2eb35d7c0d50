// Where a member ticks the sittings that they came to.
import time { Date }
import ../../share/dates
import ../../src/logbook { Logbook, Sitting }
import ../../src/visits

pub view LogbookCard(logbook: Logbook) {
  <div class="card stack">
    <hgroup>
      <h2>"When were you in the sauna?"</h2>
      <p>"Your ticks show the club how crowded it really gets. Others only see the totals."</p>
    </hgroup>
    if logbook.days.is_empty() {
      <p class="empty">"You can tick a visit here as soon as one of your bands has begun."</p>
    }
    <ul class="logbook">
      for day in logbook.days {
        <li>
          <strong>{day_name(day.date, logbook.today)}</strong>
          <div class="chips">
            for sitting in day.sittings { <VisitTick date={day.date} sitting={sitting}/> }
          </div>
        </li>
      }
    </ul>
    <p class="muted">"You've logged {logbook.visit_count.with_noun("visit", "visits")} in all."</p>
  </div>
}

table name_for_age(days_ago: Int) -> Str? {
  0    => "Today"
  1    => "Yesterday"
  else => none
}

fn day_name(date: Date, today: Date) -> Text {
  name_for_age(time.days_between(date, today)) else dates.with_weekday(date)
}

// The tick shows at once, and goes back if the server refuses it.
view VisitTick(date: Date, sitting: Sitting) {
  live being_saved = Server.visits.log.pending.last_where(
    call => call.args.date == date and call.args.band_id == sitting.band_id
  )

  <label class="pick">
    <input
      type="checkbox"
      aria-label="{dates.with_weekday(date)}, {sitting.slot.times()}"
      checked={@being_saved?.args.came else sitting.came}
      disabled={sitting.is_fixed}
      on.change={Server.visits.log(date, sitting.band_id, checked)}
    />
    {sitting.slot.times()}
  </label>
}
