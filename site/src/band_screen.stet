// One band: the sum behind its room, and how many came to each of its past sittings.
import calls
import router
import widgets/dialog
import ../../share/crowd { BandCrowd, Crowd, recent_weeks }
import ../../share/dates
import ../../src/account
import ../../src/attendance { PastSitting }
import ../../src/bands { ListedBand }
import ./band_forms { EditBandDialog }
import ./layout { Heading, Shell }
import ./week_chart { average_text, percent }

view BandScreen(id: Text) at "/week/{id}" in Shell {
  live history = await Server.attendance.history(id)
  live is_secretary = await Server.account.is_staff()
  live band = @history.band

  <Heading
    title="{@band.slot.day.label} {@band.slot.times()}"
    about="Its room is what's left of the limit after the average, the new members and the open offers."
  >
    if @is_secretary { <BandButtons band={@band}/> }
  </Heading>
  <RoomSum crowd={@band.crowd}/>
  <div class="card">
    <hgroup>
      <h2>"How many came"</h2>
      <p>
        "The last {recent_weeks} sittings make the average, and the line is the limit. A dash means no figure, and isn't counted."
      </p>
    </hgroup>
    <HistoryChart sittings={@history.sittings} limit={@band.crowd.limit}/>
    if @history.left_out is some(date) {
      <p class="muted">
        "{dates.with_weekday(date)} is still being logged, and is left out of the average."
      </p>
    }
  </div>
}

view RoomSum(crowd: Crowd) {
  <dl class="stats">
    <div><dt>"Limit"</dt><dd>{crowd.limit}</dd></div>
    <div>
      <dt>"Average"</dt>
      <dd>{average_text(crowd)}</dd>
      <dd>"over {crowd.sittings.with_noun("sitting", "sittings")}"</dd>
    </div>
    <div><dt>"New members"</dt><dd>{crowd.new_members}</dd></div>
    <div><dt>"Open offers"</dt><dd>{crowd.open_offers}</dd></div>
    <div><dt>"Room for"</dt><dd class.success={crowd.room() > 0}>{crowd.room()}</dd></div>
  </dl>
}

view HistoryChart(sittings: List<PastSitting>, limit: Int) {
  live scale = F64(max(limit, sittings.filter_map(sitting => sitting.turnout).max() else 0))

  // A new band's chart doesn't begin with weeks of blanks.
  live first = sittings.find_where(it => it.is_in_average or it.turnout is not none) else 0

  <ol class="history">
    for sitting in sittings[@first..] {
      turnout = sitting.turnout else 0
      <li class.is-left-out={not sitting.is_in_average} class.is-full={turnout >= limit}>
        <div class="plot">
          <div class="capacity" style.height="{percent(F64(limit), @scale)}%"></div>
          <div class="bar average" style.height="{percent(F64(turnout), @scale)}%">
            <b>
              if sitting.turnout is none { "–" } else { {turnout} }
            </b>
          </div>
        </div>
        <span class="times">{dates.short(sitting.date)}</span>
      </li>
    }
  </ol>
}

view BandButtons(band: BandCrowd) {
  live decision =
    calls.deciding_on(ListedBand { id: band.id, slot: band.slot, limit: band.crowd.limit })
  var is_editing = false

  fn remove() {
    detail = "Its figures go too, and limited members who have it lose it."
    if await dialog.confirm(
      "Remove {band.slot.label()}?",
      detail,
      accept: "Remove it",
      is_destructive: true,
    ) {
      await Server.bands.remove(@decision.seen)
      router.replace("/week")
    }
  }

  <button class="ghost" on.click={await remove()}>"Remove"</button>
  <button on.click={@is_editing = true}>"Change"</button>
  if @is_editing {
    <EditBandDialog band={band} on.close={@is_editing = false}/>
  }
}
