// How crowded each band of the week has been, and where there's room.
import icons { Icon }
import ../../share/crowd { BandCrowd, recent_weeks }
import ../../src/account
import ../../src/attendance
import ./band_forms { NewBandsDialog }
import ./layout { Heading, Shell }
import ./week_chart { WeekChart }

view WeekScreen() at "/week" in Shell {
  live bands = await Server.attendance.week()
  live is_secretary = await Server.account.is_staff()
  var is_adding = false

  <Heading
    title="The week"
    about="Average attendance over the last {recent_weeks} weeks, and how many more each band has room for."
  >
    if @is_secretary {
      <a class="button" href="/week/counts"><Icon name={icons.notebook_pen}/>"Head counts"</a>
      <button class="primary" on.click={@is_adding = true}>
        <Icon name={icons.plus}/>"Add bands"
      </button>
    }
  </Heading>
  if @is_adding { <NewBandsDialog on.close={@is_adding = false}/> }
  if @bands.is_empty() {
    <p class="empty">
      if @is_secretary {
        "Begin by dividing the week into bands, such as weekday mornings from 6 to 9, each with a crowd limit."
      } else {
        "The secretary hasn't divided the week into bands yet."
      }
    </p>
  } else {
    if @is_secretary and @bands.any(band => band.crowd.sittings == 0) {
      <p class="alert warning">
        <span>
          "A band with no figures can't be offered. Wait for members to log their visits, or "
          <a href="/week/counts">"enter head counts"</a>
          " for the past weeks."
        </span>
      </p>
    }
    <RoomSummary bands={@bands}/>
    <WeekChart bands={@bands}/>
  }
}

view RoomSummary(bands: List<BandCrowd>) {
  live with_room = bands.count(band => band.crowd.room() > 0)
  live full = bands.filter(band => band.crowd.sittings > 0 and band.crowd.room() == 0)
  live unknown = bands.count(band => band.crowd.sittings == 0)

  <dl class="stats">
    <div>
      <dt>"Bands with room"</dt>
      <dd>"{@with_room} of {bands.size}"</dd>
      if @unknown > 0 {
        <dd>"{@unknown.with_noun("has", "have")} no figures yet"</dd>
      }
    </div>
    <div>
      <dt>"Full bands"</dt>
      <dd>{@full.size}</dd>
      <dd>{@full.map(band => band.slot.label()).join(", ")}</dd>
    </div>
    <div>
      <dt>"Room for full members"</dt>
      <dd>{crowd.room_for_full_members(bands)}</dd>
      <dd>"Each needs room in every band"</dd>
    </div>
  </dl>
}
