// The week's bands.
import icons { Icon }
import ../../src/account
import ../../src/bands
import ./band_forms { NewBandsDialog }
import ./layout { Heading, Shell }

view WeekScreen() at "/week" in Shell {
  live listed = await Server.bands.list()
  live is_secretary = await Server.account.is_staff()
  var is_adding = false

  <Heading title="The week" about="When the sauna is warm, and how many it holds.">
    if @is_secretary {
      <button class="primary" on.click={@is_adding = true}>
        <Icon name={icons.plus}/>"Add bands"
      </button>
    }
  </Heading>
  if @is_adding { <NewBandsDialog on.close={@is_adding = false}/> }
  <ul class="list">
    for band in @listed { <li>"{band.slot.label()}, limit {band.limit}"</li> }
  </ul>
}
