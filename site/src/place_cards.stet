// Someone's own place on the waiting list.
import editing { Draft }
import time { Date }
import widgets/dialog
import widgets/toasts
import ../../share/dates
import ../../share/hours { Wish }
import ../../src/bands
import ../../src/waiting { OwnPlace }

pub view JoinCard(list_length: Int) {
  <div class="hero">
    <h2>"Come for a dip"</h2>
    <p>
      if list_length == 0 {
        "Nobody is waiting, so you'd be first in line."
      } else {
        "You'd be number {list_length + 1} in line."
      }
      " When there's room, the secretary offers it to those who have waited longest."
    </p>
    <button class="primary" on.click={await Server.waiting.join()}>"Join the waiting list"</button>
  </div>
}

pub view PlaceCard(place: OwnPlace, list_length: Int, today: Date) {
  fn leave() {
    detail = "You'd lose your position, and any request or open offer. If you join again, you start at the end."
    if await dialog.confirm(
      "Leave the waiting list?",
      detail,
      accept: "Leave",
      is_destructive: true,
    ) {
      await Server.waiting.leave()
    }
  }

  <div class="hero">
    <h2>"You're number " <strong>{place.position}</strong> " of {list_length}"</h2>
    <p>
      "Waiting for a full membership since {dates.in_full(place.since)} ({dates.span(place.since, today)})."
    </p>
    <button class="link" on.click={await leave()}>"Leave the list"</button>
  </div>
}

pub view WishForm(wish: Wish) {
  var draft = Draft.of(wish)

  <form
    class="card"
    edits={edit @draft}
    key={1}
    on.submit={
      await Server.waiting.set_wish(form)
      toasts.show("Your choice is saved.", kind: :success)
    }
  >
    <hgroup>
      <h2>"Would you take limited hours meanwhile?"</h2>
      <p>"Whatever you choose, or answer to an offer, you keep your position."</p>
    </hgroup>
    <fieldset aria-label="Limited hours">
      <label>
        <input type="radio" value="any_band" checked={edit @draft.meanwhile}/>
        "Yes, in any band"
      </label>
      <label>
        <input type="radio" value="chosen_bands" checked={edit @draft.meanwhile}/>
        "Only in certain bands"
      </label>
      if @draft.meanwhile.value() is some(:chosen_bands) { <BandChoices wish={edit @draft}/> }
      <label>
        <input type="radio" value="nothing" checked={edit @draft.meanwhile}/>
        "No, I'll wait for a full membership"
      </label>
    </fieldset>
    <footer><button>"Save my choice"</button></footer>
  </form>
}

view BandChoices(edit wish: Draft<Wish>) {
  live listed = Server.bands.list()

  <div class="chips band-choices">
    for band in @listed else [] {
      <label class="pick">
        <input type="checkbox" value={band.id} checked={edit @wish.band_ids}/>
        {band.slot.label()}
      </label>
    }
  </div>
}
