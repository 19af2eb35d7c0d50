// A limited member's request for other hours.
import calls
import editing { Draft }
import widgets/dialog
import ../../share/band_words
import ../../share/hours { Request }
import ../../src/bands { ListedBand }
import ../../src/own_hours { OwnHours }
import ./band_text { BandText }

pub view RequestCard(own: OwnHours, is_waiting: Bool) {
  live listed = Server.bands.list()
  var is_editing = false

  <div class="card stack request">
    <hgroup>
      <h2>"Your request"</h2>
      <p>"It holds no room, and you keep your position. Only you and the secretary see it."</p>
    </hgroup>
    if not is_waiting {
      <p>"Join the waiting list to ask for other hours."</p>
    } else if @listed is some(bands) {
      if own.request is some(request) {
        <dl>
          <RequestPart label="You want" ids={request.wanted} bands={bands}/>
          <RequestPart label="You'd give up" ids={request.given_up} bands={bands}/>
        </dl>
        <div class="row">
          <button on.click={@is_editing = true}>"Alter my request"</button>
          <CancelButton request={request}/>
        </div>
      } else {
        <p>"You haven't asked for any other hours."</p>
        <div class="row"><button on.click={@is_editing = true}>"Ask for other hours"</button></div>
      }
      if @is_editing {
        <RequestDialog own={own} bands={bands} on.close={@is_editing = false}/>
      }
    }
  </div>
}

// `bands` comes from another query than the request, so one that's missing may just be new.
view RequestPart(label: Str, ids: List<Text>, bands: List<ListedBand>) {
  live words =
    band_words.list(ids, id => bands.first_where(it => it.id == id)?.slot, if_all_removed: "")

  <dt>{label}</dt>
  <dd><BandText text={band_words.capitalized(@words)}/></dd>
}

view CancelButton(request: Request) {
  live decision = calls.deciding_on(request)

  <button class="ghost" on.click={await Server.own_hours.cancel(@decision.seen)}>
    "Cancel my request"
  </button>
}

view RequestDialog(own: OwnHours, bands: List<ListedBand>, on.close) {
  live own_ids = own.bands.map(band => band.id)
  live others = bands.filter(band => not @own_ids.has(band.id))
  var draft = Draft.of(copy own.request else Request {})

  <dialog.Dialog aria-label="Your request" on.close={on.close()}>
    <h2>"Which hours would you like?"</h2>
    // The form starts afresh if their hours change, or it could hold a tick that has no box.
    <form
      edits={edit @draft}
      key={@own_ids.join(" ")}
      on.submit={
        await Server.own_hours.ask(form)
        on.close()
      }
    >
      <fieldset>
        <legend>"Bands that you want"</legend>
        if @others.is_empty() { <p class="muted">"You already have every band."</p> }
        <div class="chips">
          for band in @others {
            <label class="pick">
              <input
                type="checkbox"
                aria-label="Want {band.slot.label()}"
                value={band.id}
                checked={edit @draft.wanted}
              />
              {band.slot.label()}
            </label>
          }
        </div>
      </fieldset>
      <fieldset>
        <legend>"Any that you'd give up in return"</legend>
        <div class="chips">
          for band in own.bands {
            <label class="pick">
              <input
                type="checkbox"
                aria-label="Give up {band.slot.label()}"
                value={band.id}
                checked={edit @draft.given_up}
              />
              {band.slot.label()}
            </label>
          }
        </div>
      </fieldset>
      <p class="muted">
        "You may be offered one or more of the bands that you want, in return for all those that you'd give up. You keep your hours until you accept, and an offer that's already made stays as it is."
      </p>
      <footer>
        <button class="primary">"Save my request"</button>
        <button type="button" on.click={on.close()}>"Close"</button>
      </footer>
    </form>
  </dialog.Dialog>
}
