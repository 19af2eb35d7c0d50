// The secretary's forms for bands.
import editing { Draft }
import time { TimeOfDay }
import widgets/dialog
import ../../share/crowd { BandCrowd }
import ../../share/week { Slot, Weekday }
import ../../src/bands { Terms }
import ./layout { Field }

pub view NewBandsDialog(on.close) {
  <dialog.Dialog aria-label="Add bands" on.close={on.close()}>
    <h2>"Add bands"</h2>
    <form
      on.submit={
        await Server.bands.add(form)
        on.close()
      }
    >
      <fieldset>
        <legend>"Days"</legend>
        <div class="chips">
          for day in Weekday.all key day {
            <label class="pick">
              <input type="checkbox" name="days" value={day.name}/>{day.short}
            </label>
          }
        </div>
        <small class="muted">
          "Each day gets a band of its own, since one evening can be busier than the next."
        </small>
      </fieldset>
      <div class="field-row">
        <Field label="From" name="from" type="time" required/>
        <Field label="Until" name="until" type="time" required/>
        <Field label="Crowd limit" name="limit" type="number" required/>
      </div>
      <footer>
        <button class="primary">"Add"</button>
        <button type="button" on.click={on.close()}>"Cancel"</button>
      </footer>
    </form>
  </dialog.Dialog>
}

pub view EditBandDialog(band: BandCrowd, on.close) {
  live saved = Terms {
    from: week.time_at(band.slot.from),
    until: week.time_at(band.slot.until),
    limit: band.crowd.limit,
  }

  var draft = Draft.of(@saved)
  live new_slot = changed_slot(band.slot, @draft.from.value(), @draft.until.value())
  live members = Server.bands.limited_members(band.id)

  <dialog.Dialog aria-label="Change this band" on.close={on.close()}>
    <h2>"Change {band.slot.label()}"</h2>
    <form
      edits={edit @draft}
      key={band.id}
      on.submit={
        await Server.bands.update(band.id, form)
        on.close()
      }
    >
      <div class="field-row">
        <Field label="From" type="time" value={edit @draft.from} required/>
        <Field label="Until" type="time" value={edit @draft.until} required/>
        <Field label="Crowd limit" type="number" value={edit @draft.limit} required/>
      </div>
      <p class="muted">"A lower limit stops new offers, but those already made still stand."</p>
      if @new_slot is some(slot) and @members is some(count) {
        <p class="alert warning" role="status">
          {consequences(count, keeps_figures: band.slot.covers(slot))}
        </p>
      }
      <footer>
        // New times aren't saved until the secretary has been told what they'd do.
        <button class="primary" disabled={@new_slot is not none and @members is none}>
          "Save"
        </button>
        <button type="button" on.click={on.close()}>"Cancel"</button>
      </footer>
    </form>
  </dialog.Dialog>
}

// Returns none unless the times that are typed make a band, and differ from the saved ones.
fn changed_slot(saved: Slot, from: TimeOfDay?, until: TimeOfDay?) -> Slot? {
  typed = try week.slot_between(saved.day, try from, try until)
  if typed == saved { none } else { typed }
}

fn consequences(members: Int, keeps_figures: Bool) -> Text {
  who: Text = if members == 0 {
    "No limited member has this band."
  } else {
    "{members.with_noun("limited member has", "limited members have")} this band, and will keep it at the new times."
  }

  figures = if keeps_figures {
    "It keeps its figures, since it's only shortened."
  } else {
    "Its figures will be lost, since it gains hours."
  }

  "{who} {figures}"
}
