// The secretary's forms for bands.
import widgets/dialog
import ../../share/week { Weekday }
import ../../src/bands
import ./layout { Field }

pub view NewBandsDialog(on.close) {
  <dialog.Dialog aria-label="Add bands" on.close={on.close()}>
    <h2>"Add bands"</h2>
    <form
      on.submit={
        await Server.bands.add(form)
        on.close()
      }
    >
      <fieldset>
        <legend>"Days"</legend>
        <div class="chips">
          for day in Weekday.all key day {
            <label class="pick">
              <input type="checkbox" name="days" value={day.name}/>{day.short}
            </label>
          }
        </div>
        <small>
          "Each day gets a band of its own, since one evening can be busier than the next."
        </small>
      </fieldset>
      <div class="field-row">
        <Field label="From" name="from" type="time" required/>
        <Field label="Until" name="until" type="time" required/>
        <Field label="Crowd limit" name="limit" type="number" required/>
      </div>
      <footer>
        <button class="primary">"Add"</button>
        <button type="button" on.click={on.close()}>"Cancel"</button>
      </footer>
    </form>
  </dialog.Dialog>
}
