// The form with which the secretary enters someone from the club's paper records.
import time { Date }
import widgets/dialog
import widgets/toasts
import ../../share/dates
import ../../src/account { UserName }
import ./layout { Field }

pub data Person { name: UserName, email: Text, since: Date }

// It stays open after each save, since there's usually a whole page of names to enter.
pub view EntryDialog(title: Str, date_label: Str, on.save: Person, on.close) {
  var typed_date = ""

  <dialog.Dialog aria-label={title} on.close={on.close()}>
    <h2>{title}</h2>
    <form
      on.submit={
        await on.save(form)
        form.reset()
        toasts.show("Added.", kind: :success)
        Window.focus("entry-name")
      }
    >
      <Field label="Name" id="entry-name" name="name" required autocomplete="off"/>
      <Field label="Email" name="email" type="email" required autocomplete="off"/>
      <Field
        label={date_label}
        name="since"
        type="date"
        form-problem={date_problem(@typed_date)}
        on.input={@typed_date = value}
        required
      />
      <p class="muted">"If that address has no account yet, we'll mail them an invitation."</p>
      <footer>
        <button class="primary">"Add"</button>
        <button type="button" on.click={on.close()}>"Done"</button>
      </footer>
    </form>
  </dialog.Dialog>
}

// The server refuses such a date too, but a form stops the year 24 first, without naming the limit.
pub fn date_problem(typed: Str) -> Str? { dates.too_early(try Date.parse(typed)) }
