// The form with which the secretary enters someone from the club's paper records.
import time { Date }
import widgets/dialog
import widgets/toasts
import ../../src/account { UserName }
import ./layout { Field }

pub data Person { name: UserName, email: Text, since: Date }

// It stays open after each save, since there's usually a whole page of names to enter.
pub view EntryDialog(title: Str, date_label: Str, on.save: Person, on.close) {
  <dialog.Dialog aria-label={title} on.close={on.close()}>
    <h2>{title}</h2>
    <form
      on.submit={
        await on.save(form)
        form.reset()
        toasts.show("Added.", kind: :success)
        Window.focus("entry-name")
      }
    >
      <Field label="Name" id="entry-name" name="name" required autocomplete="off"/>
      <Field label="Email" name="email" type="email" required autocomplete="off"/>
      <Field label={date_label} name="since" type="date" required/>
      <p class="muted">"If that address has no account yet, we'll mail them an invitation."</p>
      <footer>
        <button class="primary">"Add"</button>
        <button type="button" on.click={on.close()}>"Done"</button>
      </footer>
    </form>
  </dialog.Dialog>
}
