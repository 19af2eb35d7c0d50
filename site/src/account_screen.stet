// A user's own account.
import editing { Draft }
import widgets/toasts
import ../../src/account { UserName }
import ./layout { Field, Heading, Shell }

view AccountScreen() at "/account" in Shell {
  live name = await Server.account.my_name()
  live is_staff = await Server.account.is_staff()
  var is_changed = false

  <Heading title="Your account" about="You're signed in as {@name}.">
    if @is_staff { <a class="button" href="/people">"People"</a> }
  </Heading>
  <NameForm name={@name}/>
  <form
    class="card short-form"
    on.submit={
      @is_changed = false
      await Server.account.change_password(form)
      form.reset()
      @is_changed = true
    }
  >
    <Field
      label="Current password"
      name="old_password"
      type="password"
      required
      autocomplete="current-password"
    />
    <Field
      label="New password"
      name="new_password"
      type="password"
      required
      autocomplete="new-password"
    />
    <button class="primary">"Change password"</button>
    <p role="status">
      if @is_changed { "Your password has been changed." }
    </p>
  </form>
}

view NameForm(name: UserName) {
  var draft = Draft.of(name)

  <form
    class="card short-form"
    edits={edit @draft}
    key={1}
    on.submit={
      await Server.account.rename(form)
      toasts.show("Your name is saved.", kind: :success)
    }
  >
    <Field label="Your name" value={edit @draft} required autocomplete="name"/>
    <button>"Save name"</button>
  </form>
}
