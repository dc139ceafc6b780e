// A user's own account.
import editing { Draft }
import widgets/toasts
import ../../share/contact { Contact }
import ../../src/account
import ./layout { Field, Shell }

view AccountScreen() at "/account" in Shell {
  live me = await Server.account.me()

  <title>"Your account"</title>
  <main class="flow narrow">
    <h1>"Your account"</h1>
    <ContactForm id={@me.id} saved={@me.contact}/>
    <PasswordForm/>
  </main>
}

view ContactForm(id: Str, saved: Contact) {
  var draft = Draft.of(saved)

  <form
    class="card"
    edits={edit @draft}
    key={id}
    on.submit={
      await Server.account.set_contact(form)
      toasts.show("Your details have been saved.", kind: :success)
    }
  >
    <Field label="Name" value={edit @draft.name} required autocomplete="name"/>
    <Field label="Phone" value={edit @draft.phone} type="tel" autocomplete="tel"/>
    <button class="primary">"Save details"</button>
  </form>
}

view PasswordForm() {
  var is_changed = false

  <form
    class="card"
    on.submit={
      @is_changed = false
      await Server.account.change_password(form)
      form.reset()
      @is_changed = true
    }
  >
    <Field
      label="Current password"
      name="old_password"
      type="password"
      required
      autocomplete="current-password"
    />
    <Field
      label="New password"
      name="new_password"
      type="password"
      required
      autocomplete="new-password"
    />
    <button>"Change password"</button>
    <p role="status">
      if @is_changed { "Your password has been changed." }
    </p>
  </form>
}
