// A user's own account.
import editing { Draft }
import ../../src/account { UserName }
import ./layout { Field, Shell }

view AccountScreen() at "/account" in Shell {
  live me = await Server.account.me()

  <title>"Your account"</title>
  <h1>"Your account"</h1>
  <div class="stack account">
    <NameForm name={@me.name}/>
    <MailSwitch wants_mail={@me.wants_mail}/>
    <PasswordForm/>
  </div>
}

view NameForm(name: UserName) {
  var draft = Draft.of(name)

  <form class="card" edits={edit @draft} key={0} on.submit={await Server.account.rename(form)}>
    <Field label="Your name" value={edit @draft} required autocomplete="name"/>
    <button>"Change name"</button>
  </form>
}

view MailSwitch(wants_mail: Bool) {
  <div class="card stack">
    <label>
      <input
        type="checkbox"
        role="switch"
        checked={wants_mail}
        on.change={await Server.account.choose_mail(checked)}
      />
      "Email me about proposals"
    </label>
    <p class="muted">
      "Maintainers hear when one is posted or revised, enters final comment, passes or lapses, and a week before one that waits on them would lapse. "
      "They also hear of concerns on their own proposals, if a chair clears a concern of theirs, and if they're retired or disabled."
    </p>
  </div>
}

view PasswordForm() {
  var is_changed = false

  <form
    class="card"
    on.submit={
      @is_changed = false
      await Server.account.change_password(form)
      form.reset()
      @is_changed = true
    }
  >
    <Field
      label="Current password"
      name="old_password"
      type="password"
      required
      autocomplete="current-password"
    />
    <Field
      label="New password"
      name="new_password"
      type="password"
      required
      autocomplete="new-password"
    />
    <button>"Change password"</button>
    <p role="status">
      if @is_changed { "Your password has been changed." }
    </p>
  </form>
}
