// A user's own account.
import editing { Draft }
import ../../src/account
import ../../src/people
import ./layout { Field }
import ./shell { Shell }
import ./words

view AccountScreen() at "/account" in Shell {
  live me = await Server.account.me()
  var is_changed = false

  <title>"Your account"</title>
  <header>
    <hgroup><h1>"Your account"</h1><p>"{@me.name} · {words.role(@me.role)}"</p></hgroup>
  </header>
  if @me.jobs.has(:run_yard) { <NameForm name={@me.name}/> }
  <form
    class="card form-card"
    on.submit={
      @is_changed = false
      await Server.account.change_password(form)
      form.reset()
      @is_changed = true
    }
  >
    <Field
      label="Current password"
      name="old_password"
      type="password"
      required
      autocomplete="current-password"
    />
    <Field
      label="New password"
      name="new_password"
      type="password"
      required
      autocomplete="new-password"
    />
    <button class="primary">"Change password"</button>
    <p role="status">
      if @is_changed { "Your password has been changed." }
    </p>
  </form>
}

view NameForm(name: account.UserName) {
  var draft = Draft.of(name)

  <form
    class="card form-card"
    edits={edit @draft}
    key={1}
    on.submit={await Server.people.set_own_name(form)}
  >
    <Field label="Your name, as the log shows it" value={edit @draft} required autocomplete="name"/>
    <button>"Save name"</button>
  </form>
}
