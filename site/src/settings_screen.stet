// The yard's pens, which a hand adds and renames, and its time zone.
import editing { Draft }
import locale
import widgets/toasts
import ../../src/account
import ../../src/calendar { Zones }
import ../../src/pens { ListedPen }
import ./shell { Shell }

view SettingsScreen() at "/settings" in Shell {
  live me = await Server.account.me()
  live yard_pens = await Server.pens.list()
  live today = await Server.calendar.today()
  live zones = await Server.calendar.zones()
  live may_edit = @me.jobs.has(:handle_cattle)

  <title>"Yard setup"</title>
  <header>
    <h1>"Yard setup"</h1>
    if @me.jobs.has(:run_yard) { <a class="button narrow-only" href="/people">"People"</a> }
  </header>
  <div class="columns">
    <section class="wide">
      <h2>"Pens"</h2>
      if @may_edit { <NewPenForm/> }
      if @yard_pens.is_empty() {
        <p class="empty">"There are no pens yet. Name each one as its gate is marked."</p>
      }
      <ul class="list">
        for pen in @yard_pens { <PenRow pen={pen} may_edit={@may_edit}/> }
      </ul>
    </section>
    <section>
      <h2>"The yard's date"</h2>
      <p>
        "It's {locale.date(@today, :full)} at the yard. Waits end at midnight, {@zones.current} time."
      </p>
      if @me.jobs.has(:run_yard) { <ZoneForm zones={@zones}/> }
    </section>
  </div>
}

view ZoneForm(zones: Zones) {
  var draft = Draft.of(zones.current)

  <form
    edits={edit @draft}
    key={1}
    on.submit={
      await Server.calendar.set_zone(form)
      toasts.show("The time zone is saved.", kind: :success)
    }
  >
    <label>
      "Time zone"
      <select value={edit @draft}>
        for name in zones.choices { <option value={name}>{name}</option> }
      </select>
    </label>
    <button>"Save time zone"</button>
  </form>
}

view NewPenForm() {
  <form
    class="row"
    on.submit={
      _ = await Server.pens.add(form)
      form.reset()
    }
  >
    <div><input name="name" aria-label="New pen" placeholder="Name of a new pen" required/></div>
    <button class="primary">"Add pen"</button>
  </form>
}

view PenRow(pen: ListedPen, may_edit: Bool) {
  var is_renaming = false

  <li tabindex="-1">
    if @is_renaming {
      <PenRenamer pen={pen} on.close={@is_renaming = false}/>
    } else {
      <p>{pen.name}</p>
      if may_edit {
        <button class="ghost small" aria-label="Rename {pen.name}" on.click={@is_renaming = true}>
          "Rename"
        </button>
      }
    }
  </li>
}

view PenRenamer(pen: ListedPen, on.close) {
  var draft = Draft.of(pen.name)

  <form
    class="row"
    edits={edit @draft}
    key={pen.id}
    on.submit={
      await Server.pens.rename(pen.id, form)
      on.close()
    }
  >
    <div><input aria-label="Name" value={edit @draft} required autofocus/></div>
    <button class="primary">"Save"</button>
    <button type="button" on.click={on.close()}>"Cancel"</button>
  </form>
}
