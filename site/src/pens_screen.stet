// The list of pens, where a hand adds and renames them.
import editing { Draft }
import ../../src/account
import ../../src/pens { ListedPen }
import ./shell { Shell }

view PensScreen() at "/" in Shell {
  live me = await Server.account.me()
  live yard_pens = await Server.pens.list()
  live may_edit = @me.jobs.has(:handle_cattle)

  <title>"Pens"</title>
  <h1>"Pens"</h1>
  <div class="stack form-card">
    if @may_edit { <NewPenForm/> }
    if @yard_pens.is_empty() {
      <p class="empty">"There are no pens yet. Name each one as its gate is marked."</p>
    }
    <ul class="list">
      for pen in @yard_pens { <PenRow pen={pen} may_edit={@may_edit}/> }
    </ul>
  </div>
}

view NewPenForm() {
  <form
    class="row"
    on.submit={
      _ = await Server.pens.add(form)
      form.reset()
    }
  >
    <div><input name="name" aria-label="New pen" placeholder="Pen 1, Hospital…" required/></div>
    <button class="primary">"Add pen"</button>
  </form>
}

view PenRow(pen: ListedPen, may_edit: Bool) {
  var is_renaming = false

  <li tabindex="-1">
    if @is_renaming {
      <PenRenamer pen={pen} on.close={@is_renaming = false}/>
    } else {
      <p>{pen.name}</p>
      if may_edit {
        <button class="ghost small" aria-label="Rename {pen.name}" on.click={@is_renaming = true}>
          "Rename"
        </button>
      }
    }
  </li>
}

view PenRenamer(pen: ListedPen, on.close) {
  var draft = Draft.of(pen.name)

  <form
    class="row"
    edits={edit @draft}
    key={pen.id}
    on.submit={
      await Server.pens.rename(pen.id, form)
      on.close()
    }
  >
    <div><input aria-label="Name" value={edit @draft} required autofocus/></div>
    <button class="primary">"Save"</button>
    <button type="button" on.click={on.close()}>"Cancel"</button>
  </form>
}
