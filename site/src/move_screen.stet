// The form for cattle that have gone to another pen, today or on an earlier day.
import calls
import router
import time
import widgets/toasts
import ../../src/calendar
import ../../src/herd
import ../../src/moves { NewMove }
import ../../src/pens
import ./animal_picker { AnimalPicker }
import ./chosen { Chosen }
import ./drop_or_keep { DropOrKeep, drop_or_keep }
import ./feed_warning { FeedWarning }
import ./form_parts { DateField, FormButtons, NoteField, PenField }
import ./last_or_earlier { LastOrEarlier, last_or_earlier }
import ./pen_tiles { option }
import ./shell { Shell }
import ./words

// A link can start it with one animal chosen, or with a pen's animals shown.
view MoveScreen(animal: Text? = none, from: Text = "") at "/moves/new" in Shell {
  live today = await Server.calendar.today()
  live yard_pens = await Server.pens.list()
  live first_choice = await Server.herd.one_choice(animal)
  var picked_date: time.Date? = none
  var chosen = Chosen(if @first_choice is some(it) { [option(it)] } else { [] })
  var typed = ""
  var to_pen_id = ""
  var is_visit = false
  live date = @picked_date else @today
  live strays = drop_or_keep(@chosen, @date)
  live order = last_or_earlier(@chosen, @date, @to_pen_id, @is_visit)

  action save(move: NewMove) {
    skip if running

    if not @typed.is_blank() {
      fail calls.invalid(
        "Nothing was saved, since “{@typed.trim()}” hasn't been picked. Pick a tag from the list, or clear that text.",
        field: "typed",
      )
    }

    if not @strays.named.is_empty() {
      fail calls.invalid("Nothing was saved. Choose Drop or Keep first.")
    }

    ids = @chosen.ids()
    await Server.moves.record(ids, move, @order.to_send, @strays.to_send)
    toasts.show("The move of {words.animals(ids.size)} is recorded.", kind: :success)
    router.push("/")
  }

  <title>"Record a move"</title>
  <h1>"Record a move"</h1>

  // allow(unchecked-edit): This only adds a record, and suggests its date.
  <form class="card form-card" on.submit={save(form)}>
    <DateField label="Moved on" initial={@today} today={@today} on.pick={@picked_date = value}/>
    <AnimalPicker
      chosen={edit @chosen}
      typed={edit @typed}
      yard_pens={@yard_pens}
      first_pen_id={from}
      date={@date}
    />
    if not @strays.named.is_empty() {
      <DropOrKeep question={@strays} chosen={edit @chosen} yard_pens={@yard_pens} date={@date}/>
    }
    <PenField label="To pen" choices={@yard_pens} on.pick={@to_pen_id = value}/>
    <label>
      <input type="checkbox" name="is_visit" on.change={@is_visit = checked}/>
      "Only a visit: they left that pen again the same day"
    </label>
    <FeedWarning pen_id={@to_pen_id} date={@date}/>
    if not @order.named.is_empty() {
      <LastOrEarlier key={@order.asked} question={@order} yard_pens={@yard_pens}/>
    }
    <NoteField hint="Why they were moved"/>
    <FormButtons save="Record move"/>
  </form>
}
