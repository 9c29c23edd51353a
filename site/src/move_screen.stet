// The form for cattle that have gone to another pen, today or on an earlier day.
import router
import time
import widgets/combobox { Option }
import widgets/toasts
import ../../src/calendar
import ../../src/herd
import ../../src/moves { NewMove }
import ../../src/pens
import ./animal_picker
import ./animal_picker { AnimalPicker }
import ./form_parts { DateField, FormButtons, NoteField, PenField }
import ./shell { Shell }
import ./words

// A link can start it with one animal chosen, or with a pen's animals shown.
view MoveScreen(animal: Text? = none, from: Text = "") at "/moves/new" in Shell {
  live today = await Server.calendar.today()
  live yard_pens = await Server.pens.list()
  live first_choice = await Server.herd.one_choice(animal)
  var picked_date: time.Date? = none
  var chosen: List<Option> = if @first_choice is some(it) { [animal_picker.option(it)] } else { [] }

  action save(move: NewMove) {
    skip if running

    ids = @chosen.map(it => it.value)
    await Server.moves.record(ids, move)
    toasts.show("The move of {words.animals(ids.size)} is recorded.", kind: :success)
    router.push("/")
  }

  <title>"Record a move"</title>
  <h1>"Record a move"</h1>

  // allow(unchecked-edit): This only adds a record, and suggests its date.
  <form class="card form-card" on.submit={save(form)}>
    <DateField label="Moved on" initial={@today} today={@today} on.pick={@picked_date = value}/>
    <AnimalPicker
      chosen={edit @chosen}
      yard_pens={@yard_pens}
      first_pen_id={from}
      date={@picked_date else @today}
    />
    <PenField label="To pen" choices={@yard_pens}/>
    <label>
      <input type="checkbox" name="is_visit"/>
      "Only a visit: they left that pen again the same day"
    </label>
    <NoteField hint="Why they were moved"/>
    <FormButtons save="Record move"/>
  </form>
}
