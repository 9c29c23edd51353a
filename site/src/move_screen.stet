// The form for cattle that have gone to another pen, today or on an earlier day.
import calls
import router
import time
import widgets/toasts
import ../../src/animal { Came }
import ../../src/calendar
import ../../src/entry { MoveOrder }
import ../../src/herd
import ../../src/moves { Elsewhere, NewMove }
import ../../src/pens
import ./animal_picker { AnimalPicker }
import ./chosen { Chosen }
import ./drop_or_keep { DropOrKeep, drop_or_keep }
import ./feed_warning { FeedWarning }
import ./form_parts { DateField, FormButtons, NoteField, PenField }
import ./pen_tiles { option }
import ./shell { Shell }
import ./words

// A link can start it with one animal chosen, or with a pen's animals shown.
view MoveScreen(animal: Text? = none, from: Text = "") at "/moves/new" in Shell {
  live today = await Server.calendar.today()
  live yard_pens = await Server.pens.list()
  live first_choice = await Server.herd.one_choice(animal)
  var picked_date: time.Date? = none
  var chosen = Chosen(if @first_choice is some(it) { [option(it)] } else { [] })
  var typed = ""
  var to_pen_id = ""
  var is_visit = false
  live date = @picked_date else @today
  live strays = drop_or_keep(@chosen, @date)
  live elsewhere = Server.moves.elsewhere(
    if @is_visit or @to_pen_id.is_empty() { [] } else { @chosen.ids() },
    @date,
    @to_pen_id,
  )
  live named = @elsewhere else []

  // An answer is kept with its question, so that it never covers an animal that's named later. If
  // it were read from `form`, no move could be sent while `elsewhere` was loading, as when offline.
  var answer: (Text, Came)? = none
  live question = "{@date} {@to_pen_id} {@named.map(it => it.id + it.pen).join(" ")}"
  live came: Came? = if @answer is some((asked, given)) and asked == @question {
    given
  } else {
    none
  }

  action save(move: NewMove) {
    skip if running

    if not @typed.is_blank() {
      fail calls.invalid(
        "Nothing was saved, since “{@typed.trim()}” hasn't been picked. Pick a tag from the list, or clear that text.",
        field: "typed",
      )
    }

    if not @strays.named.is_empty() {
      fail calls.invalid("Nothing was saved. Choose Drop or Keep first.")
    }

    ids = @chosen.ids()
    order = @came.map(given => MoveOrder { came: given, animal_ids: @named.map(it => it.id) })
    await Server.moves.record(ids, move, order, @strays.to_send)
    toasts.show("The move of {words.animals(ids.size)} is recorded.", kind: :success)
    router.push("/")
  }

  <title>"Record a move"</title>
  <h1>"Record a move"</h1>

  // allow(unchecked-edit): This only adds a record, and suggests its date.
  <form class="card form-card" on.submit={save(form)}>
    <DateField label="Moved on" initial={@today} today={@today} on.pick={@picked_date = value}/>
    <AnimalPicker
      chosen={edit @chosen}
      typed={edit @typed}
      yard_pens={@yard_pens}
      first_pen_id={from}
      date={@date}
    />
    if not @strays.named.is_empty() {
      <DropOrKeep question={@strays} chosen={edit @chosen} yard_pens={@yard_pens} date={@date}/>
    }
    <PenField label="To pen" choices={@yard_pens} on.pick={@to_pen_id = value}/>
    <label>
      <input type="checkbox" name="is_visit" on.change={@is_visit = checked}/>
      "Only a visit: they left that pen again the same day"
    </label>
    <FeedWarning pen_id={@to_pen_id} date={@date}/>
    if not @named.is_empty() {
      <OrderQuestion
        key={@question}
        named={@named}
        to_pen={@yard_pens.first_where(it => it.id == @to_pen_id)?.name else ""}
        came={@came}
        on.answer={@answer = (@question, value)}
      />
    }
    <NoteField hint="Why they were moved"/>
    <FormButtons save="Record move"/>
  </form>
}

// Neither answer is picked at first, so that nobody saves one by accident.
view OrderQuestion(named: List<Elsewhere>, to_pen: Str, came: Came?, on.answer: Came) {
  <div class="alert warning same-day" role="alert">
    for pen in Set.of(named.map(it => it.pen)).keys() {
      tags = named.filter(it => it.pen == pen).map(it => it.tag)
      <p>"That day's saved moves leave {tags.join(", ")} in {pen}."</p>
    }
  </div>
  <fieldset class="choices" name="came">
    <legend>"Did this move come last, or earlier?"</legend>
    <label>
      <input
        type="radio"
        name="came"
        value="last"
        required
        checked={came == :last}
        on.change={on.answer(:last)}
      />
      "Last: they stayed in {to_pen}"
    </label>
    <label>
      <input
        type="radio"
        name="came"
        value="earlier"
        required
        checked={came == :earlier}
        on.change={on.answer(:earlier)}
      />
      "Earlier: they moved on from {to_pen}"
    </label>
  </fieldset>
}
