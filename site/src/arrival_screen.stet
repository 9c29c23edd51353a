// The form for cattle that have come onto the yard.
import router
import time
import widgets/toasts
import ../../share/tags
import ../../src/arrivals
import ./feed_warning { FeedWarning }
import ./form_parts { DateField, FormButtons, NoteField, PenField }
import ./shell { Shell }
import ./words
import ../../src/calendar
import ../../src/pens

view ArrivalScreen() at "/arrivals/new" in Shell {
  live today = await Server.calendar.today()
  live yard_pens = await Server.pens.list()
  var typed = ""
  var picked_date: time.Date? = none
  var pen_id = ""

  <title>"Record an arrival"</title>
  <h1>"Record an arrival"</h1>
  if @yard_pens.is_empty() {
    <p class="alert warning">
      <span>"Cattle need a pen. " <a href="/settings">"Add one first."</a></span>
    </p>
  }

  // allow(unchecked-edit): This only adds a record, and suggests its date.
  <form
    class="card form-card"
    on.submit={
      count = await Server.arrivals.record(form)
      toasts.show("{words.animals(count)} added.", kind: :success)
      router.push("/animals")
    }
  >
    <div class="pair">
      <DateField label="Arrived on" initial={@today} today={@today} on.pick={@picked_date = value}/>
      <PenField label="Into pen" choices={@yard_pens} on.pick={@pen_id = value}/>
    </div>
    <FeedWarning pen_id={@pen_id} date={@picked_date else @today}/>
    <div>
      <label>
        "Ear tags"
        <textarea
          name="tags"
          rows="3"
          placeholder="101 to 140, 152, 160"
          required
          on.input={@typed = value}
        ></textarea>
      </label>
    </div>
    <p class="muted" role="status">{preview(@typed)}</p>
    <NoteField hint="Where they came from"/>
    <FormButtons save="Record arrival"/>
  </form>
}

fn preview(typed: Str) -> Text {
  found = tags.read_list(typed) catch _ {
    return "Put spaces or commas between tags. For a run of them, write “101 to 140”."
  }

  "{words.animals(found.size)}: {tags.summary(found)}"
}
