// The fields and buttons that the forms share.
import locale
import router
import time
import ../../src/pens { ListedPen }

// The form's `date`. It starts as today, and can be set back for a record that's entered late.
pub view DateField(
  label: Str,
  initial: time.Date,
  today: time.Date,
  name: HtmlName = "date",
  earliest: time.Date? = none,
  on.pick: time.Date,
) {
  // Until it's touched, the field follows today. That's right for a form that was left open
  // overnight, but not for one that's being filled in at midnight, and only the person knows which.
  var opened_with = initial
  var is_touched = false

  <div>
    <label>
      {label}
      <input
        name={name}
        type="date"
        value="{initial}"
        min={earliest.map(date => "{date}")}
        max="{today}"
        required
        on.input={
          @is_touched = true
          if time.Date.parse(value) is some(date) { on.pick(date) }
        }
      />
    </label>
    if earliest is some(first) {
      <small class="muted">
        "Any day from {locale.date(first)} to today, {locale.date(today)}."
      </small>
    }
    if initial != @opened_with and not @is_touched {
      <p class="alert warning" role="alert">
        "Midnight has passed at the yard, so this date has changed. Check it."
      </p>
    }
  </div>
}

// No pen is chosen at first, so that nobody saves the first one by accident.
pub view PenField(
  label: Str,
  choices: List<ListedPen>,
  name: HtmlName = "pen_id",
  initial: Str = "",
  on.pick: Text,
) {
  <div>
    <label>
      {label}
      <select name={name} value={initial} required on.change={on.pick(value)}>
        <option value="">"Choose a pen"</option>
        for pen in choices { <option value={pen.id}>{pen.name}</option> }
      </select>
    </label>
  </div>
}

pub view NoteField(hint: Str, initial: Str = "") {
  <div>
    <label>
      "Note (optional)" <input name="note" value={initial} placeholder={hint} autocomplete="off"/>
    </label>
  </div>
}

pub view FormButtons(save: Str) {
  <footer>
    <button class="primary">{save}</button>
    <button type="button" on.click={router.push("/")}>"Cancel"</button>
  </footer>
}
