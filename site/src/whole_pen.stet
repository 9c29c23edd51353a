// The question that "The whole pen" raises, when a move's date changes after it was ticked.
import locale
import time
import widgets/combobox { Option }
import ../../src/moves { Stray }
import ../../src/pens { ListedPen }

data Tick { pen_id: Text, date: time.Date }

// Remembers which of the chosen animals a whole pen ticked, and finds those that aren't in it on
// the form's date.
pub helper whole_pen_ticks(chosen: List<Option>, date: time.Date) {
  var ticks = Map<Text, Tick>()  // by the animal's id
  var kept = Set<Text>()
  live chosen_ids = Set.of(chosen.map(it => it.value))

  live for_other_dates =
    Map.of(@ticks.keys().filter(id => @ticks[id].date != date), id => (id, @ticks[id].pen_id))

  live found = Server.moves.strays(@for_other_dates, date)

  // The server checks these too, since a page that's offline can't tell which have strayed.
  pub live to_check = @for_other_dates.filter((id, _) => not @kept.has(id))
  pub live strays = (@found else []).filter(it => not @kept.has(it.id))

  task forget_unchosen {
    restart on @chosen_ids

    @ticks.retain((id, _) => @chosen_ids.has(id))
  }

  task ask_afresh {
    restart on date

    @kept = Set()
  }

  // Call this before they're chosen. One that was already chosen singly or by tag stays so.
  pub fn add(pen_id: Text, ids: List<Text>) {
    for id in ids {
      if @ticks.has(id) or not @chosen_ids.has(id) { @ticks[id] = Tick { pen_id, date } }
    }
  }

  pub fn keep_strays() {
    for stray in copy @strays { @kept.add(stray.id) }
  }
}

pub view StraysQuestion(
  strays: List<Stray>,
  yard_pens: List<ListedPen>,
  date: time.Date,
  on.drop,
  on.keep,
) {
  live them = if strays.size == 1 { "it" } else { "them" }

  <div class="alert warning strays" role="alert">
    for pen in yard_pens {
      tags = strays.filter(it => it.pen_id == pen.id).map(it => it.tag)
      if not tags.is_empty() {
        <p>
          "Ticked with the whole of {pen.name} for another date, but not in it at the end of {locale.date(date)}: "
          <strong>"{tags.join(", ")}."</strong>
        </p>
      }
    }
    <div class="row">
      <button type="button" on.click={on.drop()}>"Drop {@them}"</button>
      <button type="button" on.click={on.keep()}>"Keep {@them}"</button>
    </div>
  </div>
}
