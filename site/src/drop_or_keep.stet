// The question that "The whole pen" raises, when a move's date changes after it was ticked.
import locale
import time
import ../../src/moves
import ../../src/pens { ListedPen }
import ./chosen { Chosen }

pub helper drop_or_keep(chosen: Chosen, date: time.Date) {
  var kept = Set<Text>()
  live ticked = chosen.ticked_for_other_dates(date)
  live found = Server.moves.strays(@ticked, date)

  // The animals that it asks about.
  pub live named = (@found else []).filter(it => not @kept.has(it.id))

  // The server checks these too, since a page that's offline can't tell which have strayed.
  pub live to_send = @ticked.filter((id, _) => not @kept.has(id))

  task ask_afresh {
    restart on date

    @kept = Set()
  }

  pub fn keep() {
    for stray in copy @named { @kept.add(stray.id) }
  }
}

pub view DropOrKeep(
  question: drop_or_keep,
  edit chosen: Chosen,
  yard_pens: List<ListedPen>,
  date: time.Date,
) {
  live them = if question.named.size == 1 { "it" } else { "them" }

  <div class="alert warning strays" role="alert">
    for pen in yard_pens {
      tags = question.named.filter(it => it.pen_id == pen.id).map(it => it.tag)
      if not tags.is_empty() {
        <p>
          "Ticked with the whole of {pen.name} for another date, but not in it at the end of {locale.date(date)}: "
          <strong>"{tags.join(", ")}."</strong>
        </p>
      }
    }
    <div class="row">
      <button type="button" on.click={@chosen.remove(question.named.map(it => it.id))}>
        "Drop {@them}"
      </button>
      <button type="button" on.click={question.keep()}>"Keep {@them}"</button>
    </div>
  </div>
}
