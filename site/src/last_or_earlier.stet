// The question that a move raises, when the day's other moves leave an animal in another pen.
import time
import ../../src/animal { Came }
import ../../src/entry { MoveOrder }
import ../../src/moves
import ../../src/pens { ListedPen }
import ./chosen { Chosen }

// `left_in` is each named animal's id, and the pen that its other moves leave it in.
pub data Asked { date: time.Date, to_pen_id: Text, left_in: List<(Text, Text)> }

pub helper last_or_earlier(chosen: Chosen, date: time.Date, to_pen_id: Text, is_visit: Bool) {
  // An answer is kept with its question, so that it never covers an animal that's named later. If
  // it were read from `form`, no move could be sent while `found` was loading, as when offline.
  var answered: (Asked, Came)? = none

  live found = Server.moves.elsewhere(
    if is_visit or to_pen_id.is_empty() { [] } else { chosen.ids() },
    date,
    to_pen_id,
  )

  // The animals that it asks about.
  pub live named = @found else []
  pub live asked = Asked { date, to_pen_id, left_in: @named.map(it => (it.id, it.pen)) }

  pub live came: Came? = match @answered {
    some((question, given)) if question == @asked => given
    else => none
  }

  pub live to_send =
    @came.map(given => MoveOrder { came: given, animal_ids: @named.map(it => it.id) })

  pub fn answer(given: Came) { @answered = (@asked, given) }
}

// Neither answer is picked at first, so that nobody saves one by accident.
pub view LastOrEarlier(question: last_or_earlier, yard_pens: List<ListedPen>) {
  live to_pen = yard_pens.first_where(it => it.id == question.asked.to_pen_id)?.name else ""

  <div class="alert warning same-day" role="alert">
    for pen in Set.of(question.named.map(it => it.pen)).keys() {
      tags = question.named.filter(it => it.pen == pen).map(it => it.tag)
      <p>"That day's saved moves leave {tags.join(", ")} in {pen}."</p>
    }
  </div>
  <fieldset class="choices" name="came">
    <legend>"Did this move come last, or earlier?"</legend>
    <label>
      <input
        type="radio"
        name="came"
        value="last"
        required
        checked={question.came == :last}
        on.change={question.answer(:last)}
      />
      "Last: they stayed in {@to_pen}"
    </label>
    <label>
      <input
        type="radio"
        name="came"
        value="earlier"
        required
        checked={question.came == :earlier}
        on.change={question.answer(:earlier)}
      />
      "Earlier: they moved on from {@to_pen}"
    </label>
  </fieldset>
}
