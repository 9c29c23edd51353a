// The buttons that put an animal's record right, each with its dialog.
import calls
import editing { Draft }
import locale
import widgets/dialog
import ../../src/arrivals { Details }
import ../../src/departures
import ../../src/dossier { Leaving }
import ../../src/logbook { ShownEntry }
import ../../src/moves
import ./layout { Field }
import ./reason_dialog { ReasonDialog }
import ../../src/pens

pub view StrikeMove(entry: ShownEntry, animal_id: Text) {
  var is_asking = false
  var is_for_all = false

  <button
    class="ghost small"
    aria-label="Strike out: {entry.headline}"
    on.click={@is_asking = true}
  >
    "Strike out"
  </button>
  if @is_asking {
    <ReasonDialog
      title="Strike out this move?"
      accept="Strike it out"
      on.accept={
        await Server.moves.strike(entry.id, if @is_for_all { none } else { animal_id }, value)
      }
      on.close={@is_asking = false}
    >
      view choices() {
        if entry.tags.size > 1 {
          <label>
            <input type="checkbox" checked={edit @is_for_all}/>
            "For all {entry.tags.size} animals in that move, and not just this one"
          </label>
        }
      }
      "“{entry.headline}” on {locale.date(entry.date)} will count as never having happened, which may add holds or lift them. If only its date or pen is wrong, record the right move first."
    </ReasonDialog>
  }
}

pub view CorrectArrival(id: Text, saved: Details) {
  var is_editing = false

  <button on.click={@is_editing = true}>"Change tag or arrival"</button>
  if @is_editing {
    <dialog.Dialog aria-label="Change tag or arrival" on.close={@is_editing = false}>
      <ArrivalEditor id={id} saved={saved} on.close={@is_editing = false}/>
    </dialog.Dialog>
  }
}

view ArrivalEditor(id: Text, saved: Details, on.close) {
  live yard_pens = Server.pens.list()
  var draft = Draft.of(saved)

  <form
    edits={edit @draft}
    key={id}
    on.submit={
      await Server.arrivals.correct(id, form)
      on.close()
    }
  >
    <hgroup>
      <h2>"Change tag or arrival"</h2>
      <p>"Its moves and treatments stay with it, and the log keeps what this said before."</p>
    </hgroup>
    <Field label="Ear tag" value={edit @draft.tag} required autofocus/>
    <Field label="Arrived on" type="date" value={edit @draft.date} required/>
    if @yard_pens is some(choices) {
      <label>
        "Arrived in"
        <select value={edit @draft.pen_id}>
          for pen in choices { <option value={pen.id}>{pen.name}</option> }
        </select>
      </label>
    }
    <footer>
      <button class="primary">"Save"</button>
      <button type="button" on.click={on.close()}>"Cancel"</button>
    </footer>
  </form>
}

pub view TakeOff(id: Text, tag: Str) {
  var is_asking = false

  <button on.click={@is_asking = true}>"Take off the yard"</button>
  if @is_asking {
    <ReasonDialog
      title="Take {tag} off the yard?"
      accept="Take it off"
      on.accept={await Server.departures.take_off(id, value)}
      on.close={@is_asking = false}
    >
      "This is for an animal that has died, or was entered by mistake. One that leaves on a truck has to be shipped."
    </ReasonDialog>
  }
}

pub view PutBack(id: Text, tag: Str, leaving: Leaving) {
  live decision = calls.deciding_on(leaving)
  var is_asking = false

  <button on.click={@is_asking = true}>"Put back on the yard"</button>
  if @is_asking {
    <ReasonDialog
      title="Put {tag} back on the yard?"
      accept="Put it back"
      on.accept={await Server.departures.put_back(id, @decision.seen, value)}
      on.close={@is_asking = false}
    >
      "Do this only if it never left. It will count as having been in its pen all along."
    </ReasonDialog>
  }
}
