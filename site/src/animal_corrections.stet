// The buttons that put an animal's record right, each with its dialog.
import locale
import ../../src/logbook { ShownEntry }
import ../../src/moves
import ./reason_dialog { ReasonDialog }

pub view StrikeMove(entry: ShownEntry, animal_id: Text) {
  var is_asking = false
  var is_for_all = false

  <button
    class="ghost small"
    aria-label="Strike out: {entry.headline}"
    on.click={@is_asking = true}
  >
    "Strike out"
  </button>
  if @is_asking {
    <ReasonDialog
      title="Strike out this move?"
      accept="Strike it out"
      on.accept={
        await Server.moves.strike(entry.id, if @is_for_all { none } else { animal_id }, value)
      }
      on.close={@is_asking = false}
    >
      view choices() {
        if entry.tags.size > 1 {
          <label>
            <input type="checkbox" checked={edit @is_for_all}/>
            "For all {entry.tags.size} animals in that move, and not just this one"
          </label>
        }
      }
      "“{entry.headline}” on {locale.date(entry.date)} will count as never having happened, which may add holds or lift them. If only its date or pen is wrong, record the right move first."
    </ReasonDialog>
  }
}
