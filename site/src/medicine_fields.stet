// The medicine and its wait, on the veterinarian's form.
import text_search
import widgets/combobox { Combobox }
import ../../src/treatment { WaitDays }
import ../../src/treatments
import ./words

type Change = typed_wait | picked(last_wait: WaitDays) | retyped_name

// `children` goes beside the wait.
pub view MedicineFields(first_name: Str, edit wait_days: WaitDays?, children: view()) {
  // These aren't one record, since the page couldn't then put what was typed back after a reload.
  var name = first_name
  var own_wait = @wait_days  // The one that the veterinarian last typed, or else a correction's.

  live known = Server.treatments.medicines()
  live offered = (@known else []).filter(it => text_search.contains(it.name, @name))

  // A dose beyond the label needs a longer wait than usual, so picking its medicine mustn't undo
  // that. Any other wait came with the medicine that was picked, and goes when its name is changed.
  fn settle_wait(change: Change) {
    match change {
      :typed_wait => @own_wait = @wait_days
      :picked(last_wait) => @wait_days = max(last_wait, @own_wait else 0)
      :retyped_name => if @wait_days != @own_wait { @wait_days = none }
    }
  }

  <div class="picker-field">
    <label for="medicine">"Medicine"</label>
    <Combobox
      id="medicine"
      name="medicine"
      required
      no_options=""
      text={@name}
      options={@offered}
      on.input={
        if value != @name { settle_wait(:retyped_name) }
        @name = value
      }
      on.pick={
        settle_wait(:picked(value.wait_days))
        @name = value.name
      }
    >
      view row(it) {
        {it.name} <span class="muted">" {words.days(it.wait_days)} last time"</span>
      }
    </Combobox>
  </div>
  <div class="pair">
    children()
    <div>
      <label>
        "Days to wait"
        <input
          name="wait_days"
          inputmode="numeric"
          autocomplete="off"
          value={edit @wait_days}
          on.input={settle_wait(:typed_wait)}
          required
        />
      </label>
    </div>
  </div>
}
