// The last look at a load before it's marked as shipped.
import locale
import time
import widgets/dialog
import ../../share/tags
import ../../src/herd { ListedAnimal }
import ../../src/shipping
import ./form_parts { NoteField }
import ./layout { Field }
import ./standing
import ./words

pub data Picked { key id: Text, tag: Text }

// An animal that stops being clear while this is open is never dropped from the load quietly,
// since it may already be on the truck.
pub view ShipDialog(
  picked: List<Picked>,
  on_yard: List<ListedAnimal>,
  today: time.Date,
  on.shipped: Text,
  on.close,
) {
  var load = picked
  live clear_ids =
    Set.of(on_yard.filter(it => standing.status(it, today) is :clear).map(it => it.id))
  live blocked = @load.filter(it => not @clear_ids.has(it.id))

  <dialog.Dialog aria-label="Ship these animals" class="ship-dialog" on.close={on.close()}>
    <form
      on.submit={
        id = await Server.shipping.ship(@load.map(it => it.id), form)
        await on.shipped(id)
      }
    >
      <hgroup>
        <h2>"Ship {words.animals(@load.size)}"</h2>
        <p>"Leaving today, {locale.date(today, :long)}"</p>
      </hgroup>
      <p class="tag-list">
        for animal in @load {
          <span class="tag" class.blocked={not @clear_ids.has(animal.id)}>{animal.tag}</span>
        }
      </p>
      if not @blocked.is_empty() {
        <div class="alert danger" role="alert">
          <p>
            "Held or already gone: {tags.summary(@blocked.map(it => it.tag))}. Keep them off the truck."
          </p>
          <button type="button" class="small" on.click={@load.retain(it => @clear_ids.has(it.id))}>
            "Take them off the load"
          </button>
        </div>
      }
      <Field label="Going to" name="destination" placeholder="Packer or buyer" required autofocus/>
      <NoteField hint="Truck, driver or bill of lading"/>
      <footer>
        <button class="primary" disabled={@load.is_empty() or not @blocked.is_empty()}>
          "Mark as shipped"
        </button>
        <button type="button" on.click={on.close()}>"Cancel"</button>
      </footer>
    </form>
  </dialog.Dialog>
}
