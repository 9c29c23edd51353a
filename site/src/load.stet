// The load that the shipping manager is putting together, and the last look before it's shipped.
//
// This doesn't use the table's own selection, which drops a row that stops matching the filters. An
// animal that becomes held must never leave the load quietly, since it may already be on the truck.
import icons { Icon }
import router
import time
import widgets/dialog
import widgets/toasts
import ../../share/loads { most_days_late }
import ../../share/tags
import ../../src/herd { ListedAnimal }
import ../../src/shipping
import ./form_parts { DateField, NoteField }
import ./layout { Field }
import ./standing
import ./words

pub data Picked { key id: Text, tag: Text }

// It lasts through searches, and while they look at other screens. Each tag is as it was when it
// was ticked, so what's shown comes from `Bar`, which has the present ones.
var picked: List<Picked> = []
live picked_ids = Set.of(@picked.map(it => it.id))

pub fn add(animals: [Picked]) {
  @picked.append(animals.filter(animal => not @picked_ids.has(animal.id)))
}

fn remove(animals: [Picked]) {
  ids = Set.of(animals.map(it => it.id))
  @picked.retain(it => not ids.has(it.id))
}

pub view Checkbox(animal: Picked, is_clear: Bool) {
  live is_picked = @picked_ids.has(animal.id)

  <input
    type="checkbox"
    aria-label="Load {animal.tag}"
    checked={@is_picked}
    disabled={not is_clear and not @is_picked}
    on.change={if checked { add([animal]) } else { remove([animal]) }}
  />
}

pub view Bar(on_yard: List<ListedAnimal>, today: time.Date) {
  var is_shipping = false
  live clear_ids =
    Set.of(on_yard.filter(it => standing.status(it, today) is :clear).map(it => it.id))
  live tags_now = Map.of(on_yard, it => (it.id, it.tag))
  live on_load = @picked.map(it => Picked { id: it.id, tag: @tags_now.get(it.id) else it.tag })
  live blocked = @on_load.filter(it => not @clear_ids.has(it.id))

  <div class="card load-bar">
    if not @is_shipping {
      <BlockedWarning blocked={@blocked}/>
      <NewTagWarning on_load={@on_load}/>
    }
    if @picked.is_empty() {
      <p class="muted">"Tick clear animals to put them on a load."</p>
    } else {
      <p>
        <strong>"{words.animals(@picked.size)} on the load: "</strong>
        {tags.summary(@on_load.map(it => it.tag), limit: 4)}
      </p>
      <button class="ghost" on.click={@picked = []}>"Start over"</button>
      <button class="primary" on.click={@is_shipping = true}>
        <Icon name={icons.truck}/>"Ship this load"
      </button>
    }
  </div>
  if @is_shipping {
    <ShipDialog
      on_load={@on_load}
      blocked={@blocked}
      today={today}
      on.close={@is_shipping = false}
    />
  }
}

view BlockedWarning(blocked: List<Picked>) {
  if not blocked.is_empty() {
    <div class="alert danger alert-row" role="alert">
      <p>
        "Held or already gone: {blocked.map(it => it.tag).join(", ")}. Keep them off the truck."
      </p>
      <button type="button" class="small" on.click={remove(blocked)}>
        "Take them off the load"
      </button>
    </div>
  }
}

// The crew loads by tag, so a record that has changed its tag may be another animal than they took.
view NewTagWarning(on_load: List<Picked>) {
  live ticked_as = Map.of(@picked, it => (it.id, it.tag))
  live changes = on_load.filter_map(it => {
    was = try @ticked_as.get(it.id)
    if was == it.tag { none } else { "{was} is now {it.tag}" }
  })

  if not @changes.is_empty() {
    <div class="alert warning alert-row" role="alert">
      "A tag has changed since it was ticked: {@changes.join(", ")}. Check what's on the truck."
    </div>
  }
}

view ShipDialog(on_load: List<Picked>, blocked: List<Picked>, today: time.Date, on.close) {
  action ship(load: shipping.NewShipment) {
    skip if running

    id = await Server.shipping.ship(@picked.map(it => it.id), load)
    @picked = []
    toasts.show("The load is marked as shipped.", kind: :success)
    router.push("/shipments/{id}")
  }

  <dialog.Dialog aria-label="Ship this load" class="ship-dialog" on.close={on.close()}>
    <form on.submit={ship(form)}>
      <h2>"Ship {words.animals(@picked.size)}"</h2>
      <p class="tag-list">
        for animal in on_load {
          <span class="tag" class.blocked={blocked.has(animal)}>{animal.tag}</span>
        }
      </p>
      // The load's own animals show as gone just before the answer comes.
      if not ship.running { <BlockedWarning blocked={blocked}/> }
      <NewTagWarning on_load={on_load}/>
      <Field label="Going to" name="destination" placeholder="Packer or buyer" required autofocus/>
      <DateField
        label="Left on"
        initial={today}
        today={today}
        earliest={today.plus_days(-most_days_late)}
      />
      <NoteField hint="Truck, driver or bill of lading"/>
      <footer>
        <button class="primary" disabled={@picked.is_empty() or not blocked.is_empty()}>
          "Mark as shipped"
        </button>
        <button type="button" on.click={on.close()}>"Cancel"</button>
      </footer>
    </form>
  </dialog.Dialog>
}
