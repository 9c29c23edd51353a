// A pen's animals on one day, as boxes to tick. The move form and a group treatment both use these.
import time
import widgets/combobox { Option }
import ../../src/herd { Choice, Leaver }
import ../../src/pens { ListedPen }
import ./chosen { Chosen, WholePen }
import ./words

pub fn option(choice: Choice) -> Option { Option { value: choice.id, label: choice.tag } }

// What the records have for a form that shows this pen. `known` is the animals that the form
// already has, from any pen.
pub helper pen_listing(pen_id: Text, date: time.Date, known: List<Option>) {
  live in_pen = Server.herd.in_pen(pen_id, date)
  live leavers = Server.herd.leavers(date)
  live present_tags = Server.herd.present_tags(known.map(it => it.value))

  pub live whole_pen = WholePen { pen_id, date }
  pub live is_ready = not pen_id.is_empty() and @in_pen is not none and @leavers is not none
  pub live staying = (@in_pen else []).map(it => option(it))
  pub live left_any_pen: List<Leaver> = @leavers else []

  pub live left = @left_any_pen
    .filter(it => it.pen_id == pen_id)
    .map(it => Option { value: it.id, label: it.tag })

  // `known`, with their present tags.
  pub live relabeled =
    known.map(it => Option { ..it, label: @present_tags?.get(it.value) else it.label })
}

pub view PenSelect(label: Str, edit pen_id: Text, yard_pens: List<ListedPen>) {
  <label>
    {label}
    <select value={edit @pen_id}>
      <option value="">"Choose a pen"</option>
      for pen in yard_pens { <option value={pen.id}>{pen.name}</option> }
    </select>
  </label>
}

// Those that left can still be ticked, since a move is often written down after the truck has gone.
pub view PenTiles(listing: pen_listing, edit chosen: Chosen) {
  if not listing.staying.is_empty() {
    <Tiles
      all_label="The whole pen"
      animals={listing.staying}
      chosen={edit @chosen}
      whole_pen={listing.whole_pen}
    />
  } else if listing.left.is_empty() {
    <p class="empty">"The records have no animals in that pen on that day."</p>
  } else {
    <p class="muted">"No animals were still in that pen at the end of that day."</p>
  }
  if not listing.left.is_empty() {
    <fieldset class="leavers">
      <legend>"Left the yard that day"</legend>
      <Tiles all_label="All that left" animals={listing.left} chosen={edit @chosen}/>
    </fieldset>
  }
}

// `whole_pen` is given if that's what these animals are.
pub view Tiles(
  all_label: Str,
  animals: List<Option>,
  edit chosen: Chosen,
  whole_pen: WholePen? = none,
) {
  live chosen_ids = Set.of(@chosen.ids())
  live has_all = animals.all(animal => @chosen_ids.has(animal.value))

  <label>
    <input
      type="checkbox"
      checked={@has_all}
      on.change={
        if checked {
          @chosen.add(animals, whole_pen)
        } else {
          @chosen.remove(animals.map(it => it.value))
        }
      }
    />
    "{all_label} ({words.animals(animals.size)})"
  </label>
  <div class="tiles">
    for animal in animals key animal.value {
      <label>
        <input
          type="checkbox"
          checked={@chosen_ids.has(animal.value)}
          on.change={if checked { @chosen.add([animal]) } else { @chosen.remove([animal.value]) }}
        />
        {animal.label}
      </label>
    }
  </div>
}
