// Chooses several animals, by typing their tags or by ticking them in a pen.
import time
import widgets/combobox { MultiSelect, Option }
import ../../src/herd { Choice }
import ../../src/pens { ListedPen }
import ./words

pub fn option(choice: Choice) -> Option { Option { value: choice.id, label: choice.tag } }

pub view AnimalPicker(
  edit chosen: List<Option>,
  yard_pens: List<ListedPen>,
  first_pen_id: Str,
  date: time.Date,
) {
  var typed = ""
  var pen_id = first_pen_id
  live matches = Server.herd.search(@typed)
  live in_pen = Server.herd.in_pen(@pen_id, date)

  <div class="stack">
    <label>
      "From pen"
      <select value={edit @pen_id}>
        <option value="">"Choose a pen"</option>
        for pen in yard_pens { <option value={pen.id}>{pen.name}</option> }
      </select>
    </label>
    if not @pen_id.is_empty() and @in_pen is some(animals) {
      <PenTiles animals={animals} chosen={edit @chosen}/>
    }
    // This is below the tiles, so that they stay put while it fills.
    <div class="picker-field">
      <label for="chosen-animals">"Animals that moved"</label>
      <MultiSelect
        id="chosen-animals"
        placeholder="Or type a tag from any pen"
        no_options="No tag matches."
        chosen={@chosen}
        options={@matches.map(found => found.map(choice => option(choice)))}
        on.search={@typed = value}
        on.change={@chosen = value}
      >
        view row(offered) { <MatchRow offered={offered} matches={@matches else []}/> }
      </MultiSelect>
    </div>
  </div>
}

view MatchRow(offered: Option, matches: List<Choice>) {
  <span class="tag">{offered.label}</span>
  <span class="muted">" {matches.first_where(it => it.id == offered.value)?.place else ""}"</span>
}

view PenTiles(animals: List<Choice>, edit chosen: List<Option>) {
  live chosen_ids = Set.of(@chosen.map(it => it.value))
  live has_all = animals.all(animal => @chosen_ids.has(animal.id))

  fn choose(some_animals: [Choice], is_chosen: Bool) {
    ids = Set.of(some_animals.map(it => it.id))
    @chosen.retain(it => not ids.has(it.value))
    if is_chosen { @chosen.append(some_animals.map(it => option(it))) }
  }

  if animals.is_empty() {
    <p class="empty">"The records have no animals in that pen on that day."</p>
  } else {
    <label>
      <input type="checkbox" checked={@has_all} on.change={choose(animals, checked)}/>
      "The whole pen ({words.animals(animals.size)})"
    </label>
    <div class="tiles">
      for animal in animals {
        <label>
          <input
            type="checkbox"
            checked={@chosen_ids.has(animal.id)}
            on.change={choose([animal], checked)}
          />
          {animal.tag}
        </label>
      }
    </div>
  }
}
