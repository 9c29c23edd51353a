// Chooses several animals, by typing their tags or by ticking them in a pen.
import time
import widgets/combobox { MultiSelect, Option }
import ../../src/herd { Choice, Leaver }
import ../../src/pens { ListedPen }
import ./former_wearers { FormerWearers }
import ./words

pub fn option(choice: Choice) -> Option { Option { value: choice.id, label: choice.tag } }

// `typed` is the text in its field that hasn't been picked. `on.whole_pen` hears of a pen's id and
// its animals' ids, just before "The whole pen" chooses them.
pub view AnimalPicker(
  edit chosen: List<Option>,
  edit typed: Text,
  yard_pens: List<ListedPen>,
  first_pen_id: Str,
  date: time.Date,
  on.whole_pen: (Text, List<Text>),
) {
  var pen_id = first_pen_id
  live matches = Server.herd.search(@typed)
  live in_pen = Server.herd.in_pen(@pen_id, date)
  live leavers = Server.herd.leavers(date)
  live present_tags = Server.herd.present_tags(@chosen.map(it => it.value))
  live relabeled =
    @chosen.map(it => Option { ..it, label: @present_tags?.get(it.value) else it.label })

  <div class="stack">
    <PenSelect label="From pen" pen_id={edit @pen_id} yard_pens={yard_pens}/>
    if not @pen_id.is_empty() and @in_pen is some(staying) and @leavers is some(leavers) {
      <PenTiles
        staying={staying}
        leavers={leavers.filter(it => it.pen_id == @pen_id)}
        chosen={edit @chosen}
        on.whole_pen={on.whole_pen((@pen_id, staying.map(it => it.id)))}
      />
    }
    // This is below the tiles, so that they stay put while it fills.
    <fieldset class="picker-field" name="typed">
      <label for="chosen-animals">"Animals that moved"</label>
      <MultiSelect
        id="chosen-animals"
        placeholder="Or type a tag from any pen"
        no_options="No tag matches."
        chosen={@relabeled}
        options={@matches.map(found => found.map(choice => option(choice)))}
        on.search={@typed = value}
        on.change={@chosen = value}
      >
        view row(offered) { <MatchRow offered={offered} matches={@matches else []}/> }
      </MultiSelect>
    </fieldset>
    if @leavers is some(leavers) { <LeaversWarning leavers={leavers} chosen={@chosen}/> }
    <FormerWearers tags={@relabeled.map(it => it.label)} date={date} advice="moved, choose"/>
  </div>
}

pub view PenSelect(label: Str, edit pen_id: Text, yard_pens: List<ListedPen>) {
  <label>
    {label}
    <select value={edit @pen_id}>
      <option value="">"Choose a pen"</option>
      for pen in yard_pens { <option value={pen.id}>{pen.name}</option> }
    </select>
  </label>
}

// This goes by the whole yard's leavers, since an animal may be chosen from any pen, or by a link.
view LeaversWarning(leavers: List<Leaver>, chosen: List<Option>) {
  live chosen_ids = Set.of(chosen.map(it => it.value))
  live tags = leavers.filter(it => @chosen_ids.has(it.id)).map(it => it.tag)

  if not @tags.is_empty() {
    <p class="alert warning leavers-warning" role="alert">
      "{words.animals(@tags.size)} in this move left the yard that day: {@tags.join(", ")}. Include an animal only if it made this move before it left."
    </p>
  }
}

view MatchRow(offered: Option, matches: List<Choice>) {
  <span class="tag">{offered.label}</span>
  <span class="muted">" {matches.first_where(it => it.id == offered.value)?.place else ""}"</span>
}

// Those that left can still be ticked, since a move is often written down after the truck has gone.
pub view PenTiles(
  staying: List<Choice>,
  leavers: List<Leaver>,
  edit chosen: List<Option>,
  on.whole_pen,
) {
  if not staying.is_empty() {
    <Tiles
      all_label="The whole pen"
      animals={staying.map(it => option(it))}
      chosen={edit @chosen}
      on.tick_all={on.whole_pen()}
    />
  } else if leavers.is_empty() {
    <p class="empty">"The records have no animals in that pen on that day."</p>
  } else {
    <p class="muted">"No animals were still in that pen at the end of that day."</p>
  }
  if not leavers.is_empty() {
    <fieldset class="leavers">
      <legend>"Left the yard that day"</legend>
      <Tiles
        all_label="All that left"
        animals={leavers.map(it => Option { value: it.id, label: it.tag })}
        chosen={edit @chosen}
      />
    </fieldset>
  }
}

pub view Tiles(all_label: Str, animals: List<Option>, edit chosen: List<Option>, on.tick_all) {
  live chosen_ids = Set.of(@chosen.map(it => it.value))
  live has_all = animals.all(animal => @chosen_ids.has(animal.value))

  fn choose(some_animals: [Option], is_chosen: Bool) {
    ids = Set.of(some_animals.map(it => it.value))
    @chosen.retain(it => not ids.has(it.value))
    if is_chosen { @chosen.extend(some_animals) }
  }

  <label>
    <input
      type="checkbox"
      checked={@has_all}
      on.change={
        if checked { on.tick_all() }
        choose(animals, checked)
      }
    />
    "{all_label} ({words.animals(animals.size)})"
  </label>
  <div class="tiles">
    for animal in animals key animal.value {
      <label>
        <input
          type="checkbox"
          checked={@chosen_ids.has(animal.value)}
          on.change={choose([animal], checked)}
        />
        {animal.label}
      </label>
    }
  </div>
}
