// Chooses a move's animals, by typing their tags or by ticking them in a pen.
import time
import widgets/combobox { MultiSelect, Option }
import ../../src/herd { Choice, Leaver }
import ../../src/pens { ListedPen }
import ./chosen { Chosen }
import ./former_wearers { FormerWearers }
import ./pen_tiles { PenSelect, PenTiles, option, pen_listing }
import ./words

// `typed` is the text in its field that hasn't been picked.
pub view AnimalPicker(
  edit chosen: Chosen,
  edit typed: Text,
  yard_pens: List<ListedPen>,
  first_pen_id: Str,
  date: time.Date,
) {
  var pen_id = first_pen_id
  live matches = Server.herd.search(@typed)
  live listing = pen_listing(@pen_id, date, @chosen.animals)

  <div class="stack">
    <PenSelect label="From pen" pen_id={edit @pen_id} yard_pens={yard_pens}/>
    if @listing.is_ready { <PenTiles listing={@listing} chosen={edit @chosen}/> }
    // This is below the tiles, so that they stay put while it fills.
    <fieldset class="picker-field" name="typed">
      <label for="chosen-animals">"Animals that moved"</label>
      <MultiSelect
        id="chosen-animals"
        placeholder="Or type a tag from any pen"
        no_options="No tag matches."
        chosen={@listing.relabeled}
        options={@matches.map(found => found.map(choice => option(choice)))}
        on.search={@typed = value}
        on.change={@chosen.set(value)}
      >
        view row(offered) { <MatchRow offered={offered} matches={@matches else []}/> }
      </MultiSelect>
    </fieldset>
    <LeaversWarning leavers={@listing.left_any_pen} chosen={@chosen}/>
    <FormerWearers
      tags={@listing.relabeled.map(it => it.label)}
      date={date}
      advice="moved, choose"
    />
  </div>
}

// This goes by the whole yard's leavers, since an animal may be chosen from any pen, or by a link.
view LeaversWarning(leavers: List<Leaver>, chosen: Chosen) {
  live chosen_ids = Set.of(chosen.ids())
  live tags = leavers.filter(it => @chosen_ids.has(it.id)).map(it => it.tag)

  if not @tags.is_empty() {
    <p class="alert warning leavers-warning" role="alert">
      "{words.animals(@tags.size)} in this move left the yard that day: {@tags.join(", ")}. Include an animal only if it made this move before it left."
    </p>
  }
}

view MatchRow(offered: Option, matches: List<Choice>) {
  <span class="tag">{offered.label}</span>
  <span class="muted">" {matches.first_where(it => it.id == offered.value)?.place else ""}"</span>
}
