// Chooses the animals of a group treatment, by typing their tags or by ticking them.
import time
import widgets/combobox { Option }
import ../../share/tags
import ../../share/tags { Tag }
import ../../src/groups { NewGroup }
import ../../src/pens { ListedPen }
import ../../src/treatment { Treated }
import ./chosen { Chosen }
import ./former_wearers { FormerWearers }
import ./pen_tiles { PenSelect, PenTiles, Tiles, pen_listing }
import ./typed_tags { TypedTags }

// What's in the fields.
pub data GroupEntry {
  ticked: Chosen = Chosen([]),
  typed: TypedTags = TypedTags.list("", []),
  treated: Treated? = none,
}

// Fails if what's typed isn't a list of tags.
pub fn GroupEntry.group(self) -> NewGroup {
  listed: List<Tag> = if @typed.text.is_blank() { [] } else { tags.read_list(@typed.text) }
  kept = @typed.kept()
  NewGroup {
    animal_ids: @ticked.ids() + kept.values(),
    tags: listed.filter(tag => not kept.has(tag)),
    treated: @treated,
  }
}

// In a correction, `reached` is the animals that the record reaches, and `offered` those of them
// that have a box to tick, whichever pen is shown.
pub view GroupFields(
  edit entry: GroupEntry,
  reached: List<Option>,
  offered: List<Option>,
  yard_pens: List<ListedPen>,
  first_pen_id: Str,
  date: time.Date,
) {
  var pen_id = first_pen_id

  // An animal that's dropped from the record stays here, so that it can be ticked again.
  live known = Map.of(offered + @entry.ticked.animals, it => (it.value, it)).values()
  live listing = pen_listing(@pen_id, date, @known)
  live in_pen_ids = Set.of((@listing.staying + @listing.left).map(it => it.value))
  live others = @listing.relabeled.filter(it => not @in_pen_ids.has(it.value))

  live typed_tags = @entry.typed.tags_now(reached)
  live ticked_ids = Set.of(@entry.ticked.ids())
  live chosen_tags =
    @listing.relabeled.filter(it => @ticked_ids.has(it.value)).map(it => it.label) + @typed_tags

  <div class="stack">
    <div>
      <label>
        "Ear tags"
        <textarea
          name="tags"
          rows="2"
          placeholder="101 to 140, 152, 160"
          value={@entry.typed.text_now(reached)}
          on.input={@entry.typed = TypedTags.list(value, reached)}
        ></textarea>
      </label>
    </div>
    <PenSelect label="Or tick them in a pen" pen_id={edit @pen_id} yard_pens={yard_pens}/>
    if @listing.is_ready {
      <PenTiles listing={@listing} chosen={edit @entry.ticked}/>
    }
    if not @others.is_empty() {
      <fieldset class="other-animals">
        <legend>
          if @pen_id.is_empty() { "Animals" } else { "Other animals" }
        </legend>
        <Tiles all_label="All of these" animals={@others} chosen={edit @entry.ticked}/>
      </fieldset>
    }
    <FormerWearers tags={@chosen_tags} date={date} advice="treated, choose"/>
  </div>
  if @chosen_tags.size > 1 {
    <TreatedQuestion treated={@entry.treated} on.answer={@entry.treated = value}/>
  }
}

// Neither answer is picked at first, so that nobody saves one by accident.
view TreatedQuestion(treated: Treated?, on.answer: Treated) {
  <fieldset class="choices" name="treated">
    <legend>"How many of them were treated? Either way, all are held."</legend>
    for choice in [Treated.all, :one] {
      <label>
        <input
          type="radio"
          name="treated"
          value={choice.name}
          checked={treated == choice}
          on.change={on.answer(choice)}
        />
        if choice is :all { "All of them" } else { "One of them" }
      </label>
    }
  </fieldset>
}
