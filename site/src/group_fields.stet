// Chooses the animals of a group treatment, by typing their tags or by ticking them.
import time
import widgets/combobox { Option }
import ../../share/tags
import ../../share/tags { Tag }
import ../../src/groups { NewGroup }
import ../../src/herd
import ../../src/pens { ListedPen }
import ../../src/treatment { Treated }
import ./animal_picker { PenSelect, PenTiles, Tiles }
import ./former_wearers { FormerWearers }
import ./typed_tags { TypedTags }

// What's in the fields.
pub data GroupEntry {
  ticked: List<Option> = [],
  typed: TypedTags = TypedTags.list("", []),
  treated: Treated? = none,
}

// Fails if what's typed isn't a list of tags.
pub fn GroupEntry.group(self) -> NewGroup {
  listed: List<Tag> = if @typed.text.is_blank() { [] } else { tags.read_list(@typed.text) }
  kept = @typed.kept()
  NewGroup {
    animal_ids: @ticked.map(it => it.value) + kept.values(),
    tags: listed.filter(tag => not kept.has(tag)),
    treated: @treated,
  }
}

// In a correction, `reached` is the animals that the record reaches, and `offered` those of them
// that have a box to tick, whichever pen is shown.
pub view GroupFields(
  edit entry: GroupEntry,
  reached: List<Option>,
  offered: List<Option>,
  yard_pens: List<ListedPen>,
  first_pen_id: Str,
  date: time.Date,
) {
  var pen_id = first_pen_id
  live in_pen = Server.herd.in_pen(@pen_id, date)
  live all_leavers = Server.herd.leavers(date)
  live leavers = (@all_leavers else []).filter(it => it.pen_id == @pen_id)
  live in_pen_ids = Set.of((@in_pen else []).map(it => it.id) + @leavers.map(it => it.id))

  // An animal that's dropped from the record stays here, so that it can be ticked again.
  live known = Map.of(offered + @entry.ticked, it => (it.value, it.label))
  live present_tags = Server.herd.present_tags(@known.keys())
  live listed =
    @known.map((id, tag) => Option { value: id, label: @present_tags?.get(id) else tag })
  live others = @listed.filter(it => not @in_pen_ids.has(it.value))

  live typed_tags = @entry.typed.tags_now(reached)
  live ticked_ids = Set.of(@entry.ticked.map(it => it.value))
  live chosen_tags =
    @listed.filter(it => @ticked_ids.has(it.value)).map(it => it.label) + @typed_tags

  <div class="stack">
    <div>
      <label>
        "Ear tags"
        <textarea
          name="tags"
          rows="2"
          placeholder="101 to 140, 152, 160"
          value={@entry.typed.text_now(reached)}
          on.input={@entry.typed = TypedTags.list(value, reached)}
        ></textarea>
      </label>
    </div>
    <PenSelect label="Or tick them in a pen" pen_id={edit @pen_id} yard_pens={yard_pens}/>
    if not @pen_id.is_empty() and @in_pen is some(staying) and @all_leavers is not none {
      <PenTiles staying={staying} leavers={@leavers} chosen={edit @entry.ticked}/>
    }
    if not @others.is_empty() {
      <fieldset class="other-animals">
        <legend>
          if @pen_id.is_empty() { "Animals" } else { "Other animals" }
        </legend>
        <Tiles all_label="All of these" animals={@others} chosen={edit @entry.ticked}/>
      </fieldset>
    }
    <FormerWearers tags={@chosen_tags} date={date} advice="treated, choose"/>
  </div>
  if @chosen_tags.size > 1 {
    <TreatedQuestion treated={@entry.treated} on.answer={@entry.treated = value}/>
  }
}

// Neither answer is picked at first, so that nobody saves one by accident.
view TreatedQuestion(treated: Treated?, on.answer: Treated) {
  <fieldset class="choices" name="treated">
    <legend>"How many of them were treated? Either way, all are held."</legend>
    for choice in [Treated.all, :one] {
      <label>
        <input
          type="radio"
          name="treated"
          value={choice.name}
          checked={treated == choice}
          on.change={on.answer(choice)}
        />
        if choice is :all { "All of them" } else { "One of them" }
      </label>
    }
  </fieldset>
}
