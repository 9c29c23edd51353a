// The animals that are chosen on a form, and which of them "The whole pen" ticked.
import time
import widgets/combobox { Option }

pub data WholePen { pen_id: Text, date: time.Date }

// An animal's label is its tag, which may have changed since.
pub type Chosen {
  pub readonly animals: List<Option>,
  ticked_with: Map<Text, WholePen> = Map(),  // by the animal's id
}

pub fn Chosen.new(animals: List<Option>) -> Chosen { Chosen { animals } }

pub fn Chosen.ids(self) -> List<Text> { @animals.map(it => it.value) }

// An animal that was already chosen some other way doesn't become one of the whole pen's.
pub fn Chosen.add(edit self, added: [Option], whole_pen: WholePen? = none) {
  (had, ids) = (Set.of(@ids()), Set.of(added.map(it => it.value)))
  if whole_pen is some(pen) {
    for id in ids {
      if @ticked_with.has(id) or not had.has(id) { @ticked_with[id] = pen }
    }
  }

  @animals.retain(it => not ids.has(it.value))
  @animals.extend(added)
}

pub fn Chosen.remove(edit self, ids: [Text]) {
  removed = Set.of(ids)
  @set(@animals.filter(it => not removed.has(it.value)))
}

pub fn Chosen.set(edit self, take animals: List<Option>) {
  @animals = animals
  ids = Set.of(@ids())
  @ticked_with.retain((id, _) => ids.has(id))
}

// For each animal that a whole pen ticked for some other date, its id and that pen's.
pub fn Chosen.ticked_for_other_dates(self, date: time.Date) -> Map<Text, Text> {
  ids = @ticked_with.keys().filter(id => @ticked_with[id].date != date)
  Map.of(ids, id => (id, @ticked_with[id].pen_id))
}
