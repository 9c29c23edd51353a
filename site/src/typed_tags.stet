// How a correction keeps its animals when their tags change. Typing the tag of one of the record's
// own animals means that very animal, whatever it's called by the time that the form is saved.
//
// Each `own` is those animals, with their present tags.
import widgets/combobox { Option }
import ../../share/tags

data TypedTag { tag: Text, kept_id: Text? }

// A field's text, and the tags in it, as of the last keystroke.
pub type TypedTags { pub readonly text: Text, found: List<TypedTag> }

pub fn TypedTags.one(text: Str, own: [Option]) -> TypedTags {
  TypedTags { text, found: look_up([tags.normalized(text)], own) }
}

// Text that isn't a list, such as half of a range, has no tags yet.
pub fn TypedTags.list(text: Str, own: [Option]) -> TypedTags {
  listed = tags.read_list(text) catch _ { return TypedTags { text, found: [] } }
  TypedTags { text, found: look_up(listed, own) }
}

fn look_up(typed: [Text], own: [Option]) -> List<TypedTag> {
  ids = Map.of(own, it => (it.label, it.value))
  typed.map(tag => TypedTag { tag, kept_id: ids.get(tag) })
}

// The ids of the animals that are kept, by the tags that were typed for them.
pub fn TypedTags.kept(self) -> Map<Text, Text> {
  Map.of(@found.filter_map(it => (it.tag, try it.kept_id)), it => it)
}

pub fn TypedTags.tags_now(self, own: [Option]) -> List<Text> {
  present = Map.of(own, it => (it.value, it.label))
  @found.map(it => if it.kept_id is some(id) { present.get(id) else it.tag } else { it.tag })
}

// What the field shows, which is just what was typed until a kept animal's tag changes.
pub fn TypedTags.text_now(self, own: [Option]) -> Text {
  present = @tags_now(own)
  if present == @found.map(it => it.tag) { @text } else { present.join(", ") }
}
