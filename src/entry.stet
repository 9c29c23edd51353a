// One entry in the yard's log. Every change to an animal, a treatment or a name adds one.
import server/store
import ./animal { Came, Departure }
import ./days { Day }

pub type Note = Text where it.char_count() <= 500, "Keep it to 500 characters."

// Whatever undoes a record has to say why.
pub type Reason = Text
  where not it.is_blank() and it.char_count() <= 500, "Say why, in up to 500 characters."

pub type Destination = Text
  where not it.is_blank() and it.char_count() <= 80,
    "Say where they're going, in up to 80 characters."

pub data Arrival { tag: Text, day: Day, pen_id: Text }

// A hand's answer to when a move came, and the animals that they were asked about.
pub data MoveOrder { came: Came, animal_ids: List<Text> }

pub fn came_for(order: MoveOrder?, animal_id: Text) -> Came? {
  claim every came: Came {
    (result == came) == (order is some(it) and it.came == came and it.animal_ids.has(animal_id))
  }

  if order is some(it) and it.animal_ids.has(animal_id) { it.came } else { none }
}

// Both cases hold an id.
pub type Named = pen(Text) | person(Text)

pub fn Named.id(self) -> Text {
  match self {
    :pen(id) | :person(id) => id
  }
}

pub type Event =
  | arrived(pen_id: Text)
  | moved(pen_id: Text, is_visit: Bool)
  | treated                            // The treatment has the entry's id.
  | shipped(destination: Destination)  // The entry is the shipment.
  | struck_treatment(treatment_id: Text)
  | struck_move(move_id: Text)
  | corrected(was: Arrival, now: Arrival)
  | taken_off
  | put_back(undone: Departure)
  | renamed(named: Named, was: Text, now: Text)
  | ended_course(treatment_id: Text)  // The entry's day is the course's last.

// `day` is when it happened, and `entered_at` is when someone wrote it down.
pub data Entry {
  event: Event,
  day: Day,
  animal_ids: List<Text>,
  note: Note,
  author_id: Text,
  entered_at: Moment,
  order: MoveOrder? = none,  // Only a move has one.
}

// `strikes` finds the entry that strikes out a treatment, `ends` the one that ends a course,
// `old_tag` those that gave up a tag, and `renamed` those that gave a pen or a person a new name.
pub data EntryIndexes {
  animal: store.Index<Text>,
  shipped_on: store.Index<Int>,
  strikes: store.Index<Text>,
  old_tag: store.Index<Text>,
  renamed: store.Index<Text>,
  ends: store.Index<Text>,
}

pub EntryIndexes is store.Indexes<Text, Entry> {
  fn add_keys(edit self, _id: Text, entry: Entry) {
    claim every id: Text {
      @animal.has(id) == (old @animal.has(id) or entry.animal_ids.has(id))
        and @strikes.has(id) == (old @strikes.has(id) or entry.event == :struck_treatment(id))
        and @ends.has(id) == (old @ends.has(id) or entry.event == :ended_course(id))
        and @renamed.has(id)
          == (old @renamed.has(id) or (entry.event is :renamed(named, _, _) and named.id() == id))
    }

    for id in entry.animal_ids { @animal.add(id) }
    if entry.event is :shipped(_) { @shipped_on.add(entry.day) }
    if entry.event is :struck_treatment(id) { @strikes.add(id) }
    if entry.event is :ended_course(id) { @ends.add(id) }
    if entry.event is :corrected(was, now) and was.tag != now.tag { @old_tag.add(was.tag) }
    if entry.event is :renamed(named, _, _) { @renamed.add(named.id()) }
  }
}
