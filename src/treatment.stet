// One treatment, and which animals it holds.
import ./animal { Animal }
import ./days { Day }

pub type Medicine = Text
  where not it.is_blank() and it.char_count() <= 80, "Name the medicine, in up to 80 characters."

// The longest waits in use are about two years.
pub type WaitDays = Int where 0 <= it <= 999, "Enter a whole number of days, from 0 to 999."

// It's `one` of them when a tag could only be half read. That holds them all just the same.
pub type Treated = all | one

// Each animal's lookup gets a copy of the record, so the ids are shared and not copied with it.
pub data Group { animal_ids: Frozen<Set<Text>>, treated: Treated }

// A treatment names a pen when the animal's ear tag couldn't be read. Each Text is an id.
pub type Target = animal(Text) | pen(Text) | group(Group)

pub fn Target.names(self, animal_id: Str) -> Bool {
  claim result
    == (self == :animal(animal_id) or (self is :group(group) and group.animal_ids.has(animal_id)))

  match self {
    :animal(id) => id == animal_id
    :group(group) => group.animal_ids.has(animal_id)
    :pen(_) => false
  }
}

pub fn Target.animal_ids(self) -> List<Text> {
  claim every id: Text { result.has(id) == @names(id) }

  match self {
    :animal(id) => [id]
    :group(group) => group.animal_ids.keys()
    :pen(_) => []
  }
}

pub fn Target.pen_id(self) -> Text? {
  if self is :pen(id) { id } else { none }
}

// Its `id` is also that of the log's entry, which says who recorded it.
pub data Treatment {
  id: Text,
  day: Day,
  target: Target,
  medicine: Medicine,
  wait_days: WaitDays,
  is_struck: Bool = false,
}

// The first day on which this no longer stops a shipment.
pub fn Treatment.clear_on(self) -> Int { @day + @wait_days }

// Whether this animal was, or may have been, the one that got the medicine.
pub fn Treatment.reaches(self, animal_id: Str, animal: Animal) -> Bool {
  if @is_struck { return false }
  match @target {
    :animal(_) | :group(_) => @target.names(animal_id)
    :pen(id) => animal.was_in(id, @day)
  }
}

pub fn Treatment.holds(self, animal_id: Str, animal: Animal, day: Day) -> Bool {
  // The brief's rule, written out.
  claim result
    == (not @is_struck
      and day - @day < @wait_days
      and (@target.names(animal_id) or (@target is :pen(id) and animal.was_in(id, @day))))

  day < @clear_on() and @reaches(animal_id, animal)
}

// Whether the animal was shipped during this wait.
pub fn Treatment.flags(self, animal_id: Str, animal: Animal) -> Bool {
  departure = animal.departure else return false
  departure.shipment_id is not none
    and @day <= departure.day
    and @holds(animal_id, animal, departure.day)
}

// An unreadable tag never lets the treated animal go early. Wherever it was that day, naming that
// pen holds it for just as long as naming the animal would have.
pub proof fn a_pen_holds_like_a_tag(
  named: Treatment,
  id: Text,
  animal: Animal,
  pen_id: Text,
  day: Day,
) {
  require named.target == :animal(id) and animal.was_in(pen_id, named.day)
  claim Treatment { ..named, target: :pen(pen_id) }.holds(id, animal, day)
    == named.holds(id, animal, day)
}

// Moving an animal out of a treated pen, that day or later, doesn't lift its hold.
pub proof fn a_hold_follows_the_animal(
  treatment: Treatment,
  id: Text,
  before: Animal,
  after: Animal,
  move: animal.Move,
  day: Day,
) {
  require after.moves == before.moves + [move] or after.moves == [move] + before.moves
  require after == Animal { ..before, moves: after.moves } and treatment.day <= move.day
  claim if treatment.holds(id, before, day) { treatment.holds(id, after, day) }
}
