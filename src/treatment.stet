// One treatment, and which animals it holds.
import ./animal { Animal }
import ./days { Day }

pub type Medicine = Text
  where not it.is_blank() and it.char_count() <= 80, "Name the medicine, in up to 80 characters."

// The longest waits in use are about two years.
pub type WaitDays = Int where 0 <= it <= 999, "Enter a whole number of days, from 0 to 999."

// A treatment names a pen when the animal's ear tag couldn't be read. Both cases hold an id.
pub type Target = animal(Text) | pen(Text)

pub fn Target.id(self) -> Text {
  match self {
    :animal(id) | :pen(id) => id
  }
}

// The animal that's named, if one is.
pub fn Target.animal_ids(self) -> List<Text> {
  if self is :animal(id) { [id] } else { [] }
}

// Its `id` is also that of the log's entry, which says who recorded it.
pub data Treatment {
  id: Text,
  day: Day,
  target: Target,
  medicine: Medicine,
  wait_days: WaitDays,
  is_struck: Bool = false,
}

// The first day on which this no longer stops a shipment.
pub fn Treatment.clear_on(self) -> Int { @day + @wait_days }

// Whether this animal was, or may have been, the one that got the medicine.
pub fn Treatment.reaches(self, animal_id: Str, animal: Animal) -> Bool {
  if @is_struck { return false }
  match @target {
    :animal(id) => id == animal_id
    :pen(id) => animal.was_in(id, @day)
  }
}

pub fn Treatment.holds(self, animal_id: Str, animal: Animal, day: Day) -> Bool {
  // The brief's rule, written out.
  claim result
    == (not @is_struck
      and day - @day < @wait_days
      and (@target == :animal(animal_id) or (@target is :pen(id) and animal.was_in(id, @day))))

  day < @clear_on() and @reaches(animal_id, animal)
}

// Whether the animal was shipped during this wait.
pub fn Treatment.flags(self, animal_id: Str, animal: Animal) -> Bool {
  departure = animal.departure else return false
  departure.shipment_id is not none
    and @day <= departure.day
    and @holds(animal_id, animal, departure.day)
}

// An unreadable tag never lets the treated animal go early. Wherever it was that day, naming that
// pen holds it for just as long as naming the animal would have.
pub proof fn a_pen_holds_like_a_tag(
  named: Treatment,
  id: Text,
  animal: Animal,
  pen_id: Text,
  day: Day,
) {
  require named.target == :animal(id) and animal.was_in(pen_id, named.day)
  claim Treatment { ..named, target: :pen(pen_id) }.holds(id, animal, day)
    == named.holds(id, animal, day)
}

// Moving an animal out of a treated pen, that day or later, doesn't lift its hold.
pub proof fn a_hold_follows_the_animal(
  treatment: Treatment,
  id: Text,
  before: Animal,
  after: Animal,
  move: animal.Move,
  day: Day,
) {
  require after.moves == before.moves + [move] or after.moves == [move] + before.moves
  require after == Animal { ..before, moves: after.moves } and treatment.day <= move.day
  claim if treatment.holds(id, before, day) { treatment.holds(id, after, day) }
}
