// One treatment, and which animals it holds.
import ./animal { Animal }
import ./days { Day, Span, far_off }

pub type Medicine = Text
  where not it.is_blank() and it.char_count() <= 80, "Name the medicine, in up to 80 characters."

// The longest waits in use are about two years.
pub type WaitDays = Int where 0 <= it <= 999, "Enter a whole number of days, from 0 to 999."

// It's `one` of them when a tag could only be half read. That holds them all just the same.
pub type Treated = all | one

// Each animal's lookup gets a copy of the record, so the ids are shared and not copied with it.
pub data Group { animal_ids: Frozen<Set<Text>>, treated: Treated }

// Medicated feed, from its treatment's day on. `last_day` is none while it's still running.
pub data Course { pen_id: Text, last_day: Day? }

// A treatment names a pen when the animal's ear tag couldn't be read. Each Text is an id.
pub type Target = animal(Text) | pen(Text) | group(Group) | feed(Course)

pub fn Target.names(self, animal_id: Str) -> Bool {
  claim result
    == (self == :animal(animal_id) or (self is :group(group) and group.animal_ids.has(animal_id)))

  match self {
    :animal(id) => id == animal_id
    :group(group) => group.animal_ids.has(animal_id)
    :pen(_) | :feed(_) => false
  }
}

pub fn Target.animal_ids(self) -> List<Text> {
  claim every id: Text { result.has(id) == @names(id) }

  match self {
    :animal(id) => [id]
    :group(group) => group.animal_ids.keys()
    :pen(_) | :feed(_) => []
  }
}

// The id of its one animal or pen, which a group doesn't have.
pub fn Target.id(self) -> Text? {
  if self is :animal(id) { id } else { @pen_id() }
}

pub fn Target.pen_id(self) -> Text? {
  match self {
    :pen(id) => id
    :feed(course) => course.pen_id
    :animal(_) | :group(_) => none
  }
}

// Its `id` is also that of the log's entry, which says who recorded it. In a correction, `replaces`
// is the id of the record that was struck out for it, unless an early release saved it.
pub data Treatment {
  id: Text,
  day: Day,
  target: Target,
  medicine: Medicine,
  wait_days: WaitDays,
  is_struck: Bool = false,
  replaces: Text? = none,
}

pub fn Treatment.is_running(self) -> Bool { @target is :feed(course) and course.last_day is none }

// The days on which it's given. A course that's running is taken to go on for good, so no hold
// depends on when it was worked out, or lapses because nobody has entered anything.
pub fn Treatment.days(self) -> Span {
  claim every day: Day {
    result.has(day)
      == if @target is :feed(course) {
        @day <= day <= (course.last_day else day)
      } else {
        day == @day
      }
  }

  Span {
    first: @day,
    last: if @target is :feed(course) { course.last_day else far_off } else { @day },
  }
}

// The latest day that its record has.
pub fn Treatment.latest_day(self) -> Day {
  claim every day: Day {
    (result <= day)
      == (@day <= day and (@target is not :feed(course) or (course.last_day else day) <= day))
  }

  if @target is :feed(course) { max(@day, course.last_day else @day) } else { @day }
}

// The day on which the wait starts for an animal that it reaches. That's `far_off` while the animal
// is still on the feed.
pub fn Treatment.last_dose(self, animal: Animal) -> Day {
  claim result == @day or (@target is :feed(_) and @days().has(result))
  claim every day: Day {
    if @target is :feed(course) and @days().has(day) and animal.was_in(course.pen_id, day) {
      day <= result and animal.was_in(course.pen_id, result)
    }
  }

  :feed(course) = @target else return @day
  animal.last_day_in(course.pen_id, @days()) else @day
}

// The first day on which this no longer stops a shipment. That comes after every Day for an animal
// that's still on the feed, unless there's no wait.
pub fn Treatment.clear_after(self, last_dose: Day) -> Int {
  if last_dose == far_off and @wait_days == 0 { @day } else { last_dose + @wait_days }
}

pub fn Treatment.clear_on(self, animal: Animal) -> Int { @clear_after(@last_dose(animal)) }

// Whether this animal was, or may have been, one that got the medicine.
pub fn Treatment.reaches(self, animal_id: Str, animal: Animal) -> Bool {
  if @is_struck { return false }
  match @target {
    :animal(_) | :group(_) => @target.names(animal_id)
    :pen(id) => animal.was_in(id, @day)
    :feed(course) => animal.last_day_in(course.pen_id, @days()) is not none
  }
}

pub fn Treatment.holds(self, animal_id: Str, animal: Animal, day: Day) -> Bool {
  // The brief's rule, written out. A course's is `a_course_is_a_treatment_each_day`.
  claim @target is :feed(_)
    or result
      == (not @is_struck
        and day - @day < @wait_days
        and (@target.names(animal_id) or (@target is :pen(id) and animal.was_in(id, @day))))

  day < @clear_on(animal) and @reaches(animal_id, animal)
}

// Whether the animal was shipped during this wait.
pub fn Treatment.flags(self, animal_id: Str, animal: Animal) -> Bool {
  claim result == would_have_blocked(self, animal_id, animal)

  departure = animal.departure else return false

  // If any dose would have held it, its last one would.
  prove if @holds(animal_id, animal, departure.day) and @day <= departure.day {
    @days().has(@last_dose(animal))
      and @as_given_on(@last_dose(animal)).holds(animal_id, animal.before_leaving(), departure.day)
  }

  departure.shipment_id is not none
    and @day <= departure.day
    and @holds(animal_id, animal, departure.day)
}

// Whether the animal was shipped, and a dose given by then would have held it while it was still on
// the yard.
pub spec fn would_have_blocked(treatment: Treatment, animal_id: Text, animal: Animal) -> Bool {
  animal.departure is some(departure) and departure.shipment_id is not none and any day: Day {
    treatment.days().has(day)
      and day <= departure.day
      and treatment.as_given_on(day).holds(animal_id, animal.before_leaving(), departure.day)
  }
}

// The treatment of its pen that a course stands for on one of its days.
pub spec fn Treatment.as_given_on(self, day: Day) -> Treatment {
  if @target is :feed(course) {
    Treatment { ..self, day, target: :pen(course.pen_id) }
  } else {
    self
  }
}

// On any day that no record is dated after, a course holds and flags an animal just when a
// treatment of its pen on one of its days would, through that day if it's running.
pub proof fn a_course_is_a_treatment_each_day(
  fed: Treatment,
  course: Course,
  id: Text,
  animal: Animal,
  today: Day,
) {
  require fed.target == :feed(course) and animal.has_nothing_after(today)
  require fed.day <= today and (course.last_day else today) <= today
  claim fed.holds(id, animal, today) == any day: Day {
    fed.day <= day <= (course.last_day else today) and fed.as_given_on(day).holds(id, animal, today)
  }

  claim fed.flags(id, animal) == any day: Day {
    fed.day <= day <= (course.last_day else today) and fed.as_given_on(day).flags(id, animal)
  }
}

// An animal that's eating medicated feed is never let go, however long ago anything was entered.
pub proof fn an_animal_on_feed_is_held(
  fed: Treatment,
  id: Text,
  animal: Animal,
  pen_id: Text,
  day: Day,
) {
  require fed.target == :feed(Course { pen_id, last_day: none }) and not fed.is_struck
  require fed.wait_days > 0 and fed.day <= day and animal.was_in(pen_id, day)
  claim fed.holds(id, animal, day)
}

// An unreadable tag never lets the treated animal go early. Wherever it was that day, naming that
// pen holds it for just as long as naming the animal would have.
pub proof fn a_pen_holds_like_a_tag(
  named: Treatment,
  id: Text,
  animal: Animal,
  pen_id: Text,
  day: Day,
) {
  require named.target == :animal(id) and animal.was_in(pen_id, named.day)
  claim Treatment { ..named, target: :pen(pen_id) }.holds(id, animal, day)
    == named.holds(id, animal, day)
}

// Moving an animal out of a treated pen, that day or later, doesn't lift its hold.
pub proof fn a_hold_follows_the_animal(
  treatment: Treatment,
  id: Text,
  before: Animal,
  after: Animal,
  move: animal.Move,
  day: Day,
) {
  require after.moves == before.moves + [move] or after.moves == [move] + before.moves
  require after == Animal { ..before, moves: after.moves } and treatment.day <= move.day
  require treatment.target is not :feed(_)
  claim if treatment.holds(id, before, day) { treatment.holds(id, after, day) }
}

// Nor can an animal be taken off the feed and shipped the same day.
pub proof fn a_course_follows_the_animal(
  fed: Treatment,
  id: Text,
  before: Animal,
  after: Animal,
  move: animal.Move,
  today: Day,
) {
  require after.moves == before.moves + [move] or after.moves == [move] + before.moves
  require after == Animal { ..before, moves: after.moves } and move.day == today
  require fed.target is :feed(_) and fed.latest_day() <= today and before.has_nothing_after(today)
  claim if fed.holds(id, before, today) { fed.holds(id, after, today) }

  // The day on which its wait started is still a day that it was in the pen.
  if fed.target is :feed(course) {
    last = min(fed.last_dose(before), today)
    prove if fed.reaches(id, before) {
      before.was_in(course.pen_id, last) and after.was_in(course.pen_id, last)
    }
  }
}
