// What all of the yard's treatments together mean for one animal. Holds and flags are never saved,
// but worked out from the records each time, so a late record counts just as a prompt one would.
import server/store
import ./animal { Animal }
import ./days { Day, Span }
import ./treatment { Treatment }

// `given` is by the id of each animal or pen that was named, and then by the day, which for
// a course is its first. The other two have only courses, by the pen's id. `fed` has each day of
// one that has ended, and `running` the first day of one that hasn't.
pub data TreatmentIndexes {
  given: store.Index<(Text, Int)>,
  fed: store.Index<(Text, Int)>,
  running: store.Index<(Text, Int)>,
}

pub TreatmentIndexes is store.Indexes<Text, Treatment> {
  fn add_keys(edit self, _id: Text, treatment: Treatment) {
    claim every key: (Text, Int) {
      @given.has(key)
        == (old @given.has(key) or (is_for(treatment, key.0) and key.1 == treatment.day))
    }

    claim every key: (Text, Int) {
      @fed.has(key)
        == (old @fed.has(key) or (feeds(treatment, key.0, key.1) and not treatment.is_running()))
    }

    claim every key: (Text, Int) {
      @running.has(key)
        == (old @running.has(key)
          or (treatment.is_running() and is_for(treatment, key.0) and key.1 == treatment.day))
    }

    for id in treatment.target.animal_ids() { @given.add((id, treatment.day)) }
    if treatment.target.pen_id() is some(id) { @given.add((id, treatment.day)) }
    :feed(course) = treatment.target else return
    match course.last_day {
      some(last) => for day in treatment.day..=last { @fed.add((course.pen_id, day)) }
      none => @running.add((course.pen_id, treatment.day))
    }
  }
}

spec fn is_for(treatment: Treatment, target_id: Text) -> Bool {
  treatment.target.names(target_id) or treatment.target.pen_id() == target_id
}

// Whether this is a course in that pen, and that's one of its days.
pub spec fn feeds(treatment: Treatment, pen_id: Text, day: Int) -> Bool {
  treatment.target is :feed(course)
    and course.pen_id == pen_id
    and treatment.day <= day <= (course.last_day else day)
}

pub type Treatments = store.Table<Text, Treatment, store.InMemory, TreatmentIndexes>

// Every treatment that the animal had or may have had, whether or not its wait is over.
pub fn reaching(treatments: Treatments, animal_id: Text, animal: Animal) -> List<Treatment> {
  claim every treatment: Treatment {
    result.has(treatment)
      == (is_on_record(treatments, treatment) and treatment.reaches(animal_id, animal))
  }

  var target_ids = animal.pen_ids()
  target_ids.add(animal_id)
  var found = List<Treatment>()
  for target_id in target_ids {
    invariant every treatment: Treatment {
      is_wanted = is_on_record(treatments, treatment) and treatment.reaches(animal_id, animal)
      if found.has(treatment) {
        is_wanted
      } else {
        not is_wanted or _rest.has(treatment.target.pen_id() else animal_id)
      }
    }

    // A pen such as Receiving has years of treatments, and every animal has been through it.
    span = if target_id == animal_id { Span {} } else { animal.span_in(target_id) else continue }
    found.append(naming(treatments, target_id, span).filter(it => it.reaches(animal_id, animal)))
  }

  found
}

// The treatments that name this animal or pen, and were given or begun on these days, and the
// courses that were already under way.
fn naming(treatments: Treatments, target_id: Text, span: Span) -> List<Treatment> {
  claim every treatment: Treatment {
    result.has(treatment)
      == (is_on_record(treatments, treatment)
        and is_for(treatment, target_id)
        and (span.has(treatment.day)
          or (treatment.day < span.first and feeds(treatment, target_id, span.first))))
  }

  ids = ids_naming(treatments, target_id, span.first, span.last)
  var found = treatments.get_all(ids).map(((_, treatment)) => treatment)
  if span.first > 0 {
    found.append(courses_on(treatments, target_id, span.first).filter(it => it.day < span.first))
  }

  found
}

// The courses in this pen that have this as one of their days, even if they're struck out.
pub fn courses_on(treatments: Treatments, pen_id: Text, day: Day) -> List<Treatment> {
  claim every treatment: Treatment {
    result.has(treatment) == (is_on_record(treatments, treatment) and feeds(treatment, pen_id, day))
  }

  ended = treatments.all_with_key(it => it.fed, (pen_id, day)).keys()
  running = treatments.all_by(it => it.running).from((pen_id, 0)).through((pen_id, day)).keys()
  treatments.get_all(ended + running).map(((_, treatment)) => treatment)
}

fn ids_naming(treatments: Treatments, target_id: Text, first: Int, last: Int) -> List<Text> {
  claim every id: Text {
    result.has(id)
      == (treatments.row(id) is some(it) and is_for(it, target_id) and first <= it.day <= last)
  }

  treatments.all_by(it => it.given).from((target_id, first)).through((target_id, last)).keys()
}

pub spec fn is_on_record(treatments: Treatments, treatment: Treatment) -> Bool {
  any id: Text { treatments.row(id) == treatment }
}

// The treatments that stop the animal from being shipped on this day.
pub fn holds(treatments: Treatments, animal_id: Text, animal: Animal, day: Day) -> List<Treatment> {
  claim every treatment: Treatment {
    result.has(treatment)
      == (is_on_record(treatments, treatment) and treatment.holds(animal_id, animal, day))
  }

  reaching(treatments, animal_id, animal).filter(treatment => day < treatment.clear_on(animal))
}

pub fn is_clear(treatments: Treatments, animal_id: Text, animal: Animal, day: Day) -> Bool {
  claim result == nothing_holds(treatments, animal_id, animal, day)

  holds(treatments, animal_id, animal, day).is_empty()
}

// This looks at every row, where the code goes by an index.
pub spec fn nothing_holds(
  treatments: Treatments,
  animal_id: Text,
  animal: Animal,
  day: Day,
) -> Bool {
  every id: Text {
    if treatments.row(id) is some(treatment) { not treatment.holds(animal_id, animal, day) }
  }
}

// The first day on which the animal may be shipped, or none if no treatment has reached it. It's
// after every Day while the animal is held on feed.
pub fn clear_date(treatments: Treatments, animal_id: Text, animal: Animal) -> Int? {
  claim every day: Day {
    nothing_holds(treatments, animal_id, animal, day)
      == (result is not some(clear_on) or clear_on <= day)
  }

  reaching(treatments, animal_id, animal).map(treatment => treatment.clear_on(animal)).max()
}

// The treatments that flag a shipped animal. It was clear by the records of the time, so each of
// these is down to a record that was entered later.
pub fn flags(treatments: Treatments, animal_id: Text, animal: Animal) -> List<Treatment> {
  claim every treatment: Treatment {
    result.has(treatment)
      == (is_on_record(treatments, treatment) and would_have_blocked(treatment, animal_id, animal))
  }

  reaching(treatments, animal_id, animal).filter(treatment => treatment.flags(animal_id, animal))
}

// The ids of the treatments that flag the animal as it was, but not as it is now.
pub fn lost_flags(treatments: Treatments, animal_id: Text, was: Animal, now: Animal) -> List<Text> {
  claim every id: Text {
    result.has(id) == any treatment: Treatment {
      treatment.id == id
        and is_on_record(treatments, treatment)
        and would_have_blocked(treatment, animal_id, was)
        and not would_have_blocked(treatment, animal_id, now)
    }
  }

  flags(treatments, animal_id, was).filter(it => not it.flags(animal_id, now)).map(it => it.id)
}

// Whether the animal was shipped, and a dose given by then would have held it while it was still on
// the yard.
pub spec fn would_have_blocked(treatment: Treatment, animal_id: Text, animal: Animal) -> Bool {
  animal.departure is some(departure) and departure.shipment_id is not none and any day: Day {
    treatment.days().has(day)
      and day <= departure.day
      and treatment.as_given_on(day).holds(animal_id, animal.before_leaving(), departure.day)
  }
}

// Nobody is sent after a good load. An animal that's let through isn't flagged until a record
// changes.
pub proof fn a_clear_shipment_has_no_flags(
  treatments: Treatments,
  id: Text,
  shipped: Animal,
  day: Day,
) {
  require shipped.departure?.day == day
    and nothing_holds(treatments, id, shipped.before_leaving(), day)
  claim every treatment: Treatment {
    not (is_on_record(treatments, treatment) and would_have_blocked(treatment, id, shipped))
  }
}
