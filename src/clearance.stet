// What all of the yard's treatments together mean for one animal. Holds and flags are never saved,
// but worked out from the records each time, so a late record counts just as a prompt one would.
import server/store
import ./animal { Animal }
import ./days { Day, Span }
import ./treatment { Treatment, would_have_blocked }

// `given` is by the id of the animal or pen that was named, and then by the day, which for a course
// is its first. Groups are in `member` instead, by each animal's id. The last two have only
// courses, by the pen's id: `fed` with each day of one that has ended, and `running` with the first
// day of one that hasn't.
pub data TreatmentIndexes {
  given: store.Index<(Text, Int)>,
  member: store.Index<Text>,
  fed: store.Index<(Text, Int)>,
  running: store.Index<(Text, Int)>,
}

pub TreatmentIndexes is store.Indexes<Text, Treatment> {
  // A proof can't follow a range of an index if this has a loop. So the loops are in helpers, which
  // are proved to return, and which only get indexes that are never read by a range.
  fn add_keys(edit self, _id: Text, treatment: Treatment) {
    if treatment.target.id() is some(id) { @given.add((id, treatment.day)) }
    match treatment.target {
      :group(group) => add_members(edit @member, group.animal_ids)
      :feed(course) if course.last_day is some(last) =>
        add_days(edit @fed, course.pen_id, treatment.day, last)
      :feed(course) => @running.add((course.pen_id, treatment.day))
      :animal(_) | :pen(_) => {}
    }
  }
}

fn add_members(edit index: store.Index<Text>, ids: Set<Text>) {
  claim every id: Text { index.has(id) == (old index.has(id) or ids.has(id)) }
  claim never panics
  claim terminates

  for id in ids { index.add(id) }
}

fn add_days(edit index: store.Index<(Text, Int)>, pen_id: Text, first: Day, last: Day) {
  claim every key: (Text, Int) {
    index.has(key) == (old index.has(key) or (key.0 == pen_id and first <= key.1 <= last))
  }

  claim never panics
  claim terminates

  for day in first..=last {
    invariant every key: (Text, Int) {
      index.has(key) == (old index.has(key) or (key.0 == pen_id and first <= key.1 < day))
    }

    index.add((pen_id, day))
  }
}

// Whether this is a course in that pen, and that's one of its days.
pub spec fn feeds(treatment: Treatment, pen_id: Text, day: Int) -> Bool {
  treatment.target is :feed(course)
    and course.pen_id == pen_id
    and treatment.day <= day <= (course.last_day else day)
}

pub type Treatments = store.Table<Text, Treatment, store.InMemory, TreatmentIndexes>

// Every treatment that the animal had or may have had, whether or not its wait is over.
pub fn reaching(treatments: Treatments, animal_id: Text, animal: Animal) -> List<Treatment> {
  claim every treatment: Treatment {
    result.has(treatment)
      == (is_on_record(treatments, treatment) and treatment.reaches(animal_id, animal))
  }

  var target_ids = animal.pen_ids()
  target_ids.add(animal_id)
  var found = groups_with(treatments, animal_id).filter(it => it.reaches(animal_id, animal))
  for target_id in target_ids {
    invariant every treatment: Treatment {
      is_wanted = is_on_record(treatments, treatment) and treatment.reaches(animal_id, animal)
      if found.has(treatment) {
        is_wanted
      } else {
        not is_wanted or (treatment.target.id() is some(id) and _rest.has(id))
      }
    }

    // A pen such as Receiving has years of treatments, and every animal has been through it.
    span = if target_id == animal_id { Span {} } else { animal.span_in(target_id) else continue }
    found.append(naming(treatments, target_id, span).filter(it => it.reaches(animal_id, animal)))
  }

  found
}

// The treatments that name this animal or pen, and were given or begun on these days, and the
// courses that were already under way.
fn naming(treatments: Treatments, target_id: Text, span: Span) -> List<Treatment> {
  claim every treatment: Treatment {
    result.has(treatment)
      == (is_on_record(treatments, treatment)
        and treatment.target.id() == target_id
        and (span.has(treatment.day)
          or (treatment.day < span.first and feeds(treatment, target_id, span.first))))
  }

  ids = ids_naming(treatments, target_id, span.first, span.last)
  var found = treatments.get_all(ids).map(((_, treatment)) => treatment)
  if span.first > 0 {
    found.append(courses_on(treatments, target_id, span.first).filter(it => it.day < span.first))
  }

  found
}

fn groups_with(treatments: Treatments, animal_id: Text) -> List<Treatment> {
  claim every treatment: Treatment {
    result.has(treatment)
      == (is_on_record(treatments, treatment)
        and treatment.target is :group(group)
        and group.animal_ids.has(animal_id))
  }

  treatments.all_with_key(it => it.member, animal_id).values()
}

// The courses in this pen that have this as one of their days, even if they're struck out.
pub fn courses_on(treatments: Treatments, pen_id: Text, day: Day) -> List<Treatment> {
  claim every treatment: Treatment {
    result.has(treatment) == (is_on_record(treatments, treatment) and feeds(treatment, pen_id, day))
  }

  ids = ids_fed_on(treatments, pen_id, day) + ids_running(treatments, pen_id, day)
  treatments.get_all(ids).map(((_, treatment)) => treatment)
}

fn ids_fed_on(treatments: Treatments, pen_id: Text, day: Int) -> List<Text> {
  claim every id: Text {
    result.has(id)
      == (treatments.row(id) is some(it) and feeds(it, pen_id, day) and not it.is_running())
  }

  treatments.all_with_key(it => it.fed, (pen_id, day)).keys()
}

fn ids_running(treatments: Treatments, pen_id: Text, day: Day) -> List<Text> {
  claim every id: Text {
    result.has(id)
      == (treatments.row(id) is some(it) and feeds(it, pen_id, day) and it.is_running())
  }

  treatments.all_by(it => it.running).under(pen_id).through((pen_id, day)).keys()
}

fn ids_naming(treatments: Treatments, target_id: Text, first: Int, last: Int) -> List<Text> {
  claim every id: Text {
    result.has(id)
      == (treatments.row(id) is some(it)
        and it.target.id() == target_id
        and first <= it.day <= last)
  }

  treatments.all_by(it => it.given).from((target_id, first)).through((target_id, last)).keys()
}

pub spec fn is_on_record(treatments: Treatments, treatment: Treatment) -> Bool {
  any id: Text { treatments.row(id) == treatment }
}

// The treatments that stop the animal from being shipped on this day.
pub fn holds(treatments: Treatments, animal_id: Text, animal: Animal, day: Day) -> List<Treatment> {
  claim every treatment: Treatment {
    result.has(treatment)
      == (is_on_record(treatments, treatment) and treatment.holds(animal_id, animal, day))
  }

  reaching(treatments, animal_id, animal).filter(treatment => day < treatment.clear_on(animal))
}

pub fn is_clear(treatments: Treatments, animal_id: Text, animal: Animal, day: Day) -> Bool {
  claim result == nothing_holds(treatments, animal_id, animal, day)

  holds(treatments, animal_id, animal, day).is_empty()
}

// This looks at every row, where the code goes by an index.
pub spec fn nothing_holds(
  treatments: Treatments,
  animal_id: Text,
  animal: Animal,
  day: Day,
) -> Bool {
  every id: Text {
    if treatments.row(id) is some(treatment) { not treatment.holds(animal_id, animal, day) }
  }
}

// The first day on which the animal may be shipped, or none if no treatment has reached it. It's
// after every Day while the animal is held on feed.
pub fn clear_date(treatments: Treatments, animal_id: Text, animal: Animal) -> Int? {
  claim every day: Day {
    nothing_holds(treatments, animal_id, animal, day)
      == (result is not some(clear_on) or clear_on <= day)
  }

  reaching(treatments, animal_id, animal).map(treatment => treatment.clear_on(animal)).max()
}

// The treatments that flag a shipped animal. It was clear by the records of the time, so each of
// these is down to a record that was entered later.
pub fn flags(treatments: Treatments, animal_id: Text, animal: Animal) -> List<Treatment> {
  claim every treatment: Treatment {
    result.has(treatment)
      == (is_on_record(treatments, treatment) and would_have_blocked(treatment, animal_id, animal))
  }

  // So putting back an animal that was taken off the yard takes no flag away.
  claim if animal.shipment_id() is none { result.is_empty() }

  reaching(treatments, animal_id, animal).filter(treatment => treatment.flags(animal_id, animal))
}

// The ids of the treatments that flag the animal as it was, but not as it is now.
pub fn lost_flags(treatments: Treatments, animal_id: Text, was: Animal, now: Animal) -> List<Text> {
  claim every id: Text {
    result.has(id) == any treatment: Treatment {
      treatment.id == id
        and is_on_record(treatments, treatment)
        and would_have_blocked(treatment, animal_id, was)
        and not would_have_blocked(treatment, animal_id, now)
    }
  }

  // So shipping an animal takes no flag away.
  claim if was.departure is none { result.is_empty() }

  flags(treatments, animal_id, was).filter(it => not it.flags(animal_id, now)).map(it => it.id)
}

// Nobody is sent after a good load. An animal that's let through isn't flagged until a record
// changes.
pub proof fn a_clear_shipment_has_no_flags(
  treatments: Treatments,
  id: Text,
  shipped: Animal,
  day: Day,
) {
  require shipped.departure?.day == day
    and nothing_holds(treatments, id, shipped.before_leaving(), day)
  claim every treatment: Treatment {
    not (is_on_record(treatments, treatment) and would_have_blocked(treatment, id, shipped))
  }
}
