// What all of the yard's treatments together mean for one animal. Holds and flags are never saved,
// but worked out from the records each time, so a late record counts just as a prompt one would.
import server/store
import ./animal { Animal }
import ./days { Day }
import ./treatment { Treatment }

pub data TreatmentIndexes { target: store.Index<Text> }

pub TreatmentIndexes is store.Indexes<Text, Treatment> {
  fn add_keys(edit self, _id: Text, treatment: Treatment) { @target.add(treatment.target.id()) }
}

pub type Treatments = store.Table<Text, Treatment, store.InMemory, TreatmentIndexes>

// Every treatment that the animal had or may have had, whether or not its wait is over.
pub fn reaching(treatments: Treatments, animal_id: Text, animal: Animal) -> List<Treatment> {
  claim every treatment: Treatment {
    result.has(treatment)
      == (is_on_record(treatments, treatment) and treatment.reaches(animal_id, animal))
  }

  var target_ids = animal.pen_ids()
  target_ids.add(animal_id)
  var candidates = List<Treatment>()
  for target_id in target_ids {
    invariant every treatment: Treatment {
      candidates.has(treatment)
        == (is_on_record(treatments, treatment)
          and target_ids.has(treatment.target.id())
          and not _rest.has(treatment.target.id()))
    }

    candidates.append(naming(treatments, target_id))
  }

  candidates.filter(treatment => treatment.reaches(animal_id, animal))
}

// The treatments that name this animal or pen.
fn naming(treatments: Treatments, target_id: Text) -> List<Treatment> {
  claim every treatment: Treatment {
    result.has(treatment)
      == (is_on_record(treatments, treatment) and treatment.target.id() == target_id)
  }

  treatments.all_with_key(it => it.target, target_id).values()
}

spec fn is_on_record(treatments: Treatments, treatment: Treatment) -> Bool {
  any id: Text { treatments.row(id) == treatment }
}

// The treatments that stop the animal from being shipped on this day.
pub fn holds(treatments: Treatments, animal_id: Text, animal: Animal, day: Day) -> List<Treatment> {
  claim every treatment: Treatment {
    result.has(treatment)
      == (is_on_record(treatments, treatment) and treatment.holds(animal_id, animal, day))
  }

  reaching(treatments, animal_id, animal).filter(treatment => day < treatment.clear_on())
}

pub fn is_clear(treatments: Treatments, animal_id: Text, animal: Animal, day: Day) -> Bool {
  claim result == nothing_holds(treatments, animal_id, animal, day)

  holds(treatments, animal_id, animal, day).is_empty()
}

// This looks at every row, where the code goes by an index.
pub spec fn nothing_holds(
  treatments: Treatments,
  animal_id: Text,
  animal: Animal,
  day: Day,
) -> Bool {
  every id: Text {
    if treatments.row(id) is some(treatment) { not treatment.holds(animal_id, animal, day) }
  }
}

// The first day on which the animal may be shipped, or none if no treatment has reached it.
pub fn clear_date(treatments: Treatments, animal_id: Text, animal: Animal) -> Int? {
  claim every day: Day {
    nothing_holds(treatments, animal_id, animal, day)
      == (result is not some(clear_on) or clear_on <= day)
  }

  reaching(treatments, animal_id, animal).map(treatment => treatment.clear_on()).max()
}
