// Recording, striking out and correcting a treatment.
part treatment_form_queries

import calls
import time
import unicode
import extra/text_order
import server/backend { Tx, User }
import ../share/tags
import ../share/waits { ClearDate }
import ./access
import ./animal { Animal }
import ./courses
import ./courses { NewCourse }
import ./days
import ./days { Day }
import ./entry { Note, Reason }
import ./groups
import ./groups { NewGroup }
import ./herd
import ./holds
import ./pens
import ./state { State }
import ./treatment { Medicine, Target, Treatment, WaitDays }

// What the veterinarian could tell of the animal: the tag that they read, or else its pen's id.
// Or they may name several animals, or a pen that was fed.
pub type Subject = tag(Text) | pen(Text) | group(NewGroup) | feed(NewCourse)

pub data NewTreatment {
  date: time.Date,
  subject: Subject,
  medicine: Medicine,
  wait_days: WaitDays,
  note: Note = "",
}

// All that a treatment says, apart from which animal or pen got it.
pub data Dose { date: time.Date, medicine: Medicine, wait_days: WaitDays, note: Note = "" }

// Returns the treatment's id.
export mutation record(edit db: State, edit tx: Tx, given: NewTreatment) -> Text {
  spec dose = Dose {
    date: given.date,
    medicine: given.medicine,
    wait_days: given.wait_days,
    note: given.note,
  }

  claim succeeds
    == (access.may(tx.role, :treat)
      and days.is_past(given.date, (old db).today(tx.now))
      and can_name(old db, given.subject, given.date.day_number(), (old db).today(tx.now)))
  claim if succeeds {
    is_added_as_typed(old db, db, result, dose)
      and is_given_to(db, result, given.subject)
      and db.treatments.row(result)?.replaces is none
      and db.treatments.differs_only_at(old db.treatments, result)
  }

  claim identical(db.animals, old db.animals)

  access.permit(tx.role, :treat)
  NewTreatment { date, subject, medicine, wait_days, note } = given
  day = days.past(date, db.today(tx.now))
  target = find_target(db, subject, day, db.today(tx.now))
  add(edit db, edit tx, Dose { date, medicine, wait_days, note }, day, target, none)
}

// A treatment that's struck out stays on record, and holds nothing.
export mutation strike(edit db: State, edit tx: Tx, id: Text, reason: Reason) {
  claim succeeds == (access.may(tx.role, :treat) and can_strike(old db, id))
  claim if succeeds {
    is_struck_out(old db, db, id) and db.treatments.differs_only_at(old db.treatments, id)
  }

  claim identical(db.animals, old db.animals)

  access.permit(tx.role, :treat)
  strike_out(edit db, edit tx, id, reason)
}

// Replaces a treatment, as when its animal has been identified. It's one change, so there's no
// moment between the two records in which the animal could be shipped. Returns the new one's id.
//
// With no `new_subject`, it stays with its animal or pen. A tag wouldn't do for that, since it may
// have passed to another animal by the time that this arrives.
//
// `was_running` is whether the form showed a running course. One that's behind mustn't undo an
// ending.
export mutation correct(
  edit db: State,
  edit tx: Tx,
  id: Text,
  dose: Dose,
  new_subject: Subject?,
  was_running: Bool = false,
) -> Text {
  claim succeeds
    == (access.may(tx.role, :treat)
      and can_strike(old db, id)
      and (old db).treatments.row(id)?.is_running() == was_running
      and days.is_past(dose.date, (old db).today(tx.now))
      and match new_subject {
        some(subject) => can_name(old db, subject, dose.date.day_number(), (old db).today(tx.now))
        none => can_keep_target(old db, id, dose.date.day_number(), (old db).today(tx.now))
      })

  claim if succeeds {
    is_struck_out(old db, db, id)
      and is_added_as_typed(old db, db, result, dose)
      and db.treatments.row(result)?.replaces == id
      and every other: Text {
        other == id or other == result or db.treatments.row(other) == (old db).treatments.row(other)
      }
  }

  claim if succeeds {
    match new_subject {
      some(subject) => is_given_to(db, result, subject)
      none => db.treatments.row(result)?.target == (old db).treatments.row(id)?.target
    }
  }

  claim identical(db.animals, old db.animals)

  access.permit(tx.role, :treat)
  strike_out(edit db, edit tx, id, "Replaced by a corrected record")
  if db.treatment(id).is_running() != was_running {
    fail calls.invalid("Nothing was saved, because that course was ended after you opened this.")
  }

  today = db.today(tx.now)
  day = days.past(dose.date, today)
  target = match new_subject {
    some(subject) => find_target(db, subject, day, today)
    none => keep_target(db, id, day, today)
  }

  add(edit db, edit tx, dose, day, target, id)
}

spec fn can_name(db: State, subject: Subject, day: Int, today: Int) -> Bool {
  match subject {
    :pen(id) => db.pens.has(id)
    :feed(course) => courses.is_valid(db, course, day, today)
    :group(group) => groups.is_valid(db, group, day)
    :tag(typed) => any id: Text {
      db.animals.row(id)?.tag == tags.normalized(typed) and had_not_left(db, id, day)
    }
  }
}

spec fn can_keep_target(db: State, id: Text, day: Int, today: Int) -> Bool {
  saved = db.treatments.row(id) else return false
  if saved.target is :feed(course) and course.last_day is some(last) {
    return courses.can_end_on(days.date(last), day, today)
  }

  every animal_id: Text {
    not saved.target.names(animal_id) or had_not_left(db, animal_id, day)
  }
}

spec fn had_not_left(db: State, id: Text, day: Int) -> Bool {
  db.animals.row(id) is some(animal)
    and (animal.departure is not some(departure) or day <= departure.day)
}

spec fn is_added_as_typed(before: State, after: State, id: Text, dose: Dose) -> Bool {
  saved = after.treatments.row(id) else return false
  not before.treatments.has(id)
    and saved.day == dose.date.day_number()
    and saved.medicine == dose.medicine
    and saved.wait_days == dose.wait_days
    and not saved.is_struck
    and after.log.row(id)?.note == dose.note
    and after.log.row(id)?.animal_ids == saved.target.animal_ids()
}

spec fn is_given_to(db: State, id: Text, subject: Subject) -> Bool {
  db.treatments.row(id) is some(saved) and is_named_by(db, saved.target, subject)
}

spec fn is_named_by(db: State, target: Target, subject: Subject) -> Bool {
  match subject {
    :pen(pen_id) => target == :pen(pen_id)
    :tag(typed) => target is :animal(id) and db.animals.row(id)?.tag == tags.normalized(typed)
    :group(group) => groups.is_as_chosen(db, group, target)
    :feed(typed) => target is :feed(course) and courses.is_as_typed(course, typed)
  }
}

// What the rules ask of a new treatment's target.
spec fn can_save(db: State, target: Target, today: Int) -> Bool {
  (target is not :feed(course) or (course.last_day else today) <= today)
    and every id: Text { not target.names(id) or db.animals.has(id) }
}

spec fn can_strike(db: State, id: Text) -> Bool { db.treatments.row(id)?.is_struck == false }

spec fn is_struck_out(before: State, after: State, id: Text) -> Bool {
  before.treatments.row(id) is some(saved)
    and after.treatments.row(id) == Treatment { ..saved, is_struck: true }
}

// A treatment is never rewritten, apart from a running course getting its last day. So its id says
// which record the person saw.
fn strike_out(edit db: State, edit tx: Tx, id: Text, reason: Reason) {
  saved = db.treatments.get(id) else fail calls.not_found("There's no such treatment.")
  if saved.is_struck {
    fail calls.invalid("That treatment has already been struck out or corrected.")
  }

  db.treatments.put(id, Treatment { ..saved, is_struck: true })
  animal_ids = reached_by(db, saved).map(((animal_id, _)) => Text(animal_id))
  _ = db.add_entry(edit tx, :struck_treatment(id), db.today(tx.now), animal_ids, reason)
}

fn add(edit db: State, edit tx: Tx, dose: Dose, day: Day, target: Target, replaces: Text?) -> Text {
  Dose { date: _, medicine, wait_days, note } = dose
  entry_id = db.add_entry(edit tx, :treated, day, target.animal_ids(), note)
  db.treatments.insert(entry_id, Treatment {
    id: entry_id,
    day,
    target,
    medicine,
    wait_days,
    replaces,
  })

  entry_id
}

// An animal may have been treated before it arrived. A pen may seem to have been empty, since the
// moves into it can still be on their way.
fn find_target(db: State, subject: Subject, day: Day, today: Day) -> Target {
  claim succeeds == can_name(db, subject, day, today)
  claim if succeeds {
    is_named_by(db, result, subject) and can_save(db, result, today)
  }

  match subject {
    :tag(typed) => {
      id = herd.wearer(db, tags.normalized(typed))
        else fail calls.invalid("No animal has that tag.", field: "subject.tag")
      herd.check_had_not_left(herd.find(db, id), day)
      :animal(id)
    }
    :pen(id) => {
      _ = pens.find(db, id)
      :pen(id)
    }
    :group(group) => groups.find(db, group, day)
    :feed(course) => :feed(courses.find(db, course, day, today))
  }
}

fn keep_target(db: State, treatment_id: Text, day: Day, today: Day) -> Target {
  claim succeeds == can_keep_target(db, treatment_id, day, today)
  claim if succeeds {
    db.treatments.row(treatment_id) is some(saved)
      and identical(saved.target, result)
      and can_save(db, result, today)
  }

  target = db.treatment(treatment_id).target
  for id in target.animal_ids() { herd.check_had_not_left(herd.find(db, id), day) }
  if target is :feed(course) and course.last_day is some(last) {
    _ = courses.last_day(days.date(last), day, today)
  }

  target
}

// The animals that a treatment reaches, with their ids.
pub fn reached_by(db: State, treatment: Treatment) -> List<(Text, Animal)> {
  claim every id: Text {
    result.any(it => it.0 == id)
      == (db.animals.row(id) is some(animal) and treatment.reaches(id, animal))
  }

  candidate_ids: List<Text> = match treatment.target.pen_id() {
    some(id) => db.animals.all_with_key(it => it.pen, id).keys()
    none => treatment.target.animal_ids()
  }

  by_tag(db.animals.get_all(candidate_ids).filter(((id, animal)) => treatment.reaches(id, animal)))
}

fn by_tag(take animals: List<(Text, Animal)>) -> List<(Text, Animal)> {
  claim every id: Text {
    result.any(it => it.0 == id) == animals.any(it => it.0 == id)
  }

  var sorted = animals
  text_order.sort_by(edit sorted, ((_, animal)) => animal.tag)
  sorted
}
