// Finding animals: those on the yard now, and those to choose from for a record.
import calls
import time
import extra/text_order
import server/backend { User }
import ../share/tags
import ../share/tags { most_at_once }
import ../share/waits
import ../share/waits { ClearDate }
import ./animal { Animal }
import ./clearance
import ./days
import ./days { Day }
import ./holds
import ./holds { Hold }
import ./state { State, on_yard_key }

// `holds` includes those that are over, and `clear_on` is none if there have never been any.
pub data ListedAnimal {
  key id: Text,
  tag: Text,
  pen_id: Text,
  pen: Text,
  clear_on: ClearDate?,
  holds: List<Hold>,
}

export query list(_: User, db: State) -> List<ListedAnimal> {
  claim succeeds and every id: Text {
    result.any(it => it.id == id)
      == (db.animals.row(id) is some(animal) and animal.departure is none)
  }

  claim succeeds and every shown in result {
    db.animals.row(shown.id) is some(animal) and shown.describes(db, animal)
  }

  var herd = List<ListedAnimal>()
  for row in db.animals.all_with_key(it => it.place, on_yard_key) {
    invariant every id: Text {
      herd.any(it => it.id == id)
        == (db.animals.row(id) is some(animal)
          and animal.departure is none
          and not _rest.rows_left().has(id))
    }

    invariant every shown in herd {
      db.animals.row(shown.id) is some(animal) and shown.describes(db, animal)
    }

    herd.push(listed(db, row.key(), row.value()))
  }

  text_order.sort_by(edit herd, animal => animal.tag)
  herd
}

pub fn listed(db: State, id: Text, animal: Animal) -> ListedAnimal {
  claim result.id == id and result.describes(db, animal)

  pen_id = animal.last_pen()
  ListedAnimal {
    id,
    tag: animal.tag,
    pen_id,
    pen: db.pen_name(pen_id),
    clear_on: clearance.clear_date(db.treatments, id, animal).map(day => holds.clear_date(day)),
    holds: holds.all_shown(db, clearance.reaching(db.treatments, id, animal), animal),
  }
}

// Whether the page is told the truth about this animal.
pub spec fn ListedAnimal.describes(self, db: State, animal: Animal) -> Bool {
  @tag == animal.tag
    and animal.was_last_put_in(@pen_id)
    and @agrees_with_shipping(db, animal)
    and @gives_every_reason(db, animal)
}

// On whatever day the page is read, it shows Held just when a treatment would stop a shipment.
spec fn ListedAnimal.agrees_with_shipping(self, db: State, animal: Animal) -> Bool {
  every today: time.Date {
    if Day.of(today.day_number()) is some(day) {
      waits.is_held(@clear_on, today) != clearance.nothing_holds(db.treatments, @id, animal, day)
    }
  }
}

// Its holds are the treatments that reach it, and no others.
spec fn ListedAnimal.gives_every_reason(self, db: State, animal: Animal) -> Bool {
  has_all = every treatment_id: Text {
    if db.treatments.row(treatment_id) is some(treatment) and treatment.reaches(@id, animal) {
      any hold in @holds { hold.describes(db, treatment, animal) }
    }
  }

  has_all and every hold in @holds {
    any treatment_id: Text {
      db.treatments.row(treatment_id) is some(treatment)
        and treatment.reaches(@id, animal)
        and hold.describes(db, treatment, animal)
    }
  }
}

// ## Choosing animals for a record

// A late record may be about an animal that has left, so `place` is its pen or when it went.
pub data Choice { key id: Text, tag: Text, place: Text }

const most_matches = 30

// The animals whose tags have this in them, with any exact match first.
export query search(_: User, db: State, typed: Text, only_gone: Bool = false) -> List<Choice> {
  wanted = tags.normalized(typed)
  if wanted.is_empty() { return [] }
  var found = List<(Text, Animal)>()
  for row in db.animals.all() {
    animal = row.value()
    if only_gone and animal.departure is none { continue }
    if animal.tag.contains(wanted) { found.push((row.key(), animal)) }
  }

  found.sort_by(((_, it)) => (it.tag != wanted, it.departure is not none, it.tag.size, it.tag[..]))
  found.truncate(most_matches)
  found.map(((id, animal)) => choice(db, id, animal))
}

export query one_choice(_: User, db: State, id: Text?) -> Choice? {
  choice(db, try id, try db.animals.get(try id))
}

// `until` is the day on which its tag was changed in the records.
pub data FormerWearer { tag: Text, tag_now: Text, until: time.Date }

// The other animals that have had these tags since this day. A late record may mean one of those.
// Only its author can tell, since a tag may have been changed because it was entered wrongly.
export query former_wearers(
  _: User,
  db: State,
  typed: List<Text>,
  date: time.Date,
) -> List<FormerWearer> {
  Set.of(typed.map(it => tags.normalized(it))).keys().flat_map(tag => others_with(db, tag, date))
}

fn others_with(db: State, tag: Text, date: time.Date) -> List<FormerWearer> {
  var found = List<FormerWearer>()
  for entry in db.log.all_with_key(it => it.old_tag, tag).values() {
    if entry.day < date.day_number() { continue }
    for (_, animal) in db.animals.get_all(entry.animal_ids) {
      if animal.tag != tag {
        found.push(FormerWearer { tag, tag_now: animal.tag, until: days.date(entry.day) })
      }
    }
  }

  found
}

// By id, for a form that has been open since these were chosen.
export query present_tags(_: User, db: State, ids: List<Text>) -> Map<Text, Text> {
  Map.of(db.animals.get_all(ids), ((id, animal)) => (Text(id), Text(animal.tag)))
}

// The whole pen: the animals that are still in it, and on the yard, at the end of a day.
export query in_pen(_: User, db: State, pen_id: Text, date: time.Date) -> List<Choice> {
  // This leaves out an animal that had gone by then. Moving that would put it in a pen that it
  // never saw, and risk a false flag.
  claim succeeds and every id: Text {
    result.any(it => it.id == id)
      == (Day.of(date.day_number()) is some(day)
        and db.animals.row(id) is some(animal)
        and animal.spent_night_in(pen_id, day))
  }

  claim succeeds and every offered in result { db.animals.row(offered.id)?.tag == offered.tag }

  day = Day.of(date.day_number()) else return []
  var found = List<Choice>()
  for row in db.animals.all_with_key(it => it.pen, pen_id) {
    invariant every id: Text {
      found.any(it => it.id == id)
        == (db.animals.row(id)?.pen_at_dusk(day) == pen_id and not _rest.rows_left().has(id))
    }

    invariant every offered in found { db.animals.row(offered.id)?.tag == offered.tag }

    animal = row.value()
    if animal.pen_at_dusk(day) == pen_id { found.push(choice(db, row.key(), animal)) }
  }

  text_order.sort_by(edit found, it => it.tag)
  found
}

// `pen_id` is the pen that it left from.
pub data Leaver { key id: Text, tag: Text, pen_id: Text }

// The animals that were shipped or taken off the yard on this day, from any pen.
export query leavers(_: User, db: State, date: time.Date) -> List<Leaver> {
  claim succeeds and every id: Text {
    result.any(it => it.id == id)
      == (db.animals.row(id)?.departure is some(departure) and departure.day == date.day_number())
  }

  claim succeeds and every leaver in result {
    db.animals.row(leaver.id) is some(animal)
      and animal.tag == leaver.tag
      and animal.was_last_put_in(leaver.pen_id)
  }

  day = Day.of(date.day_number()) else return []
  var found = List<Leaver>()
  for row in db.animals.all() {
    animal = row.value()
    if animal.left_on(day) {
      found.push(Leaver { id: row.key(), tag: animal.tag, pen_id: animal.last_pen() })
    }
  }

  text_order.sort_by(edit found, it => it.tag)
  found
}

fn choice(db: State, id: Text, animal: Animal) -> Choice {
  claim result.id == id and result.tag == animal.tag

  place = match animal.departure {
    some(departure) => "left {days.written(departure.day)}"
    none => db.pen_name(animal.last_pen())
  }

  Choice { id, tag: animal.tag, place }
}

// ## Lookups and checks that the other files share

pub fn find(db: State, id: Str) -> Animal {
  db.animals.get(id) else fail calls.not_found("That animal isn't on record.")
}

// The id of the animal that has this tag now, even if it has left.
pub fn wearer(db: State, tag: Text) -> Text? {
  claim (result is none) == every id: Text { db.animals.row(id)?.tag != tag }
  claim if result is some(id) { db.animals.row(id)?.tag == tag }

  db.animals.find(it => it.tag, tag)?.0
}

// The animals that someone has chosen for one record, with their ids.
pub fn find_all(db: State, ids: [Text]) -> List<(Text, Animal)> {
  claim succeeds == is_valid_choice(db, ids)
  claim if succeeds {
    result.size == ids.size and every at, id in ids { result[at].0 == id }
  }

  claim if succeeds {
    every found in result {
      db.animals.row(found.0) is some(row) and identical(row, found.1)
    }
  }

  if ids.is_empty() { fail calls.invalid("Choose at least one animal.") }
  if ids.size > most_at_once {
    fail calls.invalid("Choose up to {most_at_once.with_commas()} animals at a time.")
  }

  if Set.of(ids).size < ids.size { fail calls.invalid("An animal is in the list twice.") }
  ids.map(id => (id, find(db, id)))
}

// One to 1,000 animals that are on record, each named once.
pub spec fn is_valid_choice(db: State, ids: [Text]) -> Bool {
  1 <= ids.size <= 1_000 and Set.of(ids).size == ids.size and every id in ids { db.animals.has(id) }
}

pub fn check_had_not_left(animal: Animal, day: Day) {
  if animal.departure is some(departure) and departure.day < day {
    fail calls.invalid(
      "{animal.tag} had already left, on {days.written(departure.day)}. Check the tag and the date.",
      field: "date",
    )
  }
}
