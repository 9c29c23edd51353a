// Cattle coming onto the yard.
import calls { Edit }
import time
import server/backend { Tx }
import ../share/tags
import ./access
import ./animal { Animal }
import ./days
import ./entry { Arrival, Event, Note }
import ./herd
import ./pens
import ./state { State }

pub data NewArrival { date: time.Date, pen_id: Text, tags: Text, note: Note = "" }

// Returns how many animals were added.
export mutation record(edit db: State, edit tx: Tx, arrival: NewArrival) -> Int {
  claim if succeeds {
    every id: Text {
      match (old db).animals.row(id) {
        some(before) => db.animals.row(id) == before
        none => db.animals.row(id) is not some(added) or is_as_typed(added, arrival)
      }
    }
  }

  claim if succeeds {
    every tag in tags.read_list(arrival.tags) {
      any id: Text {
        not (old db).animals.has(id) and db.animals.row(id)?.tag == tag
      }
    }
  }

  claim if succeeds { result == tags.read_list(arrival.tags).size }
  claim if succeeds { db.animals.size() == (old db).animals.size() + result }
  claim identical(db.treatments, old db.treatments)

  access.permit(tx.role, :handle_cattle)
  day = days.past(arrival.date, db.today(tx.now))
  _ = pens.find(db, arrival.pen_id)
  new_tags = tags.read_list(arrival.tags)
  check_unused(db, new_tags, field: "tags")

  var ids = List<Text>()
  for tag in new_tags {
    invariant every id: Text {
      if ids.has(id) {
        not (old db).animals.has(id)
          and db.animals.row(id) is some(added)
          and is_as_typed(added, arrival)
      } else {
        db.animals.row(id) == (old db).animals.row(id)
      }
    }

    id = tx.new_id()
    db.animals.insert(id, Animal { tag, arrived_on: day, arrival_pen_id: arrival.pen_id })
    ids.push(id)
  }

  _ = db.add_entry(edit tx, :arrived(arrival.pen_id), day, ids, arrival.note)
  new_tags.size
}

spec fn is_as_typed(added: Animal, typed: NewArrival) -> Bool {
  added.arrived_on == typed.date.day_number()
    and added.arrival_pen_id == typed.pen_id
    and added.moves.is_empty()
    and added.departure is none
}

pub data Details { tag: Text, date: time.Date, pen_id: Text }

pub fn details(animal: Animal) -> Details {
  Details { tag: animal.tag, date: days.date(animal.arrived_on), pen_id: animal.arrival_pen_id }
}

// Gives an animal a new ear tag, or mends its arrival. Its treatments and moves stay with it.
export mutation correct(edit db: State, edit tx: Tx, id: Text, change: Edit<Details>) -> Details {
  claim if succeeds {
    (old db).animals.row(id) is some(before)
      and db.animals.row(id) is some(after)
      and is_corrected_as_typed(before, after, change)
  }

  claim every other: Text {
    other == id or db.animals.row(other) == (old db).animals.row(other)
  }

  claim identical(db.treatments, old db.treatments)

  access.permit(tx.role, :handle_cattle)
  (saved, today) = (herd.find(db, id), db.today(tx.now))
  typed = change.over(details(saved))
  tag = tags.read_one(typed.tag) catch e { fail calls.invalid(e.message, field: "tag") }
  if tag != saved.tag { check_unused(db, [tag], field: "tag") }
  _ = pens.find(db, typed.pen_id)
  corrected = Animal {
    ..saved,
    tag,
    arrived_on: days.past(typed.date, today),
    arrival_pen_id: typed.pen_id,
  }

  check_arrival_comes_first(corrected)

  if corrected != saved {
    event = Event.corrected(arrival_of(saved), arrival_of(corrected))
    entry_id = db.add_entry(edit tx, event, today, [id], "")
    db.change_whereabouts(entry_id, id, saved, corrected)
    prove db.has_withdrawn(old db, entry_id, [id])
  }

  details(corrected)
}

spec fn is_corrected_as_typed(before: Animal, after: Animal, change: Edit<Details>) -> Bool {
  typed = change.over(details(before)) catch _ { return false }
  after.tag == tags.normalized(typed.tag)
    and after.arrived_on == typed.date.day_number()
    and after.arrival_pen_id == typed.pen_id
    and after.moves == before.moves
    and after.departure == before.departure
}

fn arrival_of(animal: Animal) -> Arrival {
  Arrival { tag: animal.tag, day: animal.arrived_on, pen_id: animal.arrival_pen_id }
}

fn check_arrival_comes_first(animal: Animal) {
  first_known = animal.moves.map(move => move.day).min() else animal.departure?.day else return
  if first_known < animal.arrived_on {
    fail calls.invalid(
      "It was already here on {days.written(first_known)}, by its other records.",
      field: "date",
    )
  }
}

fn check_unused(db: State, new_tags: [Text], field: Str) {
  taken = new_tags.filter(tag => herd.wearer(db, tag) is not none)
  if taken.is_empty() { return }
  fail calls.invalid(
    "Already on record: {tags.summary(taken)}. Each animal needs a tag of its own.",
    field: field,
  )
}
