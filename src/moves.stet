// Cattle going from one pen to another. A move says only where they went, so moves on different
// days can be entered in any order. Of two on one day, the one entered last decides where they
// stayed.
import calls
import time
import server/backend { Tx }
import ./access
import ./animal { Animal, Move }
import ./days
import ./days { Day }
import ./entry { Note, Reason }
import ./herd
import ./pens
import ./state { State }

pub data NewMove { date: time.Date, pen_id: Text, is_visit: Bool = false, note: Note = "" }

export mutation record(edit db: State, edit tx: Tx, animal_ids: List<Text>, move: NewMove) {
  claim succeeds
    == (access.may(tx.role, :handle_cattle) and can_record(old db, animal_ids, move, tx.now))
  claim if succeeds {
    every id: Text {
      if animal_ids.has(id) {
        (old db).animals.row(id) is some(before)
          and db.animals.row(id) is some(after)
          and is_added_as_typed(before, after, move)
      } else {
        db.animals.row(id) == (old db).animals.row(id)
      }
    }
  }

  claim identical(db.treatments, old db.treatments)

  access.permit(tx.role, :handle_cattle)
  day = days.past(move.date, db.today(tx.now))
  _ = pens.find(db, move.pen_id)
  chosen = herd.find_all(db, animal_ids)

  entry_id = db.add_entry(edit tx, :moved(move.pen_id, move.is_visit), day, animal_ids, move.note)
  added = Move { id: entry_id, day, pen_id: move.pen_id, is_visit: move.is_visit }
  for done, (id, animal) in chosen {
    invariant every other: Text {
      if animal_ids[..done].has(other) {
        (old db).animals.row(other) is some(was)
          and db.animals.row(other) is some(now)
          and now.moves == was.moves + [added]
          and now == Animal { ..was, moves: now.moves }
      } else {
        db.animals.row(other) == (old db).animals.row(other)
      }
    }

    var moved = animal
    check_was_on_yard(animal, day)
    moved.moves.push(added)
    db.animals.put(id, moved)
  }
}

// However late it is, and even if the animal has left since.
spec fn can_record(db: State, ids: [Text], move: NewMove, now: Moment) -> Bool {
  day = move.date.day_number()
  days.is_past(move.date, db.today(now))
    and db.pens.has(move.pen_id)
    and herd.is_valid_choice(db, ids)
    and every id in ids {
      db.animals.row(id) is some(animal)
        and animal.arrived_on <= day <= (animal.departure?.day else day)
    }
}

spec fn is_added_as_typed(before: Animal, after: Animal, typed: NewMove) -> Bool {
  added = after.moves.last() else return false
  added.day == typed.date.day_number()
    and added.pen_id == typed.pen_id
    and added.is_visit == typed.is_visit
    and after.moves == before.moves + [added]
    and after == Animal { ..before, moves: after.moves }
}

// Takes back a move that never happened, for one of its animals or else for all of them.
export mutation strike(
  edit db: State,
  edit tx: Tx,
  move_id: Text,
  only_animal_id: Text?,
  reason: Reason,
) {
  claim if succeeds {
    every id: Text {
      if is_to_strike(old db, move_id, only_animal_id, id) {
        has_lost_move(old db, db, move_id, id)
      } else {
        db.animals.row(id) == (old db).animals.row(id)
      }
    }
  }

  claim identical(db.treatments, old db.treatments)

  access.permit(tx.role, :handle_cattle)
  entry = db.log.get(move_id) else fail calls.not_found("There's no such move.")
  ids = entry.animal_ids.filter(id => {
    (only_animal_id is none or only_animal_id == id)
      and db.animals.get(id)?.has_move(move_id) == true
  })

  if ids.is_empty() { fail calls.invalid("That move has already been struck out.") }
  prove every id: Text { ids.has(id) == is_to_strike(db, move_id, only_animal_id, id) }
  for done, (id, animal) in herd.find_all(db, ids) {
    invariant every other: Text {
      if ids[..done].has(other) {
        has_lost_move(old db, db, move_id, other)
      } else {
        db.animals.row(other) == (old db).animals.row(other)
      }
    }

    db.animals.put(id, Animal { ..animal, moves: animal.moves.filter(move => move.id != move_id) })
  }

  _ = db.add_entry(edit tx, :struck_move(move_id), db.today(tx.now), ids, reason)
}

spec fn is_to_strike(db: State, move_id: Text, only_animal_id: Text?, id: Text) -> Bool {
  (only_animal_id else id) == id
    and db.log.row(move_id) is some(entry)
    and entry.animal_ids.has(id)
    and db.animals.row(id) is some(animal)
    and any move in animal.moves { move.id == move_id }
}

spec fn has_lost_move(before: State, after: State, move_id: Text, id: Text) -> Bool {
  before.animals.row(id) is some(was)
    and after.animals.row(id) is some(animal)
    and animal.moves == was.moves.filter(move => move.id != move_id)
    and animal == Animal { ..was, moves: animal.moves }
}

fn check_was_on_yard(animal: Animal, day: Day) {
  claim succeeds == animal.was_on_yard(day)

  if day < animal.arrived_on {
    fail calls.invalid(
      "{animal.tag} didn't arrive until {days.written(animal.arrived_on)}.",
      field: "date",
    )
  }

  herd.check_had_not_left(animal, day)
}
