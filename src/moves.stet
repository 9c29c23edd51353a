// Cattle going from one pen to another. A move says only where they went, so two hands who record
// at once, or out of order, never undo each other.
import calls
import time
import server/backend { Tx }
import ./access
import ./animal { Animal, Move }
import ./days
import ./days { Day }
import ./entry { Note, Reason }
import ./herd
import ./pens
import ./state { State }

pub data NewMove { date: time.Date, pen_id: Text, is_visit: Bool = false, note: Note = "" }

export mutation record(edit db: State, edit tx: Tx, animal_ids: List<Text>, move: NewMove) {
  access.permit(tx.role, :handle_cattle)
  day = days.past(move.date, db.today(tx.now))
  _ = pens.find(db, move.pen_id)
  chosen = herd.find_all(db, animal_ids)

  entry_id = db.add_entry(edit tx, :moved(move.pen_id, move.is_visit), day, animal_ids, move.note)
  for (id, animal) in chosen {
    var moved = animal
    check_was_on_yard(animal, day)
    moved.moves.push(Move { id: entry_id, day, pen_id: move.pen_id, is_visit: move.is_visit })
    db.animals.put(id, moved)
  }
}

// Takes back a move that never happened, for one of its animals or else for all of them.
export mutation strike(
  edit db: State,
  edit tx: Tx,
  move_id: Text,
  only_animal_id: Text?,
  reason: Reason,
) {
  access.permit(tx.role, :handle_cattle)
  entry = db.log.get(move_id) else fail calls.not_found("There's no such move.")
  ids = entry.animal_ids.filter(id => {
    (only_animal_id is none or only_animal_id == id)
      and db.animals.get(id)?.has_move(move_id) == true
  })

  if ids.is_empty() { fail calls.invalid("That move has already been struck out.") }
  for (id, animal) in herd.find_all(db, ids) {
    db.animals.put(id, Animal { ..animal, moves: animal.moves.filter(move => move.id != move_id) })
  }

  _ = db.add_entry(edit tx, :struck_move(move_id), db.today(tx.now), ids, reason)
}

fn check_was_on_yard(animal: Animal, day: Day) {
  claim succeeds == animal.was_on_yard(day)

  if day < animal.arrived_on {
    fail calls.invalid(
      "{animal.tag} didn't arrive until {days.written(animal.arrived_on)}.",
      field: "date",
    )
  }

  herd.check_had_not_left(animal, day)
}
