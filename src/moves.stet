// Cattle going from one pen to another. A move says only where they went, so moves on different
// days can be entered in any order. Of two on one day, a hand says which came last.
import calls
import time
import extra/text_order
import server/backend { Tx, User }
import ../share/tags
import ./access
import ./animal { Animal, Came, Move }
import ./days
import ./days { Day }
import ./entry { MoveOrder, Note, Reason, came_for }
import ./herd
import ./pens
import ./state { State }

pub data NewMove { date: time.Date, pen_id: Text, is_visit: Bool = false, note: Note = "" }

// By an animal's id, the pen that it was ticked with as part of "The whole pen".
pub type WholePens = Map<Text, Text>

// `order` has to cover every animal that `elsewhere` would give now, and none of the animals may be
// among the `strays` of `whole_pens`.
export mutation record(
  edit db: State,
  edit tx: Tx,
  animal_ids: List<Text>,
  move: NewMove,
  order: MoveOrder? = none,
  whole_pens: WholePens = Map(),
) {
  claim succeeds
    == (access.may(tx.role, :handle_cattle)
      and can_record(old db, animal_ids, move, order, tx.now)
      and every id in animal_ids { not is_stray(old db, whole_pens, id, move.date.day_number()) })
  claim if succeeds {
    every id: Text {
      if animal_ids.has(id) {
        (old db).animals.row(id) is some(before)
          and db.animals.row(id) is some(after)
          and is_added_as_typed(before, after, move, came_for(order, id))
      } else {
        db.animals.row(id) == (old db).animals.row(id)
      }
    }
  }

  claim identical(db.treatments, old db.treatments)

  access.permit(tx.role, :handle_cattle)
  day = days.past(move.date, db.today(tx.now))
  _ = pens.find(db, move.pen_id)
  chosen = herd.find_all(db, animal_ids)
  check_no_strays(db, animal_ids, whole_pens, day)
  if not move.is_visit { check_answered(chosen, day, move.pen_id, order) }

  // The entry keeps the answer only for animals that are in the move.
  answer =
    order.map(it => MoveOrder { ..it, animal_ids: animal_ids.filter(id => it.animal_ids.has(id)) })
  entry_id = db.add_entry(
    edit tx,
    :moved(move.pen_id, move.is_visit),
    day,
    animal_ids,
    move.note,
    order: answer,
  )
  added = Move { id: entry_id, day, pen_id: move.pen_id, is_visit: move.is_visit }
  for done, (id, animal) in chosen {
    invariant every other: Text {
      if animal_ids[..done].has(other) {
        (old db).animals.row(other) is some(was)
          and was.was_on_yard(day)
          and db.animals.row(other) is some(now)
          and now.is_after_move(was, added, came_for(order, other))
      } else {
        db.animals.row(other) == (old db).animals.row(other)
      }
    }

    invariant db.has_withdrawn(old db, entry_id, animal_ids[..done])

    check_was_on_yard(animal, day)
    db.change_whereabouts(entry_id, id, animal, animal.with_move(added, came_for(order, id)))
  }
}

// However late it is, and even if the animal has left since.
spec fn can_record(db: State, ids: [Text], move: NewMove, order: MoveOrder?, now: Moment) -> Bool {
  day = move.date.day_number()
  days.is_past(move.date, db.today(now))
    and db.pens.has(move.pen_id)
    and herd.is_valid_choice(db, ids)
    and every id in ids {
      db.animals.row(id) is some(animal)
        and animal.arrived_on <= day <= (animal.departure?.day else day)
        and (move.is_visit
          or not is_to_ask_about(animal, day, move.pen_id)
          or order?.animal_ids.has(id) == true)
    }
}

spec fn is_added_as_typed(before: Animal, after: Animal, typed: NewMove, came: Came?) -> Bool {
  added =
    (if came == :earlier { after.moves.first() } else { after.moves.last() }) else return false
  added.day == typed.date.day_number()
    and added.pen_id == typed.pen_id
    and added.is_visit == typed.is_visit
    and after.is_after_move(before, added, came)
}

// Whether its saved moves on that day, visits aside, leave it in some other pen.
spec fn is_to_ask_about(animal: Animal, day: Int, pen_id: Text) -> Bool {
  animal.moves.any(move => move.day == day and not move.is_visit)
    and not animal.was_left_in(pen_id, day)
}

// An animal that the day's saved moves leave in `pen`, which isn't where a new move takes it.
pub data Elsewhere { key id: Text, tag: Text, pen: Text }

// The animals for which a hand has to say whether this move came last. A visit needs no answer.
export query elsewhere(
  _: User,
  db: State,
  animal_ids: List<Text>,
  date: time.Date,
  pen_id: Text,
) -> List<Elsewhere> {
  claim succeeds and every id: Text {
    if Day.of(date.day_number()) is some(day) {
      result.any(it => it.id == id)
        == (animal_ids.has(id)
          and db.animals.row(id) is some(animal)
          and is_to_ask_about(animal, day, pen_id))
    }
  }

  day = Day.of(date.day_number()) else return []
  var found = List<Elsewhere>()
  for done, id in animal_ids {
    invariant every other: Text {
      found.any(it => it.id == other)
        == (animal_ids[..done].has(other)
          and db.animals.row(other) is some(row)
          and is_to_ask_about(row, day, pen_id))
    }

    animal = db.animals.get(id) else continue
    stayed_in = other_pen(animal, day, pen_id) else continue
    found.push(Elsewhere { id, tag: animal.tag, pen: db.pen_name(stayed_in) })
  }

  text_order.sort_by(edit found, it => it.tag)
  found
}

fn other_pen(animal: Animal, day: Day, pen_id: Text) -> Text? {
  claim (result is not none) == is_to_ask_about(animal, day, pen_id)

  stayed_in = try animal.moved_to_on(day)
  if stayed_in == pen_id { none } else { stayed_in }
}

fn check_answered(chosen: [(Text, Animal)], day: Day, pen_id: Text, order: MoveOrder?) {
  claim succeeds == every it in chosen {
    not is_to_ask_about(it.1, day, pen_id) or came_for(order, it.0) is not none
  }

  unasked = chosen.filter(
    ((id, animal)) => other_pen(animal, day, pen_id) is not none and came_for(order, id) is none
  )
  if unasked.is_empty() { return }
  listed = tags.summary(unasked.map(((_, animal)) => Text(animal.tag)))
  fail calls.invalid(
    "Nothing was saved, since {listed} had another move that day. Say whether this one came last or earlier."
  )
}

// An animal that was ticked with the whole of a pen, and isn't in that whole pen on the move's day.
pub data Stray { key id: Text, tag: Text, pen_id: Text }

spec fn is_stray(db: State, whole_pens: WholePens, id: Text, day: Int) -> Bool {
  whole_pens.get(id) is some(pen_id)
    and db.animals.row(id) is some(animal)
    and not animal.spent_night_in(pen_id, day)
}

// The animals that a hand has to drop from a move on this date, or say to keep.
export query strays(_: User, db: State, whole_pens: WholePens, date: time.Date) -> List<Stray> {
  claim succeeds and every id: Text {
    if Day.of(date.day_number()) is some(day) {
      result.any(it => it.id == id) == is_stray(db, whole_pens, id, day)
    }
  }

  day = Day.of(date.day_number()) else return []
  var found = strays_among(db, whole_pens.keys(), whole_pens, day)
  text_order.sort_by(edit found, it => it.tag)
  found
}

fn strays_among(db: State, ids: [Text], whole_pens: WholePens, day: Day) -> List<Stray> {
  claim every id: Text {
    result.any(it => it.id == id) == (ids.has(id) and is_stray(db, whole_pens, id, day))
  }

  var found = List<Stray>()
  for done, id in ids {
    invariant every other: Text {
      found.any(it => it.id == other)
        == (ids[..done].has(other) and is_stray(db, whole_pens, other, day))
    }

    pen_id = whole_pens.get(id) else continue
    animal = db.animals.get(id) else continue
    if animal.pen_at_dusk(day) != pen_id { found.push(Stray { id, tag: animal.tag, pen_id }) }
  }

  found
}

fn check_no_strays(db: State, ids: [Text], whole_pens: WholePens, day: Day) {
  claim succeeds == every id in ids { not is_stray(db, whole_pens, id, day) }

  found = strays_among(db, ids, whole_pens, day)
  if found.is_empty() { return }
  fail calls.invalid(
    "Nothing was saved, since the whole pen on that day doesn't include {tags.summary(found.map(it => it.tag))}. Choose Drop or Keep."
  )
}

// Takes back a move that never happened, for one of its animals or else for all of them.
export mutation strike(
  edit db: State,
  edit tx: Tx,
  move_id: Text,
  only_animal_id: Text?,
  reason: Reason,
) {
  claim if succeeds {
    every id: Text {
      if is_to_strike(old db, move_id, only_animal_id, id) {
        has_lost_move(old db, db, move_id, id)
      } else {
        db.animals.row(id) == (old db).animals.row(id)
      }
    }
  }

  claim identical(db.treatments, old db.treatments)

  access.permit(tx.role, :handle_cattle)
  entry = db.log.get(move_id) else fail calls.not_found("There's no such move.")
  ids = entry.animal_ids.filter(id => {
    (only_animal_id is none or only_animal_id == id)
      and db.animals.get(id)?.has_move(move_id) == true
  })

  if ids.is_empty() { fail calls.invalid("That move has already been struck out.") }
  prove every id: Text { ids.has(id) == is_to_strike(db, move_id, only_animal_id, id) }
  entry_id = db.add_entry(edit tx, :struck_move(move_id), db.today(tx.now), ids, reason)
  for done, (id, animal) in herd.find_all(db, ids) {
    invariant every other: Text {
      if ids[..done].has(other) {
        has_lost_move(old db, db, move_id, other)
      } else {
        db.animals.row(other) == (old db).animals.row(other)
      }
    }

    invariant db.has_withdrawn(old db, entry_id, ids[..done])

    moves = animal.moves.filter(move => move.id != move_id)
    db.change_whereabouts(entry_id, id, animal, Animal { ..animal, moves })
  }
}

spec fn is_to_strike(db: State, move_id: Text, only_animal_id: Text?, id: Text) -> Bool {
  (only_animal_id else id) == id
    and db.log.row(move_id) is some(entry)
    and entry.animal_ids.has(id)
    and db.animals.row(id) is some(animal)
    and any move in animal.moves { move.id == move_id }
}

spec fn has_lost_move(before: State, after: State, move_id: Text, id: Text) -> Bool {
  before.animals.row(id) is some(was)
    and after.animals.row(id) is some(animal)
    and animal.moves == was.moves.filter(move => move.id != move_id)
    and animal == Animal { ..was, moves: animal.moves }
}

fn check_was_on_yard(animal: Animal, day: Day) {
  claim succeeds == animal.was_on_yard(day)

  if day < animal.arrived_on {
    fail calls.invalid(
      "{animal.tag} didn't arrive until {days.written(animal.arrived_on)}.",
      field: "date",
    )
  }

  herd.check_had_not_left(animal, day)
}
