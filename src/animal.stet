// One animal's record, and which pens it puts the animal in on any day.
import ../share/tags { Tag }
import ./days { Day }

// After a visit, such as a trip to the hospital pen, the animal goes back the same day.
pub data Move { id: Text, day: Day, pen_id: Text, is_visit: Bool = false }

// An animal that left in no shipment has died, or was entered by mistake.
pub data Departure { day: Day, shipment_id: Text? }

// `moves` is in the order that they were entered, so a late one may follow one with a later date.
pub data Animal {
  tag: Tag,
  arrived_on: Day,
  arrival_pen_id: Text,
  moves: List<Move> = [],
  departure: Departure? = none,
}

pub fn Animal.shipment_id(self) -> Text? { try @departure?.shipment_id }

pub fn Animal.has_move(self, id: Str) -> Bool { @moves.any(move => move.id == id) }

// The record as it would be if the animal hadn't left.
pub fn Animal.before_leaving(self) -> Animal { Animal { ..self, departure: none } }

// Whether the animal was in this pen for any part of this day.
pub fn Animal.was_in(self, pen_id: Str, day: Day) -> Bool {
  @was_on_yard(day)
    and (@pen_at_dawn(day) == pen_id
      or @moves.any(move => move.day == day and move.pen_id == pen_id))
}

// For any part of the day, so that includes the day that it left.
pub fn Animal.was_on_yard(self, day: Day) -> Bool {
  @arrived_on <= day and (@departure is not some(departure) or day <= departure.day)
}

pub fn Animal.left_on(self, day: Day) -> Bool { @departure?.day == day }

// The pen that the animal began this day in. On its first day, that's the one that it arrived in.
pub fn Animal.pen_at_dawn(self, day: Int) -> Text {
  if last_move_before(@moves, day) is some(at) { @moves[at].pen_id } else { @arrival_pen_id }
}

// The pen that it ended this day in, or none if it had left the yard by then or was yet to arrive.
pub fn Animal.pen_at_dusk(self, day: Day) -> Text? {
  if @was_on_yard(day) and not @left_on(day) { @pen_at_dawn(day + 1) } else { none }
}

// The pen that it's in now, or that it left from.
pub fn Animal.last_pen(self) -> Text { @pen_at_dawn(Int.max_value()) }

// Returns the position of the move that decides where the animal begins `day`. Of two on one day,
// that's the one that was entered later.
fn last_move_before(moves: [Move], day: Int) -> Size? {
  claim (result is none) == moves.all(move => move.is_visit or move.day >= day)
  claim if result is some(at) { is_last_before(moves, at, day) }

  var last: Size? = none
  for at, move in moves {
    invariant (last is none) == moves[..at].all(done => done.is_visit or done.day >= day)
    invariant if last is some(found) { is_last_before(moves[..at], found, day) }

    if move.is_visit or move.day >= day { continue }
    if last is not some(earlier) or moves[earlier].day <= move.day { last = at }
  }

  last
}

spec fn is_last_before(moves: [Move], at: Int, day: Int) -> Bool {
  0 <= at < moves.size
    and not moves[at].is_visit
    and moves[at].day < day
    and every other, move in moves {
      if not move.is_visit and move.day < day { (move.day, other) <= (moves[at].day, at) }
    }
}

// Every pen that the record names, once each.
pub fn Animal.pen_ids(self) -> Set<Text> {
  claim result.has(@arrival_pen_id) and every move in @moves { result.has(move.pen_id) }

  Set.of([@arrival_pen_id] + @moves.map(move => move.pen_id))
}

// `last` is none for the stay that's still going on.
pub data Stay { pen_id: Text, first: Day, last: Day? }

// Where the animal has been, for drawing. Holds go by `was_in`, and a test compares the two.
pub fn Animal.stays(self) -> List<Stay> {
  var done = List<Stay>()
  var current = Stay { pen_id: @arrival_pen_id, first: @arrived_on, last: none }
  for move in @moves.sorted_by(it => it.day) {
    if move.is_visit {
      done.push(Stay { pen_id: move.pen_id, first: move.day, last: move.day })
    } else {
      done.push(Stay { ..current, last: move.day })
      current = Stay { pen_id: move.pen_id, first: move.day, last: none }
    }
  }

  done.push(Stay { ..current, last: @departure?.day })
  done.sorted_by(stay => stay.first)
}

// Whatever the records say, an animal that's on the yard is in some pen, so it can't slip between
// two pens' treatments.
pub proof fn is_always_somewhere(animal: Animal, day: Day) {
  claim animal.was_in(animal.pen_at_dawn(day), day) == animal.was_on_yard(day)
}

// Moving an animal doesn't change where it has been, up to and including the day of the move.
pub proof fn a_move_erases_no_past(
  before: Animal,
  after: Animal,
  move: Move,
  pen_id: Str,
  day: Day,
) {
  require after.moves == before.moves + [move] and after == Animal { ..before, moves: after.moves }
  require day <= move.day
  claim if before.was_in(pen_id, day) { after.was_in(pen_id, day) }
}
