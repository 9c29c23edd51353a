// One animal's record, and which pens it puts the animal in on any day.
import ../share/tags { Tag }
import ./days { Day, Span }

// After a visit, such as a trip to the hospital pen, the animal goes back the same day.
pub data Move { id: Text, day: Day, pen_id: Text, is_visit: Bool = false }

// When a move came, among the others that an animal made that day.
pub type Came = last | earlier

// An animal that left in no shipment has died, or was entered by mistake.
pub data Departure { day: Day, shipment_id: Text? }

// Each day's `moves` are in the order that they happened. The days themselves are in no order,
// since a move may be entered late.
pub data Animal {
  tag: Tag,
  arrived_on: Day,
  arrival_pen_id: Text,
  moves: List<Move> = [],
  departure: Departure? = none,
}

pub fn Animal.shipment_id(self) -> Text? { try @departure?.shipment_id }

pub fn Animal.has_move(self, id: Str) -> Bool { @moves.any(move => move.id == id) }

pub fn Animal.latest_day(self) -> Day {
  claim every day: Day { @has_nothing_after(day) == (result <= day) }

  max(@arrived_on, max(@moves.map(move => move.day).max() else 0, @departure?.day else 0))
}

pub spec fn Animal.has_nothing_after(self, day: Int) -> Bool {
  @arrived_on <= day
    and (@departure?.day else day) <= day
    and every move in @moves { move.day <= day }
}

// The record as it would be if the animal hadn't left.
pub fn Animal.before_leaving(self) -> Animal { Animal { ..self, departure: none } }

// The record as it would be if the animal had left on this day, in whatever way.
pub fn Animal.gone_on(self, day: Day) -> Animal {
  Animal { ..self, departure: Departure { day, shipment_id: none } }
}

// Whether the animal was in this pen for any part of this day.
pub fn Animal.was_in(self, pen_id: Str, day: Day) -> Bool {
  // It was on the yard, and it either began the day in this pen or was brought there that day.
  claim result
    == (@arrived_on <= day <= (@departure?.day else day)
      and (@was_left_in(pen_id, day - 1)
        or any move in @moves { move.day == day and move.pen_id == pen_id }))

  @was_on_yard(day)
    and (@pen_at_dawn(day) == pen_id
      or @moves.any(move => move.day == day and move.pen_id == pen_id))
}

// For any part of the day, so that includes the day that it left.
pub fn Animal.was_on_yard(self, day: Day) -> Bool {
  @arrived_on <= day and (@departure is not some(departure) or day <= departure.day)
}

pub fn Animal.left_on(self, day: Day) -> Bool { @departure?.day == day }

// The pen that the animal began this day in. On its first day, that's the one that it arrived in.
pub fn Animal.pen_at_dawn(self, day: Int) -> Text {
  if last_move_before(@moves, day) is some(at) { @moves[at].pen_id } else { @arrival_pen_id }
}

// The pen that it ended this day in, or none if it had left the yard by then or was yet to arrive.
pub fn Animal.pen_at_dusk(self, day: Day) -> Text? {
  claim every pen_id: Text { (result == pen_id) == @spent_night_in(pen_id, day) }

  if @was_on_yard(day) and not @left_on(day) { @pen_at_dawn(day + 1) } else { none }
}

// The pen that it's in now, or that it left from.
pub fn Animal.last_pen(self) -> Text {
  claim every pen_id: Text { (result == pen_id) == @was_last_put_in(pen_id) }

  @pen_at_dawn(Int.max_value())
}

// The pen that this day's moves leave it in, or none if it made none but visits.
pub fn Animal.moved_to_on(self, day: Day) -> Text? {
  claim (result is none) == @moves.all(move => move.is_visit or move.day != day)
  claim if result is some(pen_id) { @was_left_in(pen_id, day) }

  if @moves.all(move => move.is_visit or move.day != day) { none } else { @pen_at_dawn(day + 1) }
}

pub fn Animal.with_move(self, move: Move, came: Came?) -> Animal {
  claim result.is_after_move(self, move, came)

  Animal { ..self, moves: if came == :earlier { [move] + @moves } else { @moves + [move] } }
}

// A move goes after the others unless it came earlier, and nothing else changes.
pub spec fn Animal.is_after_move(self, before: Animal, move: Move, came: Came?) -> Bool {
  @moves == (if came == :earlier { [move] + before.moves } else { before.moves + [move] })
    and self == Animal { ..before, moves: @moves }
}

// Returns the position of the move that decides where the animal begins `day`. Of two on one day,
// that's the later in the list.
fn last_move_before(moves: [Move], day: Int) -> Size? {
  claim (result is none) == moves.all(move => move.is_visit or move.day >= day)
  claim if result is some(at) { is_last_before(moves, at, day) }

  var last: Size? = none
  for at, move in moves {
    invariant (last is none) == moves[..at].all(done => done.is_visit or done.day >= day)
    invariant if last is some(found) { is_last_before(moves[..at], found, day) }

    if move.is_visit or move.day >= day { continue }
    if last is not some(earlier) or moves[earlier].day <= move.day { last = at }
  }

  last
}

spec fn is_last_before(moves: [Move], at: Int, day: Int) -> Bool {
  0 <= at < moves.size
    and not moves[at].is_visit
    and moves[at].day < day
    and every other, move in moves {
      if not move.is_visit and move.day < day { (move.day, other) <= (moves[at].day, at) }
    }
}

// Every pen that the record names, once each.
pub fn Animal.pen_ids(self) -> Set<Text> {
  claim every pen_id: Text { result.has(pen_id) == @names_pen(pen_id) }

  Set.of([@arrival_pen_id] + @moves.map(move => move.pen_id))
}

pub spec fn Animal.names_pen(self, pen_id: Text) -> Bool {
  @arrival_pen_id == pen_id or any move in @moves { move.pen_id == pen_id }
}

// From the first day that it was in this pen to the last, though it may have been elsewhere in
// between. Only the pen's treatments on those days have to be read to find its holds.
pub fn Animal.span_in(self, pen_id: Str) -> Span? {
  claim every day: Day {
    if @was_in(pen_id, day) { result is some(span) and span.has(day) }
  }

  var entered_on = @moves.filter(move => move.pen_id == pen_id).map(move => move.day)
  if @arrival_pen_id == pen_id { entered_on.push(@arrived_on) }
  (first, last_entry) = (try entered_on.min(), try entered_on.max())
  if @pen_at_dawn(last_entry + 1) != pen_id { return Span { first, last: last_entry } }

  moved_on = @moves.filter(move => not move.is_visit and move.day > last_entry).map(it => it.day)
  last = moved_on.min() else @departure?.day else return Span { first }
  Span { first, last }
}

// The last of these days on which it was in this pen, even for a visit.
pub fn Animal.last_day_in(self, pen_id: Str, span: Span) -> Day? {
  claim if result is some(last) { span.has(last) and @was_in(pen_id, last) }
  claim every day: Day {
    if span.has(day) and @was_in(pen_id, day) { result is some(last) and day <= last }
  }

  end = min(span.last, @departure?.day else span.last)
  if span.first <= end and @was_in(pen_id, end) { return end }

  prove every day: Day {
    if day <= end and @was_in(pen_id, day) {
      @was_in(pen_id, end) or was_moved_from(self, pen_id, day, end)
    }
  } by {
    only_a_move_takes_it_out(self, pen_id, day, end)
  }

  @moves
    .map(move => move.day)
    .filter(day => span.first <= day <= end and @was_in(pen_id, day))
    .max()
}

// Whether it was in this pen on a day in this range when it made a move.
spec fn was_moved_from(animal: Animal, pen_id: Str, first: Int, last: Int) -> Bool {
  any move in animal.moves {
    first <= move.day <= last and animal.was_in(pen_id, move.day)
  }
}

proof fn only_a_move_takes_it_out(animal: Animal, pen_id: Str, day: Day, end: Day) {
  require animal.was_in(pen_id, day) and day <= end and end <= (animal.departure?.day else end)
  claim animal.was_in(pen_id, end) or was_moved_from(animal, pen_id, day, end)

  if day < end and animal.moves.all(move => move.day != day) {
    only_a_move_takes_it_out(animal, pen_id, day + 1, end)
  }
}

// `last` is none for the stay that's still going on.
pub data Stay { pen_id: Text, first: Day, last: Day? }

// Where the animal has been, for drawing. Holds go by `was_in`, and a test compares the two.
pub fn Animal.stays(self) -> List<Stay> {
  var done = List<Stay>()
  var current = Stay { pen_id: @arrival_pen_id, first: @arrived_on, last: none }
  for move in @moves.sorted_by(it => it.day) {
    if move.is_visit {
      done.push(Stay { pen_id: move.pen_id, first: move.day, last: move.day })
    } else {
      done.push(Stay { ..current, last: move.day })
      current = Stay { pen_id: move.pen_id, first: move.day, last: none }
    }
  }

  done.push(Stay { ..current, last: @departure?.day })
  done.sorted_by(stay => stay.first)
}

// ## The rule on pens, in NOTES.md's words
// These share nothing with the code above, so a slip in it can't change them too.

// Whether this is the last pen that the animal was put in by the end of this day: by a move that no
// other follows, or else by its arrival. A visit doesn't count.
pub spec fn Animal.was_left_in(self, pen_id: Str, day: Int) -> Bool {
  (@arrival_pen_id == pen_id and every move in @moves { move.is_visit or move.day > day })
    or any at, move in @moves {
      move.pen_id == pen_id
        and not move.is_visit
        and move.day <= day
        and every other_at, other in @moves {
          is_later = other.day > move.day or (other.day == move.day and other_at > at)
          not is_later or other.is_visit or other.day > day
        }
    }
}

// Whether it was in this pen, and still on the yard, at the end of this day.
pub spec fn Animal.spent_night_in(self, pen_id: Str, day: Int) -> Bool {
  @arrived_on <= day
    and (@departure is not some(departure) or day < departure.day)
    and @was_left_in(pen_id, day)
}

pub spec fn Animal.was_last_put_in(self, pen_id: Str) -> Bool {
  @was_left_in(pen_id, Int.max_value())
}

// ## What must never happen

// An animal doesn't change pens overnight, so a treatment on either day finds it.
pub proof fn wakes_where_it_slept(animal: Animal, pen_id: Text, day: Day, next_day: Day) {
  require next_day == day + 1 and animal.pen_at_dusk(day) == pen_id
  claim animal.was_in(pen_id, day) and animal.was_in(pen_id, next_day)
}

// On a day with no move it's in just one pen, so another pen's treatment doesn't hold it.
pub proof fn is_in_one_pen_unless_moved(animal: Animal, one: Text, other: Text, day: Day) {
  require animal.was_in(one, day) and animal.was_in(other, day)
  claim one == other or any move in animal.moves { move.day == day }
}

// Whatever the records say, an animal that's on the yard is in some pen, so it can't slip between
// two pens' treatments.
pub proof fn is_always_somewhere(animal: Animal, day: Day) {
  claim animal.was_in(animal.pen_at_dawn(day), day) == animal.was_on_yard(day)
}

// Moving an animal doesn't change where it has been, up to and including the day of the move.
pub proof fn a_move_erases_no_past(
  before: Animal,
  after: Animal,
  move: Move,
  pen_id: Str,
  day: Day,
) {
  require after.moves == before.moves + [move] or after.moves == [move] + before.moves
  require after == Animal { ..before, moves: after.moves } and day <= move.day
  claim if before.was_in(pen_id, day) { after.was_in(pen_id, day) }
}
