// It arrives in pen a on day 10.
pub fn steer(moves: List<Move> = [], left_on: Day? = none) -> Animal {
  departure = left_on.map(day => Departure { day, shipment_id: "load" })
  Animal { tag: "101", arrived_on: 10, arrival_pen_id: "a", moves, departure }
}

pub fn move(day: Day, pen_id: Str, is_visit: Bool = false) -> Move {
  Move { id: "{day} {pen_id}", day, pen_id, is_visit }
}

fn pens_on(animal: Animal, day: Day) -> Text {
  ["a", "b", "c"].filter(pen_id => animal.was_in(pen_id, day)).join("")
}

fn pens_from_9_to_14(animal: Animal) -> List<Text> {
  [9, 10, 11, 12, 13, 14].map(day => pens_on(animal, day))
}

test "an animal is on the yard from the day that it arrives through the day that it leaves" {
  expect pens_from_9_to_14(steer(left_on: 13)) == ["", "a", "a", "a", "a", ""]
}

test "an animal ends the day that it arrives in a pen, and the day that it leaves in none" {
  animal = steer([move(11, "b"), move(12, "c", is_visit: true), move(13, "c")], left_on: 13)
  expect [9, 10, 11, 12, 13, 14].map(day => animal.pen_at_dusk(day) else "")
    == ["", "a", "b", "b", "", ""]
}

test "on the day of a move it's in both pens" {
  expect pens_from_9_to_14(steer([move(12, "b")])) == ["", "a", "a", "ab", "b", "b"]
  expect pens_from_9_to_14(steer([move(10, "b")])) == ["", "ab", "b", "b", "b", "b"]
}

test "after two moves on one day it has been in three pens, and stays in the one that came last" {
  expect pens_from_9_to_14(steer([move(12, "c"), move(12, "b")])) == ["", "a", "a", "abc", "b", "b"]
}

test "a late move takes its place by its date" {
  animal = steer([move(13, "c"), move(11, "b")])
  expect pens_from_9_to_14(animal) == ["", "a", "ab", "b", "bc", "c"]
  expect animal.last_pen() == "c"
}

test "a visit counts for its day alone" {
  animal = steer([move(11, "b"), move(11, "c", is_visit: true), move(13, "a", is_visit: true)])
  expect pens_from_9_to_14(animal) == ["", "a", "abc", "b", "ab", "b"]
}

type SmallDay = Int where 10 <= it <= 16
type SmallPen = a | b | c

test "matches walking the animal through the days" (steps: List<(SmallDay, SmallPen, Bool)>) {
  animal = steer(steps.map(((day, pen, is_visit)) => move(day, pen.name, is_visit)))
  var standing_in = "a"
  for day in 10..=17 {
    var seen = Set.of([standing_in])
    for (moved_on, pen, is_visit) in steps {
      if moved_on != day { continue }
      seen.add(pen.name)
      if not is_visit { standing_in = pen.name }
    }

    for pen in SmallPen.all { expect animal.was_in(pen.name, day) == seen.has(pen.name) }
  }

  expect animal.last_pen() == standing_in
}

test "the stays that are drawn are the ones that holds go by" (
  steps: List<(SmallDay, SmallPen, Bool)>,
  has_left: Bool,
) {
  moves = steps.map(((day, pen, is_visit)) => move(day, pen.name, is_visit))
  animal = steer(moves, left_on: if has_left { 16 } else { none })
  for day in 9..=18 {
    for pen in SmallPen.all {
      is_drawn =
        animal.stays().any(it => it.pen_id == pen.name and it.first <= day <= (it.last else day))
      expect is_drawn == animal.was_in(pen.name, day)
    }
  }
}

// That the span misses no day is proved. One that's too wide would only be slow.
test "a pen's span runs from the first day that it was there to the last" (
  steps: List<(SmallDay, SmallPen, Bool)>,
  pen: SmallPen,
) {
  moves = steps.map(((day, to, is_visit)) => move(day, to.name, is_visit))
  animal = steer(moves, left_on: 18)
  var days_there = List<Day>()
  for day in 9..=19 {
    if animal.was_in(pen.name, day) { days_there.push(day) }
  }

  span = animal.span_in(pen.name)
  expect span?.first == days_there.first() and span?.last == days_there.last()
}
