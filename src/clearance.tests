import ./animal { Departure, Move, move, steer }
import ./treatment { Course, Target, WaitDays }

pub fn dose(day: Day, target: Target, wait_days: WaitDays) -> Treatment {
  name = target.pen_id() else target.animal_ids().join(" ")
  Treatment { id: "{day} {name} {wait_days}", day, target, medicine: "Draxxin", wait_days }
}

fn on_record(doses: [Treatment]) -> Treatments {
  var treatments: Treatments = store.Table()
  for treatment in doses { treatments.put(treatment.id, treatment) }
  treatments
}

test "a ten-day wait holds through the ninth day after, and holds only the animal that it names" {
  treatments = on_record([dose(20, :animal("mine"), 10)])
  expect not is_clear(treatments, "mine", steer(), each(20, 29))
  expect is_clear(treatments, "mine", steer(), 30)
  expect is_clear(treatments, "its pen mate", steer(), 20)
}

test "a medicine with no wait holds nothing" {
  expect is_clear(on_record([dose(20, :animal("mine"), 0)]), "mine", steer(), 20)
}

test "a pen's treatment holds those that left or came that day, but not the day before or after" {
  treatments = on_record([dose(20, :pen("b"), 10)])
  expect clear_date(treatments, "left that day", steer([move(15, "b"), move(20, "c")])) == 30
  expect clear_date(treatments, "came that day", steer([move(20, "b")])) == 30
  expect clear_date(treatments, "visited", steer([move(20, "b", is_visit: true)])) == 30
  expect clear_date(treatments, "left before", steer([move(15, "b"), move(19, "c")])) is none
  expect clear_date(treatments, "came after", steer([move(21, "b")])) is none
}

test "the clear date is the end of the wait that ends last, and not of the latest treatment" {
  treatments = on_record([dose(12, :pen("a"), 28), dose(20, :animal("mine"), 4)])
  expect clear_date(treatments, "mine", steer()) == 40
  expect holds(treatments, "mine", steer(), 23).size == 2
  expect holds(treatments, "mine", steer(), 24).size == 1
}

test "an animal that has been in a pen twice is held once for a treatment there" {
  animal = steer([move(12, "b"), move(13, "a"), move(14, "b")])
  expect holds(on_record([dose(14, :pen("b"), 5)]), "mine", animal, 15).size == 1
}

test "a treatment that's struck out holds nothing" {
  struck = Treatment { ..dose(20, :animal("mine"), 10), is_struck: true }
  expect clear_date(on_record([struck]), "mine", steer()) is none
}

test "a shipped animal is flagged if it left before the wait was over, and only then" {
  treatments = on_record([dose(20, each(Target.pen("a"), Target.animal("mine")), 10)])
  expect flags(treatments, "mine", steer(left_on: each(20, 29))).size == 1
  expect flags(treatments, "mine", steer(left_on: each(19, 30))).is_empty()
  expect flags(treatments, "mine", steer()).is_empty()
}

test "an animal that died is never flagged" {
  dead = Animal { ..steer(), departure: Departure { day: 21, shipment_id: none } }
  expect flags(on_record([dose(20, :pen("a"), 10)]), "mine", dead).is_empty()
}

// ## Courses of feed

pub fn course(first: Day, last_day: Day?, pen_id: Text, wait_days: WaitDays) -> Treatment {
  dose(first, :feed(Course { pen_id, last_day }), wait_days)
}

test "an animal's wait starts on the last day of a course that it was in the pen" {
  treatments = on_record([course(15, 24, "b", 7)])
  cases: List<(List<Move>, Int?)> = [
    ([move(11, "b"), move(14, "a")], none),
    ([move(11, "b"), move(15, "a")], some(22)),
    ([move(16, "b"), move(20, "a")], some(27)),
    ([move(12, "b"), move(20, "a"), move(23, "b", is_visit: true)], some(30)),
    ([move(12, "b"), move(14, "a"), move(25, "b")], none),
    ([move(24, "b"), move(40, "a")], some(31)),
  ]

  for (moves, clear_on) in cases {
    expect clear_date(treatments, "mine", steer(moves)) == clear_on
  }
}

test "a running course holds an animal in its pen for good, unless it has no wait" {
  day = each(15, 16, 5_000, days.far_off)
  expect not is_clear(on_record([course(15, none, "a", 1)]), "mine", steer(), day)
  expect is_clear(on_record([course(15, none, "a", 0)]), "mine", steer(), day)
}

type FewDays = Int where 0 <= it <= 7

data SmallMove { after: FewDays, is_to_fed_pen: Bool, is_visit: Bool }

test "a course holds and flags like a treatment on each of its days, and only once" (
  moves: List<SmallMove>,
  first: FewDays,
  length: FewDays?,
  wait_days: FewDays,
  shipped_after: FewDays?,
  idle_days: FewDays,
) {
  animal = steer(
    moves.map(
      it => move(10 + it.after, if it.is_to_fed_pen { "a" } else { "b" }, is_visit: it.is_visit)
    ),
    left_on: shipped_after.map(it => Day(10 + max(it, moves.map(move => move.after).max() else 0))),
  )

  fed = course(8 + first, length.map(it => Day(8 + first + it)), "a", wait_days)
  today = max(animal.latest_day(), fed.latest_day()) + idle_days
  var doses = List<Treatment>()
  for day in fed.day..=min(fed.days().last, today) { doses.push(dose(day, :pen("a"), wait_days)) }
  (whole, daily) = (on_record([fed]), on_record(doses))
  expect holds(whole, "mine", animal, today).size
    == min(1, holds(daily, "mine", animal, today).size)
  expect flags(whole, "mine", animal).size == min(1, flags(daily, "mine", animal).size)
  if not fed.is_running() or animal.pen_at_dusk(today) != "a" {
    expect clear_date(whole, "mine", animal) == clear_date(daily, "mine", animal)
  }
}
