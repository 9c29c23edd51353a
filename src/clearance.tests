import ./animal { Departure, move, steer }
import ./treatment { Target, WaitDays }

pub fn dose(day: Day, target: Target, wait_days: WaitDays) -> Treatment {
  name = target.pen_id() else target.animal_ids().join(" ")
  Treatment { id: "{day} {name} {wait_days}", day, target, medicine: "Draxxin", wait_days }
}

fn on_record(doses: [Treatment]) -> Treatments {
  var treatments: Treatments = store.Table()
  for treatment in doses { treatments.put(treatment.id, treatment) }
  treatments
}

test "a ten-day wait holds through the ninth day after, and holds only the animal that it names" {
  treatments = on_record([dose(20, :animal("mine"), 10)])
  expect not is_clear(treatments, "mine", steer(), each(20, 29))
  expect is_clear(treatments, "mine", steer(), 30)
  expect is_clear(treatments, "its pen mate", steer(), 20)
}

test "a medicine with no wait holds nothing" {
  expect is_clear(on_record([dose(20, :animal("mine"), 0)]), "mine", steer(), 20)
}

test "a pen's treatment holds those that left or came that day, but not the day before or after" {
  treatments = on_record([dose(20, :pen("b"), 10)])
  expect clear_date(treatments, "left that day", steer([move(15, "b"), move(20, "c")])) == 30
  expect clear_date(treatments, "came that day", steer([move(20, "b")])) == 30
  expect clear_date(treatments, "visited", steer([move(20, "b", is_visit: true)])) == 30
  expect clear_date(treatments, "left before", steer([move(15, "b"), move(19, "c")])) is none
  expect clear_date(treatments, "came after", steer([move(21, "b")])) is none
}

test "the clear date is the end of the wait that ends last, and not of the latest treatment" {
  treatments = on_record([dose(12, :pen("a"), 28), dose(20, :animal("mine"), 4)])
  expect clear_date(treatments, "mine", steer()) == 40
  expect holds(treatments, "mine", steer(), 23).size == 2
  expect holds(treatments, "mine", steer(), 24).size == 1
}

test "an animal that has been in a pen twice is held once for a treatment there" {
  animal = steer([move(12, "b"), move(13, "a"), move(14, "b")])
  expect holds(on_record([dose(14, :pen("b"), 5)]), "mine", animal, 15).size == 1
}

test "a treatment that's struck out holds nothing" {
  struck = Treatment { ..dose(20, :animal("mine"), 10), is_struck: true }
  expect clear_date(on_record([struck]), "mine", steer()) is none
}

test "a shipped animal is flagged if it left before the wait was over, and only then" {
  treatments = on_record([dose(20, each(Target.pen("a"), Target.animal("mine")), 10)])
  expect flags(treatments, "mine", steer(left_on: each(20, 29))).size == 1
  expect flags(treatments, "mine", steer(left_on: each(19, 30))).is_empty()
  expect flags(treatments, "mine", steer()).is_empty()
}

test "an animal that died is never flagged" {
  dead = Animal { ..steer(), departure: Departure { day: 21, shipment_id: none } }
  expect flags(on_record([dose(20, :pen("a"), 10)]), "mine", dead).is_empty()
}
