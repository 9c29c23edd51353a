// These tests break each rule on purpose. The mutations never do, so nothing else would notice if a
// rule were weakened or removed.
import server/private_rows { Private }
import ./animal { Departure, move }
import ./clearance { dose }
import ./treatment { Target }

const old_dose = dose(10, :pen("north"), 10)

fn sample_state() -> State {
  var sample = State {}
  sample.pens.insert("north", Pen { name: "North" })
  sample.animals.insert("101", Animal { tag: "101", arrived_on: 10, arrival_pen_id: "north" })
  gone = Departure { day: 15, shipment_id: "first" }
  sample.animals.insert("gone", Animal {
    tag: "102",
    arrived_on: 11,
    arrival_pen_id: "north",
    departure: gone,
  })

  sample.animals.insert("flagged", Animal {
    tag: "103",
    arrived_on: 10,
    arrival_pen_id: "north",
    departure: gone,
  })

  sample.log.insert("first", entry_about("101"))
  sample.follow_ups.insert(("first", "1"), follow_up_by("bo"))
  treat(edit sample, old_dose)
  sample
}

// It's noon at the yard on this day.
const today = 20
const now = Moment.epoch() + 24h * today + 18h

fn entry_about(animal_id: Str, author_id: Str = "ann") -> Entry {
  Entry {
    event: :arrived("north"),
    day: 10,
    animal_ids: [animal_id],
    note: "",
    author_id,
    entered_at: now,
  }
}

// Edits animal 101, and logs that.
fn change_animal(edit db: State, make_edit: fn(edit Animal)) {
  _ = db.animals.update("101", make_edit)
  db.log.insert("second", entry_about("101"))
}

// Returns the name of the rule that stops Ann, in this role, from making this edit.
fn broken_rule(role: Role, make_edit: fn(edit State)) -> Text? {
  before = sample_state()
  var after = copy before, tx = saved_state.fake_tx("ann", now, role.rank())
  make_edit(edit after)
  saved_state.run_rules(before, after, edit tx)
  tx.broken_rule.map(error => "{error.text()}")
}

test "only an owner sets someone else's name" {
  expect broken_rule(:hand, db => db.names.put("ann", "Ann")) is none
  expect broken_rule(:owner, db => db.names.put("bo", "Bo")) is none
  expect broken_rule(each(:hand, :vet, :shipper), db => db.names.put("bo", "Bo")) is not none
}

test "only a hand changes a pen, and none is removed" {
  expect broken_rule(:hand, db => db.pens.put("north", Pen { name: "N" })) is none
  expect broken_rule(:vet, db => db.pens.put("north", Pen { name: "N" })) is not none
  expect broken_rule(:owner, db => db.pens.remove("north")) is not none
}

test "only an owner sets the time zone" {
  expect broken_rule(:owner, db => db.time_zone = "UTC") is none
  expect broken_rule(each(:hand, :vet, :shipper), db => db.time_zone = "UTC") is not none
}

test "the log only gains entries, signed by their author" {
  rule = "the log only gains entries, signed by their author"
  expect broken_rule(:hand, db => db.log.put("second", entry_about("101"))) is none
  expect broken_rule(:owner, db => db.log.put("second", entry_about("101", "bo"))) == rule
  expect broken_rule(:owner, db => db.log.put("first", entry_about("102"))) == rule
  expect broken_rule(:owner, db => db.log.remove("first")) == rule
  backdated = Entry { ..entry_about("101"), entered_at: now - 1h }
  expect broken_rule(:owner, db => db.log.put("second", backdated)) == rule
}

test "every change to an animal is logged" {
  expect broken_rule(:hand, db => _ = db.animals.update("101", animal => animal.tag = "7"))
    == "every change to an animal is logged"
}

test "an animal is only changed by someone whose job that is" {
  expect broken_rule(:hand, db => change_animal(edit db, animal => animal.tag = "7")) is none
  role = each(Role.vet, Role.shipper)
  expect broken_rule(role, db => change_animal(edit db, animal => animal.tag = "7")) is not none
  expect broken_rule(each(:hand, :vet), db => ship(edit db, today)) is not none
  expect broken_rule(:owner, db => {
    db.animals.remove("101")
    db.log.insert("second", entry_about("101"))
  }) is not none
}

test "nothing is dated in the future" {
  expect broken_rule(:hand, db => db.log.put("second", Entry { ..entry_about("101"), day: today }))
    is none
  expect broken_rule(:hand, db => db.log.put("second", Entry {
    ..entry_about("101"),
    day: today + 1,
  })) == "nothing is dated in the future"
}

test "an animal is only in real pens, between arriving and leaving" {
  expect broken_rule(:hand, db => change_animal(edit db, it => it.moves.push(move(10, "north"))))
    is none
  bad_move = each(move(9, "north"), move(12, "nowhere"))
  expect broken_rule(:hand, db => change_animal(edit db, it => it.moves.push(bad_move)))
    == "That would leave an animal with a move from before it arrived or after it left."
}

// Adds a treatment, and logs it.
fn treat(edit db: State, treatment: Treatment) {
  db.treatments.put(treatment.id, treatment)
  db.log.put(treatment.id, entry_about("101"))
}

test "only the veterinarian adds or strikes a treatment, and none is rewritten" {
  rule = "only the veterinarian adds or strikes a treatment, and none is rewritten"
  expect broken_rule(:vet, db => treat(edit db, dose(12, :animal("101"), 5))) is none
  expect broken_rule(each(:hand, :shipper), db => treat(edit db, dose(12, :pen("north"), 5)))
    == rule
  expect broken_rule(:owner, db => db.treatments.remove(old_dose.id)) == rule
  shortened = Treatment { ..old_dose, wait_days: 1 }
  expect broken_rule(:owner, db => db.treatments.put(old_dose.id, shortened)) == rule
}

fn ship(edit db: State, day: Day) {
  change_animal(edit db, animal => animal.departure = Departure { day, shipment_id: "second" })
}

test "an animal ships once, on a day when nothing holds it" {
  rule = "an animal ships once, on a day when nothing holds it"
  expect broken_rule(:shipper, db => ship(edit db, today)) is none
  expect broken_rule(:shipper, db => ship(edit db, each(today - 1, today + 1))) == rule
  hold = dose(11, each(Target.pen("north"), Target.animal("101")), 10)
  expect broken_rule(:owner, db => {
    treat(edit db, hold)
    ship(edit db, today)
  }) == rule

  expect broken_rule(:shipper, db => {
    _ = db.animals.update("gone", it => it.departure = Departure {
      day: today,
      shipment_id: "second",
    })

    db.log.insert("second", entry_about("gone"))
  }) == rule
}

fn follow_up_by(author_id: Str) -> FollowUp {
  FollowUp { causes: [], action: Private(author_id, "Called"), author_id, entered_at: now }
}

test "a follow-up is signed, never by a hand, and never changed" {
  expect broken_rule(:vet, db => db.follow_ups.put(("first", "2"), follow_up_by("ann"))) is none
  expect broken_rule(:hand, db => db.follow_ups.put(("first", "2"), follow_up_by("ann")))
    is not none
  expect broken_rule(:vet, db => db.follow_ups.put(("first", "2"), follow_up_by("bo"))) is not none
  expect broken_rule(:owner, db => db.follow_ups.put(("first", "1"), follow_up_by("ann")))
    is not none
  expect broken_rule(:owner, db => db.follow_ups.remove(("first", "1"))) is not none
}

test "only the veterinarian strikes out a treatment, and that's logged" {
  struck = Treatment { ..old_dose, is_struck: true }
  entry = Entry { ..entry_about("101"), event: :struck_treatment(old_dose.id) }
  role = each(Role.hand, Role.vet, Role.shipper)
  refusal = broken_rule(role, db => {
    db.treatments.put(old_dose.id, struck)
    db.log.insert("second", entry)
  })

  expect (refusal is none) == (role is :vet)
  expect broken_rule(:vet, db => db.treatments.put(old_dose.id, struck))
    == "striking out a treatment is logged"
}

test "only an owner takes back a flagged shipment" {
  role = each(Role.shipper, Role.owner)
  refusal = broken_rule(role, db => {
    _ = db.animals.update("flagged", it => it.departure = none)
    db.log.insert("second", entry_about("flagged"))
  })

  expect refusal
    == if role is :owner { none } else { "only an owner takes back a flagged shipment" }
}

test "no treatment, arrival or move is in the future, whatever its entry says" {
  rule = "nothing is dated in the future"
  expect broken_rule(:vet, db => treat(edit db, dose(today + 1, :animal("101"), 5))) == rule
  expect broken_rule(:hand, db => change_animal(edit db, it => it.arrived_on = today + 1)) == rule
  expect broken_rule(
    :hand,
    db => change_animal(edit db, it => it.moves.push(move(today + 1, "north"))),
  ) == rule
}
