// These tests break each rule on purpose. The mutations never do, so nothing else would notice if a
// rule were weakened or removed.
import server/private_rows { Private }
import ./animal { Came, move }
import ./clearance { course, dose }
import ./treatment { Course, Target }

const old_dose = dose(10, :pen("north"), 10)
const running_course = course(12, none, "south", 5)
const ended_course = course(11, 14, "south", 5)
const gone = Departure { day: 15, shipment_id: "first" }
const first_move = move(11, "north")
const second_move = move(12, "north")
const old_line: WithdrawalKey = ("first", "first", "gone")
const lost_dose = Withdrawal { treatment_ids: [old_dose.id] }

fn sample_state() -> State {
  var sample = State {}
  sample.names.insert("cy", "Cy")
  sample.pens.insert("north", Pen { name: "North" })
  sample.animals.insert("101", Animal {
    tag: "101",
    arrived_on: 10,
    arrival_pen_id: "north",
    moves: [first_move, second_move],
  })

  sample.animals.insert("gone", Animal {
    tag: "102",
    arrived_on: 11,
    arrival_pen_id: "north",
    departure: gone,
  })

  sample.animals.insert("flagged", Animal {
    tag: "103",
    arrived_on: 10,
    arrival_pen_id: "north",
    departure: gone,
  })

  sample.log.insert("first", entry_of(:arrived("north"), ["101"], day: 10))
  sample.follow_ups.insert(("first", "1"), follow_up_by("bo"))
  sample.withdrawals.insert(old_line, lost_dose)
  for treatment in [old_dose, running_course, ended_course] { treat(edit sample, treatment) }
  sample
}

// It's noon at the yard on this day.
const today = 20
const now = Moment.epoch() + 24h * today + 18h

fn entry_of(event: Event, animal_ids: List<Text>, day: Day = today) -> Entry {
  Entry { event, day, animal_ids, note: "", author_id: "ann", entered_at: now }
}

// It names no animal, so it's true whatever else changes.
const empty_entry = entry_of(:taken_off, [])

// Edits an animal, and logs that as this event.
fn change_animal(
  edit db: State,
  id: Text,
  event: Event,
  make_edit: fn(edit Animal),
  day: Day = today,
) {
  _ = db.animals.update(id, make_edit)
  db.log.insert("second", entry_of(event, [id], day: day))
}

const first_arrival = Arrival { tag: "101", day: 10, pen_id: "north" }
const retagging = Event.corrected(first_arrival, Arrival { ..first_arrival, tag: "7" })

fn retag(edit db: State) { change_animal(edit db, "101", retagging, it => it.tag = "7") }

fn add_move(edit db: State, day: Day, pen_id: Text) {
  added = Move { id: "second", day, pen_id }
  change_animal(edit db, "101", :moved(pen_id, false), it => it.moves.push(added), day: day)
}

// Returns the name of the rule that stops Ann, in this role, from making this edit.
fn broken_rule_from(
  before: State,
  role: Role,
  make_edit: fn(edit State),
  at: Moment = now,
) -> Text? {
  var after = copy before, tx = saved_state.fake_tx("ann", at, role.rank())
  make_edit(edit after)
  saved_state.run_rules(before, after, edit tx)
  tx.broken_rule.map(error => "{error.text()}")
}

fn broken_rule(role: Role, make_edit: fn(edit State)) -> Text? {
  broken_rule_from(sample_state(), role, make_edit)
}

test "only an owner sets someone else's name" {
  expect broken_rule(:hand, db => db.names.put("ann", "Ann")) is none
  expect broken_rule(:owner, db => db.names.put("bo", "Bo")) is none
  expect broken_rule(each(:hand, :vet, :shipper), db => db.names.put("bo", "Bo"))
    == "only an owner sets someone else's name"
}

// Gives a pen or a person the name N, and logs that it had this one.
fn rename(edit db: State, named: Named, logged_as_was: Text) {
  match named {
    :pen(id) => db.pens.put(id, Pen { name: "N" })
    :person(id) => db.names.put(id, "N")
  }

  db.log.insert("second", entry_of(:renamed(named, logged_as_was, "N"), []))
}

test "renaming a pen or a person is logged, with both names" {
  rule = "renaming a pen or a person is logged"
  (named, was) = each((Named.pen("north"), "North"), (Named.person("cy"), "Cy"))
  expect broken_rule(:owner, db => rename(edit db, named, was)) is none
  expect broken_rule(:owner, db => rename(edit db, named, "Another")) == rule
  expect broken_rule(:owner, db => {
    rename(edit db, named, was)
    db.log.remove("second")
  }) == rule

  untrue = entry_of(:renamed(named, was, each("N", was)), [])
  expect broken_rule(:owner, db => db.log.insert("second", untrue)) == truth_rule
}

const setup_rule = "a hand keeps the pens, and an owner the time zone"

test "only a hand changes a pen, and none is removed" {
  expect broken_rule(:hand, db => rename(edit db, :pen("north"), "North")) is none
  expect broken_rule(each(:vet, :shipper), db => rename(edit db, :pen("north"), "North"))
    == setup_rule
  expect broken_rule(:owner, db => db.pens.remove("north")) == setup_rule
}

test "only an owner sets the time zone" {
  expect broken_rule(:owner, db => db.time_zone = "UTC") is none
  expect broken_rule(each(:hand, :vet, :shipper), db => db.time_zone = "UTC") == setup_rule
}

test "a change of zone leaves no saved date in the future" {
  var before = sample_state()
  day = each(today - 1, today)
  match each("entry", "treatment", "course", "arrival", "move", "departure") {
    "entry" => before.log.insert("second", Entry { ..empty_entry, day })
    "treatment" => before.treatments.put("late", dose(day, :pen("north"), 5))
    "course" => before.treatments.put("late", course(10, day, "north", 5))
    "arrival" =>
      before.animals.put("new", Animal { tag: "7", arrived_on: day, arrival_pen_id: "north" })
    "move" => _ = before.animals.update("101", it => it.moves.insert(0, move(day, "north")))
    else => _ = before.animals.update("gone", it => it.departure = Departure { ..gone, day })
  }

  // At 3 a.m. at the yard, it's still the day before in Honolulu.
  expect broken_rule_from(before, :owner, db => db.time_zone = "Pacific/Honolulu", at: now - 9h)
    == if day == today { "nothing is dated in the future" } else { none }
}

test "the log only gains entries, signed by their author" {
  rule = "the log only gains entries, signed by their author"
  expect broken_rule(:hand, db => db.log.put("second", empty_entry)) is none
  forged = Entry { ..empty_entry, author_id: "bo" }
  expect broken_rule(:owner, db => db.log.put("second", forged)) == rule
  expect broken_rule(:owner, db => db.log.put("first", empty_entry)) == rule
  expect broken_rule(:owner, db => db.log.remove("first")) == rule
  backdated = Entry { ..empty_entry, entered_at: now - 1h }
  expect broken_rule(:owner, db => db.log.put("second", backdated)) == rule
}

test "every change to an animal is logged" {
  rule = "every change to an animal is logged"
  expect broken_rule(:hand, db => _ = db.animals.update("101", animal => animal.tag = "7")) == rule
  expect broken_rule(:hand, db => {
    retag(edit db)
    _ = db.animals.update("gone", animal => animal.tag = "8")
  }) == rule
}

test "an animal is only changed by someone whose job that is" {
  rule = "an animal is only changed by someone whose job that is"
  expect broken_rule(:hand, db => retag(edit db)) is none
  expect broken_rule(each(:vet, :shipper), db => retag(edit db)) == rule
  expect broken_rule(each(:hand, :vet), db => ship(edit db, today)) == rule
  expect broken_rule(:owner, db => {
    db.animals.remove("101")
    db.log.insert("second", entry_of(:taken_off, ["101"]))
  }) == rule
}

test "nothing is dated in the future" {
  expect broken_rule(:hand, db => db.log.put("second", Entry { ..empty_entry, day: today })) is none
  expect broken_rule(:hand, db => db.log.put("second", Entry { ..empty_entry, day: today + 1 }))
    == "nothing is dated in the future"
}

test "an animal is only in real pens, between arriving and leaving" {
  expect broken_rule(:hand, db => add_move(edit db, 10, "north")) is none
  (day, pen_id) = each((9, "north"), (13, "nowhere"))
  expect broken_rule(:hand, db => add_move(edit db, day, pen_id))
    == "That would leave an animal with a move from before it arrived or after it left."
}

// Adds a treatment, and logs it.
fn treat(edit db: State, treatment: Treatment) {
  db.treatments.put(treatment.id, treatment)
  db.log.put(treatment.id, entry_of(:treated, [], day: min(treatment.day, today)))
}

const treatment_rule =
  "only the veterinarian adds, ends or strikes a treatment, and none is rewritten"

test "only the veterinarian adds or strikes a treatment, and none is rewritten" {
  rule = treatment_rule
  expect broken_rule(:vet, db => treat(edit db, dose(12, :animal("101"), 5))) is none
  expect broken_rule(each(:hand, :shipper), db => treat(edit db, dose(12, :pen("north"), 5)))
    == rule
  expect broken_rule(:owner, db => db.treatments.remove(old_dose.id)) == rule
  shortened = Treatment { ..old_dose, wait_days: 1 }
  expect broken_rule(:owner, db => db.treatments.put(old_dose.id, shortened)) == rule
}

// The rule that stops this role from leaving a course like this, with an entry that ends it that
// day.
fn ending(role: Role, changed: Treatment, logged_day: Day?) -> Text? {
  broken_rule(role, db => {
    db.treatments.put(changed.id, changed)
    if logged_day is some(day) {
      db.log.insert("second", entry_of(:ended_course(changed.id), [], day: day))
    }
  })
}

fn with_last(fed: Treatment, last_day: Day?, pen_id: Text = "south") -> Treatment {
  Treatment { ..fed, target: :feed(Course { pen_id, last_day }) }
}

test "only the veterinarian ends a course, once, on one of its days, and as the log says" {
  ended = with_last(running_course, 15)
  expect ending(:vet, ended, 15) is none
  expect ending(each(:hand, :shipper), ended, 15) == treatment_rule
  expect ending(:vet, ended, none) == "ending a course is logged"
  expect ending(:vet, ended, 16) == truth_rule and ending(:vet, running_course, 15) == truth_rule
  expect ending(:vet, with_last(running_course, today + 1), today)
    == "nothing is dated in the future"
  for rewritten in [
    with_last(running_course, 11),
    with_last(running_course, 15, pen_id: "north"),
    Treatment { ..ended, wait_days: 1 },
    with_last(ended_course, 15),
    with_last(ended_course, none),
  ] {
    expect ending(:owner, rewritten, 15) == treatment_rule
  }
}

fn ship(edit db: State, day: Day, id: Text = "101") {
  departure = Departure { day, shipment_id: "second" }
  change_animal(edit db, id, :shipped("Plains"), it => it.departure = departure, day: day)
}

const clear_rule = "an animal ships once, and nothing holds it today or on the day that it left"

test "an animal ships once, and nothing holds it today or on the day that it left" {
  rule = clear_rule
  expect broken_rule(:shipper, db => ship(edit db, today)) is none

  // Its pen's wait ends today.
  expect broken_rule(:shipper, db => ship(edit db, today - 1)) == rule
  hold = dose(11, each(Target.pen("north"), Target.animal("101")), 10)
  expect broken_rule(:owner, db => {
    treat(edit db, hold)
    ship(edit db, today)
  }) == rule

  expect broken_rule(:shipper, db => ship(edit db, today, id: "gone")) == rule
}

// The rule that stops this change to an animal that has been in a pen of its own since day 5.
fn broken_for_untreated(
  moves: List<Move>,
  make_edit: fn(edit State),
  arrived_on: Day = 5,
) -> Text? {
  var before = sample_state()
  before.pens.insert("east", Pen { name: "East" })
  before.animals.put("101", Animal { tag: "101", arrived_on, arrival_pen_id: "east", moves })
  broken_rule_from(before, :owner, make_edit)
}

test "an earlier date is no way round a hold that began after it" {
  wait_days = each(1, 2)
  expect broken_for_untreated([], db => {
    treat(edit db, dose(today - 1, :pen("east"), wait_days))
    ship(edit db, today - 2)
  }) == if wait_days == 1 { none } else { clear_rule }
}

test "an animal leaves today, or on a load of the last week, and not before it came or was moved" {
  rule =
    "an animal leaves today, or on a load of the last week, and not before it came or was moved"
  expect broken_for_untreated([], db => ship(edit db, today - 7)) is none
  expect broken_for_untreated([], db => ship(edit db, each(today - 8, today + 1))) == rule
  for (day, refusal) in [(15, none), (14, some(rule))] {
    expect broken_for_untreated([], db => ship(edit db, day), arrived_on: 15) == refusal
    for is_visit in [false, true] {
      moves = [Move { ..move(15, "east"), is_visit }, move(6, "east")]
      expect broken_for_untreated(moves, db => ship(edit db, day)) == refusal
    }
  }

  died = Departure { day: today - 1, shipment_id: none }
  expect broken_for_untreated([], db => {
    change_animal(edit db, "101", :taken_off, it => it.departure = died, day: died.day)
  }) == rule
}

fn follow_up_by(author_id: Str) -> FollowUp {
  FollowUp { causes: [], action: Private(author_id, "Called"), author_id, entered_at: now }
}

test "a follow-up is signed, never by a hand, and never changed" {
  rule = "a follow-up is signed, never by a hand, and never changed"
  expect broken_rule(:vet, db => db.follow_ups.put(("first", "2"), follow_up_by("ann"))) is none
  expect broken_rule(:hand, db => db.follow_ups.put(("first", "2"), follow_up_by("ann"))) == rule
  expect broken_rule(:vet, db => db.follow_ups.put(("first", "2"), follow_up_by("bo"))) == rule
  expect broken_rule(:owner, db => db.follow_ups.put(("first", "1"), follow_up_by("ann"))) == rule
  expect broken_rule(:owner, db => db.follow_ups.remove(("first", "1"))) == rule
  backdated = FollowUp { ..follow_up_by("ann"), entered_at: now - 1h }
  expect broken_rule(:vet, db => db.follow_ups.put(("first", "2"), backdated)) == rule
}

test "only the veterinarian strikes out a treatment, and that's logged" {
  struck = Treatment { ..old_dose, is_struck: true }
  entry = entry_of(:struck_treatment(old_dose.id), ["101"])
  role = each(Role.hand, Role.vet, Role.shipper)
  refusal = broken_rule(role, db => {
    db.treatments.put(old_dose.id, struck)
    db.log.insert("second", entry)
  })

  expect (refusal is none) == (role is :vet)
  expect broken_rule(:vet, db => db.treatments.put(old_dose.id, struck))
    == "striking out a treatment is logged"
}

test "only an owner takes back a flagged shipment" {
  role = each(Role.shipper, Role.owner)
  refusal = broken_rule(role, db => {
    change_animal(edit db, "flagged", :put_back(gone), it => it.departure = none)
  })

  expect refusal
    == if role is :owner { none } else { "only an owner takes back a flagged shipment" }
}

const told_rule = "a change to where an animal has been takes no flag away unnoticed"

const withdrawal_rule =
  "a withdrawn flag was lost, and only changes by being marked as seen, never by a hand"

// It then arrived the day after its pen was treated.
fn take_flag_away(edit db: State) {
  was = Arrival { tag: "103", day: 10, pen_id: "north" }
  change_animal(
    edit db,
    "flagged",
    :corrected(was, Arrival { ..was, day: 11 }),
    it => it.arrived_on = 11,
  )
}

test "a change to where an animal has been takes no flag away unnoticed" {
  key: WithdrawalKey = ("first", "second", "flagged")
  (saved_key, line, refusal) = each<(WithdrawalKey, Withdrawal, Text?)>(
    (key, lost_dose, none),
    (key, Withdrawal { treatment_ids: [] }, told_rule),
    (
      key,
      Withdrawal { ..lost_dose, seen: Sighting { author_id: "ann", entered_at: now } },
      told_rule,
    ),
    (("another load", "second", "flagged"), lost_dose, told_rule),
    (("first", "first", "flagged"), lost_dose, told_rule),
    (key, Withdrawal { treatment_ids: [old_dose.id, "another"] }, told_rule),
  )

  expect broken_rule(:owner, db => take_flag_away(edit db)) == told_rule
  expect broken_rule(:owner, db => {
    take_flag_away(edit db)
    db.withdrawals.insert(saved_key, line)
  }) == refusal
}

test "a withdrawn flag is one that was lost, and it's kept for good" {
  expect broken_rule(:owner, db => db.withdrawals.remove(old_line)) == withdrawal_rule
  expect broken_rule(:owner, db => {
    take_flag_away(edit db)
    for id in ["flagged", "gone"] { db.withdrawals.insert(("first", "second", id), lost_dose) }
  }) == withdrawal_rule

  expect broken_rule(:owner, db => db.withdrawals.put(old_line, Withdrawal { treatment_ids: [] }))
    == withdrawal_rule
  expect broken_rule(:owner, db => {
    change_animal(edit db, "flagged", :put_back(gone), it => it.departure = none)
    db.withdrawals.insert(("first", "second", "flagged"), lost_dose)
  }) == withdrawal_rule
}

fn mark(edit db: State, author_id: Text, entered_at: Moment = now) {
  _ = db.withdrawals.update(old_line, it => it.seen = Sighting { author_id, entered_at })
}

test "a withdrawn flag is marked as seen once, truly signed, and never by a hand" {
  expect broken_rule(each(:vet, :shipper, :owner), db => mark(edit db, "ann")) is none
  expect broken_rule(:hand, db => mark(edit db, "ann")) == withdrawal_rule
  expect broken_rule(:vet, db => mark(edit db, "bo")) == withdrawal_rule
  expect broken_rule(:vet, db => mark(edit db, "ann", entered_at: now - 1h)) == withdrawal_rule

  var before = sample_state()
  mark(edit before, "bo")
  expect broken_rule_from(before, :owner, db => mark(edit db, "ann")) == withdrawal_rule
}

test "no treatment, arrival or move is in the future, whatever its entry says" {
  rule = "nothing is dated in the future"
  expect broken_rule(:vet, db => treat(edit db, dose(today + 1, :animal("101"), 5))) == rule
  expect broken_rule(
    :hand,
    db => change_animal(edit db, "101", retagging, it => it.arrived_on = today + 1),
  ) == rule
  expect broken_rule(
    :hand,
    db => change_animal(
      edit db,
      "101",
      :moved("north", false),
      it => it.moves.push(move(today + 1, "north")),
    ),
  ) == rule
}

const truth_rule = "a new entry says just what was done"

// The rule that stops a hand who strikes out 101's first move, and leaves it with these.
fn striking_first_move(left: List<Move>) -> Text? {
  broken_rule(
    :hand,
    db => change_animal(edit db, "101", :struck_move(first_move.id), it => it.moves = left),
  )
}

test "striking out a move removes that move, and no other" {
  expect striking_first_move([second_move]) is none
  expect striking_first_move([first_move]) == truth_rule
  expect striking_first_move([]) == truth_rule
  expect striking_first_move([first_move, second_move]) == truth_rule
  expect striking_first_move([Move { ..second_move, day: 13 }]) == truth_rule
}

test "no other entry removes, reorders or rewrites a move" {
  moves: List<Move> =
    each([second_move], [second_move, first_move], [first_move, move(13, "north")])
  expect broken_rule(:hand, db => {
    retag(edit db)
    _ = db.animals.update("101", it => it.moves = moves)
  }) == truth_rule

  expect broken_rule(:hand, db => {
    add_move(edit db, 14, "north")
    _ = db.animals.update("101", it => it.moves = moves + it.moves[2..])
  }) == truth_rule

  expect broken_rule(:owner, db => {
    ship(edit db, today)
    _ = db.animals.update("101", it => it.moves = moves)
  }) == "an animal is only changed by someone whose job that is"

  expect broken_rule(:hand, db => change_animal(edit db, "101", :taken_off, it => {
    it.departure = Departure { day: today, shipment_id: none }
    it.moves = moves
  })) == truth_rule

  expect broken_rule(:owner, db => {
    treat(edit db, dose(12, :animal("101"), 5))
    _ = db.log.update(dose(12, :animal("101"), 5).id, it => it.animal_ids = ["101"])
    _ = db.animals.update("101", it => it.moves = moves)
  }) == truth_rule
}

test "a move is saved with its entry's day, pen and kind" {
  (event, day) = each(
    (Event.moved("north", false), 13),
    (Event.moved("south", false), 14),
    (Event.moved("north", true), 14),
  )
  added = Move { id: "second", day: 14, pen_id: "north" }
  expect broken_rule(
    :hand,
    db => change_animal(edit db, "101", event, it => it.moves.push(added), day: day),
  ) == truth_rule
}

const second_move_rule =
  "a day's second move only changes where an animal stayed if it's said to have come last"

test "a day's second move goes where its entry says, and only decides if it came last" {
  (came, named, is_first) = (each(Came.all), each("101", "gone"), each(false, true))
  added = Move { id: "second", day: second_move.day, pen_id: "south" }
  refusal = broken_rule(:hand, db => {
    db.pens.insert("south", Pen { name: "South" })
    change_animal(
      edit db,
      "101",
      :moved("south", false),
      it => it.moves.insert(if is_first { 0 } else { 2 }, added),
      day: added.day,
    )
    _ = db.log.update("second", it => it.order = MoveOrder { came, animal_ids: [named] })
  })

  expect refusal == match (named, came, is_first) {
    ("101", :last, false) | ("101", :earlier, true) => none
    (_, _, false) => some(second_move_rule)
    else => some(truth_rule)
  }
}

test "a load is marked for every animal that its entry names" {
  expect broken_rule(:shipper, db => {
    ship(edit db, today)
    _ = db.log.update("second", it => it.animal_ids.push("gone"))
  }) == truth_rule
}

test "an arrival, a correction and a put-back are as their entries say" {
  new = Animal { tag: "7", arrived_on: 14, arrival_pen_id: "north" }
  day = each(14, 15)
  expect broken_rule(:hand, db => {
    db.animals.insert("new", new)
    db.log.insert("second", entry_of(:arrived("north"), ["new"], day: day))
  }) == if day == 14 { none } else { truth_rule }

  expect broken_rule(
    :hand,
    db => change_animal(edit db, "101", :arrived("north"), it => it.tag = "7"),
  ) == truth_rule
  expect broken_rule(:hand, db => change_animal(edit db, "101", retagging, it => it.tag = "8"))
    == truth_rule
  undone = Departure { ..gone, day }
  expect broken_rule(
    :shipper,
    db => change_animal(edit db, "gone", :put_back(undone), it => it.departure = none),
  ) == if undone == gone { none } else { truth_rule }
}

test "an entry can't report a treatment, or its striking out, that isn't on record" {
  event = each(Event.treated, Event.struck_treatment(old_dose.id))
  expect broken_rule(:vet, db => db.log.insert("second", entry_of(event, []))) == truth_rule
}
