// Marking a load as shipped. The holds are checked in the change that saves it, so it doesn't
// matter what the shipping manager's screen showed.
import calls
import time
import server/backend { Tx }
import ../share/loads { most_days_late }
import ./access
import ./animal { Animal, Departure }
import ./clearance
import ./days
import ./days { Day }
import ./entry { Destination, Note }
import ./herd
import ./state { State }
import ./treatment { Treatment, would_have_blocked }

// `date` is the day that the load left.
pub data NewShipment { date: time.Date, destination: Destination, note: Note = "" }

// Ships all of these animals, or none of them. Returns the shipment's id.
export mutation ship(
  edit db: State,
  edit tx: Tx,
  animal_ids: List<Text>,
  load: NewShipment,
) -> Text {
  claim succeeds
    == (access.may(tx.role, :ship)
      and can_all_go(old db, animal_ids, load.date.day_number(), (old db).today(tx.now)))
  claim if fails { identical(db, old db) }
  claim if succeeds {
    is_shipped(old db, db, animal_ids, result, load.date.day_number())
  }

  claim if succeeds {
    db.log.row(result) is some(entry)
      and entry.event == :shipped(load.destination)
      and entry.day == load.date.day_number()
      and entry.animal_ids == animal_ids
      and entry.note == load.note
  }

  claim identical(db.treatments, old db.treatments)

  access.permit(tx.role, :ship)
  today = db.today(tx.now)
  day = leaving_day(load.date, today)
  chosen = herd.find_all(db, animal_ids)
  problems = chosen.filter_map(((id, animal)) => obstacle(db, id, animal, day, today))
  if not problems.is_empty() { fail calls.invalid(refusal(problems)) }

  shipment_id = db.add_entry(edit tx, :shipped(load.destination), day, animal_ids, load.note)
  for (id, animal) in chosen {
    db.animals.put(id, Animal { ..animal, departure: Departure { day, shipment_id } })
  }

  shipment_id
}

spec fn can_all_go(db: State, ids: [Text], day_number: Int, today: Day) -> Bool {
  day = Day.of(day_number) else return false
  today - 7 <= day <= today and herd.is_valid_choice(db, ids) and every id in ids {
    db.animals.row(id) is some(animal) and can_go(db, id, animal, day, today)
  }
}

spec fn can_go(db: State, id: Text, animal: Animal, day: Day, today: Day) -> Bool {
  animal.departure is none
    and animal.has_nothing_after(day)
    and clearance.nothing_holds(db.treatments, id, animal, today)
    and clearance.nothing_holds(db.treatments, id, animal.gone_on(day), day)
}

// Each of these animals has left on that day in this shipment, and nothing else about any has
// changed.
spec fn is_shipped(
  before: State,
  after: State,
  ids: [Text],
  shipment_id: Text,
  day_number: Int,
) -> Bool {
  day = Day.of(day_number) else return false
  departure = Departure { day, shipment_id }
  every id: Text {
    if ids.has(id) {
      before.animals.row(id) is some(animal)
        and after.animals.row(id) == Animal { ..animal, departure }
    } else {
      after.animals.row(id) == before.animals.row(id)
    }
  }
}

fn leaving_day(typed: time.Date, today: Day) -> Day {
  first = today - most_days_late
  if Day.of(typed.day_number()) is some(day) and first <= day <= today { return day }
  fail calls.invalid(
    "Choose a day from {days.written(first)} to {days.written(today)}.",
    field: "date",
  )
}

// Says why an animal can't be marked today as having left on `day`, if it can't.
fn obstacle(db: State, id: Text, animal: Animal, day: Day, today: Day) -> Text? {
  // The rules would still hold if every load were refused, so this says just when one is accepted.
  claim (result is none) == can_go(db, id, animal, day, today)

  if animal.departure is some(departure) {
    return "{animal.tag} already left, on {days.written(departure.day)}."
  }

  hold_today(db, id, animal, today)
    else later_record(db, animal, day)
    else hold_then(db, id, animal, day)
}

// This goes by the animal as it stands, so an earlier date is no way round a hold.
fn hold_today(db: State, id: Text, animal: Animal, today: Day) -> Text? {
  claim (result is none) == clearance.nothing_holds(db.treatments, id, animal, today)

  longest = try clearance.holds(db.treatments, id, animal, today).max_by(it => it.clear_on(animal))
  if longest.last_dose(animal) == days.far_off {
    return "{animal.tag} is held, on medicated feed: {longest.medicine}{place(db, longest)}."
  }

  "{animal.tag} is held until {days.written(longest.clear_on(animal))} for {dose(db, longest, animal)}."
}

fn later_record(db: State, animal: Animal, day: Day) -> Text? {
  claim (result is none)
    == (animal.arrived_on <= day and every move in animal.moves { move.day <= day })

  if day < animal.arrived_on {
    return "{animal.tag} didn't arrive until {days.written(animal.arrived_on)}."
  }

  latest = try animal.moves.filter(move => day < move.day).max_by(move => move.day)
  went = if latest.is_visit { "visited" } else { "was moved to" }
  "{animal.tag} {went} {db.pen_name(latest.pen_id)} on {days.written(latest.day)}, so it hadn't left before then."
}

// Once an animal has gone, no later treatment of its pen reaches it, but one that names it does.
fn hold_then(db: State, id: Text, animal: Animal, day: Day) -> Text? {
  claim (result is none) == clearance.nothing_holds(db.treatments, id, animal.gone_on(day), day)

  gone = animal.gone_on(day)
  latest = try clearance.holds(db.treatments, id, gone, day).max_by(it => it.day)
  if day < latest.day {
    return "{animal.tag} is on record for {dose(db, latest, gone)}, so it hadn't left before then."
  }

  "{animal.tag} was still held on {days.written(day)} for {dose(db, latest, gone)}."
}

fn dose(db: State, treatment: Treatment, animal: Animal) -> Text {
  "{treatment.medicine} given{place(db, treatment)} on {days.written(treatment.last_dose(animal))}"
}

fn place(db: State, treatment: Treatment) -> Text {
  if treatment.target.pen_id() is some(pen_id) { " in {db.pen_name(pen_id)}" } else { "" }
}

fn refusal(problems: [Text]) -> Text {
  listed = problems[..min(problems.size, 3)].join(" ")
  rest = if problems.size > 3 { " {problems.size - 3} more can't go either." } else { "" }
  "Nothing was shipped. {listed}{rest}"
}

// ## What must never happen

// Whatever its date, a load doesn't take an animal during a wait that's on record, or before a
// treatment that says it was still here.
pub proof fn no_date_ships_a_treated_animal(
  db: State,
  id: Text,
  shipped: Animal,
  day: Day,
  today: Day,
) {
  require shipped.departure?.day == day and can_go(db, id, shipped.before_leaving(), day, today)
  claim every treatment: Treatment {
    if clearance.is_on_record(db.treatments, treatment) and not treatment.is_struck {
      not would_have_blocked(treatment, id, shipped)
        and (not treatment.target.names(id) or treatment.day + treatment.wait_days <= day)
    }
  }
}

// An animal that shows as clear can always go on today's truck.
pub proof fn a_clear_animal_can_go_today(db: State, id: Text, animal: Animal, today: Day) {
  require animal.departure is none and animal.has_nothing_after(today)
  require clearance.nothing_holds(db.treatments, id, animal, today)
  claim can_go(db, id, animal, today, today)
}
