// Marking a load as shipped. The holds are checked in the change that saves it, so it doesn't
// matter what the shipping manager's screen showed.
import calls
import server/backend { Tx }
import ./access
import ./animal { Animal, Departure }
import ./clearance
import ./days
import ./days { Day }
import ./entry { Destination, Note }
import ./herd
import ./state { State }

pub data NewShipment { destination: Destination, note: Note = "" }

// Ships all of these animals today, or none of them. Returns the shipment's id.
export mutation ship(
  edit db: State,
  edit tx: Tx,
  animal_ids: List<Text>,
  load: NewShipment,
) -> Text {
  claim succeeds == (access.may(tx.role, :ship) and can_all_go(old db, animal_ids, tx.now))
  claim if fails { identical(db, old db) }
  claim if succeeds { is_shipped(old db, db, animal_ids, result, tx.now) }
  claim if succeeds {
    db.log.row(result) is some(entry)
      and entry.event == :shipped(load.destination)
      and entry.animal_ids == animal_ids
      and entry.note == load.note
  }

  claim identical(db.treatments, old db.treatments)

  access.permit(tx.role, :ship)
  today = db.today(tx.now)
  chosen = herd.find_all(db, animal_ids)
  problems = chosen.filter_map(((id, animal)) => obstacle(db, id, animal, today))
  if not problems.is_empty() { fail calls.invalid(refusal(problems)) }

  shipment_id = db.add_entry(edit tx, :shipped(load.destination), today, animal_ids, load.note)
  for (id, animal) in chosen {
    db.animals.put(id, Animal { ..animal, departure: Departure { day: today, shipment_id } })
  }

  shipment_id
}

spec fn can_all_go(db: State, ids: [Text], now: Moment) -> Bool {
  herd.is_valid_choice(db, ids) and every id in ids {
    db.animals.row(id) is some(animal)
      and animal.departure is none
      and clearance.nothing_holds(db.treatments, id, animal, db.today(now))
  }
}

// Each of these animals has left today in this shipment, and nothing else about any has changed.
spec fn is_shipped(
  before: State,
  after: State,
  ids: [Text],
  shipment_id: Text,
  now: Moment,
) -> Bool {
  departure = Departure { day: before.today(now), shipment_id }
  every id: Text {
    if ids.has(id) {
      before.animals.row(id) is some(animal)
        and after.animals.row(id) == Animal { ..animal, departure }
    } else {
      after.animals.row(id) == before.animals.row(id)
    }
  }
}

// Says why an animal can't be shipped today, if it can't.
fn obstacle(db: State, id: Text, animal: Animal, today: Day) -> Text? {
  // The rules would still hold if every load were refused, so this says just when one is accepted.
  claim (result is none)
    == (animal.departure is none and clearance.nothing_holds(db.treatments, id, animal, today))

  if animal.departure is some(departure) {
    return "{animal.tag} already left, on {days.written(departure.day)}."
  }

  longest = try clearance.holds(db.treatments, id, animal, today).max_by(it => it.clear_on(animal))
  place = if longest.target.pen_id() is some(pen_id) { " in {db.pen_name(pen_id)}" } else { "" }
  if longest.last_dose(animal) == days.far_off {
    return "{animal.tag} is held, on medicated feed: {longest.medicine}{place}."
  }

  "{animal.tag} is held until {days.written(longest.clear_on(animal))} for {longest.medicine} given{place} on {days.written(longest.last_dose(animal))}."
}

fn refusal(problems: [Text]) -> Text {
  listed = problems[..min(problems.size, 3)].join(" ")
  rest = if problems.size > 3 { " {problems.size - 3} more can't go either." } else { "" }
  "Nothing was shipped. {listed}{rest}"
}
