// Everything that's known about one animal.
import time
import server/backend { User }
import ./access
import ./animal { Animal, Departure }
import ./arrivals
import ./arrivals { Details }
import ./clearance
import ./days
import ./flags
import ./flags { Flag }
import ./herd
import ./herd { ListedAnimal }
import ./logbook
import ./logbook { ShownEntry }
import ./state { State }

// `last` is none for the stay that's still going on.
pub data ShownStay { pen: Text, first: time.Date, last: time.Date? }

pub data Leaving { date: time.Date, shipment_id: Text? }

pub fn leaving(departure: Departure) -> Leaving {
  Leaving { date: days.date(departure.day), shipment_id: departure.shipment_id }
}

pub data Dossier {
  animal: ListedAnimal,
  arrival: Details,
  leaving: Leaving?,
  may_put_back: Bool,
  flags: List<Flag>,
  stays: List<ShownStay>,
  history: List<ShownEntry>,
}

export query of_animal(user: User, db: State, id: Text) -> Dossier {
  claim succeeds == db.animals.has(id)
  claim if succeeds {
    db.animals.row(id) is some(animal)
      and result.animal.id == id
      and result.animal.describes(db, animal)
      and flags.are_flags_of(result.flags, db, id, animal)
      and result.leaving?.date.day_number() == animal.departure?.day
  }

  animal = herd.find(db, id)
  its_flags = flags.of_animal(db, id, animal)
  Dossier {
    animal: herd.listed(db, id, animal),
    arrival: arrivals.details(animal),
    leaving: animal.departure.map(departure => leaving(departure)),
    may_put_back: access.may(
      user.role,
      access.job_to_put_back(animal.shipment_id() is not none, not its_flags.is_empty()),
    ),
    flags: its_flags,
    stays: animal.stays().map(stay => ShownStay {
      pen: db.pen_name(stay.pen_id),
      first: days.date(stay.first),
      last: stay.last.map(day => days.date(day)),
    }),
    history: history(db, id, animal),
  }
}

// The entries that name the animal, and the treatments of pens that it was in, with their endings.
// The latest day comes first.
fn history(db: State, id: Text, animal: Animal) -> List<ShownEntry> {
  named = db.log.all_with_key(it => it.animal, id).keys()
  reached = clearance.reaching(db.treatments, id, animal).map(treatment => treatment.id)
  endings = reached.filter_map(treatment_id => db.ending_id(treatment_id))
  var entries =
    Set.of(named + reached + endings).keys().map(entry_id => logbook.shown(db, entry_id))
  for edit entry in entries {
    if entry.kind is :move { entry.is_struck = not animal.has_move(entry.id) }
  }

  entries.sorted_by(entry => (entry.date, entry.id[..])).reversed()
}
