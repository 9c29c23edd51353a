// Everything that's known about one animal.
import time
import server/backend { User }
import ./animal { Animal }
import ./arrivals
import ./arrivals { Details }
import ./clearance
import ./days
import ./flags
import ./flags { Flag }
import ./herd
import ./herd { ListedAnimal }
import ./logbook
import ./logbook { ShownEntry }
import ./state { State }

// `last` is none for the stay that's still going on.
pub data ShownStay { pen: Text, first: time.Date, last: time.Date? }

pub data Leaving { date: time.Date, shipment_id: Text? }

pub data Dossier {
  animal: ListedAnimal,
  arrival: Details,
  leaving: Leaving?,
  flags: List<Flag>,
  stays: List<ShownStay>,
  history: List<ShownEntry>,
}

export query of_animal(_: User, db: State, id: Text) -> Dossier {
  animal = herd.find(db, id)
  Dossier {
    animal: herd.listed(db, id, animal),
    arrival: arrivals.details(animal),
    leaving: animal.departure.map(it => Leaving {
      date: days.date(it.day),
      shipment_id: it.shipment_id,
    }),
    flags: flags.of_animal(db, id, animal),
    stays: animal.stays().map(stay => ShownStay {
      pen: db.pen_name(stay.pen_id),
      first: days.date(stay.first),
      last: stay.last.map(day => days.date(day)),
    }),
    history: history(db, id, animal),
  }
}

// The entries that name the animal, and the treatments of pens that it was in, latest day first.
fn history(db: State, id: Text, animal: Animal) -> List<ShownEntry> {
  named = db.log.all_with_key(it => it.animal, id).keys()
  reached = clearance.reaching(db.treatments, id, animal).map(treatment => treatment.id)
  var entries = Set.of(named + reached).keys().map(entry_id => logbook.shown(db, entry_id))
  for edit entry in entries {
    if entry.kind is :move { entry.is_struck = not animal.has_move(entry.id) }
  }

  entries.sorted_by(entry => (entry.date, entry.id[..])).reversed()
}
