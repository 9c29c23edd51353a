// Animals that leave without being shipped, and those that were marked as gone by mistake.
import calls { Seen }
import server/backend { Tx }
import ./access
import ./animal { Animal, Departure }
import ./clearance
import ./days
import ./dossier
import ./dossier { Leaving }
import ./entry { Reason }
import ./herd
import ./state { State }

// For an animal that has died, or was entered by mistake.
export mutation take_off(edit db: State, edit tx: Tx, id: Text, reason: Reason) {
  claim succeeds
    == (access.may(tx.role, :handle_cattle)
      and (old db).animals.row(id) is some(before)
      and before.departure is none)
  claim if succeeds {
    departure = Departure { day: (old db).today(tx.now), shipment_id: none }
    (old db).animals.row(id) is some(before)
      and db.animals.row(id) == Animal { ..before, departure }
      and db.animals.differs_only_at(old db.animals, id)
  }

  claim identical(db.treatments, old db.treatments)

  access.permit(tx.role, :handle_cattle)
  (animal, today) = (herd.find(db, id), db.today(tx.now))
  if animal.departure is some(departure) {
    fail calls.invalid("{animal.tag} already left, on {days.written(departure.day)}.")
  }

  db.animals.put(id, Animal { ..animal, departure: Departure { day: today, shipment_id: none } })
  _ = db.add_entry(edit tx, :taken_off, today, [id], reason)
}

// The animal then counts as having been in its pen all along, so any treatment there holds it.
export mutation put_back(
  edit db: State,
  edit tx: Tx,
  id: Text,
  seen: Seen<Leaving>,
  reason: Reason,
) {
  claim if succeeds {
    (old db).animals.row(id) is some(before)
      and before.departure is some(undone)
      and seen.value.date.day_number() == undone.day
      and seen.value.shipment_id == undone.shipment_id
      and db.animals.row(id) == Animal { ..before, departure: none }
      and db.animals.differs_only_at(old db.animals, id)
  }

  claim identical(db.treatments, old db.treatments)

  animal = herd.find(db, id)
  departure = animal.departure else fail calls.invalid("{animal.tag} is already on the yard.")
  is_flagged = not clearance.flags(db.treatments, id, animal).is_empty()
  access.permit(tx.role, access.job_to_put_back(departure.shipment_id is not none, is_flagged))
  seen.check_unchanged(dossier.leaving(departure))

  db.animals.put(id, animal.before_leaving())
  _ = db.add_entry(edit tx, :put_back(departure), db.today(tx.now), [id], reason)
}
