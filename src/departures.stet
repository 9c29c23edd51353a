// Animals that leave without being shipped, and those that were marked as gone by mistake.
import calls { Seen }
import server/backend { Tx }
import ./access
import ./animal { Animal, Departure }
import ./clearance
import ./days
import ./dossier
import ./dossier { Leaving }
import ./entry { Reason }
import ./herd
import ./state { State }

// For an animal that has died, or was entered by mistake.
export mutation take_off(edit db: State, edit tx: Tx, id: Text, reason: Reason) {
  access.permit(tx.role, :handle_cattle)
  (animal, today) = (herd.find(db, id), db.today(tx.now))
  if animal.departure is some(departure) {
    fail calls.invalid("{animal.tag} already left, on {days.written(departure.day)}.")
  }

  db.animals.put(id, Animal { ..animal, departure: Departure { day: today, shipment_id: none } })
  _ = db.add_entry(edit tx, :taken_off, today, [id], reason)
}

// The animal then counts as having been in its pen all along, so any treatment there holds it.
export mutation put_back(
  edit db: State,
  edit tx: Tx,
  id: Text,
  seen: Seen<Leaving>,
  reason: Reason,
) {
  animal = herd.find(db, id)
  departure = animal.departure else fail calls.invalid("{animal.tag} is already on the yard.")
  is_flagged = not clearance.flags(db.treatments, id, animal).is_empty()
  access.permit(tx.role, access.job_to_put_back(departure.shipment_id is not none, is_flagged))
  seen.check_unchanged(dossier.leaving(departure))

  db.animals.put(id, animal.before_leaving())
  _ = db.add_entry(edit tx, :put_back(departure), db.today(tx.now), [id], reason)
}
