// Shipped animals that a late record would have held.
import server/backend { User }
import ./account
import ./animal { Animal }
import ./clearance
import ./follow_up { Cause }
import ./holds
import ./holds { Hold }
import ./state { State, shipped_key }
import ./treatment { Treatment }

// The record that came too late. If it isn't the treatment, it's a move or a correction, which put
// the animal in the treated pen.
pub type LateRecord = treatment(author: Text, entered_at: Moment) | whereabouts

pub data Flag { hold: Hold, late_record: LateRecord }

pub fn of_animal(db: State, id: Text, animal: Animal) -> List<Flag> {
  shipment_id = animal.shipment_id() else return []
  clearance.flags(db.treatments, id, animal).map(treatment => Flag {
    hold: holds.shown(db, treatment),
    late_record: late_record(db, treatment, shipment_id),
  })
}

fn late_record(db: State, treatment: Treatment, shipment_id: Text) -> LateRecord {
  if treatment.id < shipment_id { return :whereabouts }
  entry = db.entry(treatment.id)
  :treatment(account.name_of(db, entry.author_id), entry.entered_at)
}

// The reasons for an animal's flag that nobody has followed up.
fn open_causes_for(db: State, animal_id: Text, animal: Animal) -> List<Cause> {
  shipment_id = animal.shipment_id() else return []
  found = clearance.flags(db.treatments, animal_id, animal)
  if found.is_empty() { return [] }
  followed_up = Set.of(db.follow_ups.all().under(shipment_id).values().flat_map(it => it.causes))
  found.map(it => Cause { animal_id, treatment_id: it.id }).filter(it => not followed_up.has(it))
}

pub fn open_causes(db: State, shipment_id: Text) -> List<Cause> {
  db.on_load(shipment_id).flat_map(((id, animal)) => open_causes_for(db, id, animal))
}

// How many animals have a flag that's still to be followed up, in each shipment that has any.
export query open_by_shipment(_: User, db: State) -> Map<Text, Int> {
  var counts = Map<Text, Int>()
  for row in db.animals.all_with_key(it => it.place, shipped_key) {
    animal = row.value()
    if open_causes_for(db, row.key(), animal).is_empty() { continue }
    counts.get_or_insert(animal.shipment_id() else continue, 0) += 1
  }

  counts
}
