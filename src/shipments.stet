// The loads that have gone, as the records stand now.
import calls
import time
import extra/text_order
import server/backend { User }
import ./account
import ./animal { Animal }
import ./clearance
import ./days
import ./entry { Entry }
import ./flags
import ./flags { Flag }
import ./logbook
import ./state { State }

pub data ListedShipment {
  key id: Text,
  date: time.Date,
  destination: Text,
  head_count: Int,
  flagged_count: Int,
  needs_follow_up: Bool,
  author: Text,
}

// By the day that they left, latest first. Of two on one day, the one marked last comes first.
export query list(_: User, db: State) -> List<ListedShipment> {
  db.log
    .all_by(it => it.shipped_on)
    .reversed()
    .keys()
    .filter_map(id => listed(db, id, db.entry(id)))
}

fn listed(db: State, id: Text, entry: Entry) -> ListedShipment? {
  claim if result is some(shown) { shown.date.day_number() == entry.day }

  :shipped(destination) = entry.event else return none
  animals = db.on_load(id)
  flagged_count =
    animals.count(((animal_id, it)) => not clearance.flags(db.treatments, animal_id, it).is_empty())
  ListedShipment {
    id,
    date: days.date(entry.day),
    destination,
    head_count: animals.size,
    flagged_count,
    needs_follow_up: flagged_count > 0 and not flags.open_causes(db, id).is_empty(),
    author: account.name_of(db, entry.author_id),
  }
}

pub data ShippedAnimal {
  key id: Text,
  tag: Text,
  pen: Text,
  clear_on: time.Date?,
  flags: List<Flag>,
}

// `days_late` is how long after it left the load was marked.
pub data Shipment {
  summary: ListedShipment,
  days_late: Int,
  note: Text,
  animals: List<ShippedAnimal>,
  put_back_tags: List<Text>,
}

export query one(_: User, db: State, id: Text) -> Shipment {
  claim if succeeds { db.log.row(id)?.day == result.summary.date.day_number() }
  claim if succeeds {
    every animal_id: Text {
      result.animals.any(it => it.id == animal_id) == db.is_on_load(id, animal_id)
    }
  }

  claim if succeeds {
    every shown in result.animals {
      db.animals.row(shown.id) is some(animal)
        and shown.tag == animal.tag
        and flags.are_flags_of(shown.flags, db, shown.id, animal)
    }
  }

  missing = calls.not_found("There's no such shipment.")
  entry = db.log.get(id) else fail missing
  summary = listed(db, id, entry) else fail missing
  var animals = db.on_load(id).map(((animal_id, animal)) => shipped(db, animal_id, animal))
  text_order.sort_by(edit animals, it => it.tag)
  put_back = db.animals.get_all(entry.animal_ids).filter(((_, it)) => it.shipment_id() != id)
  Shipment {
    summary,
    days_late: logbook.days_late(db, entry),
    note: entry.note,
    animals,
    put_back_tags: put_back.map(((_, it)) => Text(it.tag)),
  }
}

fn shipped(db: State, id: Text, animal: Animal) -> ShippedAnimal {
  claim result.id == id
    and result.tag == animal.tag
    and flags.are_flags_of(result.flags, db, id, animal)

  ShippedAnimal {
    id,
    tag: animal.tag,
    pen: db.pen_name(animal.last_pen()),
    clear_on: clearance.clear_date(db.treatments, id, animal).map(day => days.date(day)),
    flags: flags.of_animal(db, id, animal),
  }
}
