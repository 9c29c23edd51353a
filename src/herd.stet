// The animals that are on the yard now.
import time
import extra/text_order
import server/backend { User }
import ./animal { Animal }
import ./days
import ./state { State, on_yard_key }

pub data ListedAnimal { key id: Text, tag: Text, pen_id: Text, pen: Text, arrived_on: time.Date }

export query list(_: User, db: State) -> List<ListedAnimal> {
  on_yard = db.animals.all_with_key(it => it.place, on_yard_key)
  var herd = on_yard.map(row => listed(db, row.key(), row.value()))
  text_order.sort_by(edit herd, animal => animal.tag)
  herd
}

fn listed(db: State, id: Text, animal: Animal) -> ListedAnimal {
  pen_id = animal.last_pen()
  ListedAnimal {
    id,
    tag: animal.tag,
    pen_id,
    pen: db.pen_name(pen_id),
    arrived_on: days.date(animal.arrived_on),
  }
}
