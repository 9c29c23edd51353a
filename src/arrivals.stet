// Cattle coming onto the yard.
import calls
import time
import server/backend { Tx }
import ../share/tags
import ./access
import ./animal { Animal }
import ./days
import ./entry { Note }
import ./pens
import ./state { State }

pub data NewArrival { date: time.Date, pen_id: Text, tags: Text, note: Note = "" }

// Returns how many animals were added.
export mutation record(edit db: State, edit tx: Tx, arrival: NewArrival) -> Int {
  access.permit(tx.role, :handle_cattle)
  day = days.past(arrival.date, db.today(tx.now))
  _ = pens.find(db, arrival.pen_id)
  new_tags = tags.read_list(arrival.tags)
  check_unused(db, new_tags)

  var ids = List<Text>()
  for tag in new_tags {
    id = tx.new_id()
    db.animals.insert(id, Animal { tag, arrived_on: day, arrival_pen_id: arrival.pen_id })
    ids.push(id)
  }

  _ = db.add_entry(edit tx, :arrived(arrival.pen_id), day, ids, arrival.note)
  new_tags.size
}

fn check_unused(db: State, new_tags: [Text]) {
  taken = new_tags.filter(tag => db.animals.find(it => it.tag, tag) is not none)
  if taken.is_empty() { return }
  fail calls.invalid(
    "Already on record: {tags.summary(taken)}. Each animal needs a tag of its own.",
    field: "tags",
  )
}
