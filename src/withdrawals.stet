// Flags that a move, the striking out of one or a corrected arrival has taken away. Somebody may
// already have called the packer about one, so it stays on its load's sheet.
import server/backend { User }
import ./account
import ./holds
import ./holds { Hold }
import ./logbook
import ./state { State }

// One flag. `change` is what took it away, in the log's words.
pub data WithdrawnFlag {
  animal_id: Text,
  tag: Text,
  hold: Hold,
  change_id: Text,
  change: Text,
  author: Text,
  entered_at: Moment,
}

// The oldest come first.
export query of_shipment(_: User, db: State, shipment_id: Text) -> List<WithdrawnFlag> {
  var lines = List<WithdrawnFlag>()
  for row in db.withdrawals.all().under(shipment_id) {
    ((_, change_id, animal_id), saved) = (row.key(), row.value())
    tag = db.animals.get(animal_id)?.tag else panic("an animal is never removed")
    entry = db.entry(change_id)
    change = logbook.dated_headline(db, change_id, entry)
    for treatment_id in saved.treatment_ids {
      lines.push(WithdrawnFlag {
        animal_id,
        tag,
        hold: holds.shown(db, db.treatment(treatment_id)),
        change_id,
        change,
        author: account.name_of(db, entry.author_id),
        entered_at: entry.entered_at,
      })
    }
  }

  lines
}
