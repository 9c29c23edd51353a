// The yard's pens. One can be renamed but never removed, since old records name it.
import calls { Edit }
import unicode
import extra/text_order
import server/backend { Tx, User }
import ./access
import ./state { Pen, State }

pub type PenName = state.PenName

pub data ListedPen { key id: Text, name: PenName }

// "Pen 2" comes before "Pen 10".
export query list(_: User, db: State) -> List<ListedPen> {
  var pens = db.pens.all().map(row => ListedPen { id: row.key(), name: row.value().name })
  text_order.sort_by(edit pens, pen => pen.name)
  pens
}

export mutation add(edit db: State, edit tx: Tx, name: PenName) -> Text {
  access.permit(tx.role, :handle_cattle)
  id = tx.new_id()
  db.pens.insert(id, pen_named(db, id, name))
  id
}

export mutation rename(edit db: State, edit tx: Tx, id: Text, name: Edit<PenName>) -> PenName {
  access.permit(tx.role, :handle_cattle)
  saved = find(db, id)
  renamed = pen_named(db, id, name.over(saved.name))
  db.log_rename(edit tx, :pen(id), saved.name, renamed.name)
  db.pens.put(id, renamed)
  renamed.name
}

pub fn find(db: State, id: Str) -> Pen {
  db.pens.get(id) else fail calls.invalid("Choose one of the yard's pens.")
}

fn pen_named(db: State, id: Str, typed: PenName) -> Pen {
  name = PenName.of(unicode.trim(typed)) else fail calls.invalid("Enter a name.", field: "name")
  if db.pens.has_conflict(id, Pen { name }) {
    fail calls.invalid("There's already a pen called {name}.", field: "name")
  }

  Pen { name }
}
