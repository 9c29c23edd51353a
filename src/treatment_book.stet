// Reading the veterinarian's records: all of them, or one with the animals that it reaches.
import calls
import text_search
import extra/data_table { Query, ServerPage }
import extra/text_order
import server/backend { User }
import ./holds
import ./holds { Hold }
import ./logbook
import ./logbook { ShownEntry }
import ./state { State }
import ./treatment { Treatment }
import ./treatments
import ./treatments { Subject }

pub data ListedTreatment { hold: Hold, subject: Subject, is_struck: Bool }

export query list(_: User, db: State, query: Query) -> ServerPage<ListedTreatment> {
  (words, subjects) = (query.search_words(), query.filter_values("subject"))
  var found = db.treatments.all().values().map(treatment => listed(db, treatment))
  found.retain(
    it => subjects.is_empty() or subjects.has(if it.subject is :tag(_) { "tag" } else { "pen" })
  )
  found.retain(it => words.all(word => text_search.contains(searched_text(it), word)))

  order = query.order("-date")
  match order.field {
    "medicine" => text_order.sort_by(edit found, it => it.hold.medicine)
    "clear_on" => found.sort_by(it => it.hold.clear_on)
    else => found.sort_by(it => it.hold.date)
  }

  if order.is_descending { found.reverse() }
  query.page_of(found)
}

fn listed(db: State, treatment: Treatment) -> ListedTreatment {
  subject: Subject = match treatment.target {
    :animal(id) => :tag(db.animals.get(id)?.tag else panic("an animal is never removed"))
    :pen(id) => :pen(id)
  }

  ListedTreatment { hold: holds.shown(db, treatment), subject, is_struck: treatment.is_struck }
}

fn searched_text(it: ListedTreatment) -> Text {
  name: Text = if it.subject is :tag(tag) { tag } else { it.hold.pen else "" }
  "{it.hold.medicine} {name}"
}

// `place` is where it is now.
pub data ReachedAnimal { key id: Text, tag: Text, place: Text, is_flagged: Bool }

pub data TreatmentRecord {
  treatment: ListedTreatment,
  entry: ShownEntry,
  strike: ShownEntry?,
  reached: List<ReachedAnimal>,
}

export query one(_: User, db: State, id: Text) -> TreatmentRecord {
  treatment = db.treatments.get(id) else fail calls.not_found("There's no such treatment.")
  reached = treatments.reached_by(db, treatment).map(((animal_id, animal)) => ReachedAnimal {
    id: animal_id,
    tag: animal.tag,
    place: if animal.departure is none { db.pen_name(animal.last_pen()) } else { "Left the yard" },
    is_flagged: treatment.flags(animal_id, animal),
  })

  strike = db.log.all_with_key(it => it.strikes, id).keys().first().map(it => logbook.shown(db, it))
  TreatmentRecord {
    treatment: listed(db, treatment),
    entry: logbook.shown(db, id),
    strike,
    reached,
  }
}
