// Reading the veterinarian's records: all of them, or one with the animals that it reaches.
import calls
import text_search
import extra/data_table { Query, ServerPage }
import extra/text_order
import server/backend { User }
import ./courses { NewCourse }
import ./days
import ./groups { NewGroup }
import ./holds
import ./holds { Hold }
import ./logbook
import ./logbook { ShownEntry }
import ./state { State }
import ./treatment { Target, Treatment }
import ./treatments
import ./treatments { Subject }

// `tags` are those of the animals that it names.
pub data ListedTreatment { hold: Hold, tags: List<Text>, is_struck: Bool }

export query list(_: User, db: State, query: Query) -> ServerPage<ListedTreatment> {
  (words, subjects) = (query.search_words(), query.filter_values("subject"))
  var found = db.treatments.all().values()
  found.retain(it => subjects.is_empty() or subjects.has(filter_value(it.target)))
  if not words.is_empty() { found.retain(it => has_words(db, it, words)) }

  order = query.order("-date")
  match order.field {
    "medicine" => text_order.sort_by(edit found, it => it.medicine)
    "clear_on" => found.sort_by(it => it.clear_after(it.days().last))
    else => found.sort_by(it => it.day)
  }

  if order.is_descending { found.reverse() }
  page = query.page_of(found)
  ServerPage { rows: page.rows.map(it => listed(db, it)), total: page.total, query: page.query }
}

table filter_value(target: Target) -> Str {
  :animal(_) => "tag"
  :pen(_)    => "pen"
  :group(_)  => "group"
  :feed(_)   => "feed"
}

fn listed(db: State, treatment: Treatment) -> ListedTreatment {
  ListedTreatment {
    hold: holds.shown_whole(db, treatment),
    tags: logbook.sorted_tags(db, treatment.target.animal_ids()),
    is_struck: treatment.is_struck,
  }
}

fn has_words(db: State, treatment: Treatment, words: [Text]) -> Bool {
  names = match treatment.target.pen_id() {
    some(id) => db.pen_name(id)
    none => logbook.tags_of(db, treatment.target.animal_ids()).join(" ")
  }

  text = "{treatment.medicine} {names}"
  words.all(word => text_search.contains(text, word))
}

// `place` is where it is now.
pub data ReachedAnimal { key id: Text, tag: Text, place: Text, is_flagged: Bool }

// `subject` is what a correction starts with.
pub data TreatmentRecord {
  treatment: ListedTreatment,
  subject: Subject,
  entry: ShownEntry,
  strike: ShownEntry?,
  reached: List<ReachedAnimal>,
}

export query one(_: User, db: State, id: Text) -> TreatmentRecord {
  treatment = db.treatments.get(id) else fail calls.not_found("There's no such treatment.")
  reached = treatments.reached_by(db, treatment).map(((animal_id, animal)) => ReachedAnimal {
    id: animal_id,
    tag: animal.tag,
    place: if animal.departure is none { db.pen_name(animal.last_pen()) } else { "Left the yard" },
    is_flagged: treatment.flags(animal_id, animal),
  })

  strike = db.log.all_with_key(it => it.strikes, id).keys().first().map(it => logbook.shown(db, it))
  TreatmentRecord {
    treatment: listed(db, treatment),
    subject: subject_of(db, treatment.target),
    entry: logbook.shown(db, id),
    strike,
    reached,
  }
}

fn subject_of(db: State, target: Target) -> Subject {
  match target {
    :animal(id) => :tag(db.animals.get(id)?.tag else panic("an animal is never removed"))
    :pen(id) => :pen(id)
    :group(group) => :group(NewGroup { animal_ids: target.animal_ids(), treated: group.treated })
    :feed(course) =>
      :feed(NewCourse { pen_id: course.pen_id, last: course.last_day.map(day => days.date(day)) })
  }
}
