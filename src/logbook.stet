// The log in words: all of it, or one animal's part.
import text_search
import time
import extra/data_table { Query, ServerPage }
import extra/text_order
import server/backend { User }
import ./account
import ./animal { Came }
import ./days
import ./entry { Arrival, Entry, Event }
import ./state { State }
import ./treatment { Treatment }

pub type EntryKind = arrival | move | treatment | shipment | removal | correction | renaming

// What a hand said of a move, for the animals that had others that day.
pub data ShownOrder { came: Came, tags: List<Text> }

// `days_late` is how long after the day itself the entry was made, and `course_id` is the course of
// feed that it's about.
pub data ShownEntry {
  key id: Text,
  kind: EntryKind,
  date: time.Date,
  headline: Text,
  tags: List<Text>,
  order: ShownOrder?,
  note: Text,
  author: Text,
  entered_at: Moment,
  days_late: Int,
  is_struck: Bool,
  course_id: Text?,
}

// The entries that were made most recently come first.
export query list(_: User, db: State, query: Query) -> ServerPage<ShownEntry> {
  (words, kinds) = (query.search_words(), query.filter_values("kind"))
  var ids = db.log.all().reversed().keys()
  if not kinds.is_empty() {
    ids.retain(id => kinds.has(kind_of(db.entry(id).event).name))
  }

  if not words.is_empty() { ids.retain(id => has_words(db, db.entry(id), id, words)) }
  page = query.page_of(ids)
  ServerPage { rows: page.rows.map(id => shown(db, id)), total: page.total, query: page.query }
}

fn has_words(db: State, entry: Entry, id: Text, words: [Text]) -> Bool {
  author = account.name_of(db, entry.author_id)
  text = "{headline(db, id, entry.event)} {tags_of(db, entry.animal_ids).join(" ")} {entry.note} {author}"
  words.all(word => text_search.contains(text, word))
}

pub fn shown(db: State, id: Text) -> ShownEntry {
  entry = db.entry(id)
  ShownEntry {
    id,
    kind: kind_of(entry.event),
    date: days.date(entry.day),
    headline: headline(db, id, entry.event),
    tags: sorted_tags(db, entry.animal_ids),
    order: entry.order.map(it => ShownOrder {
      came: it.came,
      tags: sorted_tags(db, it.animal_ids),
    }),
    note: entry.note,
    author: account.name_of(db, entry.author_id),
    entered_at: entry.entered_at,
    days_late: days_late(db, entry),
    is_struck: is_struck(db, id, entry),
    course_id: course_id(db, id, entry.event),
  }
}

pub fn days_late(db: State, entry: Entry) -> Int {
  max(0, Int(db.today(entry.entered_at)) - entry.day)
}

fn course_id(db: State, id: Text, event: Event) -> Text? {
  if event is :ended_course(ended_id) { return ended_id }
  if event is :treated and db.treatment(id).target is :feed(_) { id } else { none }
}

// A move counts as struck out once it has been for all of its animals.
fn is_struck(db: State, id: Text, entry: Entry) -> Bool {
  match entry.event {
    :treated => db.treatment(id).is_struck
    :moved(_, _) => not entry.animal_ids.any(it => db.animals.get(it)?.has_move(id) == true)
    else => false
  }
}

pub fn tags_of(db: State, animal_ids: [Text]) -> List<Text> {
  animal_ids.filter_map(id => db.animals.read(id, animal => Text(animal.tag)))
}

pub fn sorted_tags(db: State, animal_ids: [Text]) -> List<Text> {
  var tags = tags_of(db, animal_ids)
  text_order.sort_by(edit tags, tag => Text(tag))
  tags
}

fn kind_of(event: Event) -> EntryKind {
  match event {
    :arrived(_) => :arrival
    :moved(_, _) => :move
    :treated | :ended_course(_) => :treatment
    :shipped(_) => :shipment
    :taken_off => :removal
    :struck_treatment(_) | :struck_move(_) | :corrected(_, _) | :put_back(_) => :correction
    :renamed(_, _, _) => :renaming
  }
}

fn headline(db: State, id: Text, event: Event) -> Text {
  match event {
    :arrived(pen_id) => "Arrived in {db.pen_name(pen_id)}"
    :moved(_, _) => movement(db, event)
    :treated => dose(db, db.treatment(id))
    :shipped(destination) => "Shipped to {destination}"
    :struck_treatment(struck_id) => struck(db, struck_id, dose(db, db.treatment(struck_id)))
    :struck_move(struck_id) => struck(db, struck_id, movement(db, db.entry(struck_id).event))
    :corrected(was, now) => correction(db, was, now)
    :ended_course(course_id) => ending(db, db.treatment(course_id))
    :taken_off => "Taken off the yard"
    :put_back(undone) => {
      how = if undone.shipment_id is none { "gone" } else { "shipped" }
      "Put back, after being marked as {how} on {days.written(undone.day)}"
    }
    :renamed(:pen(_), was, now) => "Renamed a pen from {was} to {now}"
    :renamed(:person(_), was, now) => "Renamed a person from {was} to {now}"
  }
}

// For use away from the log, where a move's date isn't beside it.
pub fn dated_headline(db: State, id: Text, entry: Entry) -> Text {
  words = headline(db, id, entry.event)
  if entry.event is :moved(_, _) { "{words} on {days.written(entry.day)}" } else { words }
}

fn struck(db: State, id: Text, old_headline: Str) -> Text {
  "Struck out: {old_headline}, on {days.written(db.entry(id).day)}"
}

fn movement(db: State, event: Event) -> Text {
  :moved(pen_id, is_visit) = event else panic("only a move is struck out as one")
  if is_visit { "Visited {db.pen_name(pen_id)}" } else { "Moved to {db.pen_name(pen_id)}" }
}

fn correction(db: State, was: Arrival, now: Arrival) -> Text {
  var changes = List<Text>()
  if was.tag != now.tag { changes.push("tag from {was.tag} to {now.tag}") }
  if was.day != now.day {
    changes.push("arrival from {days.written(was.day)} to {days.written(now.day)}")
  }

  if was.pen_id != now.pen_id {
    changes.push("first pen from {db.pen_name(was.pen_id)} to {db.pen_name(now.pen_id)}")
  }

  "Changed {changes.join(", and ")}"
}

fn ending(db: State, course: Treatment) -> Text {
  pen_id = course.target.pen_id() else panic("only a course is ended")
  "Last day of the medicated feed in {db.pen_name(pen_id)}: {course.medicine}"
}

// A course reads as it was entered, since its ending has an entry of its own.
fn dose(db: State, treatment: Treatment) -> Text {
  given = "{treatment.medicine}, {treatment.wait_days}-day wait"
  match treatment.target {
    :animal(_) => "Treated with {given}"
    :pen(id) => "Unknown animal in {db.pen_name(id)} treated with {given}"
    :group(group) => {
      which = if group.treated is :all { "All" } else { "One of" }
      "{which} {group.animal_ids.size.with_commas()} animals treated with {given}"
    }
    :feed(course) => match course.last_day {
      some(last) if db.ending_id(treatment.id) is none =>
        "Medicated feed in {db.pen_name(course.pen_id)} through {days.written(last)}: {given}"
      else => "Medicated feed begun in {db.pen_name(course.pen_id)}: {given}"
    }
  }
}
