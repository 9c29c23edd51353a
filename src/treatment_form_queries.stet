// What the veterinarian's form asks while it's being filled in. This is a part and not a module,
// since a call's address has its module's name, and pages that are open still use those.
part of treatments

// What saving a treatment would do, for the veterinarian to see first. There's none if its
// animal or pen would be refused. Whether its days have come is only checked when it's saved.
// `on_yard` is the tag and clear date of each animal there that it reaches.
pub data Preview { clear_on: ClearDate, on_yard: List<(Text, ClearDate)>, flagged_tags: List<Text> }

export query preview(
  _: User,
  db: State,
  date: time.Date,
  subject: Subject,
  wait_days: WaitDays,
) -> Preview? {
  day = try Day.of(date.day_number())
  target = find_target(db, subject, day, days.far_off) catch _ { return none }
  proposed = Treatment { id: "", day, target, medicine: "?", wait_days }
  var outlook = Preview {
    clear_on: holds.clear_date(proposed.clear_after(proposed.days().last)),
    on_yard: [],
    flagged_tags: [],
  }

  for (id, animal) in reached_by(db, proposed) {
    if animal.departure is none {
      outlook.on_yard.push((animal.tag, holds.clear_date(proposed.clear_on(animal))))
    }

    if proposed.flags(id, animal) { outlook.flagged_tags.push(animal.tag) }
  }

  outlook
}

pub data Absentee { key id: Text, tag: Text }

// The chosen animals that weren't in this pen at any time that day, so that a slip doesn't take
// over the pen's treatment unnoticed. A tag that no animal has is left out.
export query absentees(
  _: User,
  db: State,
  subject: Subject,
  pen_id: Text,
  date: time.Date,
) -> List<Absentee> {
  claim succeeds and every id: Text {
    if Day.of(date.day_number()) is some(day) {
      result.any(it => it.id == id)
        == (db.animals.row(id) is some(animal)
          and chooses(subject, id, animal)
          and not animal.was_in(pen_id, day))
    }
  }

  day = Day.of(date.day_number()) else return []
  ids = Set.of(chosen_ids(db, subject)).keys()
  var found = List<Absentee>()
  for done, id in ids {
    invariant every other: Text {
      found.any(it => it.id == other)
        == (ids[..done].has(other)
          and db.animals.row(other) is some(row)
          and not row.was_in(pen_id, day))
    }

    animal = db.animals.get(id) else continue
    if not animal.was_in(pen_id, day) { found.push(Absentee { id, tag: animal.tag }) }
  }

  text_order.sort_by(edit found, it => it.tag)
  found
}

fn chosen_ids(db: State, subject: Subject) -> List<Text> {
  claim every id: Text {
    if db.animals.row(id) is some(animal) { result.has(id) == chooses(subject, id, animal) }
  }

  match subject {
    :tag(typed) => [herd.wearer(db, tags.normalized(typed)) else return []]
    :group(group) => group.animal_ids + group.tags.filter_map(tag => herd.wearer(db, tag))
    :pen(_) | :feed(_) => []
  }
}

spec fn chooses(subject: Subject, id: Text, animal: Animal) -> Bool {
  match subject {
    :tag(typed) => animal.tag == tags.normalized(typed)
    :group(group) => group.animal_ids.has(id) or group.tags.has(animal.tag)
    :pen(_) | :feed(_) => false
  }
}

pub data KnownMedicine { name: Text, wait_days: WaitDays }

// The medicines that have been given lately, newest first, each with the wait that it last had.
// That goes by the day given, since an old treatment may be the last that was entered or corrected.
export query medicines(_: User, db: State) -> List<KnownMedicine> {
  var known = Map<Text, KnownMedicine>()
  newest_first = db.treatments.all().reversed().values().sorted_by(it => -Int(it.days().last))
  for given in newest_first[..min(newest_first.size, 2_000)] {
    if given.is_struck { continue }
    latest = KnownMedicine { name: given.medicine.trim(), wait_days: given.wait_days }
    _ = known.get_or_insert(unicode.name_key(latest.name), latest)
  }

  known.values()
}
