// A slow model of the yard, written from NOTES.md, that shares no code with the server. It walks
// each animal through the calendar a day at a time, and looks round each treated pen. Days are
// counted as for `march`, and pens, loads and treatments go by the ids that the server gave them.

pub const first_day = -27

pub data PaperMove { id: Text, day: Int, pen: Text, is_visit: Bool }

// One that left with no `load` has died.
pub data PaperAnimal {
  id: Text,
  tag: Text,
  arrived_on: Int,
  first_pen: Text,
  moves: List<PaperMove> = [],
  left_on: Int? = none,
  load: Text? = none,
}

// `names` is some animals' ids, or one pen's. It's given on each day from `day` through `last`,
// which is none for a course that's still running.
pub data PaperDose {
  id: Text,
  day: Int,
  last: Int?,
  names: List<Text>,
  wait_days: Int,
  is_feed: Bool,
}

// How a dose came to be on record. `replaced` is the one that it corrects, as that then stood, and
// `loads_gone` is the loads that had been marked by then.
pub data Signature { author: Text, at: Moment, replaced: PaperDose?, loads_gone: List<Text> }

// What one animal had of a treatment. `last` is the last day that it got any, so far.
pub data Got { id: Text, day: Int, last: Int, wait_days: Int, is_still_fed: Bool }

// A flag that a change took away.
pub data PaperLine {
  load: Text,
  animal: Text,
  dose: Text,
  change: Text,
  author: Text,
  seen_by: Text? = none,
}

pub data PaperYard {
  pens: List<Text>,
  animals: List<PaperAnimal>,
  today: Int = 1,
  doses: List<PaperDose> = [],
  struck_doses: List<Text> = [],
  signatures: Map<Text, Signature> = Map(),  // by the dose's id
  moves: List<Text> = [],
  loads: List<Text> = [],
  load_days: Map<Text, Int> = Map(),
  followed_up: Set<(Text, Text, Text)> = Set(),  // a load, an animal and a dose
  loads_with_follow_ups: Set<Text> = Set(),
  withdrawn: List<PaperLine> = [],
  log: List<Text> = [],  // each entry's author
}

pub fn PaperAnimal.had_left_before(self, day: Int) -> Bool { (@left_on else day) < day }

pub fn PaperAnimal.was_here(self, day: Int) -> Bool {
  @arrived_on <= day and not @had_left_before(day)
}

// The last pen that it was put in by the end of this day, even if it has since left.
pub fn PaperAnimal.pen_by(self, last_day: Int) -> Text {
  var pen = @first_pen
  for day in first_day..=last_day {
    for move in @moves {
      if move.day == day and not move.is_visit { pen = move.pen }
    }
  }

  pen
}

// The pen that the move form has to name, if it's to ask about this animal.
pub fn PaperAnimal.question(self, move: PaperMove) -> Text? {
  if move.is_visit { return none }
  last = try @moves.last_where(it => it.day == move.day and not it.is_visit)
  if last.pen == move.pen { none } else { last.pen }
}

pub fn PaperAnimal.add_move(edit self, move: PaperMove, is_earlier: Bool) {
  first_that_day = @moves.find_where(it => it.day == move.day) else @moves.size
  @moves.insert(if is_earlier { first_that_day } else { @moves.size }, move)
}

// The doses that the animal got, or may have got.
pub fn PaperYard.doses_of(self, animal: PaperAnimal) -> List<Got> {
  var pen = animal.first_pen, found = Map<Text, Got>()
  for day in first_day..=(animal.left_on else @today) {
    var names = Set.of([animal.id])
    if day >= animal.arrived_on { names.add(pen) }
    for move in animal.moves.filter(it => it.day == day) {
      names.add(move.pen)
      if not move.is_visit { pen = move.pen }
    }

    for dose in @doses {
      if dose.day <= day <= (dose.last else @today) and dose.names.any(name => names.has(name)) {
        found[dose.id] = Got {
          id: dose.id,
          day: dose.day,
          last: day,
          wait_days: dose.wait_days,
          is_still_fed: dose.last is none and animal.left_on is none and dose.names.has(pen),
        }
      }
    }
  }

  found.values()
}

// This stands for having no clear date.
pub const no_day = 1_000_000

pub fn Got.clear_day(self) -> Int {
  if not @is_still_fed { return @last + @wait_days }
  if @wait_days == 0 { @day } else { no_day }
}

pub fn PaperYard.clear_day(self, animal: PaperAnimal) -> Int? {
  @doses_of(animal).map(got => got.clear_day()).max()
}

// Whether it may be marked today as having left on that day.
pub fn PaperYard.may_ship(self, animal: PaperAnimal, day: Int) -> Bool {
  seen_on = [animal.arrived_on]
    + animal.moves.map(it => it.day)
    + @doses.filter(it => it.names.has(animal.id)).map(it => it.day)
  animal.left_on is none
    and @today - 7 <= day <= @today
    and seen_on.all(it => it <= day)
    and @doses_of(animal).all(got => got.last + got.wait_days <= @today)
    and @flags_of(PaperAnimal { ..animal, left_on: day, load: "this one" }).is_empty()
}

// The ids of the doses that flag it, in order.
pub fn PaperYard.flags_of(self, animal: PaperAnimal) -> List<Text> {
  left_on = animal.left_on else return []
  if animal.load is none { return [] }
  @doses_of(animal).filter(it => left_on < it.last + it.wait_days).map(it => it.id).sorted()
}

// What the sheet puts this dose's flag down to.
pub fn PaperYard.blame(self, animal: PaperAnimal, dose_id: Text) -> Text {
  Signature { author, at, replaced, loads_gone } = @signatures[dose_id]
  if replaced is some(earlier)
      and not PaperYard { ..self, doses: [earlier] }.flags_of(animal).is_empty() {
    return @blame(animal, earlier.id)
  }

  if not loads_gone.any(load => load == animal.load) { return "a move" }
  "{if replaced is none { "entered" } else { "corrected" }} by {author} at {at}"
}

// The load's flags that nobody has followed up, each as an animal and a dose, in order.
pub fn PaperYard.open_flags(self, load: Text) -> List<(Text, Text)> {
  var open = List<(Text, Text)>()
  for animal in @animals.filter(it => it.load == load) {
    for dose in @flags_of(animal) {
      if not @followed_up.has((load, animal.id, dose)) { open.push((animal.id, dose)) }
    }
  }

  open.sorted()
}

// Writes a line for each flag that the animals had before this change, and have no longer. If one
// comes back, it needs a new follow-up.
pub fn PaperYard.withdraw_flags(edit self, before: [PaperAnimal], change: Text, author: Text) {
  for at, was in before {
    load = was.load else continue
    kept = @flags_of(@animals[at])
    for dose in @flags_of(was).filter(it => not kept.has(it)) {
      @withdrawn.push(PaperLine { load, animal: was.id, dose, change, author })
      _ = @followed_up.swap_remove((load, was.id, dose))
    }
  }
}

pub fn PaperYard.with_tag(self, tag: Str) -> PaperAnimal? {
  @animals.first_where(it => it.tag == tag)
}
