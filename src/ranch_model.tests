// Plays some days of random records, most of them late, against the real server. After each one it
// compares every clear date and flag with a slow model that shares no code with the server: the
// model walks the cattle through the calendar a day at a time, and looks round each treated pen.
// At the end, it also compares what the move form would offer for each pen and day.
import random
import server/scenarios { wait }
import ./crew { Yard, stocked_yard }
import ./main { march, play }
import ./treatments
import ./dossier
import ./flags
import ./herd

const first_day = -27  // Days are counted as for `march`.
const pen_names: List<Text> = ["Pen 1", "Pen 2", "Hospital"]
const tags: List<Text> = ["101", "102", "103", "201", "202"]

data ModelMove { day: Int, tag: Text, pen: Text, is_visit: Bool }

// `name` is a tag or a pen.
data ModelDose { id: Text, day: Int, name: Text, wait_days: Int }

data Model {
  today: Int = 1,
  moves: List<ModelMove> = [],
  doses: List<ModelDose> = [],
  shipped_on: Map<Text, Int> = Map(),
}

fn first_pen(tag: Str) -> Text {
  if tag.starts_with("1") { "Pen 1" } else { "Pen 2" }
}

fn Model.clear_day(self, tag: Text) -> Int? {
  var pen = first_pen(tag)
  var ends = List<Int>()
  for day in first_day..=(@shipped_on.get(tag) else @today) {
    var names = Set.of([tag, pen])
    for move in @moves.filter(it => it.day == day and it.tag == tag) {
      names.add(move.pen)
      if not move.is_visit { pen = move.pen }
    }

    for dose in @doses {
      if dose.day == day and names.has(dose.name) { ends.push(day + dose.wait_days) }
    }
  }

  ends.max()
}

fn Model.is_held_on(self, tag: Text, day: Int) -> Bool { day < (@clear_day(tag) else day) }

fn Model.had_left(self, tag: Text, day: Int) -> Bool { (@shipped_on.get(tag) else day) < day }

// The last pen that the animal was put in by the end of this day, even if it has since left.
fn Model.pen_by(self, tag: Text, last_day: Int) -> Text {
  var pen = first_pen(tag)
  for day in first_day..=last_day {
    for move in @moves {
      if move.day == day and move.tag == tag and not move.is_visit { pen = move.pen }
    }
  }

  pen
}

// Does one random thing, to the server and the model, and checks that they refuse the same ones.
fn take_step(yard: Yard, edit model: Model, edit rng: random.Rng) {
  (tag, pen) = (copy tags[rng.below(tags.size)], copy pen_names[rng.below(pen_names.size)])
  (day, wait_days, is_visit) = (model.today - rng.below(6), rng.below(8), rng.below(4) == 0)
  match rng.below(12) {
    0 | 1 => {
      wait(24h)
      model.today += 1
    }
    2..=6 if model.had_left(tag, day) => expect yard.move(day, pen, tag) fails _
    2..=6 => {
      yard.move(day, pen, tag, is_visit: is_visit)
      model.moves.push(ModelMove { day, tag, pen, is_visit })
    }
    7 if model.had_left(tag, day) => expect yard.treat(day, tag, wait_days) fails _
    7 => model.doses.push(ModelDose {
      id: yard.treat(day, tag, wait_days),
      day,
      name: tag,
      wait_days,
    })
    8 | 9 => model.doses.push(ModelDose {
      id: yard.treat_pen(day, pen, wait_days),
      day,
      name: pen,
      wait_days,
    })
    10 => {
      if model.doses.is_empty() { return }
      struck = model.doses.remove(rng.below(model.doses.size))
      yard.vet.send(Server.treatments.strike(struck.id, "A mistake"))
    }
    _ if model.shipped_on.has(tag) or model.is_held_on(tag, model.today) =>
      expect yard.ship(tag) fails _
    else => {
      _ = yard.ship(tag)
      model.shipped_on[tag] = model.today
    }
  }
}

fn compare(yard: Yard, model: Model, ids: [Text]) {
  var flagged_count = 0
  for i, tag in tags {
    found = yard.shipper.send(Server.dossier.of_animal(ids[i]))
    is_flagged = model.shipped_on.get(tag) is some(day) and model.is_held_on(tag, day)
    expect found.animal.clear_on == model.clear_day(tag).map(day => march(day))
    expect found.flags.is_empty() != is_flagged
    if is_flagged { flagged_count += 1 }
  }

  expect yard.shipper.send(Server.flags.open_by_shipment()).values().sum() == flagged_count
}

// The whole pen is what a hand would find there once the day's trucks have gone. Those that
// left from it that day are listed apart.
fn compare_pens(yard: Yard, model: Model) {
  for pen in pen_names {
    pen_id = yard.pen(pen)
    for day in -5..=model.today {
      put_there = tags.filter(tag => model.pen_by(tag, day) == pen)
      expect yard.hand.send(Server.herd.in_pen(pen_id, march(day))).map(it => it.tag)
        == put_there.filter(tag => not model.had_left(tag, day + 1))
      leavers = yard.hand.send(Server.herd.leavers(march(day)))
      expect leavers.filter(it => it.pen_id == pen_id).map(it => it.tag)
        == put_there.filter(tag => model.shipped_on.get(tag) == day)
    }
  }
}

test "clear dates, refusals, flags and pens match a day-by-day model" with scenarios {
  set_time_limit(2m)
  seed = each(1..=12)
  play(() => {
    yard = stocked_yard()
    ids = tags.map(tag => yard.id(tag))
    var model = Model {}, rng = random.new(seed)
    for _ in 0..60 {
      take_step(yard, edit model, edit rng)
      compare(yard, model, ids)
    }

    compare_pens(yard, model)
  })
}
