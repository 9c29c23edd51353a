// Plays some days of random records, most of them late, against the real server and the model in
// paper_yard.tests. Anyone may try anything, and the two have to refuse the same calls. After each
// one, they have to agree on every hold, flag and warning, and on the treatment behind each.
import calls { Edit, ExportCall, Seen }
import random
import extra/data_table { Query }
import server/scenarios { TestClient, kill, start, wait }
import ../share/tags { Tag, read_one }
import ../share/waits { ClearDate }
import ./animal { Came }
import ./arrivals { Details, NewArrival }
import ./courses { NewCourse }
import ./crew { Yard, stocked_yard }
import ./departures
import ./dossier { Leaving }
import ./draws { one_of }
import ./entry { MoveOrder }
import ./flags
import ./flags { LateRecord }
import ./follow_ups
import ./groups { NewGroup }
import ./herd
import ./logbook
import ./main { march, play }
import ./moves { NewMove }
import ./paper_yard {
  PaperAnimal, PaperDose, PaperLine, PaperMove, PaperYard, Signature, first_day, no_day,
}
import ./shipments
import ./shipping { NewShipment }
import ./treatment { Treated }
import ./treatment_book
import ./treatments { Dose, NewTreatment, Subject }
import ./withdrawals
import ./pens

// There are few, so that a tag that's drawn is often taken.
const tag_pool: List<Text> = ["101", "102", "103", "201", "202", "301", "302", "303", "304"]

// `sender` is the name of whoever made the last call.
data Game { yard: Yard, paper: PaperYard, rng: random.Rng, sender: Text = "" }

fn new_game(seed: Int) -> Game {
  yard = stocked_yard()
  pens = ["Pen 1", "Pen 2", "Hospital"].map(name => yard.pen(name))
  animals = tag_pool[..5].map(tag => PaperAnimal {
    id: yard.id(tag),
    tag,
    arrived_on: first_day,
    first_pen: pens[if tag.starts_with("1") { 0 } else { 1 }],
  })

  Game { yard, paper: PaperYard { pens, animals, log: ["Hank", "Hank"] }, rng: random.new(seed) }
}

// ## Drawing

// One of the last six days, or now and then tomorrow.
fn Game.some_day(edit self) -> Int {
  if @rng.below(20) == 0 { @paper.today + 1 } else { @paper.today - @rng.below(6) }
}

// The positions of one to three different animals.
fn Game.some_animals(edit self) -> List<Int> {
  var drawn = Set<Int>()
  for _ in 0..=@rng.below(3) { drawn.add(@rng.below(@paper.animals.size)) }
  drawn.keys()
}

// Has someone make this call, who's usually one of those whose job it is. It has to be accepted
// just when it's valid and they or the owner made it. Returns its result if it was.
fn Game.attempt<T: Copy + Owned>(
  edit self,
  whose_job: [Text],
  is_valid: Bool,
  call: ExportCall<T>,
) -> T? {
  crew: List<Text> = ["Owner", "Hank", "Vera", "Sam"]
  @sender = if @rng.below(5) == 0 { one_of(edit @rng, crew) } else { one_of(edit @rng, whose_job) }
  is_allowed = @sender == "Owner" or whose_job.has(@sender)
  result = client_of(@yard, @sender).send(call) catch e {
    // Any other kind would mean that a mutation had left the check to the store's rules.
    expect (e.kind is :forbidden and not is_allowed) or (e.kind is :invalid and not is_valid)
    return none
  }

  expect is_allowed and is_valid
  some(result)
}

fn client_of(yard: Yard, name: Str) -> TestClient {
  match name {
    "Hank" => yard.hand
    "Vera" => yard.vet
    "Sam" => yard.shipper
    else => yard.owner
  }
}

fn Game.sign_entry(edit self) { @paper.log.push(@sender) }

fn Game.newest_entry(self) -> logbook.ShownEntry {
  @yard.hand.send(Server.logbook.list(Query {})).rows[0]
}

// ## A hand's steps

fn Game.arrive(edit self) {
  (day, pen) = (@some_day(), one_of(edit @rng, @paper.pens))
  var new_tags = Set.of([one_of(edit @rng, tag_pool[4..])])
  if @rng.below(2) == 0 { new_tags.add(one_of(edit @rng, tag_pool)) }
  is_valid = day <= @paper.today and new_tags.keys().all(tag => @paper.with_tag(tag) is none)
  arrival = NewArrival { date: march(day), pen_id: pen, tags: new_tags.keys().join(" ") }
  if @attempt(["Hank"], is_valid, Server.arrivals.record(arrival)) is none { return }
  for tag in new_tags {
    @paper.animals.push(PaperAnimal { id: @yard.id(tag), tag, arrived_on: day, first_pen: pen })
  }

  @sign_entry()
}

fn Game.correct_arrival(edit self) {
  at = @rng.below(@paper.animals.size)
  was = copy @paper.animals[at]
  var now = copy was
  match @rng.below(3) {
    0 => now.tag = one_of(edit @rng, tag_pool)
    1 => now.arrived_on = @some_day()
    else => now.first_pen = one_of(edit @rng, @paper.pens)
  }

  is_valid = (now.tag == was.tag or @paper.with_tag(now.tag) is none)
    and now.arrived_on <= (now.left_on else @paper.today)
    and now.moves.all(move => now.arrived_on <= move.day)
  call = Server.arrivals.correct(was.id, Edit.of(details(was), details(now)))
  if @attempt(["Hank"], is_valid, call) is none or now == was { return }
  @paper.animals[at] = now
  @sign_entry()
}

fn details(animal: PaperAnimal) -> Details {
  Details { tag: animal.tag, date: march(animal.arrived_on), pen_id: animal.first_pen }
}

fn Game.move(edit self) {
  var chosen = @some_animals(), day = @some_day()

  // Chance alone would seldom give an animal two moves on one day.
  if @rng.below(3) == 0 { day = @paper.animals[chosen[0]].moves.last()?.day else day }
  move = PaperMove {
    id: "",
    day,
    pen: one_of(edit @rng, @paper.pens),
    is_visit: @rng.below(4) == 0,
  }

  to_ask = @ids(chosen.filter(at => @paper.animals[at].question(move) is not none))
  if not move.is_visit {
    named = @yard.hand.send(Server.moves.elsewhere(@ids(chosen), march(day), move.pen))
    expect named.map(it => (it.id, some(@yard.pen(it.pen)))).sorted_by(it => it.0)
      == @paper.animals
        .filter(it => to_ask.has(it.id))
        .map(it => (it.id, it.question(move)))
        .sorted_by(it => it.0)
  }

  // A screen that's out of date may name any animals.
  asked = if @rng.below(5) == 0 { @ids(@some_animals()) } else { to_ask }
  came = one_of(edit @rng, Came.all)
  order: MoveOrder? = if asked.is_empty() { none } else { MoveOrder { came, animal_ids: asked } }
  is_valid = day <= @paper.today
    and chosen.all(at => @paper.animals[at].was_here(day))
    and to_ask.all(id => asked.has(id))
  typed = NewMove { date: march(day), pen_id: move.pen, is_visit: move.is_visit }
  if @attempt(["Hank"], is_valid, Server.moves.record(@ids(chosen), typed, order)) is none {
    return
  }

  id = @newest_entry().id
  for at in chosen {
    is_earlier = came is :earlier and asked.has(@paper.animals[at].id)
    @paper.animals[at].add_move(PaperMove { ..move, id }, is_earlier)
  }

  @paper.moves.push(id)
  @sign_entry()
}

fn Game.ids(self, chosen: [Int]) -> List<Text> { chosen.map(at => @paper.animals[at].id) }

fn Game.strike_move(edit self) {
  if @paper.moves.is_empty() { return }
  id = one_of(edit @rng, @paper.moves)
  only: Text? = if @rng.below(2) == 0 { one_of(edit @rng, @paper.animals).id } else { none }
  is_valid =
    @paper.animals.any(it => (only else it.id) == it.id and it.moves.any(move => move.id == id))
  if @attempt(["Hank"], is_valid, Server.moves.strike(id, only, "A mistake")) is none { return }
  for edit animal in @paper.animals {
    if (only else animal.id) == animal.id { animal.moves.retain(move => move.id != id) }
  }

  @sign_entry()
}

// The new name may be the one that it has.
fn Game.rename_pen(edit self) {
  at = @rng.below(@paper.pens.size)
  id = copy @paper.pens[at]
  pen = @yard.hand.send(Server.pens.list()).first_where(it => it.id == id) else panic("it's gone")
  name = "Pen {at}{one_of(edit @rng, ["a", "b"])}"
  call = Server.pens.rename(id, Edit.of(pen.name, name))
  if @attempt(["Hank"], true, call) is not none and name != pen.name { @sign_entry() }
}

fn Game.take_off(edit self) {
  at = @rng.below(@paper.animals.size)
  animal = copy @paper.animals[at]
  call = Server.departures.take_off(animal.id, "Died")
  if @attempt(["Hank"], animal.left_on is none, call) is none { return }
  @paper.animals[at].left_on = @paper.today
  @sign_entry()
}

// ## The veterinarian's steps

// With `replaced`, these three correct that treatment.
fn Game.treat(edit self, replaced: Text? = none) {
  (day, wait_days) = (@some_day(), @rng.below(8))
  (tag, pen) = (one_of(edit @rng, tag_pool), one_of(edit @rng, @paper.pens))
  is_by_tag = @rng.below(3) == 0
  named = @paper.with_tag(tag)
  is_valid = not is_by_tag or named?.had_left_before(day) == false
  subject = if is_by_tag { Subject.tag(tag) } else { Subject.pen(pen) }
  name = if is_by_tag and named is some(animal) { animal.id } else { pen }
  dose = PaperDose { id: "", day, last: day, names: [name], wait_days, is_feed: false }
  @give(dose, subject, is_valid, replaced)
}

// Some animals are ticked, and a tag may be typed too, which may be unknown or one of theirs.
fn Game.treat_group(edit self, replaced: Text? = none) {
  (day, wait_days) = (@some_day(), @rng.below(8))
  ticked = @ids(@some_animals())
  typed: List<Tag> = if @rng.below(2) == 0 { [] } else { [read_one(one_of(edit @rng, tag_pool))] }
  treated = one_of(edit @rng, [some(Treated.all), some(Treated.all), some(Treated.one), none])
  names = ticked + typed.filter_map(tag => @paper.with_tag(tag)?.id)
  is_valid = Set.of(names).size == ticked.size + typed.size
    and (names.size == 1 or treated is not none)
    and not @paper.animals.any(it => names.has(it.id) and it.had_left_before(day))
  dose = PaperDose { id: "", day, last: day, names, wait_days, is_feed: false }
  @give(dose, :group(NewGroup { animal_ids: ticked, tags: typed, treated }), is_valid, replaced)
}

fn Game.feed(edit self, replaced: Text? = none) {
  (day, wait_days, pen) =
    (@some_day() - @rng.below(3), @rng.below(5), one_of(edit @rng, @paper.pens))
  last: Int? = if @rng.below(2) == 0 { none } else { @some_day() }
  is_valid = day <= (last else day) <= @paper.today
  dose = PaperDose { id: "", day, last, names: [pen], wait_days, is_feed: true }
  @give(dose, :feed(NewCourse { pen_id: pen, last: last.map(it => march(it)) }), is_valid, replaced)
}

fn Game.give(
  edit self,
  dose: PaperDose,
  subject: Subject,
  is_subject_valid: Bool,
  replaced: Text?,
) {
  PaperDose { day, wait_days, .. } = dose
  is_running = @is_running(replaced else "")
  was_running = is_running or @rng.below(6) == 0  // A form that's behind shows it as running.
  is_valid = is_subject_valid
    and day <= @paper.today
    and (replaced is not some(id)
      or (not @paper.struck_doses.has(id) and was_running == is_running))
  given = NewTreatment { date: march(day), subject, medicine: "Nuflor", wait_days }
  call = match replaced {
    some(id) => Server.treatments.correct(id, nuflor(day, wait_days), subject, was_running)
    none => Server.treatments.record(given)
  }

  new_id = @attempt(["Vera"], is_valid, call) else return
  @note_given(PaperDose { ..dose, id: new_id }, replaced)
}

fn Game.note_given(edit self, dose: PaperDose, replaced: Text?) {
  @paper.signatures[dose.id] = Signature {
    author: @sender,
    at: @newest_entry().entered_at,
    replaced: @paper.doses.first_where(it => it.id == replaced),
    loads_gone: @paper.loads,
  }

  if replaced is some(id) { @note_struck(id) }
  @paper.doses.push(dose)
  @sign_entry()
}

fn Game.is_running(self, id: Str) -> Bool {
  @paper.doses.any(it => it.id == id and it.last is none)
}

// It may have been ended already.
fn Game.end_course(edit self) {
  feeds = @paper.doses.filter(it => it.is_feed)
  if feeds.is_empty() { return }
  (course, last) = (one_of(edit @rng, feeds), @some_day())
  is_valid = course.last is none and course.day <= last <= @paper.today
  if @attempt(["Vera"], is_valid, Server.courses.end(course.id, march(last))) is none { return }
  for edit dose in @paper.doses {
    if dose.id == course.id { dose.last = last }
  }

  @sign_entry()
}

fn nuflor(day: Int, wait_days: Int) -> Dose {
  Dose { date: march(day), medicine: "Nuflor", wait_days }
}

// Corrects a treatment's day and wait, but not its animals, its pen or a course's last day.
fn Game.amend_dose(edit self) {
  if @paper.doses.is_empty() { return }
  was = one_of(edit @rng, @paper.doses)
  (day, wait_days) = (@some_day(), @rng.below(8))
  last = if was.is_feed { was.last } else { some(day) }
  is_valid = day <= (last else day) <= @paper.today
    and not @paper.animals.any(it => was.names.has(it.id) and it.had_left_before(day))
  call = Server.treatments.correct(was.id, nuflor(day, wait_days), none, was.last is none)
  id = @attempt(["Vera"], is_valid, call) else return
  @note_given(PaperDose { ..was, id, day, last, wait_days }, was.id)
}

// It may have been struck out already.
fn Game.some_dose(edit self) -> Text? {
  ids = @paper.doses.map(dose => dose.id) + @paper.struck_doses
  if ids.is_empty() { none } else { one_of(edit @rng, ids) }
}

fn Game.strike_dose(edit self) {
  id = @some_dose() else return
  call = Server.treatments.strike(id, "A mistake")
  if @attempt(["Vera"], not @paper.struck_doses.has(id), call) is not none { @note_struck(id) }
}

fn Game.note_struck(edit self, id: Text) {
  @paper.doses.retain(dose => dose.id != id)
  @paper.struck_doses.push(id)
  @sign_entry()
}

// ## The shipping manager's steps

// Half of the loads leave today. The rest have any day from 8 days ago to tomorrow.
fn Game.ship(edit self) {
  chosen = @some_animals()
  day = if @rng.below(2) == 0 { @paper.today } else { @paper.today + 1 - @rng.below(10) }
  @ship_on(day, chosen)
}

fn Game.ship_on(edit self, day: Int, chosen: [Int]) {
  is_valid = chosen.all(at => @paper.may_ship(@paper.animals[at], day))
  call = Server.shipping.ship(@ids(chosen), NewShipment { date: march(day), destination: "Plains" })

  load = @attempt(["Sam"], is_valid, call) else return
  for at in chosen {
    @paper.animals[at].left_on = day
    @paper.animals[at].load = load
  }

  @paper.loads.push(load)
  @paper.load_days[load] = day
  @sign_entry()
}

// The shipping manager is the likeliest to try putting back a flagged animal, and mustn't succeed.
fn Game.put_back(edit self) {
  at = @rng.below(@paper.animals.size)
  animal = copy @paper.animals[at]
  left_on = animal.left_on else return

  // This says how it left by the model, where `Yard.putting_back` would ask the server.
  seen = Seen.of(Leaving { date: march(left_on), shipment_id: animal.load })
  call = Server.departures.put_back(animal.id, seen, "A mistake")
  is_flagged = not @paper.flags_of(animal).is_empty()
  if is_flagged {
    expect @yard.shipper.send(call) fails e and e.kind is :forbidden
  }

  whose_job = if animal.load is none { "Hank" } else if is_flagged { "Owner" } else { "Sam" }
  if @attempt([whose_job], true, call) is none { return }
  @paper.animals[at] = PaperAnimal { ..animal, left_on: none, load: none }
  @sign_entry()
}

fn Game.follow_up(edit self) {
  if @paper.loads.is_empty() { return }
  load = one_of(edit @rng, @paper.loads)
  open = @paper.open_flags(load)
  is_valid = not open.is_empty() or @paper.loads_with_follow_ups.has(load)
  seen = Seen.of(@yard.vet.send(Server.follow_ups.of_shipment(load)).open_causes)
  call = Server.follow_ups.add(load, seen, "Called the packer")
  if @attempt(["Vera", "Sam"], is_valid, call) is none { return }
  @paper.loads_with_follow_ups.add(load)
  for (animal, dose) in open { @paper.followed_up.add((load, animal, dose)) }
}

// The sheet may be out of date, and lack the newest lines.
fn Game.mark_seen(edit self) {
  if @paper.loads.is_empty() { return }
  load = one_of(edit @rng, @paper.loads)
  changes = Set.of(@paper.withdrawn.map(it => it.change)).keys()
  shown = changes[..max(0, changes.size - @rng.below(2))].map(id => Text(id))
  if @attempt(["Vera", "Sam"], true, Server.withdrawals.mark_seen(load, Seen.of(shown))) is none {
    return
  }

  for edit line in @paper.withdrawn {
    if line.load == load and shown.has(line.change) { line.seen_by = line.seen_by else @sender }
  }
}

// Takes one of the steps that can add a "Flag withdrawn" line.
fn Game.withdrawing(edit self, step: fn(edit Game)) {
  before = copy @paper.animals
  step(edit self)
  @paper.withdraw_flags(before, @newest_entry().id, @sender)
}

fn Game.take_step(edit self) {
  match @rng.below(50) {
    0..=4 => {
      wait(24h)
      @paper.today += 1
    }
    5..=12 => @withdrawing(it => it.move())
    13 | 14 => @withdrawing(it => it.strike_move())
    15 | 16 => @arrive()
    17..=19 => @withdrawing(it => it.correct_arrival())
    20 => @take_off()
    21..=25 => @treat()
    26 => @treat(replaced: @some_dose())
    27 | 28 => @strike_dose()
    29..=33 => @ship()
    34..=36 => @put_back()
    37 | 38 => @follow_up()
    39 => @amend_dose()
    40 => @rename_pen()
    41 | 42 => @treat_group()
    43 => @treat_group(replaced: @some_dose())
    44 | 45 => @feed()
    46 => @feed(replaced: @some_dose())
    47 | 48 => @end_course()
    else => {
      kill()
      start([])
    }
  }
}

// ## Comparing

fn clear_date(day: Int) -> ClearDate {
  if day == no_day { :on_feed } else { :on(march(day)) }
}

fn compare_animals(yard: Yard, paper: PaperYard) {
  var on_yard = List<herd.ListedAnimal>()
  for animal in paper.animals.sorted_by(it => it.tag) {
    found = yard.shipper.send(Server.dossier.of_animal(animal.id))
    expect found.arrival == details(animal)
    expect found.leaving
      == animal.left_on.map(day => Leaving { date: march(day), shipment_id: animal.load })
    expect found.animal.pen_id == animal.pen_by(paper.today)
    expect found.animal.clear_on == paper.clear_day(animal).map(day => clear_date(day))
    expect found.animal.holds
        .map(it => (it.treatment_id, it.date, it.clear_on))
        .sorted_by(it => it.0)
      == paper.doses_of(animal)
        .map(it => (it.id, march(it.day), clear_date(it.clear_day())))
        .sorted_by(it => it.0)
    expect found.flags.map(flag => flag.hold.treatment_id).sorted() == paper.flags_of(animal)
    if animal.left_on is none { on_yard.push(found.animal) }
  }

  expect yard.shipper.send(Server.herd.list()) == on_yard
}

fn compare_loads(yard: Yard, paper: PaperYard) {
  warnings = yard.hand.send(Server.flags.open_by_shipment())
  listed = yard.shipper.send(Server.shipments.list())
  expect listed.map(it => (it.id, it.date))
    == paper.loads.map(id => (id, march(paper.load_days[id]))).sorted_by(it => it.1).reversed()
  expect warnings.keys().all(load => paper.loads.has(load))
  for load in listed {
    on_load = paper.animals.filter(it => it.load == load.id)
    unanswered = Set.of(paper.open_flags(load.id).map(it => it.0)).size
    expect load.head_count == on_load.size
    expect load.flagged_count == on_load.count(it => not paper.flags_of(it).is_empty())
    expect load.needs_follow_up == (unanswered > 0)
    expect warnings.get(load.id) == if unanswered > 0 { unanswered } else { none }
  }
}

fn compare_withdrawals(yard: Yard, paper: PaperYard) {
  var unseen = List<(Text, Int)>()
  for load in paper.loads {
    expected = paper.withdrawn.filter(it => it.load == load)
    lines = yard.hand.send(Server.withdrawals.of_shipment(load)).map(it => PaperLine {
      load,
      animal: it.animal_id,
      dose: it.hold.treatment_id,
      change: it.change_id,
      author: it.author,
      seen_by: it.seen?.name,
    })

    expect lines.size == expected.size and expected.all(line => lines.has(line))
    count = expected.count(it => it.seen_by is none)
    if count > 0 { unseen.push((load, count)) }
  }

  expect yard.hand.send(Server.withdrawals.unseen()).map(it => (it.shipment_id, it.count)) == unseen
}

// Each accepted change adds its entries under its sender's name, and a refused one adds none.
fn compare_log(yard: Yard, paper: PaperYard) {
  page = yard.hand.send(Server.logbook.list(Query {}))
  expect page.total == paper.log.size
  expect page.rows.map(it => it.author) == paper.log.reversed()[..page.rows.size]
}

fn blamed(record: LateRecord) -> Text {
  match record {
    :treatment(author, at) => "entered by {author} at {at}"
    :correction(author, at) => "corrected by {author} at {at}"
    :whereabouts => "a move"
  }
}

// The cause that each load's sheet gives for each flag. Returns those that it found.
fn compare_causes(yard: Yard, paper: PaperYard) -> List<Text> {
  var causes = List<Text>()
  for load in paper.loads {
    for shown in yard.shipper.send(Server.shipments.one(load)).animals {
      animal = paper.with_tag(shown.tag) else panic("the model has no {shown.tag}")
      for flag in shown.flags {
        expect blamed(flag.late_record) == paper.blame(animal, flag.hold.treatment_id)
        causes.push(blamed(flag.late_record))
      }
    }
  }

  causes
}

// Each load's sheet and each treatment's screen.
fn compare_sheets(yard: Yard, paper: PaperYard) {
  _ = compare_causes(yard, paper)
  animals = paper.animals.sorted_by(it => it.tag)
  for load in paper.loads {
    sheet = yard.shipper.send(Server.shipments.one(load))
    expect sheet.animals.map(it => (it.tag, it.flags.map(flag => flag.hold.treatment_id).sorted()))
      == animals.filter(it => it.load == load).map(it => (it.tag, paper.flags_of(it)))
    open = yard.vet.send(Server.follow_ups.of_shipment(load)).open_causes
    expect open.map(it => (it.animal_id, it.treatment_id)).sorted() == paper.open_flags(load)
  }

  for id in paper.doses.map(dose => dose.id) + paper.struck_doses {
    reached = animals.filter(animal => paper.doses_of(animal).any(dose => dose.id == id))
    expect yard.vet.send(Server.treatment_book.one(id)).reached.map(it => (it.tag, it.is_flagged))
      == reached.map(it => (it.tag, paper.flags_of(it).has(id)))
  }
}

// The whole pen is what a hand would find there once the day's trucks have gone. Those that
// left from it that day are listed apart. The pen's courses of feed are compared too.
fn compare_pens(yard: Yard, paper: PaperYard) {
  feeds = paper.doses.filter(it => it.is_feed)
  running = yard.hand.send(Server.courses.running_pens())
  for pen in paper.pens {
    expect running.has(pen) == feeds.any(it => it.names.has(pen) and it.last is none)
  }

  for day in -7..=paper.today {
    leavers = yard.hand.send(Server.herd.leavers(march(day)))
    for pen in paper.pens {
      expect yard.hand.send(Server.courses.in_pen(pen, march(day)))
          .map(it => it.treatment_id)
          .sorted()
        == feeds
          .filter(it => it.names.has(pen) and it.day <= day <= (it.last else day))
          .map(it => it.id)
          .sorted()
      put_there = paper.animals
        .filter(it => it.was_here(day) and it.pen_by(day) == pen)
        .sorted_by(it => it.tag)
      expect yard.hand.send(Server.herd.in_pen(pen, march(day))).map(it => it.tag)
        == put_there.filter(it => it.left_on != day).map(it => it.tag)
      expect leavers.filter(it => it.pen_id == pen).map(it => it.tag)
        == put_there.filter(it => it.left_on == day).map(it => it.tag)
    }
  }
}

test "refusals, holds, flags, warnings and pens match a day-by-day model" with scenarios {
  set_time_limit(5m)
  seed = each(1..=16)
  play(() => {
    var game = new_game(seed)
    for step in 1..=120 {
      game.take_step()
      compare_animals(game.yard, game.paper)
      compare_loads(game.yard, game.paper)
      compare_withdrawals(game.yard, game.paper)
      compare_log(game.yard, game.paper)
      if step % 30 == 0 { compare_sheets(game.yard, game.paper) }
    }

    compare_pens(game.yard, game.paper)
  })
}

// A yard's ordinary days seldom take a flag away, so here most of it has gone and been flagged.
test "withdrawn flags match the model, however the records are put right" with scenarios {
  set_time_limit(5m)
  seed = each(1..=8)
  play(() => {
    var game = new_game(seed)
    for _ in 0..6 { game.ship() }
    for _ in 0..12 { game.treat() }
    for _ in 0..60 {
      match game.rng.below(14) {
        0..=3 => game.withdrawing(it => it.move())
        4 | 5 => game.withdrawing(it => it.strike_move())
        6 | 7 => game.withdrawing(it => it.correct_arrival())
        8 => game.follow_up()
        9 | 10 => game.mark_seen()
        else => game.take_step()
      }

      compare_loads(game.yard, game.paper)
      compare_withdrawals(game.yard, game.paper)
    }

    expect not game.paper.withdrawn.is_empty()
  })
}

// Here most of the yard has gone, and the rest of the records are about feed and who was on it.
test "courses, and flags that go and come back, match the model" with scenarios {
  set_time_limit(5m)
  seed = each(1..=8)
  play(() => {
    var game = new_game(seed)
    for _ in 0..3 { game.ship() }
    for _ in 0..4 { game.feed() }
    for _ in 0..70 {
      match game.rng.below(16) {
        0..=3 => game.withdrawing(it => it.move())
        4..=6 => game.withdrawing(it => it.strike_move())
        7 => game.withdrawing(it => it.correct_arrival())
        8..=10 => game.follow_up()
        11 => game.end_course()
        12 => game.feed(replaced: game.some_dose())
        else => game.take_step()
      }

      compare_animals(game.yard, game.paper)
      compare_loads(game.yard, game.paper)
      compare_withdrawals(game.yard, game.paper)
    }

    compare_sheets(game.yard, game.paper)
    compare_pens(game.yard, game.paper)
  })
}

// Here treatments of every kind are corrected over and over, before loads go and afterward.
test "the record that a sheet blames for each flag matches the model" with scenarios {
  set_time_limit(5m)
  seed = each(1..=8)
  play(() => {
    var game = new_game(seed), causes = List<Text>()
    for _ in 0..2 { game.treat() }
    for _ in 0..6 { game.ship() }
    for _ in 0..70 {
      wait(1m)
      match game.rng.below(16) {
        0..=4 => game.amend_dose()
        5..=8 => game.withdrawing(it => it.move())
        9 => game.treat(replaced: game.some_dose())
        10 => game.treat_group(replaced: game.some_dose())
        11 => game.feed(replaced: game.some_dose())
        12 => game.treat()
        else => game.take_step()
      }

      causes.append(compare_causes(game.yard, game.paper))
    }

    expect causes.any(it => it.starts_with("corrected"))
  })
}

// Here each animal is tried on each day in turn, so its load has the earliest date that's allowed.
test "the first day that an animal may have left on matches the model" with scenarios {
  set_time_limit(5m)
  seed = each(1..=24)
  play(() => {
    var game = new_game(seed)
    for _ in 0..8 {
      match game.rng.below(8) {
        0 | 1 => game.move()
        2 => game.arrive()
        3 | 4 => game.treat()
        5 => game.treat_group()
        6 => game.feed()
        else => game.end_course()
      }
    }

    days_later = game.rng.below(5)
    wait(24h * days_later)
    game.paper.today += days_later
    for day in game.paper.today - 8..=game.paper.today {
      for at in 0..game.paper.animals.size { game.ship_on(day, [at]) }
    }

    compare_animals(game.yard, game.paper)
    compare_loads(game.yard, game.paper)
    compare_pens(game.yard, game.paper)
  })
}
