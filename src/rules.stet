// The rules that run after every change. If one is broken, nothing is saved. Those that have a
// `proved require` are also proved for every mutation, including any that's added later.
part of state

pub State is saved_state.Stored {
  keeps_members = true
  keeps_jobs = true
  staff_role = Role.owner.rank()

  fn rules(before: State, after: State, edit tx: saved_state.Tx) {
    // A new table won't compile until it's listed here, as a reminder to give it a rule.
    State {
      names: _,
      pens: _,
      animals: _,
      treatments: _,
      log: _,
      follow_ups: _,
      withdrawals: _,
      time_zone: _,
    } = after

    today = after.today(tx.now)

    kept_clear = tx.keeps_rule(
      "an animal ships once, and nothing holds it today or on the day that it left",
      only_clear_animals_ship(before, after, today),
    )
    proved require kept_clear

    kept_leaving = tx.keeps_rule(
      "an animal leaves today, or on a load of the last week, and not before it came or was moved",
      leavings_are_in_time(before, after, today),
    )
    proved require kept_leaving

    kept_flags = tx.keeps_rule(
      "only an owner takes back a flagged shipment",
      flags_stay(before, after, tx.role),
    )
    proved require kept_flags

    kept_pens = tx.keeps_rule(
      "a day's second move only changes where an animal stayed if it's said to have come last",
      second_moves_are_answered(before, after),
    )
    proved require kept_pens

    kept_past =
      tx.keeps_rule("nothing is dated in the future", has_all_happened(before, after, today))
    proved require kept_past

    // The harm itself, said of every row, and without going by the rule above.
    if not tx.skips_proof {
      proved require if before.has_nothing_after(today) or after.time_zone != before.time_zone {
        after.has_nothing_after(today)
      }
    }

    kept_animals = tx.keeps_rule(
      "an animal is only changed by someone whose job that is",
      animals_go_by_jobs(before, after, tx.role),
    )
    proved require kept_animals

    kept_treatments = tx.keeps_rule(
      "only the veterinarian adds, ends or strikes a treatment, and none is rewritten",
      vet_keeps_treatments(before, after, tx.role),
    )
    proved require kept_treatments

    kept_setup = tx.keeps_rule(
      "a hand keeps the pens, and an owner the time zone",
      setup_goes_by_jobs(before, after, tx.role),
    )
    proved require kept_setup

    kept_log = tx.keeps_rule(
      "the log only gains entries, signed by their author",
      log_only_grows(before, after, tx),
    )
    proved require kept_log

    kept_follow_ups = tx.keeps_rule(
      "a follow-up is signed, never by a hand, and never changed",
      follow_ups_only_grow(before, after, tx),
    )
    proved require kept_follow_ups

    kept_logged =
      tx.keeps_rule("every change to an animal is logged", animals_are_logged(before, after))
    proved require kept_logged

    kept_strikes =
      tx.keeps_rule("striking out a treatment is logged", strikes_are_logged(before, after))
    proved require kept_strikes

    kept_endings = tx.keeps_rule("ending a course is logged", endings_are_logged(before, after))
    proved require kept_endings

    kept_renames =
      tx.keeps_rule("renaming a pen or a person is logged", renames_are_logged(before, after))
    proved require kept_renames

    kept_truth =
      tx.keeps_rule("a new entry says just what was done", entries_are_true(before, after))
    proved require kept_truth

    kept_told = tx.keeps_rule(
      "a change to where an animal has been takes no flag away unnoticed",
      lost_flags_are_told(before, after),
    )
    proved require kept_told

    kept_withdrawals = tx.keeps_rule(
      "a withdrawn flag was lost, and only changes by being marked as seen, never by a hand",
      withdrawals_are_kept(before, after, tx),
    )
    proved require kept_withdrawals

    tx.guard_rule("only an owner sets someone else's name", names_are_own(before, after, tx))
  }

  // A release also tests this on the rows that it starts with.
  fn invariants(before: State, after: State, edit checks: saved_state.Checks) {
    stays_add_up = after.animals.all_changes(before.animals, (_, _, row) => {
      animal = row else return true
      animal.was_on_yard(animal.arrived_on)
        and animal.moves.all(move => animal.was_on_yard(move.day))
        and animal.pen_ids().all(id => after.pens.has(id))
    })

    checks.guard_rule(
      "an animal is only in real pens, between arriving and leaving",
      stays_add_up,
      message: "That would leave an animal with a move from before it arrived or after it left.",
    )
  }
}

// ## Shipping

fn only_clear_animals_ship(before: State, after: State, today: Day) -> Bool {
  after.animals.all_changes(before.animals, (id, old_row, new_row) => {
    animal = new_row else return true
    departure = animal.departure else return true
    if old_row?.departure is some(earlier) { return departure == earlier }
    departure.shipment_id is none
      or (clearance.is_clear(after.treatments, id, animal.before_leaving(), today)
        and clearance.is_clear(after.treatments, id, animal.gone_on(departure.day), departure.day))
  })
}

fn leavings_are_in_time(before: State, after: State, today: Day) -> Bool {
  after.animals.all_changes(before.animals, (_, old_row, new_row) => {
    animal = new_row else return true
    departure = animal.departure else return true
    if old_row?.departure is not none { return true }
    if departure.shipment_id is none { return departure.day == today }
    today - most_days_late <= departure.day <= today and animal.latest_day() <= departure.day
  })
}

fn flags_stay(before: State, after: State, rank: Int) -> Bool {
  after.animals.all_changes(before.animals, (id, old_row, new_row) => {
    previous = old_row else return true
    is_taken_back = previous.departure is not none and new_row is some(it) and it.departure is none
    not is_taken_back
      or access.may(rank, :run_yard)
      or clearance.flags(before.treatments, id, previous).is_empty()
  })
}

// ## Withdrawn flags

// Each flag that an animal loses while it stays shipped has a new line, which nobody has seen yet.
fn lost_flags_are_told(before: State, after: State) -> Bool {
  after.animals.all_changes(before.animals, (id, old_row, new_row) => {
    (some(was), some(new)) = (old_row, new_row) else return true
    shipment_id = new.shipment_id() else return true
    line = Withdrawal { treatment_ids: clearance.lost_flags(before.treatments, id, was, new) }
    line.treatment_ids.is_empty()
      or after.log.all_with_key(it => it.animal, id).keys().any(entry_id => {
        not before.log.has(entry_id) and after.withdrawals.get((shipment_id, entry_id, id)) == line
      })
  })
}

fn withdrawals_are_kept(before: State, after: State, tx: saved_state.Tx) -> Bool {
  after.withdrawals.all_changes(before.withdrawals, (key, old_row, new_row) => {
    line = new_row else return false
    saved = old_row else return is_new_withdrawal(before, after, key, line)
    access.may(tx.role, :follow_up)
      and saved.seen is none
      and line
        == Withdrawal { ..saved, seen: Sighting { author_id: tx.user_id, entered_at: tx.now } }
  })
}

fn is_new_withdrawal(before: State, after: State, key: WithdrawalKey, line: Withdrawal) -> Bool {
  (shipment_id, entry_id, id) = key
  (some(was), some(new)) = (before.animals.get(id), after.animals.get(id)) else return false
  lost = clearance.lost_flags(before.treatments, id, was, new)
  new.shipment_id() == shipment_id
    and not before.log.has(entry_id)
    and after.log.has(entry_id)
    and line.seen is none
    and line.treatment_ids == lost
    and not lost.is_empty()
}

// ## Moves

fn second_moves_are_answered(before: State, after: State) -> Bool {
  after.log.all_changes(before.log, (_, _, new_row) => {
    entry = new_row else return true
    entry.event is not :moved(_, _) or entry.animal_ids.all(id => {
      stayed_in = before.animals.get(id)?.moved_to_on(entry.day) else return true
      came_for(entry.order, id) == :last
        or after.animals.get(id)?.moved_to_on(entry.day) == stayed_in
    })
  })
}

// ## Dates

// A change of time zone can turn today back, so then every date is tested, and not only new ones.
fn has_all_happened(before: State, after: State, today: Day) -> Bool {
  (after.time_zone == before.time_zone or after.latest_day() <= today)
    and after.log.all_new_values(before.log, entry => entry.day, day => day <= today)
    and after.treatments.all_new_values(
      before.treatments,
      it => it.latest_day(),
      day => day <= today,
    )
    and after.animals.all_new_values(before.animals, it => it.arrived_on, day => day <= today)
    and after.animals.all_changes(before.animals, (_, old_row, new_row) => {
      animal = new_row else return true
      animal.moves.all(move => move.day <= today or (old_row is some(it) and it.moves.has(move)))
    })
}

// ## Jobs

fn animals_go_by_jobs(before: State, after: State, rank: Int) -> Bool {
  after.animals.all_changes(
    before.animals,
    (_, old_row, new_row) => may_change_animal(rank, old_row, new_row),
  )
}

// Whether an animal has been shipped is for the shipping manager to say, and the rest of its record
// is for a hand. Nobody removes one.
fn may_change_animal(rank: Int, old_row: Animal?, new_row: Animal?) -> Bool {
  new = new_row else return false
  is_hand = access.may(rank, :handle_cattle)
  previous = old_row else return is_hand and new.departure is none
  if previous.shipment_id() == new.shipment_id() { return is_hand }
  access.may(rank, :ship) and previous.before_leaving() == new.before_leaving()
}

fn vet_keeps_treatments(before: State, after: State, rank: Int) -> Bool {
  after.treatments.all_changes(before.treatments, (id, old_row, new_row) => {
    is_allowed = match old_row {
      none => new_row?.id == id and after.log.has(id)
      some(saved) => new_row == Treatment { ..saved, is_struck: true }
        or (new_row is some(new) and is_ending(saved, new))
    }

    access.may(rank, :treat) and is_allowed
  })
}

// Whether all that has changed is that a running course has been given a last day.
fn is_ending(was: Treatment, now: Treatment) -> Bool {
  (:feed(running), :feed(ended)) = (was.target, now.target) else return false
  running.last_day is none
    and not was.is_struck
    and ended.pen_id == running.pen_id
    and ended.last_day is some(last)
    and was.day <= last
    and now == Treatment { ..was, target: now.target }
}

fn setup_goes_by_jobs(before: State, after: State, rank: Int) -> Bool {
  (after.time_zone == before.time_zone or access.may(rank, :run_yard))
    and after.pens.all_changes(
      before.pens,
      (_, _, pen) => pen is not none and access.may(rank, :handle_cattle),
    )
}

fn names_are_own(before: State, after: State, tx: saved_state.Tx) -> Bool {
  access.may(tx.role, :run_yard)
    or after.names.all_changes(before.names, (id, _, _) => id == tx.user_id)
}

// ## The record

fn log_only_grows(before: State, after: State, tx: saved_state.Tx) -> Bool {
  after.log.all_changes(before.log, (_, old_row, new_row) => {
    old_row is none
      and new_row is some(entry)
      and entry.author_id == tx.user_id
      and entry.entered_at == tx.now
  })
}

fn follow_ups_only_grow(before: State, after: State, tx: saved_state.Tx) -> Bool {
  after.follow_ups.all_changes(before.follow_ups, (_, old_row, new_row) => {
    access.may(tx.role, :follow_up)
      and old_row is none
      and new_row?.author_id == tx.user_id
      and new_row?.entered_at == tx.now
  })
}

fn animals_are_logged(before: State, after: State) -> Bool {
  after.animals.all_changes(before.animals, (id, _, _) => {
    after.log.all_with_key(it => it.animal, id).keys().any(entry_id => not before.log.has(entry_id))
  })
}

fn strikes_are_logged(before: State, after: State) -> Bool {
  after.treatments.all_changes(before.treatments, (id, _, new_row) => {
    new_row?.is_struck != true or after.log.count_by(it => it.strikes, id) > 0
  })
}

fn endings_are_logged(before: State, after: State) -> Bool {
  after.treatments.all_changes(before.treatments, (id, old_row, new_row) => {
    (some(was), some(new)) = (old_row, new_row) else return true
    was.is_running() == new.is_running()
      or after.log
        .all_with_key(it => it.ends, id)
        .keys()
        .any(entry_id => not before.log.has(entry_id))
  })
}

fn renames_are_logged(before: State, after: State) -> Bool {
  after.pens.all_changes(before.pens, (id, _, _) => is_rename_logged(before, after, :pen(id)))
    and after.names.all_changes(
      before.names,
      (id, _, _) => is_rename_logged(before, after, :person(id)),
    )
}

fn is_rename_logged(before: State, after: State, named: Named) -> Bool {
  (some(was), some(now)) = (name_in(before, named), name_in(after, named)) else return true
  event = Event.renamed(named, was, now)
  was == now or after.log.all_with_key(it => it.renamed, named.id()).keys().any(entry_id => {
    not before.log.has(entry_id) and after.log.get(entry_id)?.event == event
  })
}

fn name_in(db: State, named: Named) -> Text? {
  match named {
    :pen(id) => Text(try db.pens.get(id)?.name)
    :person(id) => Text(try db.names.get(id))
  }
}

// With `animals_are_logged`, this leaves no way to change an animal but as the log says. So a hand
// who strikes out one move can't remove another, and no load is marked for only some of its
// animals.
fn entries_are_true(before: State, after: State) -> Bool {
  after.log.all_changes(before.log, (entry_id, _, new_row) => {
    entry = new_row else return true
    is_true_of_treatments(entry_id, entry, before.treatments, after.treatments)
      and is_true_of_names(entry, before, after)
      and entry.animal_ids.all(
        id => is_true_of_animal(entry_id, entry, id, before.animals.get(id), after.animals.get(id))
      )
  })
}

fn is_true_of_treatments(
  entry_id: Text,
  entry: Entry,
  before: Treatments,
  after: Treatments,
) -> Bool {
  match entry.event {
    :treated => not before.has(entry_id) and after.get(entry_id)?.day == entry.day
    :struck_treatment(id) => before.get(id)?.is_struck == false and after.get(id)?.is_struck == true
    :ended_course(id) => before.get(id)?.is_running() == true
      and after.get(id)?.target is some(:feed(course))
      and course.last_day == entry.day
    else => true
  }
}

fn is_true_of_names(entry: Entry, before: State, after: State) -> Bool {
  :renamed(named, was, now) = entry.event else return true
  was != now and name_in(before, named) == was and name_in(after, named) == now
}

fn is_true_of_animal(
  entry_id: Text,
  entry: Entry,
  id: Text,
  old_row: Animal?,
  new_row: Animal?,
) -> Bool {
  new = new_row else return false
  was = old_row
    else return entry.event is :arrived(pen_id)
      and new == Animal { tag: new.tag, arrived_on: entry.day, arrival_pen_id: pen_id }

  match entry.event {
    :arrived(_) | :renamed(_, _, _) => false
    :moved(pen_id, is_visit) => {
      added = Move { id: entry_id, day: entry.day, pen_id, is_visit }
      is_earlier = came_for(entry.order, id) == :earlier
      new == Animal {
        ..was,
        moves: if is_earlier { [added] + was.moves } else { was.moves + [added] },
      }
    }
    :struck_move(move_id) => was.has_move(move_id)
      and new == Animal { ..was, moves: was.moves.filter(move => move.id != move_id) }
    :corrected(from, to) => is_arrival_of(was, from)
      and is_arrival_of(new, to)
      and new.moves == was.moves
      and new.departure == was.departure
    :shipped(_) => has_left(was, new, Departure { day: entry.day, shipment_id: entry_id })
    :taken_off => has_left(was, new, Departure { day: entry.day, shipment_id: none })
    :put_back(undone) => has_left(new, was, undone)
    :treated | :struck_treatment(_) | :ended_course(_) => new == was
  }
}

fn is_arrival_of(animal: Animal, arrival: Arrival) -> Bool {
  arrival == Arrival { tag: animal.tag, day: animal.arrived_on, pen_id: animal.arrival_pen_id }
}

fn has_left(on_yard: Animal, gone: Animal, departure: Departure) -> Bool {
  on_yard.departure is none and gone == Animal { ..on_yard, departure }
}
