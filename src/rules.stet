// The rules that run after every change. If one is broken, nothing is saved. Those that have a
// `proved require` are also proved for every mutation, including any that's added later.
part of state

pub State is saved_state.Stored {
  keeps_members = true
  keeps_jobs = true
  staff_role = Role.owner.rank()

  fn rules(before: State, after: State, edit tx: saved_state.Tx) {
    // A new table won't compile until it's listed here.
    State { names, pens, animals, treatments, log, follow_ups, time_zone } = after

    only_own_name = names.all_changes(before.names, (member_id, _, _) => member_id == tx.user_id)
    tx.guard_rule(
      "only an owner sets someone else's name",
      only_own_name or access.may(tx.role, :run_yard),
    )

    hands_keep_pens = pens.all_changes(before.pens, (_, _, pen) => {
      pen is not none and access.may(tx.role, :handle_cattle)
    })

    kept_pens = tx.keeps_rule("only a hand changes a pen, and none is removed", hands_keep_pens)
    proved require kept_pens

    owner_sets_zone = time_zone == before.time_zone or access.may(tx.role, :run_yard)
    kept_zone = tx.keeps_rule("only an owner sets the time zone", owner_sets_zone)
    proved require kept_zone

    log_only_grows = log.all_changes(before.log, (_, old_entry, new_entry) => {
      old_entry is none
        and new_entry is some(entry)
        and entry.author_id == tx.user_id
        and entry.entered_at == tx.now
    })

    kept_log = tx.keeps_rule("the log only gains entries, signed by their author", log_only_grows)
    proved require kept_log

    animals_are_logged = animals.all_changes(before.animals, (id, _, _) => {
      log.count_by(it => it.animal, id) > before.log.count_by(it => it.animal, id)
    })

    tx.guard_rule("every change to an animal is logged", animals_are_logged)

    own_jobs = animals.all_changes(before.animals, (_, old_row, new_row) => {
      may_change_animal(tx.role, old_row, new_row)
    })

    kept_own_jobs =
      tx.keeps_rule("an animal is only changed by someone whose job that is", own_jobs)
    proved require kept_own_jobs

    vet_keeps_treatments = treatments.all_changes(before.treatments, (id, old_row, new_row) => {
      is_added_or_struck = match old_row {
        none => new_row?.id == id and log.has(id)
        some(saved) => new_row == Treatment { ..saved, is_struck: true }
      }

      access.may(tx.role, :treat) and is_added_or_struck
    })

    kept_treatments = tx.keeps_rule(
      "only the veterinarian adds or strikes a treatment, and none is rewritten",
      vet_keeps_treatments,
    )
    proved require kept_treatments

    strikes_are_logged = treatments.all_changes(before.treatments, (id, _, new_row) => {
      new_row?.is_struck != true or log.count_by(it => it.strikes, id) > 0
    })

    tx.guard_rule("striking out a treatment is logged", strikes_are_logged)

    follow_ups_stay = follow_ups.all_changes(before.follow_ups, (_, old_row, new_row) => {
      access.may(tx.role, :follow_up) and old_row is none and new_row?.author_id == tx.user_id
    })

    kept_follow_ups =
      tx.keeps_rule("a follow-up is signed, never by a hand, and never changed", follow_ups_stay)
    proved require kept_follow_ups

    today = after.today(tx.now)
    has_happened = log.all_new_values(before.log, entry => entry.day, day => day <= today)
    kept_has_happened = tx.keeps_rule("nothing is dated in the future", has_happened)
    proved require kept_has_happened

    only_clear_ship = animals.all_changes(before.animals, (id, old_row, new_row) => {
      animal = new_row else return true
      departure = animal.departure else return true
      if old_row?.departure is some(earlier) { return departure == earlier }
      departure.day == today
        and (departure.shipment_id is none
          or clearance.is_clear(treatments, id, animal.before_leaving(), today))
    })

    kept_only_clear_ship =
      tx.keeps_rule("an animal ships once, on a day when nothing holds it", only_clear_ship)
    proved require kept_only_clear_ship

    flags_stay = animals.all_changes(before.animals, (id, old_row, new_row) => {
      previous = old_row else return true
      is_taken_back =
        previous.departure is not none and new_row is some(it) and it.departure is none
      not is_taken_back
        or access.may(tx.role, :run_yard)
        or clearance.flags(before.treatments, id, previous).is_empty()
    })

    kept_flags_stay = tx.keeps_rule("only an owner takes back a flagged shipment", flags_stay)
    proved require kept_flags_stay
  }

  // A release also tests this on the rows that it starts with.
  fn invariants(before: State, after: State, edit checks: saved_state.Checks) {
    stays_add_up = after.animals.all_changes(before.animals, (_, _, row) => {
      animal = row else return true
      animal.was_on_yard(animal.arrived_on)
        and animal.moves.all(move => animal.was_on_yard(move.day))
        and animal.pen_ids().all(id => after.pens.has(id))
    })

    checks.guard_rule(
      "an animal is only in real pens, between arriving and leaving",
      stays_add_up,
      message: "That would leave an animal with a move from before it arrived or after it left.",
    )
  }
}

// Whether an animal has been shipped is for the shipping manager to say, and the rest of its record
// is for a hand. Nobody removes one.
fn may_change_animal(rank: Int, old_row: Animal?, new_row: Animal?) -> Bool {
  new = new_row else return false
  is_hand = access.may(rank, :handle_cattle)
  previous = old_row else return is_hand and new.departure is none
  if previous.shipment_id() == new.shipment_id() { return is_hand }
  access.may(rank, :ship) and previous.before_leaving() == new.before_leaving()
}
