// Shipped animals that a late record would have held.
import server/backend { User }
import ./account
import ./animal { Animal }
import ./clearance
import ./follow_up { Cause }
import ./holds
import ./holds { Hold }
import ./state { State, shipped_key }
import ./treatment { Treatment, would_have_blocked }
import ./withdrawal { WithdrawalKey }

// The record that came too late: the treatment, a correction of it, or else a move or a corrected
// arrival, which put the animal in the treated pen.
pub type LateRecord =
  | treatment(author: Text, entered_at: Moment)
  | correction(author: Text, entered_at: Moment)
  | whereabouts

pub data Flag { hold: Hold, late_record: LateRecord }

pub fn of_animal(db: State, id: Text, animal: Animal) -> List<Flag> {
  claim are_flags_of(result, db, id, animal)

  shipment_id = animal.shipment_id() else return []
  clearance.flags(db.treatments, id, animal).map(treatment => Flag {
    hold: holds.shown(db, treatment, animal),
    late_record: late_record(db, first_to_flag(db, treatment, id, animal), shipment_id),
  })
}

// Whether these show every treatment that would have blocked the animal's shipment, and no other.
pub spec fn are_flags_of(shown: [Flag], db: State, id: Text, animal: Animal) -> Bool {
  has_all = every treatment: Treatment {
    if is_flagged_by(treatment, db, id, animal) {
      any flag in shown { flag.hold.describes(db, treatment, animal) }
    }
  }

  has_all and every flag in shown {
    any treatment: Treatment {
      is_flagged_by(treatment, db, id, animal) and flag.hold.describes(db, treatment, animal)
    }
  }
}

spec fn is_flagged_by(treatment: Treatment, db: State, id: Text, animal: Animal) -> Bool {
  clearance.is_on_record(db.treatments, treatment) and would_have_blocked(treatment, id, animal)
}

// Goes back through a treatment's corrections, for as long as the record that each one replaced
// would flag this animal too.
fn first_to_flag(db: State, treatment: Treatment, animal_id: Text, animal: Animal) -> Treatment {
  var first = treatment
  while first.replaces is some(id) {
    replaced = Treatment { ..db.treatment(id), is_struck: false }
    if not replaced.flags(animal_id, animal) { break }
    first = replaced
  }

  first
}

fn late_record(db: State, treatment: Treatment, shipment_id: Text) -> LateRecord {
  if treatment.id < shipment_id { return :whereabouts }
  entry = db.entry(treatment.id)
  author = account.name_of(db, entry.author_id)
  if treatment.replaces is none {
    :treatment(author, entry.entered_at)
  } else {
    :correction(author, entry.entered_at)
  }
}

// The reasons for an animal's flag that nobody has followed up.
fn open_causes_for(db: State, animal_id: Text, animal: Animal) -> List<Cause> {
  claim result.is_empty() != needs_follow_up(db, animal_id, animal)

  shipment_id = animal.shipment_id() else return []
  clearance.flags(db.treatments, animal_id, animal)
    .map(it => Cause { animal_id, treatment_id: it.id })
    .filter(cause => not has_follow_up(db, shipment_id, cause))
}

fn has_follow_up(db: State, shipment_id: Text, cause: Cause) -> Bool {
  claim result == is_followed_up(db, shipment_id, cause)

  keys = db.follow_ups.all_with_key(it => it.cause, (cause.animal_id, cause.treatment_id)).keys()
  keys.any(key => key.0 == shipment_id and is_since_withdrawn(db, shipment_id, cause, key.1))
}

// Later ids sort after earlier ones, even if the clock is set back.
fn is_since_withdrawn(db: State, shipment_id: Text, cause: Cause, id: Text) -> Bool {
  claim result
    == every key: WithdrawalKey { not withdraws(db, key, shipment_id, cause) or key.1 < id }

  withdrawals_of(db, shipment_id, cause).all(key => key.1 < id)
}

// Each time that this flag has been withdrawn from this load.
fn withdrawals_of(db: State, shipment_id: Text, cause: Cause) -> List<WithdrawalKey> {
  claim every key: WithdrawalKey { result.has(key) == withdraws(db, key, shipment_id, cause) }

  db.withdrawals.all_with_key(it => it.animal, cause.animal_id).keys().filter(key => {
    key.0 == shipment_id
      and db.withdrawals.read(key, line => line.treatment_ids.has(cause.treatment_id)) == true
  })
}

spec fn withdraws(db: State, key: WithdrawalKey, shipment_id: Text, cause: Cause) -> Bool {
  key.0 == shipment_id
    and key.2 == cause.animal_id
    and db.withdrawals.row(key) is some(line)
    and line.treatment_ids.has(cause.treatment_id)
}

// Whether the animal has a flag that no follow-up on its shipment covers.
spec fn needs_follow_up(db: State, animal_id: Text, animal: Animal) -> Bool {
  shipment_id = animal.departure?.shipment_id else return false
  any treatment: Treatment {
    is_flagged_by(treatment, db, animal_id, animal)
      and not is_followed_up(db, shipment_id, Cause { animal_id, treatment_id: treatment.id })
  }
}

// Whether a follow-up names this flag, and was made after each change that withdrew it.
spec fn is_followed_up(db: State, shipment_id: Text, cause: Cause) -> Bool {
  any key: (Text, Text) {
    key.0 == shipment_id
      and db.follow_ups.row(key) is some(done)
      and done.causes.has(cause)
      and every line: WithdrawalKey {
        not withdraws(db, line, shipment_id, cause) or line.1 < key.1
      }
  }
}

// A flag that nobody has followed up. The count tells it from the same flag as a screen showed it
// before it went and came back.
pub data OpenCause { animal_id: Text, treatment_id: Text, times_withdrawn: Int = 0 }

pub fn OpenCause.cause(self) -> Cause {
  Cause { animal_id: @animal_id, treatment_id: @treatment_id }
}

pub fn open_causes(db: State, shipment_id: Text) -> List<OpenCause> {
  causes = db.on_load(shipment_id).flat_map(((id, animal)) => open_causes_for(db, id, animal))
  causes.map(cause => OpenCause {
    animal_id: cause.animal_id,
    treatment_id: cause.treatment_id,
    times_withdrawn: withdrawals_of(db, shipment_id, cause).size,
  })
}

// How many animals have a flag that's still to be followed up, in each shipment that has any.
export query open_by_shipment(_: User, db: State) -> Map<Text, Int> {
  // The warning on every screen is drawn from this.
  claim succeeds and every shipment_id: Text {
    result.has(shipment_id) == any id: Text { is_to_warn_of(db, shipment_id, id) }
  }

  var counts = Map<Text, Int>()
  for row in db.animals.all_with_key(it => it.place, shipped_key) {
    invariant every shipment_id: Text {
      counts.has(shipment_id) == any id: Text {
        is_to_warn_of(db, shipment_id, id) and not _rest.rows_left().has(id)
      }
    }

    animal = row.value()
    if open_causes_for(db, row.key(), animal).is_empty() { continue }
    counts.get_or_insert(animal.shipment_id() else continue, 0) += 1
  }

  counts
}

spec fn is_to_warn_of(db: State, shipment_id: Text, id: Text) -> Bool {
  db.animals.row(id) is some(animal)
    and animal.departure?.shipment_id == shipment_id
    and needs_follow_up(db, id, animal)
}
