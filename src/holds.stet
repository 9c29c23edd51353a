// A treatment as the page shows it, when it's the reason for a hold.
import time
import ./days
import ./state { State }
import ./treatment { Treatment }

// `pen` is the pen's name if the treatment named only that, and none if it named the animal.
pub data Hold {
  key treatment_id: Text,
  medicine: Text,
  date: time.Date,
  wait_days: Int,
  clear_on: time.Date,
  pen: Text?,
}

pub fn shown(db: State, treatment: Treatment) -> Hold {
  Hold {
    treatment_id: treatment.id,
    medicine: treatment.medicine,
    date: days.date(treatment.day),
    wait_days: treatment.wait_days,
    clear_on: days.date(treatment.clear_on()),
    pen: if treatment.target is :pen(id) { db.pen_name(id) } else { none },
  }
}

// The wait that ends last comes first.
pub fn all_shown(db: State, treatments: [Treatment]) -> List<Hold> {
  treatments.sorted_by(it => (-it.clear_on(), it.id[..])).map(it => shown(db, it))
}
