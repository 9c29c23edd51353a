// A treatment as the page shows it, when it's the reason for a hold.
import time
import ./days
import ./state { State }
import ./treatment { Treated, Treatment }

// Who got the medicine. A group's tags are left out, since each of its animals is sent this.
pub type Recipient = animal | pen(name: Text) | group(count: Int, treated: Treated)

pub data Hold {
  key treatment_id: Text,
  medicine: Text,
  date: time.Date,
  wait_days: Int,
  clear_on: time.Date,
  recipient: Recipient,
}

// Whether this says just what the treatment's record does.
pub spec fn Hold.describes(self, db: State, treatment: Treatment) -> Bool {
  @treatment_id == treatment.id
    and @medicine == treatment.medicine
    and @date.day_number() == treatment.day
    and @wait_days == treatment.wait_days
    and @clear_on.day_number() == treatment.day + treatment.wait_days
    and match treatment.target {
      :animal(_) => @recipient == :animal
      :pen(id) => db.pens.row(id) is some(pen) and @recipient == :pen(pen.name)
      :group(group) => @recipient == :group(group.animal_ids.size, group.treated)
    }
}

pub fn shown(db: State, treatment: Treatment) -> Hold {
  claim result.describes(db, treatment)

  Hold {
    treatment_id: treatment.id,
    medicine: treatment.medicine,
    date: days.date(treatment.day),
    wait_days: treatment.wait_days,
    clear_on: days.date(treatment.clear_on()),
    recipient: match treatment.target {
      :animal(_) => :animal
      :pen(id) => :pen(db.pen_name(id))
      :group(group) => :group(group.animal_ids.size, group.treated)
    },
  }
}

// The wait that ends last comes first.
pub fn all_shown(db: State, treatments: [Treatment]) -> List<Hold> {
  claim every treatment in treatments {
    any hold in result { hold.describes(db, treatment) }
  }

  claim every hold in result {
    any treatment in treatments { hold.describes(db, treatment) }
  }

  treatments.sorted_by(it => (-it.clear_on(), it.id[..])).map(it => shown(db, it))
}
