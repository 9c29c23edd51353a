// A treatment as the page shows it, when it's the reason for a hold.
import time
import ../share/waits { ClearDate }
import ./animal { Animal }
import ./days
import ./days { Day, far_off }
import ./state { State }
import ./treatment { Treated, Treatment }

// Who got the medicine. A group's tags are left out, since each of its animals is sent this. `last`
// is the last day on the feed, or none while that goes on.
pub type Recipient =
  | animal
  | pen(name: Text)
  | group(count: Int, treated: Treated)
  | feed(pen: Text, last: time.Date?)

// For a course, `date` is its first day.
pub data Hold {
  key treatment_id: Text,
  medicine: Text,
  date: time.Date,
  wait_days: Int,
  clear_on: ClearDate,
  recipient: Recipient,
}

// Whether this says just what the treatment's record does for this animal.
pub spec fn Hold.describes(self, db: State, treatment: Treatment, animal: Animal) -> Bool {
  @describes_through(db, treatment, treatment.last_dose(animal))
}

spec fn Hold.describes_through(self, db: State, treatment: Treatment, last_dose: Day) -> Bool {
  is_endless_without_wait = last_dose == far_off and treatment.wait_days == 0
  @treatment_id == treatment.id
    and @medicine == treatment.medicine
    and @date.day_number() == treatment.day
    and @wait_days == treatment.wait_days
    and stands_for(
      @clear_on,
      if is_endless_without_wait { treatment.day } else { last_dose + treatment.wait_days },
    )
    and match treatment.target {
      :animal(_) => @recipient == :animal
      :pen(id) => db.pens.row(id) is some(pen) and @recipient == :pen(pen.name)
      :group(group) => @recipient == :group(group.animal_ids.size, group.treated)
      :feed(course) => @recipient is :feed(name, last)
        and db.pens.row(course.pen_id)?.name == name
        and (last?.day_number() else far_off) == last_dose
    }
}

pub fn shown(db: State, treatment: Treatment, animal: Animal) -> Hold {
  claim result.describes(db, treatment, animal)

  shown_through(db, treatment, treatment.last_dose(animal))
}

// The treatment by itself, so a course has all of its days.
pub fn shown_whole(db: State, treatment: Treatment) -> Hold {
  shown_through(db, treatment, treatment.days().last)
}

fn shown_through(db: State, treatment: Treatment, last_dose: Day) -> Hold {
  claim result.describes_through(db, treatment, last_dose)

  Hold {
    treatment_id: treatment.id,
    medicine: treatment.medicine,
    date: days.date(treatment.day),
    wait_days: treatment.wait_days,
    clear_on: clear_date(treatment.clear_after(last_dose)),
    recipient: match treatment.target {
      :animal(_) => :animal
      :pen(id) => :pen(db.pen_name(id))
      :group(group) => :group(group.animal_ids.size, group.treated)
      :feed(course) => :feed(
        db.pen_name(course.pen_id),
        if last_dose == far_off { none } else { days.date(last_dose) },
      )
    },
  }
}

pub fn clear_date(day: Int) -> ClearDate {
  claim stands_for(result, day)

  if day > far_off { :on_feed } else { :on(days.date(day)) }
}

spec fn stands_for(shown: ClearDate, day: Int) -> Bool {
  match shown {
    :on(date) => date.day_number() == day
    :on_feed => day > far_off
  }
}

// The wait that ends last comes first.
pub fn all_shown(db: State, treatments: [Treatment], animal: Animal) -> List<Hold> {
  claim every treatment in treatments {
    any hold in result { hold.describes(db, treatment, animal) }
  }

  claim every hold in result {
    any treatment in treatments { hold.describes(db, treatment, animal) }
  }

  treatments.sorted_by(it => (-it.clear_on(animal), it.id[..])).map(it => shown(db, it, animal))
}
