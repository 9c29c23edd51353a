// Courses of medicated feed. They're recorded, corrected and struck out as any treatment is, and
// one that's running can also be ended.
import calls
import time
import server/backend { Tx, User }
import ./access
import ./clearance
import ./days
import ./days { Day }
import ./holds
import ./holds { Hold }
import ./pens
import ./state { State }
import ./treatment { Course, Treatment }

// `last` is none if it's still running.
pub data NewCourse { pen_id: Text, last: time.Date? }

// The ids of the pens that have a course running.
export query running_pens(_: User, db: State) -> List<Text> {
  claim succeeds and every pen_id: Text {
    result.has(pen_id) == (db.pens.has(pen_id) and has_running_course(db, pen_id))
  }

  db.pens.all().keys().filter(pen_id => is_on_feed(db, pen_id))
}

fn is_on_feed(db: State, pen_id: Text) -> Bool {
  claim result == has_running_course(db, pen_id)

  clearance.courses_on(db.treatments, pen_id, days.far_off)
    .any(it => it.is_running() and not it.is_struck)
}

spec fn has_running_course(db: State, pen_id: Text) -> Bool {
  any course: Treatment {
    clearance.is_on_record(db.treatments, course)
      and not course.is_struck
      and course.target == :feed(Course { pen_id, last_day: none })
  }
}

// The courses that an animal would be on, if it went into this pen on this day.
export query in_pen(_: User, db: State, pen_id: Text, date: time.Date) -> List<Hold> {
  claim succeeds and every id: Text {
    if Day.of(date.day_number()) is some(day) {
      result.any(it => it.treatment_id == id) == any course: Treatment {
        course.id == id
          and clearance.is_on_record(db.treatments, course)
          and not course.is_struck
          and clearance.feeds(course, pen_id, day)
      }
    }
  }

  day = Day.of(date.day_number()) else return []
  found = clearance.courses_on(db.treatments, pen_id, day).filter(it => not it.is_struck)
  found.map(it => holds.shown_whole(db, it))
}

// It's still the same record, so follow-ups go on covering its flags.
export mutation end(edit db: State, edit tx: Tx, id: Text, last: time.Date) {
  claim succeeds
    == (access.may(tx.role, :treat)
      and (old db).treatments.row(id) is some(saved)
      and saved.is_running()
      and not saved.is_struck
      and can_end_on(last, saved.day, (old db).today(tx.now)))
  claim if succeeds {
    (old db).treatments.row(id) is some(was)
      and db.treatments.row(id) is some(now)
      and now == Treatment { ..was, target: now.target }
      and (was.target, now.target) is (:feed(running), :feed(ended))
      and is_as_typed(ended, NewCourse { pen_id: running.pen_id, last })
      and db.treatments.differs_only_at(old db.treatments, id)
  }

  // So it withdraws no flag.
  claim identical(db, State { ..old db, treatments: db.treatments, log: db.log })

  access.permit(tx.role, :treat)
  missing = calls.not_found("There's no such course.")
  saved = db.treatments.get(id) else fail missing
  :feed(course) = saved.target else fail missing
  if saved.is_struck {
    fail calls.invalid("That course has been struck out or corrected.")
  }

  if course.last_day is some(ended_on) {
    fail calls.invalid("That course has already ended, on {days.written(ended_on)}.")
  }

  day = last_day(last, saved.day, db.today(tx.now))
  db.treatments.put(id, Treatment { ..saved, target: :feed(Course { ..course, last_day: day }) })
  _ = db.add_entry(edit tx, :ended_course(id), day, [], "")
}

pub fn find(db: State, typed: NewCourse, first: Day, today: Day) -> Course {
  claim succeeds == is_valid(db, typed, first, today)
  claim if succeeds { is_as_typed(result, typed) }

  _ = pens.find(db, typed.pen_id)
  Course { pen_id: typed.pen_id, last_day: typed.last.map(date => last_day(date, first, today)) }
}

pub spec fn is_valid(db: State, typed: NewCourse, first: Int, today: Int) -> Bool {
  db.pens.has(typed.pen_id) and (typed.last is not some(date) or can_end_on(date, first, today))
}

pub spec fn is_as_typed(saved: Course, typed: NewCourse) -> Bool {
  saved.pen_id == typed.pen_id and match typed.last {
    some(date) => saved.last_day is some(day) and day == date.day_number()
    none => saved.last_day is none
  }
}

pub spec fn can_end_on(date: time.Date, first: Int, today: Int) -> Bool {
  days.is_past(date, today) and first <= date.day_number()
}

pub fn last_day(typed: time.Date, first: Day, today: Day) -> Day {
  claim succeeds == can_end_on(typed, first, today)
  claim if succeeds { result == typed.day_number() }

  last = days.past(typed, today, field: "last")
  if last < first {
    fail calls.invalid(
      "The last day can't be before the first, {days.written(first)}.",
      field: "last",
    )
  }

  last
}
