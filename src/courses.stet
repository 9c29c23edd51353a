// Courses of medicated feed. They're recorded, corrected and struck out as any treatment is.
import calls
import time
import ./days
import ./days { Day }
import ./pens
import ./state { State }
import ./treatment { Course }

// `last` is none if it's still running.
pub data NewCourse { pen_id: Text, last: time.Date? }

pub fn find(db: State, typed: NewCourse, first: Day, today: Day) -> Course {
  claim succeeds == is_valid(db, typed, first, today)
  claim if succeeds { is_as_typed(result, typed) }

  _ = pens.find(db, typed.pen_id)
  Course { pen_id: typed.pen_id, last_day: typed.last.map(date => last_day(date, first, today)) }
}

pub spec fn is_valid(db: State, typed: NewCourse, first: Int, today: Int) -> Bool {
  db.pens.has(typed.pen_id) and (typed.last is not some(date) or can_end_on(date, first, today))
}

pub spec fn is_as_typed(saved: Course, typed: NewCourse) -> Bool {
  saved.pen_id == typed.pen_id and match typed.last {
    some(date) => saved.last_day is some(day) and day == date.day_number()
    none => saved.last_day is none
  }
}

spec fn can_end_on(date: time.Date, first: Int, today: Int) -> Bool {
  days.is_past(date, today) and first <= date.day_number()
}

fn last_day(typed: time.Date, first: Day, today: Day) -> Day {
  last = days.past(typed, today, field: "last")
  check_order(first, last)
  last
}

pub fn check_order(first: Day, last: Day) {
  if last < first {
    fail calls.invalid(
      "The last day can't be before the first, {days.written(first)}.",
      field: "last",
    )
  }
}
