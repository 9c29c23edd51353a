// Records are dated by the day, and saved with the day's number, so that a wait is a plain sum.
import calls
import time
import tzdata
import zone

// A count of days from 1970. It stops short of the calendar's end, so that any wait still fits.
pub type Day = Int where 0 <= it <= 2_900_000

pub const far_off: Day = 2_900_000

// Both ends count. An end that's left out is as far off as a Day can be.
pub data Span { first: Day = 0, last: Day = far_off }

pub spec fn Span.has(self, day: Int) -> Bool { @first <= day <= @last }

const earliest_year = 2000

pub fn date(day: time.DayNumber) -> time.Date {
  claim result.day_number() == day

  time.Date.from_day_number(day)
}

// Writes a day for a message, as in "Mar 4, 2027".
pub fn written(day: time.DayNumber) -> Text { zone.format("%b %-d, %Y", date(day).start_of_day()) }

pub fn in_zone(zone_name: Str, now: Moment) -> Day {
  claim is_day_in(zone_name, now, result)

  yard_zone = tzdata.load(zone_name) else panic("a zone is checked before it's saved")
  Day.of(yard_zone.to_local(now).date.day_number()) else panic("the clock is wrong")
}

// Whether that zone's clocks have passed the midnight that begins this day, but not the next.
pub spec fn is_day_in(zone_name: Str, now: Moment, day: Int) -> Bool {
  yard_zone = tzdata.load(zone_name) else return false
  clock_ms = now.ms() + yard_zone.offset_at(now).seconds * 1_000
  day * 86_400_000 <= clock_ms < (day + 1) * 86_400_000
}

// Reads the date on a form for something that has already happened.
pub fn past(typed: time.Date, today: Day, field: Str = "date") -> Day {
  claim succeeds == is_past(typed, today)
  claim if succeeds { result == typed.day_number() }

  if typed.day_number() > today {
    fail calls.invalid("That day hasn't come yet. Today is {written(today)}.", field: field)
  }

  if typed.year >= earliest_year and Day.of(typed.day_number()) is some(day) { return day }
  fail calls.invalid("That's too long ago. Check the year.", field: field)
}

// Whether a record may have this date.
pub spec fn is_past(typed: time.Date, today: Int) -> Bool {
  typed.year >= 2000 and typed.day_number() <= today
}
