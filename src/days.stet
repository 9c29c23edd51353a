// Records are dated by the day, and saved with the day's number, so that a wait is a plain sum.
import calls
import time
import tzdata
import zone

// A count of days from 1970. It stops short of the calendar's end, so that any wait still fits.
pub type Day = Int where 0 <= it <= 2_900_000

const earliest_year = 2000

pub fn date(day: time.DayNumber) -> time.Date { time.Date.from_day_number(day) }

// Writes a day for a message, as in "Mar 4, 2027".
pub fn written(day: time.DayNumber) -> Text { zone.format("%b %-d, %Y", date(day).start_of_day()) }

pub fn in_zone(zone_name: Str, now: Moment) -> Day {
  yard_zone = tzdata.load(zone_name) else panic("a zone is checked before it's saved")
  Day.of(yard_zone.to_local(now).date.day_number()) else panic("the clock is wrong")
}

// Reads the date on a form for something that has already happened.
pub fn past(typed: time.Date, today: Day) -> Day {
  claim if succeeds { result == typed.day_number() and result <= today }

  if typed.day_number() > today {
    fail calls.invalid("That day hasn't come yet. Today is {written(today)}.", field: "date")
  }

  if typed.year >= earliest_year and Day.of(typed.day_number()) is some(day) { return day }
  fail calls.invalid("That's too long ago. Check the year.", field: "date")
}
