// Records are dated by the day, and saved with the day's number, so that a wait is a plain sum.
import time

// A count of days from 1970. It stops short of the calendar's end, so that any wait still fits.
pub type Day = Int where 0 <= it <= 2_900_000

pub fn date(day: time.DayNumber) -> time.Date { time.Date.from_day_number(day) }
