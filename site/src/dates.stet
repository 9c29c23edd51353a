// Sums on dates.
import time

pub fn days_between(from: time.Date, to: time.Date) -> Int {
  Int(to.day_number()) - from.day_number()
}
