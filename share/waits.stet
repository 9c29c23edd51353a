// Whether a wait is still running. Every screen goes by this, and src/herd.stet proves that it
// gives the same answer as the check at shipping.
import time

// A wait ends at the start of its clear date.
pub fn is_running(clear_on: time.Date, today: time.Date) -> Bool {
  claim result == (today.day_number() < clear_on.day_number())

  today < clear_on
}

// An animal that no treatment has reached has no clear date.
pub fn is_held(clear_on: time.Date?, today: time.Date) -> Bool {
  clear_on is some(date) and is_running(date, today)
}
