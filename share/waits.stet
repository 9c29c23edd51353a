// Whether a wait is still running. Every screen goes by this, and src/herd.stet proves that it
// gives the same answer as the check at shipping.
import time

// A wait hasn't begun while the medicated feed is still being eaten, so it has no date.
pub type ClearDate = on(time.Date) | on_feed

pub fn ClearDate.date(self) -> time.Date? {
  if self is :on(date) { date } else { none }
}

// A wait ends at the start of its clear date.
pub fn is_running(clear_on: ClearDate, today: time.Date) -> Bool {
  claim result == (clear_on is not :on(date) or today.day_number() < date.day_number())

  clear_on is not :on(date) or today < date
}

// `clear_on` is none for an animal that no treatment has reached.
pub fn is_held(clear_on: ClearDate?, today: time.Date) -> Bool {
  clear_on is some(latest) and is_running(latest, today)
}
