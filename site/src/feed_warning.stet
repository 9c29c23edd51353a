// The warning that animals are going into a pen on a day of its medicated feed.
import time
import ../../src/courses
import ./words

pub view FeedWarning(pen_id: Str, date: time.Date) {
  live found = Server.courses.in_pen(pen_id, date)

  for course in @found else [] {
    <p class="alert warning feed-warning" role="alert">
      "That pen is on medicated feed that day: {words.dose(course)}. "
      if course.wait_days == 0 {
        "With no wait, it holds nothing."
      } else {
        "Each animal's wait starts on its last day on that feed."
      }
    </p>
  }
}
