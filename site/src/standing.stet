// Where an animal or a treatment stands today. This only decides what's shown: the server checks
// each shipment.
import icons { Icon }
import time
import ../../share/waits
import ../../src/herd { ListedAnimal }
import ../../src/holds { Hold }

pub type Status = clear | held

pub fn status(animal: ListedAnimal, today: time.Date) -> Status {
  claim (result is :held) == waits.is_held(animal.clear_on, today)

  if waits.is_held(animal.clear_on, today) { :held } else { :clear }
}

pub fn current_holds(holds: [Hold], today: time.Date) -> List<Hold> {
  claim every hold: Hold {
    result.has(hold) == (holds.has(hold) and waits.is_running(hold.clear_on, today))
  }

  holds.filter(hold => waits.is_running(hold.clear_on, today))
}

// Whether this is a course of feed that has no last day yet.
pub fn is_running_course(hold: Hold) -> Bool { hold.recipient is :feed(_, none) }

pub view StatusBadge(status: Status) {
  match status {
    :clear => <span class="badge success"><Icon name={icons.check}/>"Clear"</span>
    :held => <span class="badge warning"><Icon name={icons.hourglass}/>"Held"</span>
  }
}
