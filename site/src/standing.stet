// Where an animal stands today. This only decides what's shown: the server checks each shipment.
import icons { Icon }
import time
import ../../src/herd { ListedAnimal }
import ../../src/holds { Hold }

pub type Status = clear | held

pub fn status(animal: ListedAnimal, today: time.Date) -> Status {
  if animal.clear_on is some(clear_on) and today < clear_on { :held } else { :clear }
}

pub fn current_holds(holds: [Hold], today: time.Date) -> List<Hold> {
  holds.filter(hold => today < hold.clear_on)
}

pub view StatusBadge(status: Status) {
  match status {
    :clear => <span class="badge success"><Icon name={icons.check}/>"Clear"</span>
    :held => <span class="badge warning"><Icon name={icons.hourglass}/>"Held"</span>
  }
}
