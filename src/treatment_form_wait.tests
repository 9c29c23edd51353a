// The wait that the treatment form fills in for a medicine, which is never saved for another.
import random
import test_tabs { BrowserTab, role }
import server/scenarios
import ./crew { Yard, stocked_yard }
import ./draws { one_of }
import ./main { march, play }
import ./herd
import ./treatments
import ./courses

with scenarios, test_tabs

const wait_field = "Days to wait"

// Excenel last had a 10-day wait, and Draxxin 20. Both are long over.
fn yard_with_medicines() -> Yard {
  yard = stocked_yard()
  _ = (yard.treat(-27, "202", 10, "Excenel"), yard.treat(-27, "202", 20, "Draxxin"))
  yard
}

fn pick(tab: BrowserTab, medicine: Str) {
  tab.type("Medicine", medicine)
  tab.press("down")
  tab.press("enter")
}

// ## Picking a medicine

test "picking a medicine that was given before fills in its last wait" {
  play(() => {
    yard = stocked_yard()
    _ = yard.treat(0, "101", 18)
    _ = yard.treat(1, "102", 21, "draxxin")
    tab = yard.vet.open_tab("/treatments/new")
    tab.type("Medicine", "dra")
    tab.click(role(:option, "draxxin 21 days last time"))
    expect tab.value(wait_field) == "21"
  })
}

test "a late record of an old treatment doesn't change the wait that's offered" {
  play(() => {
    yard = stocked_yard()
    _ = yard.treat(0, "101", 18)
    _ = yard.treat(-20, "102", 4)
    expect yard.vet.send(Server.treatments.medicines()).map(it => it.wait_days) == [18]
  })
}

test "a course counts as a dose on its last day, and as the latest while it's running" {
  (ended_on, offered) = each((none, "2"), (some(-4), "9"), (some(-2), "2"))
  play(() => {
    yard = stocked_yard()
    course = yard.feed(-18, none, "Pen 2", 2)
    _ = yard.treat(-3, "101", 9, "Aureomycin")
    if ended_on is some(day) { yard.vet.send(Server.courses.end(course, march(day))) }
    tab = yard.vet.open_tab("/treatments/new")
    pick(tab, "Aureomycin")
    expect tab.value(wait_field) == offered
  })
}

test "picking a medicine doesn't cut short a wait that was typed first" {
  play(() => {
    yard = stocked_yard()
    _ = yard.treat(0, "101", 18)
    tab = yard.vet.open_tab("/treatments/new")
    tab.type(wait_field, "60")
    tab.type("Medicine", "dra")
    tab.click(role(:option, "Draxxin 18 days last time"))
    expect tab.value(wait_field) == "60"
  })
}

test "picking gives the wait of the latest dose, or the veterinarian's own if that's longer" {
  set_time_limit(2m)
  (order, own, is_saved) = (each([0, 1, 2], [2, 0, 1], [1, 2, 0]), each(5, 60), each(false, true))
  play(() => {
    yard = stocked_yard()
    for dose in order { _ = yard.treat(dose - 9, "101", [30, 4, 18][dose]) }
    _ = yard.treat(0, "102", 90, "Excede")
    id = yard.treat(0, "103", own, "Misspelled")
    tab = yard.vet.open_tab(if is_saved { "/treatments/{id}/correct" } else { "/treatments/new" })
    if not is_saved { tab.type(wait_field, "{own}") }

    // The wait of a medicine that was picked by mistake isn't the veterinarian's own.
    for (typed, wait_days) in [("exc", 90), ("dra", max(own, 18))] {
      pick(tab, typed)
      expect tab.value(wait_field) == "{wait_days}"
    }
  })
}

// ## Typing over its name

test "typing another medicine over one that was picked empties the wait" {
  play(() => {
    yard = yard_with_medicines()
    tab = yard.vet.open_tab("/treatments/new?tag=101")
    pick(tab, "Excenel")
    expect tab.value(wait_field) == "10"
    tab.type("Medicine", "Draxxin")
    expect tab.value(wait_field) == ""
    tab.press("enter")
    expect yard.held() == ""

    pick(tab, "Draxxin")
    tab.press_in("Record treatment", "enter")
    expect yard.vet.send(Server.herd.list())[0].clear_on == :on(march(21))
  })
}

test "typing over a medicine leaves a wait that was typed, but not one that a pick made longer" {
  (own, left) = each(("30", "30"), ("10", "10"), ("5", ""))
  play(() => {
    tab = yard_with_medicines().vet.open_tab("/treatments/new")
    tab.type(wait_field, own)
    pick(tab, "Excenel")
    tab.type("Medicine", "Draxxin")
    expect tab.value(wait_field) == left
  })
}

test "mending a medicine's spelling leaves a correction's wait" {
  play(() => {
    yard = yard_with_medicines()
    tab = yard.vet.open_tab("/treatments/{yard.treat(1, "101", 18, "Draxin")}/correct")
    tab.type("Medicine", "Draxxin")
    expect tab.value(wait_field) == "18"
    tab.press_in("Save correction", "enter")
    expect yard.vet.send(Server.herd.list())[0].holds.map(it => "{it.medicine} {it.wait_days}")
      == ["Draxxin 18"]
  })
}

test "a correction's wait stays, until a longer one is picked and then typed over" {
  play(() => {
    yard = yard_with_medicines()
    tab = yard.vet.open_tab("/treatments/{yard.treat(1, "101", 15, "Baytril")}/correct")
    pick(tab, "Excenel")
    expect tab.value(wait_field) == "15"
    tab.type("Medicine", "Drax")
    expect tab.value(wait_field) == "15"
    pick(tab, "Draxxin")
    expect tab.value(wait_field) == "20"
    tab.type("Medicine", "Nuflor")
    expect tab.value(wait_field) == ""
  })
}

// None of the veterinarian's own waits is a medicine's, so a number shows where it came from.
const own_waits: List<Text> = ["5", "15", "30"]

table last_wait(medicine: Str) -> Str {
  "Excenel" => "10"
  "Draxxin" => "20"
  else      => ""
}

test "whatever is typed and picked, the wait is the veterinarian's, that medicine's, or empty" {
  set_time_limit(3m)
  (seed, is_correction) = (each(1..=6), each(false, true))
  play(() => {
    yard = yard_with_medicines()
    id = yard.treat(-27, "101", 15, "Baytril")
    tab = yard.vet.open_tab(
      if is_correction { "/treatments/{id}/correct" } else { "/treatments/new" }
    )
    var rng = random.new(seed)
    for _ in 0..30 {
      (name, was) = (one_of(edit rng, ["Excenel", "Draxxin"]), tab.value(wait_field))
      step = rng.below(10)
      match step {
        0 => tab.type("Medicine", name)
        1 => tab.paste("Medicine", " LA")
        2 => tab.type("Medicine", "Nuflor")
        3..=5 => pick(tab, name)
        6 => tab.type(wait_field, one_of(edit rng, own_waits))
        7 => tab.type(wait_field, "")
        8 => tab.reload()
        else => {
          tab.press_in("Log", "enter")
          tab.back()
        }
      }

      now = tab.value(wait_field)
      expect now == "" or own_waits.has(now) or now == last_wait(tab.value("Medicine"))
      if step <= 2 and own_waits.has(was) { expect now == was }
    }
  })
}
