// Which record a load's sheet blames for a flag, once the treatment has been corrected.
import test_tabs { css }
import server/scenarios { TestClient, kill, start, wait }
import ./crew { Yard, stocked_yard }
import ./main { march, play }
import ./treatments { Dose }

with scenarios, test_tabs

const late_move = "A move or a correction, entered after the load had gone, put it in that pen."

// Returns the new record's id.
fn correct(author: TestClient, id: Str, day: Int, wait_days: Int, note: Str = "") -> Text {
  dose = Dose { date: march(day), medicine: "Nuflor", wait_days, note }
  author.send(Server.treatments.correct(id, dose, none))
}

// How early each flagged animal left, and why it wasn't stopped.
fn sheet(yard: Yard, load: Str) -> List<Text> {
  yard.shipper.open_tab("/shipments/{load}").texts(css(".flags :is(.tag, strong, small)"))
}

test "a flag that's down to a late move stays so, when the treatment is corrected" {
  is_move_first = each(true, false)
  play(() => {
    yard = stocked_yard()
    first = yard.treat_pen(-2, "Pen 2", 28)
    load = yard.ship("102")
    if is_move_first {
      yard.move(-2, "Pen 2", "102", is_visit: true)
      expect sheet(yard, load) == ["102", "25 days early.", late_move]
    }

    second = correct(yard.vet, first, -2, 28, note: "Left side")
    if not is_move_first { yard.move(-2, "Pen 2", "102", is_visit: true) }
    expect sheet(yard, load) == ["102", "25 days early.", late_move]
    _ = correct(yard.vet, second, -2, 30)
    kill()
    start([])
    expect sheet(yard, load) == ["102", "27 days early.", late_move]
  })
}

test "a late treatment keeps its author and time, when someone else corrects its note" {
  play(() => {
    yard = stocked_yard()
    load = yard.ship("101")
    wait(1h)
    id = yard.treat(-5, "101", 28)
    wait(1h)
    _ = correct(yard.owner, id, -5, 28, note: "Left side")
    expect sheet(yard, load) == [
      "101",
      "22 days early.",
      "Vera entered the treatment after the load had gone, on Mar 1, 2027, 10:00 AM.",
    ]
  })
}

test "a correction that brings a flag is blamed as a correction, and a later one doesn't hide it" {
  play(() => {
    yard = stocked_yard()
    first = yard.treat(-5, "101", 2)
    load = yard.ship("101")
    wait(1h)
    second = correct(yard.vet, first, -5, 28)
    expected: List<Text> = [
      "101",
      "22 days early.",
      "Vera corrected the treatment after the load had gone, on Mar 1, 2027, 10:00 AM.",
    ]

    expect sheet(yard, load) == expected
    wait(1h)
    _ = correct(yard.owner, second, -5, 28, note: "Left side")
    expect sheet(yard, load) == expected
  })
}
