// Two moves of one animal on one day, which may be entered in either order.
import test_tabs { BrowserTab, css, role }
import server/scenarios
import ./crew { Yard, stocked_yard }
import ./main { march, play }
import ./herd

with scenarios, test_tabs

// Fills in a move on February 28.
fn fill_in(yard: Yard, tags: Str, to_pen: Str) -> BrowserTab {
  tab = yard.hand.open_tab("/moves/new")
  tab.type("Moved on", "{march(0)}")
  for tag in tags.words() {
    tab.type("Animals that moved", tag)
    tab.press("down")
    tab.press("enter")
  }

  tab.type("To pen", yard.pen(to_pen))
  tab
}

fn pen_of(yard: Yard, tag: Str) -> Text {
  yard.hand.send(Server.herd.list()).first_where(it => it.tag == tag)?.pen else panic("it has left")
}

test "the morning's move, entered second, doesn't take an animal out of the afternoon's pen" {
  play(() => {
    yard = stocked_yard()
    yard.move(0, "Pen 2", "101")
    tab = fill_in(yard, "101", "Hospital")
    tab.click("Record move")
    _ = yard.treat_pen(1, "Pen 2", 28)
    expect yard.held() == "101 201 202"
  })
}

const came_last = "Last: they stayed in this pen"
const came_earlier = "Earlier: they moved on from this pen"

// The hand knows the day's true order, and answers whatever the form asks.
test "an animal ends the day where it really did, in whatever order its moves are entered" {
  set_time_limit(2m)
  route = each(["Hospital", "Pen 2", "Pen 1"], ["Pen 2", "Hospital", "Pen 2"])
  order = each([0, 1, 2], [0, 2, 1], [1, 0, 2], [1, 2, 0], [2, 0, 1], [2, 1, 0])
  play(() => {
    yard = stocked_yard()
    for entered, step in order {
      tab = fill_in(yard, "101", route[step])
      is_latest = order[..entered].all(other => other < step)
      if tab.is_visible(came_last) {
        tab.click(if is_latest { came_last } else { came_earlier })
      }

      tab.click("Record move")
      expect tab.is_visible("The move of 1 animal is recorded.")
      expect pen_of(yard, "101") == route[order[..=entered].max() else step]
      tab.close()
    }

    for pen in route { _ = yard.treat_pen(0, pen, 28) }
    expect yard.hand.send(Server.herd.list())[0].holds.size == route.size
  })
}
