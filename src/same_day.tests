// Two moves of one animal on one day, which may be entered in either order.
import test_tabs { BrowserTab, css, role }
import server/scenarios
import ./crew { Yard, stocked_yard }
import ./main { march, play }
import ./herd

with scenarios, test_tabs

// Fills in a move on February 28.
fn fill_in(yard: Yard, tags: Str, to_pen: Str) -> BrowserTab {
  tab = yard.hand.open_tab("/moves/new")
  tab.type("Moved on", "{march(0)}")
  for tag in tags.words() {
    tab.type("Animals that moved", tag)
    tab.press("down")
    tab.press("enter")
  }

  tab.type("To pen", yard.pen(to_pen))
  tab
}

fn pen_of(yard: Yard, tag: Str) -> Text {
  yard.hand.send(Server.herd.list()).first_where(it => it.tag == tag)?.pen else panic("it has left")
}

test "the morning's move, entered second, doesn't take an animal out of the afternoon's pen" {
  play(() => {
    yard = stocked_yard()
    yard.move(0, "Pen 2", "101")
    tab = fill_in(yard, "101", "Hospital")
    tab.click("Record move")
    _ = yard.treat_pen(1, "Pen 2", 28)
    expect yard.held() == "101 201 202"
  })
}
