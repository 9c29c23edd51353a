// Choosing animals on the move form, and what all of that form's tests share. Its two questions,
// and animals that left that day, are in the other move_form_*.tests.
import random
import test_tabs { BrowserTab, css, role }
import extra/data_table { Query }
import server/scenarios { wait }
import ./crew { Yard, stocked_yard }
import ./draws { one_of }
import ./main { march, play }
import ./logbook

with scenarios, test_tabs

pub const tag_field = "Animals that moved"

// A hand opens the form, by the link from a pen or from an animal if one is named. They then enter
// whichever of the day, some tags and the pen to go to are given.
pub fn open_move_form(
  yard: Yard,
  from: Str? = none,
  animal: Str? = none,
  day: Int? = none,
  tags: Str = "",
  to: Str? = none,
) -> BrowserTab {
  tab = yard.hand.open_tab(match (from, animal) {
    (some(pen), _) => "/moves/new?from={yard.pen(pen)}"
    (_, some(tag)) => "/moves/new?animal={yard.id(tag)}"
    else => "/moves/new"
  })

  if day is some(moved_on) { tab.type("Moved on", "{march(moved_on)}") }
  for tag in tags.words() {
    tab.type(tag_field, tag)
    tab.press("down")
    tab.press("enter")
  }

  if to is some(pen) { tab.type("To pen", yard.pen(pen)) }
  tab
}

pub fn chosen(tab: BrowserTab) -> Text {
  tab.texts(css(".multi-select .chip")).map(it => it.replace(" ×", "")).sorted().join(" ")
}

// The tags in each move that has been saved, latest first.
pub fn moved(yard: Yard) -> List<Text> {
  entries = yard.hand.send(Server.logbook.list(Query {})).rows
  entries.filter(it => it.kind is :move).map(it => it.tags.join(" "))
}

test "a hand moves a whole pen but one, and another animal by its tag" {
  play(() => {
    yard = stocked_yard()
    tab = open_move_form(yard, from: "Pen 1", to: "Hospital")
    tab.click("The whole pen (3 animals)")
    tab.click(test_tabs.role(:checkbox, "102"))
    tab.type("Animals that moved", "202")
    tab.click(test_tabs.role(:option, "202 Pen 2"))
    tab.click("Record move")
    expect tab.is_visible("The move of 3 animals is recorded.")
    expect yard.pens_by_tag()
      == ["101 Hospital", "102 Pen 1", "103 Hospital", "201 Pen 2", "202 Hospital"]
  })
}

test "for a late move, a pen shows the animals that were in it on that day" {
  play(() => {
    yard = stocked_yard()
    yard.move(0, "Pen 2", "101")
    tab = open_move_form(yard, from: "Pen 1")
    expect tab.texts(css(".tiles label")) == ["102", "103"]
    tab.type("Moved on", "2027-02-28")  // 101 had gone by the end of that day.
    expect tab.texts(css(".tiles label")) == ["102", "103"]
    tab.type("Moved on", "2027-02-27")
    expect tab.texts(css(".tiles label")) == ["101", "102", "103"]

    tab.type("To pen", yard.pen("Hospital"))
    tab.click("The whole pen (3 animals)")
    tab.click("Record move")
    expect yard.pens_by_tag()[..3] == ["101 Pen 2", "102 Hospital", "103 Hospital"]
  })
}

test "a hand records a visit from an animal's screen, and it stays in its own pen" {
  play(() => {
    yard = stocked_yard()
    _ = yard.treat_pen(1, "Hospital", 28)
    tab = yard.hand.open_tab("/animals/{yard.id("102")}")
    tab.click("Record a move")
    tab.type("To pen", yard.pen("Hospital"))
    tab.click("Only a visit: they left that pen again the same day")
    tab.click("Record move")
    expect yard.pens_by_tag().has("102 Pen 1") and yard.held() == "102"
  })
}

test "a move needs animals" {
  play(() => {
    tab = open_move_form(stocked_yard(), to: "Hospital")
    tab.click("Record move")
    expect tab.is_visible("Choose at least one animal.")
  })
}

// ## Text that hasn't been picked

fn refusal_of(typed: Str) -> Text {
  "Nothing was saved, since “{typed}” hasn't been picked. Pick a tag from the list, or clear that text."
}

test "a tag that's typed but not picked stops the move, until it's picked" {
  play(() => {
    yard = stocked_yard()
    tab = open_move_form(yard, from: "Pen 1", to: "Hospital")
    tab.click(role(:checkbox, "101"))
    tab.type("Note (optional)", "Coughing")
    tab.type(tag_field, "201")
    tab.click("Record move")
    expect moved(yard).is_empty() and tab.is_visible(refusal_of("201"))
    expect chosen(tab) == "101" and tab.value(tag_field) == "201"
    expect tab.value("To pen") == yard.pen("Hospital")
      and tab.value("Note (optional)") == "Coughing"

    tab.press_in(tag_field, "down")
    tab.click(role(:option, "201 Pen 2"))
    tab.click("Record move")
    _ = yard.treat_pen(1, "Hospital", 28)
    expect yard.held() == "101 201"
  })
}

test "Enter saves nothing after text that matches no tag, until that's cleared" {
  (typed, cleared) = (each("102 to 103", "999"), each("", "  "))
  play(() => {
    yard = stocked_yard()
    tab = open_move_form(yard, from: "Pen 1", to: "Hospital")
    tab.click(role(:checkbox, "101"))
    tab.type(tag_field, typed)
    tab.press("enter")
    expect moved(yard).is_empty() and tab.is_visible(refusal_of(typed))
    tab.type(tag_field, cleared)
    tab.press("enter")
    expect moved(yard) == ["101"]
  })
}

test "Enter saves nothing before the list of tags has come" {
  play(() => {
    yard = stocked_yard()
    tab = open_move_form(yard, from: "Pen 1", to: "Hospital")
    tab.click(role(:checkbox, "101"))
    tab.set_network(:offline)
    tab.type(tag_field, "201")
    tab.press("enter")
    is_told = tab.is_visible(refusal_of("201"))
    tab.set_network(:ok)
    wait(1m)
    expect moved(yard).is_empty() and is_told
  })
}

fn fill_in_at_random(tab: BrowserTab, edit rng: random.Rng) {
  match rng.below(7) {
    0 | 1 => tab.press_in(role(:checkbox, one_of(edit rng, ["101", "102", "103"])), "space")
    2 | 3 => tab.type(tag_field, one_of(edit rng, ["201", "20", "101", "9", "1, 2", " ", ""]))
    4 => tab.press_in(tag_field, one_of(edit rng, ["escape", "backspace", "tab"]))
    else => {
      tab.type(tag_field, one_of(edit rng, ["10", "20"]))
      if tab.is_visible(css(".multi-select [role=option]")) { tab.press("enter") }
    }
  }
}

test "a move is saved just when all that its form shows is chosen animals, and for just those" {
  set_time_limit(3m)
  seed = each(1..=8)
  play(() => {
    yard = stocked_yard()
    var rng = random.new(seed)
    for _ in 0..6 {
      tab = open_move_form(yard, from: "Pen 1", to: "Hospital")

      // The pens stay as they are.
      tab.click("Only a visit: they left that pen again the same day")
      for _ in 0..=rng.below(6) { fill_in_at_random(tab, edit rng) }
      if rng.below(2) == 0 { tab.set_network(:offline, optional: true) }
      if rng.below(4) == 0 { tab.type(tag_field, "202") }

      (before, shown, typed) = (moved(yard), chosen(tab), tab.value(tag_field))
      tab.press_in(one_of(edit rng, [tag_field, "Note (optional)", "Record move"]), "enter")
      tab.set_network(:ok)
      wait(30s)
      expect moved(yard) == if typed.is_blank() and shown != "" { [shown] + before } else { before }
      tab.click(if tab.is_visible("Cancel") { "Cancel" } else { "Yard" })
      tab.close()
    }
  })
}
