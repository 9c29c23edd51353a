// A move is saved for just the animals that its form showed as moving, or not at all.
import random
import test_tabs { BrowserTab, css, role }
import extra/data_table { Query }
import server/scenarios { wait }
import ./crew { Yard, stocked_yard }
import ./draws { one_of }
import ./main { march, play, wait_until_a_minute_to_midnight }
import ./logbook

with scenarios, test_tabs

const tag_field = "Animals that moved"

// Pen 1 is shown, and the move is to Hospital.
fn open_form(yard: Yard) -> BrowserTab {
  tab = yard.hand.open_tab("/moves/new?from={yard.pen("Pen 1")}")
  tab.type("To pen", yard.pen("Hospital"))
  tab
}

fn chosen(tab: BrowserTab) -> Text {
  tab.texts(css(".multi-select .chip")).map(it => it.replace(" ×", "")).sorted().join(" ")
}

// The tags in each move that has been saved, latest first.
fn moved(yard: Yard) -> List<Text> {
  entries = yard.hand.send(Server.logbook.list(Query {})).rows
  entries.filter(it => it.kind is :move).map(it => it.tags.join(" "))
}

// ## Text that hasn't been picked

fn refusal_of(typed: Str) -> Text {
  "Nothing was saved, since “{typed}” hasn't been picked. Pick a tag from the list, or clear that text."
}

test "a tag that's typed but not picked stops the move, until it's picked" {
  play(() => {
    yard = stocked_yard()
    tab = open_form(yard)
    tab.click(role(:checkbox, "101"))
    tab.type("Note (optional)", "Coughing")
    tab.type(tag_field, "201")
    tab.click("Record move")
    expect moved(yard).is_empty() and tab.is_visible(refusal_of("201"))
    expect chosen(tab) == "101" and tab.value(tag_field) == "201"
    expect tab.value("To pen") == yard.pen("Hospital")
      and tab.value("Note (optional)") == "Coughing"

    tab.press_in(tag_field, "down")
    tab.click(role(:option, "201 Pen 2"))
    tab.click("Record move")
    _ = yard.treat_pen(1, "Hospital", 28)
    expect yard.held() == "101 201"
  })
}

test "Enter saves nothing after text that matches no tag, until that's cleared" {
  (typed, cleared) = (each("102 to 103", "999"), each("", "  "))
  play(() => {
    yard = stocked_yard()
    tab = open_form(yard)
    tab.click(role(:checkbox, "101"))
    tab.type(tag_field, typed)
    tab.press("enter")
    expect moved(yard).is_empty() and tab.is_visible(refusal_of(typed))
    tab.type(tag_field, cleared)
    tab.press("enter")
    expect moved(yard) == ["101"]
  })
}

test "Enter saves nothing before the list of tags has come" {
  play(() => {
    yard = stocked_yard()
    tab = open_form(yard)
    tab.click(role(:checkbox, "101"))
    tab.set_network(:offline)
    tab.type(tag_field, "201")
    tab.press("enter")
    is_told = tab.is_visible(refusal_of("201"))
    tab.set_network(:ok)
    wait(1m)
    expect moved(yard).is_empty() and is_told
  })
}

// ## "The whole pen", and then another date

// 201 and 202 are held for Pen 2's treatment of February 27, and 201 came into Pen 1 the day after.
fn yard_with_newcomer() -> Yard {
  yard = stocked_yard()
  _ = yard.treat_pen(-1, "Pen 2", 28)
  yard.move(0, "Pen 1", "201")
  yard
}

fn question(tab: BrowserTab) -> Text { tab.texts(css(".strays p")).join(" ") }

fn question_of(tags: Str, pen: Str, day: Int) -> Text {
  "Ticked with the whole of {pen} for another date, but not in it at the end of Feb {28 + day}, 2027: {tags}."
}

test "an animal that wasn't in the whole pen on the new date has to be dropped or kept" {
  (answer, tags, held) =
    each(("Drop it", "101 102 103", "201 202"), ("Keep it", "101 102 103 201", "202"))
  play(() => {
    yard = yard_with_newcomer()
    tab = open_form(yard)
    tab.click("The whole pen (4 animals)")
    tab.type("Moved on", "{march(-2)}")
    tab.click("Record move")
    expect moved(yard) == ["201"] and question(tab) == question_of("201", "Pen 1", -2)
    tab.click(answer)
    expect chosen(tab) == tags and question(tab) == ""
    tab.click("Record move")
    expect moved(yard) == [tags, "201"] and yard.held() == held
  })
}

test "an animal that's chosen singly or by tag raises no question" {
  way = each("date first", "tag first", "singly first", "singly again")
  play(() => {
    yard = yard_with_newcomer()
    tab = open_form(yard)
    if way == "date first" {
      tab.type("Moved on", "{march(-2)}")
      tab.click("The whole pen (3 animals)")
    }

    if way is "date first" | "tag first" {
      tab.type(tag_field, "201")
      tab.press("enter")
    }

    if way == "singly first" { tab.click(role(:checkbox, "201")) }
    if way != "date first" { tab.click("The whole pen (4 animals)") }
    if way == "singly again" {
      for _ in 0..2 { tab.click(role(:checkbox, "201")) }
    }

    tab.type("Moved on", "{march(-2)}")
    expect question(tab) == ""
    tab.click("Record move")
    expect moved(yard) == ["101 102 103 201", "201"]
  })
}

test "another date asks afresh, but the one that the pen was ticked for doesn't ask" {
  play(() => {
    yard = yard_with_newcomer()
    tab = open_form(yard)
    tab.click("The whole pen (4 animals)")
    for day in [-2, -3, -2] {
      tab.type("Moved on", "{march(day)}")
      expect question(tab) == question_of("201", "Pen 1", day)
      if day == -2 { tab.click("Keep it") }
    }

    tab.type("Moved on", "{march(1)}")
    _ = yard.ship("101")
    wait(1s)
    expect question(tab) == ""
    tab.click("Record move")
    expect moved(yard) == ["101 102 103 201", "201"]
  })
}

test "a date that's changed offline saves nothing if an animal wasn't in the pen, and then asks" {
  (day, is_asked) = each((-2, true), (0, false))
  play(() => {
    yard = yard_with_newcomer()
    tab = open_form(yard)
    tab.click("Only a visit: they left that pen again the same day")
    tab.click("The whole pen (4 animals)")
    tab.set_network(:offline)
    tab.type("Moved on", "{march(day)}")
    wait(each(0s, 2m))
    tab.click("Record move")
    tab.set_network(:ok)
    wait(30s)
    if is_asked {
      expect moved(yard) == ["201"] and question(tab) == question_of("201", "Pen 1", day)
    } else {
      expect moved(yard) == ["101 102 103 201", "201"]
    }
  })
}

test "keeping an animal doesn't cover one that's named afterward" {
  is_offline = each(false, true)
  play(() => {
    yard = yard_with_newcomer()
    tab = open_form(yard)
    tab.click("The whole pen (4 animals)")
    tab.type("Moved on", "{march(-2)}")
    tab.click("Keep it")
    if is_offline { tab.set_network(:offline) }
    yard.move(-3, "Pen 2", "102")
    wait(1s)
    tab.click("Record move")
    tab.set_network(:ok)
    wait(30s)
    expect moved(yard) == ["102", "201"] and question(tab) == question_of("102", "Pen 1", -2)
  })
}

test "a date that changes at midnight asks too" {
  play(() => {
    yard = stocked_yard()
    wait_until_a_minute_to_midnight()
    tab = open_form(yard)
    tab.click("The whole pen (3 animals)")
    yard.move(1, "Pen 2", "102")
    wait(2m)
    tab.click("Record move")
    expect moved(yard) == ["102"] and question(tab).ends_with("Mar 2, 2027: 102.")
  })
}

// ## Whatever a hand does

fn fill_in_at_random(tab: BrowserTab, edit rng: random.Rng) {
  match rng.below(7) {
    0 | 1 => tab.press_in(role(:checkbox, one_of(edit rng, ["101", "102", "103"])), "space")
    2 | 3 => tab.type(tag_field, one_of(edit rng, ["201", "20", "101", "9", "1, 2", " ", ""]))
    4 => tab.press_in(tag_field, one_of(edit rng, ["escape", "backspace", "tab"]))
    else => {
      tab.type(tag_field, one_of(edit rng, ["10", "20"]))
      if tab.is_visible(css(".multi-select [role=option]")) { tab.press("enter") }
    }
  }
}

test "a move is saved just when all that its form shows is chosen animals, and for just those" {
  set_time_limit(3m)
  seed = each(1..=8)
  play(() => {
    yard = stocked_yard()
    var rng = random.new(seed)
    for _ in 0..6 {
      tab = open_form(yard)

      // The pens stay as they are.
      tab.click("Only a visit: they left that pen again the same day")
      for _ in 0..=rng.below(6) { fill_in_at_random(tab, edit rng) }
      if rng.below(2) == 0 { tab.set_network(:offline, optional: true) }
      if rng.below(4) == 0 { tab.type(tag_field, "202") }

      (before, shown, typed) = (moved(yard), chosen(tab), tab.value(tag_field))
      tab.press_in(one_of(edit rng, [tag_field, "Note (optional)", "Record move"]), "enter")
      tab.set_network(:ok)
      wait(30s)
      expect moved(yard) == if typed.is_blank() and shown != "" { [shown] + before } else { before }
      tab.click(if tab.is_visible("Cancel") { "Cancel" } else { "Yard" })
      tab.close()
    }
  })
}

const all_tags: List<Text> = ["101", "102", "103", "201", "202"]

// Who ends each day in Pen 1, from February 25 to March 1. The rest are in Pen 2.
const nights_in_pen_1: List<Text> = ["101 102 103", "101 103", "101", "101 102 201", "101 102 201"]

fn whole_pen(pen: Str, day: Int) -> List<Text> {
  all_tags.filter(tag => nights_in_pen_1[day + 3].contains(tag) == (pen == "Pen 1"))
}

// What a hand has done on the form. `chosen` has the pen for each tag that "The whole pen" ticked.
data PaperForm {
  pen: Text = "Pen 1",
  day: Int = 1,
  chosen: Map<Text, Text?> = Map(),
  kept: List<Text> = [],
}

fn PaperForm.to_ask_about(self) -> List<Text> {
  @chosen.keys().sorted().filter(tag => {
    @chosen[tag] is some(pen) and not whole_pen(pen, @day).has(tag) and not @kept.has(tag)
  })
}

fn PaperForm.set_day(edit self, tab: BrowserTab, day: Int) {
  if day == @day { return }
  (@day, @kept) = (day, [])
  tab.type("Moved on", "{march(day)}")
}

fn PaperForm.take_step(edit self, yard: Yard, tab: BrowserTab, edit rng: random.Rng) {
  (shown, asked) = (whole_pen(@pen, @day), @to_ask_about())
  match rng.below(10) {
    0..=2 => @set_day(tab, 1 - rng.below(5))
    3 => {
      @pen = if @pen == "Pen 1" { "Pen 2" } else { "Pen 1" }
      tab.type("From pen", yard.pen(@pen))
    }
    4..=6 => {
      tab.press_in(css(".stack > label > input[type=checkbox]"), "space")
      if shown.all(tag => @chosen.has(tag)) {
        @chosen.retain((tag, _) => not shown.has(tag))
      } else {
        for tag in shown {
          if @chosen.get(tag) is not some(none) { @chosen[tag] = some(copy @pen) }
        }
      }
    }
    7 => {
      tag = one_of(edit rng, shown)
      tab.press_in(role(:checkbox, tag), "space")
      if @chosen.swap_remove(tag) is none { @chosen[tag] = none }
    }
    _ if asked.is_empty() => {}
    8 => {
      tab.press_in(css(".strays button:first-child"), "enter")
      @chosen.retain((tag, _) => not asked.has(tag))
    }
    else => {
      tab.press_in(css(".strays button:last-child"), "enter")
      @kept.extend(asked)
    }
  }
}

test "an animal only moves with a whole pen if it was in it that day, or the hand has kept it" {
  set_time_limit(3m)
  seed = each(1..=12)
  play(() => {
    yard = stocked_yard()
    yard.move(-2, "Pen 2", "102")
    yard.move(-1, "Pen 2", "103")
    yard.move(0, "Pen 1", "102 201")
    (before, tab) = (moved(yard), open_form(yard))
    tab.click("Only a visit: they left that pen again the same day")
    var rng = random.new(seed), paper = PaperForm {}
    for _ in 0..25 {
      paper.take_step(yard, tab, edit rng)
      asked = question(tab)
      expect all_tags.filter(tag => asked.contains(" {tag},") or asked.contains(" {tag}."))
        == paper.to_ask_about()
      expect chosen(tab) == paper.chosen.keys().sorted().join(" ")
    }

    if rng.below(2) == 0 {
      tab.set_network(:offline)
      paper.set_day(tab, 1 - rng.below(5))
    }

    shown = chosen(tab)
    tab.press_in("Record move", "enter")
    tab.set_network(:ok)
    wait(30s)
    is_saved = shown != "" and paper.to_ask_about().is_empty()
    expect moved(yard) == if is_saved { [shown] + before } else { before }
  })
}
