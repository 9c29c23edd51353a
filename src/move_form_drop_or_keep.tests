// The move form's "drop or keep", which it asks when the date changes after "The whole pen".
import random
import test_tabs { BrowserTab, css, role }
import server/scenarios { wait }
import ./crew { Yard, stocked_yard }
import ./draws { one_of }
import ./main { march, play, wait_until_a_minute_to_midnight }
import ./move_form { chosen, moved, open_move_form, tag_field }

with scenarios, test_tabs

// 201 and 202 are held for Pen 2's treatment of February 27, and 201 came into Pen 1 the day after.
fn yard_with_newcomer() -> Yard {
  yard = stocked_yard()
  _ = yard.treat_pen(-1, "Pen 2", 28)
  yard.move(0, "Pen 1", "201")
  yard
}

fn question(tab: BrowserTab) -> Text { tab.texts(css(".strays p")).join(" ") }

fn question_of(tags: Str, pen: Str, day: Int) -> Text {
  "Ticked with the whole of {pen} for another date, but not in it at the end of Feb {28 + day}, 2027: {tags}."
}

test "an animal that wasn't in the whole pen on the new date has to be dropped or kept" {
  (answer, tags, held) =
    each(("Drop it", "101 102 103", "201 202"), ("Keep it", "101 102 103 201", "202"))
  play(() => {
    yard = yard_with_newcomer()
    tab = open_move_form(yard, from: "Pen 1", to: "Hospital")
    tab.click("The whole pen (4 animals)")
    tab.type("Moved on", "{march(-2)}")
    tab.click("Record move")
    expect moved(yard) == ["201"] and question(tab) == question_of("201", "Pen 1", -2)
    tab.click(answer)
    expect chosen(tab) == tags and question(tab) == ""
    tab.click("Record move")
    expect moved(yard) == [tags, "201"] and yard.held() == held
  })
}

test "an animal that's chosen singly or by tag raises no question" {
  way = each("date first", "tag first", "singly first", "singly again")
  play(() => {
    yard = yard_with_newcomer()
    tab = open_move_form(yard, from: "Pen 1", to: "Hospital")
    if way == "date first" {
      tab.type("Moved on", "{march(-2)}")
      tab.click("The whole pen (3 animals)")
    }

    if way is "date first" | "tag first" {
      tab.type(tag_field, "201")
      tab.press("enter")
    }

    if way == "singly first" { tab.click(role(:checkbox, "201")) }
    if way != "date first" { tab.click("The whole pen (4 animals)") }
    if way == "singly again" {
      for _ in 0..2 { tab.click(role(:checkbox, "201")) }
    }

    tab.type("Moved on", "{march(-2)}")
    expect question(tab) == ""
    tab.click("Record move")
    expect moved(yard) == ["101 102 103 201", "201"]
  })
}

test "another date asks afresh, but the one that the pen was ticked for doesn't ask" {
  play(() => {
    yard = yard_with_newcomer()
    tab = open_move_form(yard, from: "Pen 1", to: "Hospital")
    tab.click("The whole pen (4 animals)")
    for day in [-2, -3, -2] {
      tab.type("Moved on", "{march(day)}")
      expect question(tab) == question_of("201", "Pen 1", day)
      if day == -2 { tab.click("Keep it") }
    }

    tab.type("Moved on", "{march(1)}")
    _ = yard.ship("101")
    wait(1s)
    expect question(tab) == ""
    tab.click("Record move")
    expect moved(yard) == ["101 102 103 201", "201"]
  })
}

test "a date that's changed offline saves nothing if an animal wasn't in the pen, and then asks" {
  (day, is_asked) = each((-2, true), (0, false))
  play(() => {
    yard = yard_with_newcomer()
    tab = open_move_form(yard, from: "Pen 1", to: "Hospital")
    tab.click("Only a visit: they left that pen again the same day")
    tab.click("The whole pen (4 animals)")
    tab.set_network(:offline)
    tab.type("Moved on", "{march(day)}")
    wait(each(0s, 2m))
    tab.click("Record move")
    tab.set_network(:ok)
    wait(30s)
    if is_asked {
      expect moved(yard) == ["201"] and question(tab) == question_of("201", "Pen 1", day)
    } else {
      expect moved(yard) == ["101 102 103 201", "201"]
    }
  })
}

test "keeping an animal doesn't cover one that's named afterward" {
  is_offline = each(false, true)
  play(() => {
    yard = yard_with_newcomer()
    tab = open_move_form(yard, from: "Pen 1", to: "Hospital")
    tab.click("The whole pen (4 animals)")
    tab.type("Moved on", "{march(-2)}")
    tab.click("Keep it")
    if is_offline { tab.set_network(:offline) }
    yard.move(-3, "Pen 2", "102")
    wait(1s)
    tab.click("Record move")
    tab.set_network(:ok)
    wait(30s)
    expect moved(yard) == ["102", "201"] and question(tab) == question_of("102", "Pen 1", -2)
  })
}

test "a date that changes at midnight asks too" {
  play(() => {
    yard = stocked_yard()
    wait_until_a_minute_to_midnight()
    tab = open_move_form(yard, from: "Pen 1", to: "Hospital")
    tab.click("The whole pen (3 animals)")
    yard.move(1, "Pen 2", "102")
    wait(2m)
    tab.click("Record move")
    expect moved(yard) == ["102"] and question(tab).ends_with("Mar 2, 2027: 102.")
  })
}

test "dropping an animal takes away its other question too, and keeping it leaves that to answer" {
  (answer, order, tags, held) = each<(Str, Str?, Text, Text)>(
    ("Drop it", none, "101 102 103", "101 102 103 202"),
    ("Keep it", "Last: they stayed in Pen 2", "101 102 103 201", "101 102 103 201 202"),
    ("Keep it", "Earlier: they moved on from Pen 2", "101 102 103 201", "101 102 103 202"),
  )

  play(() => {
    yard = stocked_yard()
    yard.move(-2, "Hospital", "201")
    yard.move(0, "Pen 1", "201")
    (before, tab) = (moved(yard), open_move_form(yard, from: "Pen 1"))
    tab.click("The whole pen (4 animals)")
    tab.type("Moved on", "{march(-2)}")
    tab.type("To pen", yard.pen("Pen 2"))
    expect question(tab) == question_of("201", "Pen 1", -2)
    expect tab.is_visible("That day's saved moves leave 201 in Hospital.")

    tab.click(answer)
    expect question(tab) == ""
    expect tab.is_visible("Did this move come last, or earlier?") == (order is not none)
    if order is some(choice) {
      tab.click("Record move")
      expect moved(yard) == before
      tab.click(choice)
    }

    tab.click("Record move")
    _ = yard.treat_pen(-1, "Pen 2", 28)
    expect moved(yard) == [tags] + before and yard.held() == held
  })
}

test "animals that were ticked with all that left raise no question" {
  play(() => {
    yard = stocked_yard()
    yard.move(0, "Pen 1", "201")
    _ = yard.ship("101 201")
    tab = open_move_form(yard, from: "Pen 1")
    tab.click("All that left (2 animals)")
    tab.type("Moved on", "{march(-2)}")
    tab.type("To pen", yard.pen("Hospital"))
    expect tab.count(css("form .alert")) == 0
    tab.click("Record move")
    expect moved(yard) == ["101 201", "201"]
  })
}

// ## Whatever a hand does

const all_tags: List<Text> = ["101", "102", "103", "201", "202"]

// Who ends each day in Pen 1, from February 25 to March 1. The rest are in Pen 2.
const nights_in_pen_1: List<Text> = ["101 102 103", "101 103", "101", "101 102 201", "101 102 201"]

fn whole_pen(pen: Str, day: Int) -> List<Text> {
  all_tags.filter(tag => nights_in_pen_1[day + 3].contains(tag) == (pen == "Pen 1"))
}

// What a hand has done on the form. `chosen` has the pen for each tag that "The whole pen" ticked.
data PaperForm {
  pen: Text = "Pen 1",
  day: Int = 1,
  chosen: Map<Text, Text?> = Map(),
  kept: List<Text> = [],
}

fn PaperForm.to_ask_about(self) -> List<Text> {
  @chosen.keys().sorted().filter(tag => {
    @chosen[tag] is some(pen) and not whole_pen(pen, @day).has(tag) and not @kept.has(tag)
  })
}

fn PaperForm.set_day(edit self, tab: BrowserTab, day: Int) {
  if day == @day { return }
  (@day, @kept) = (day, [])
  tab.type("Moved on", "{march(day)}")
}

fn PaperForm.take_step(edit self, yard: Yard, tab: BrowserTab, edit rng: random.Rng) {
  (shown, asked) = (whole_pen(@pen, @day), @to_ask_about())
  match rng.below(10) {
    0..=2 => @set_day(tab, 1 - rng.below(5))
    3 => {
      @pen = if @pen == "Pen 1" { "Pen 2" } else { "Pen 1" }
      tab.type("From pen", yard.pen(@pen))
    }
    4..=6 => {
      tab.press_in(css(".stack > label > input[type=checkbox]"), "space")
      if shown.all(tag => @chosen.has(tag)) {
        @chosen.retain((tag, _) => not shown.has(tag))
      } else {
        for tag in shown {
          if @chosen.get(tag) is not some(none) { @chosen[tag] = some(copy @pen) }
        }
      }
    }
    7 => {
      tag = one_of(edit rng, shown)
      tab.press_in(role(:checkbox, tag), "space")
      if @chosen.swap_remove(tag) is none { @chosen[tag] = none }
    }
    _ if asked.is_empty() => {}
    8 => {
      tab.press_in(css(".strays button:first-child"), "enter")
      @chosen.retain((tag, _) => not asked.has(tag))
    }
    else => {
      tab.press_in(css(".strays button:last-child"), "enter")
      @kept.extend(asked)
    }
  }
}

test "an animal only moves with a whole pen if it was in it that day, or the hand has kept it" {
  set_time_limit(3m)
  seed = each(1..=12)
  play(() => {
    yard = stocked_yard()
    yard.move(-2, "Pen 2", "102")
    yard.move(-1, "Pen 2", "103")
    yard.move(0, "Pen 1", "102 201")
    (before, tab) = (moved(yard), open_move_form(yard, from: "Pen 1", to: "Hospital"))
    tab.click("Only a visit: they left that pen again the same day")
    var rng = random.new(seed), paper = PaperForm {}
    for _ in 0..25 {
      paper.take_step(yard, tab, edit rng)
      asked = question(tab)
      expect all_tags.filter(tag => asked.contains(" {tag},") or asked.contains(" {tag}."))
        == paper.to_ask_about()
      expect chosen(tab) == paper.chosen.keys().sorted().join(" ")
    }

    if rng.below(2) == 0 {
      tab.set_network(:offline)
      paper.set_day(tab, 1 - rng.below(5))
    }

    shown = chosen(tab)
    tab.press_in("Record move", "enter")
    tab.set_network(:ok)
    wait(30s)
    is_saved = shown != "" and paper.to_ask_about().is_empty()
    expect moved(yard) == if is_saved { [shown] + before } else { before }
  })
}
