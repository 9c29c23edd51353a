// Correcting a pen's treatment to animals that the records don't have in that pen.
import random
import test_tabs { BrowserTab, css, role }
import server/scenarios
import ./crew { Yard, stocked_yard }
import ./draws { one_of }
import ./main { march, play }
import ./paper_yard { PaperAnimal, PaperDose, PaperMove, PaperYard, first_day }

with scenarios, test_tabs

// 202 visited Pen 1 on February 28, when an unknown animal there was treated.
fn correcting_pen_1(yard: Yard) -> BrowserTab {
  yard.move(0, "Pen 1", "202", is_visit: true)
  yard.vet.open_tab("/treatments/{yard.treat_pen(0, "Pen 1", 28)}/correct")
}

fn warning(tab: BrowserTab) -> Text { tab.texts(css(".absent-warning")).join(" ") }

fn warning_of(tags: [Text], pen: Str, day: Int) -> Text {
  if tags.is_empty() { return "" }
  "By the records, {tags.join(", ")} {if tags.size == 1 { "wasn't" } else { "weren't" }} in {pen} on Feb {28 + day}, 2027. Check before you save, since this will no longer hold the rest of that pen."
}

test "correcting a pen's treatment to an animal that wasn't there warns, and can be saved" {
  play(() => {
    yard = stocked_yard()
    tab = correcting_pen_1(yard)
    tab.click("I read its tag")
    for tag in ["101", "202", "999"] {
      tab.type("Ear tag", tag)
      expect warning(tab) == ""
    }

    tab.type("Ear tag", "201")
    expect warning(tab) == warning_of(["201"], "Pen 1", 0)
    tab.press("enter")
    expect yard.held() == "201"
  })
}

test "correcting it to a group warns of just those that weren't there, typed or ticked" {
  is_ticked = each(false, true)
  play(() => {
    yard = stocked_yard()
    tab = correcting_pen_1(yard)
    tab.click("A group of animals")
    tab.type("Ear tags", if is_ticked { "101 202" } else { "101 201 202" })
    if is_ticked {
      tab.type("Or tick them in a pen", yard.pen("Pen 2"))
      tab.click(role(:checkbox, "201"))
    }

    expect warning(tab) == warning_of(["201"], "Pen 1", 0)
    tab.type("Given on", "{march(-1)}")
    expect warning(tab) == warning_of(["201", "202"], "Pen 1", -1)
    tab.click("One of them")
    tab.click("Save correction")
    expect yard.held() == "101 201 202"
  })
}

test "a new treatment, or a correction of one that named its animal, has no pen to warn of" {
  play(() => {
    yard = stocked_yard()
    tab = yard.vet.open_tab(
      each("/treatments/new", "/treatments/{yard.treat(0, "101", 18)}/correct")
    )
    tab.click("Its tag was unreadable")
    tab.type("Pen it was in", yard.pen("Pen 1"))
    tab.click("I read its tag")
    tab.type("Ear tag", "201")
    expect warning(tab) == ""
  })
}

// Records moves and visits between February 24 and 28, on the server and on paper. 301 arrives
// partway through, and 103 leaves.
fn shuffle(yard: Yard, pens: [Text], edit rng: random.Rng) -> List<PaperAnimal> {
  yard.arrive(-2, "Pen 1", "301")
  _ = yard.ship_on(-2, "103")
  var animals = [
    ("101", "Pen 1"), ("102", "Pen 1"), ("103", "Pen 1"), ("201", "Pen 2"), ("301", "Pen 1"),
  ].map(((tag, pen)) => PaperAnimal {
    id: tag,
    tag,
    arrived_on: if tag == "301" { -2 } else { first_day },
    first_pen: pen,
    left_on: if tag == "103" { -2 } else { none },
  })

  for day in -4..=0 {
    for edit animal in animals {
      if not animal.was_here(day) or rng.below(2) == 0 { continue }
      move = PaperMove { id: "", day, pen: one_of(edit rng, pens), is_visit: rng.below(2) == 0 }
      yard.move(day, move.pen, animal.tag, is_visit: move.is_visit)
      animal.moves.push(move)
    }
  }

  animals
}

test "the form warns of just the chosen animals that treating the pen that day wouldn't reach" {
  set_time_limit(3m)
  (seed, is_course) = (each(1..=4), each(false, true))
  play(() => {
    yard = stocked_yard()
    pens: List<Text> = ["Pen 1", "Pen 2"]
    var rng = random.new(seed)
    (animals, pen) = (shuffle(yard, pens, edit rng), pens[seed % 2])
    id = if is_course { yard.feed(-3, -1, pen, 28) } else { yard.treat_pen(-3, pen, 28) }
    tab = yard.vet.open_tab("/treatments/{id}/correct")
    for day in -4..=0 {
      dose = PaperDose { id, day, last: day, names: [pen], wait_days: 28, is_feed: false }
      paper = PaperYard { pens, animals, doses: [dose] }
      absent = animals.filter(it => paper.doses_of(it).is_empty()).map(it => it.tag)

      tab.press_in("I read its tag", "space")
      tab.type("Given on", "{march(day)}")
      for animal in animals {
        tab.type("Ear tag", " {animal.tag}")
        expect warning(tab) == warning_of(absent.filter(it => it == animal.tag), pen, day)
      }

      tab.press_in("A group of animals", "space")
      tab.type("Ear tags", "301 999 201, 101 to 103")
      expect warning(tab) == warning_of(absent, pen, day)
    }
  })
}
