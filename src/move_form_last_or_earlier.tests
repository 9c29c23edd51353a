// The move form's "last or earlier", which it asks when an animal has two moves on one day.
import tasks
import test_tabs { BrowserTab, css }
import server/scenarios { becomes_true, wait }
import ./crew { Yard, stocked_yard }
import ./main { march, play }
import ./move_form { open_move_form }
import ./herd
import ./moves { NewMove }
import ./treatments

with scenarios, test_tabs

const came_last = css("input[value=last]")
const came_earlier = css("input[value=earlier]")

fn named(tab: BrowserTab) -> List<Text> { tab.texts(css(".same-day p")) }

fn is_unanswered(tab: BrowserTab) -> Bool {
  not tab.is_checked(came_last) and not tab.is_checked(came_earlier)
}

fn pen_of(yard: Yard, tag: Str) -> Text {
  yard.hand.send(Server.herd.list()).first_where(it => it.tag == tag)?.pen else panic("it has left")
}

test "the morning's move, entered second, doesn't take an animal out of the afternoon's pen" {
  play(() => {
    yard = stocked_yard()
    yard.move(0, "Pen 2", "101")
    tab = open_move_form(yard, day: 0, tags: "101", to: "Hospital")
    tab.click("Record move")
    _ = yard.treat_pen(1, "Pen 2", 28)
    expect yard.held() == "101 201 202"
  })
}

// The hand knows the day's true order, and answers whatever the form asks.
test "an animal ends the day where it really did, in whatever order its moves are entered" {
  set_time_limit(2m)
  route = each(["Hospital", "Pen 2", "Pen 1"], ["Pen 2", "Hospital", "Pen 2"])
  order = each([0, 1, 2], [0, 2, 1], [1, 0, 2], [1, 2, 0], [2, 0, 1], [2, 1, 0])
  play(() => {
    yard = stocked_yard()
    for entered, step in order {
      tab = open_move_form(yard, day: 0, tags: "101", to: route[step])
      is_latest = order[..entered].all(other => other < step)
      if tab.is_visible(came_last) {
        tab.click(if is_latest { came_last } else { came_earlier })
      }

      tab.click("Record move")
      expect tab.is_visible("The move of 1 animal is recorded.")
      expect pen_of(yard, "101") == route[order[..=entered].max() else step]
      tab.close()
    }

    for pen in route { _ = yard.treat_pen(0, pen, 28) }
    expect yard.hand.send(Server.herd.list())[0].holds.size == route.size
  })
}

// 101 has a move to Pen 2, and the form has 101 and 102 going to Hospital on the same day.
fn asking_about_101(yard: Yard) -> BrowserTab {
  yard.move(0, "Pen 2", "101")
  open_move_form(yard, day: 0, tags: "101 102", to: "Hospital")
}

fn pens_of_101_and_102(yard: Yard) -> (Text, Text) { (pen_of(yard, "101"), pen_of(yard, "102")) }

test "the form won't save without an answer, and an earlier move counts for its day alone" {
  play(() => {
    yard = stocked_yard()
    tab = asking_about_101(yard)
    expect named(tab) == ["That day's saved moves leave 101 in Pen 2."] and is_unanswered(tab)
    tab.click("Record move")
    expect pens_of_101_and_102(yard) == ("Pen 2", "Pen 1")

    tab.click("Earlier: they moved on from Hospital")
    tab.click("Record move")
    expect pens_of_101_and_102(yard) == ("Pen 2", "Hospital")
    hospital = Server.treatments.preview(march(0), :pen(yard.pen("Hospital")), 28)
    expect yard.vet.send(hospital)?.on_yard.map(it => it.0).join(" ") == "101 102"
    _ = yard.treat_pen(1, "Pen 2", 28)
    expect yard.held() == "101 201 202"
    expect yard.hand.send(Server.herd.list()).filter_map(it => it.clear_on?.date())
      == [march(29), march(29), march(29)]

    tab.visit("/animals/{yard.id("101")}")
    expect tab.is_visible("Before that day's other moves of 101")
    tab.click("Strike out: Moved to Pen 2")
    tab.type("Why?", "It stayed in Hospital")
    tab.click("Strike it out")
    expect pen_of(yard, "101") == "Hospital" and yard.held() == "201 202"
  })
}

test "a move that came last decides where the animal stayed" {
  play(() => {
    yard = stocked_yard()
    tab = asking_about_101(yard)
    tab.click("Last: they stayed in Hospital")
    tab.click("Record move")
    _ = yard.treat_pen(1, "Pen 2", 28)
    expect pens_of_101_and_102(yard) == ("Hospital", "Hospital") and yard.held() == "201 202"
    tab.visit("/log")
    expect tab.is_visible("After that day's other moves of 101")
  })
}

test "a new visit raises no question" {
  play(() => {
    yard = stocked_yard()
    tab = asking_about_101(yard)
    tab.click("Only a visit: they left that pen again the same day")
    expect named(tab).is_empty() and not tab.is_visible(came_last)
    tab.click("Record move")
    expect tab.is_visible("The move of 2 animals is recorded.")
    expect pens_of_101_and_102(yard) == ("Pen 2", "Pen 1")
  })
}

test "nor does an old visit, a move to the same pen, another day's move or an arrival" {
  play(() => {
    yard = stocked_yard()
    yard.move(0, "Pen 2", "101", is_visit: true)
    yard.move(0, "Hospital", "102")
    for day in [-1, 1] { yard.move(day, "Pen 2", "103") }
    yard.arrive(0, "Pen 1", "7")
    tab = open_move_form(yard, day: 0, tags: "101 102 103 7", to: "Hospital")
    expect named(tab).is_empty()
    tab.click("Record move")
    expect tab.is_visible("The move of 4 animals is recorded.")
  })
}

test "a form that was out of date saves nothing, and then asks" {
  play(() => {
    yard = stocked_yard()
    tab = open_move_form(yard, day: 0, tags: "101 102", to: each("Hospital", "Pen 1"))
    tab.set_network(:offline)
    tab.type("To pen", yard.pen("Hospital"))
    yard.move(0, "Pen 2", "101")
    wait(each(0s, 2m))
    tab.click("Record move")
    tab.set_network(:ok)
    refusal = "Nothing was saved, since 101 had another move that day. Say whether this one came last or earlier."
    expect becomes_true(30s, () => tab.is_visible(refusal) and not named(tab).is_empty())
    expect named(tab) == ["That day's saved moves leave 101 in Pen 2."] and is_unanswered(tab)
    expect pens_of_101_and_102(yard) == ("Pen 2", "Pen 1")
    tab.click(came_earlier)
    tab.click("Record move")
    expect pens_of_101_and_102(yard) == ("Pen 2", "Hospital")
  })
}

test "a move that raises no question can be filled in and sent while offline" {
  play(() => {
    yard = stocked_yard()
    tab = open_move_form(yard, animal: "101")
    tab.set_network(:offline)
    tab.type("To pen", yard.pen("Hospital"))
    tab.click("Record move")
    tab.set_network(:ok)
    expect becomes_true(30s, () => pen_of(yard, "101") == "Hospital")
  })
}

test "an answer doesn't cover an animal that's named after it was given" {
  is_offline = each(false, true)
  play(() => {
    yard = stocked_yard()
    tab = asking_about_101(yard)
    tab.click(came_last)
    if is_offline { tab.set_network(:offline) }
    yard.move(0, "Pen 1", "102")
    wait(1s)
    tab.click("Record move")
    tab.set_network(:ok)
    wait(30s)
    expect pens_of_101_and_102(yard) == ("Pen 2", "Pen 1") and is_unanswered(tab)
    expect named(tab) == [
      "That day's saved moves leave 101 in Pen 2.",
      "That day's saved moves leave 102 in Pen 1.",
    ]
  })
}

test "an answer doesn't carry over to another pen or day" {
  play(() => {
    yard = stocked_yard()
    for day in [0, 1] { yard.move(day, "Pen 2", "101") }
    tab = open_move_form(yard, animal: "101")
    tab.type("To pen", yard.pen("Hospital"))
    tab.click(came_last)
    (field, entry) = each(("To pen", yard.pen("Pen 1")), ("Moved on", "{march(0)}"))
    tab.type(field, entry)
    expect named(tab).size == 1 and is_unanswered(tab)
  })
}

test "when two people move one animal on one day at once, the second is asked" {
  play(() => {
    yard = stocked_yard()
    (movers, pens) = ([copy yard.hand, copy yard.owner], ["Hospital", "Pen 2"])
    moving = pens.map(pen => Server.moves.record(yard.ids("101"), NewMove {
      date: march(0),
      pen_id: yard.pen(pen),
    }))

    simulate(only: [], () => {
      is_saved = tasks.map_index(2, i => movers[i].post_call(moving[i]).status() == 200)
      expect is_saved[0] != is_saved[1]
      expect pen_of(yard, "101") == if is_saved[0] { pens[0] } else { pens[1] }
    })
  })
}
