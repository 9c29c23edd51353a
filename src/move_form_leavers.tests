// The move form, on a day when some of a pen's animals have left the yard.
import test_tabs { BrowserTab, css, role }
import server/scenarios { wait }
import ./crew { Yard, empty_yard, stocked_yard }
import ./main { play }
import ./move_form { open_move_form }
import ./dossier
import ./shipments
import ./departures

with scenarios, test_tabs

// 101, 102 and 103 have been in Pen 1 since February 1, and 103 is held until March 13.
fn yard_before_loading() -> Yard {
  yard = empty_yard(["Pen 1", "Hospital", "Loading"])
  yard.arrive(-27, "Pen 1", "101 to 103")
  _ = yard.treat(-5, "103", 18)
  yard
}

// The tags under "The whole pen", and those under "Left the yard that day".
fn offered(tab: BrowserTab) -> (Text, Text) {
  (
    tab.texts(css(".stack > .tiles label")).join(" "),
    tab.texts(css(".leavers .tiles label")).join(" "),
  )
}

fn ticked(tab: BrowserTab) -> Text { tab.texts(css(".tiles label:has(:checked)")).join(" ") }

fn warning(tab: BrowserTab) -> Text { tab.texts(css(".leavers-warning")).join(" ") }

fn warning_of(count: Str, tags: Str) -> Text {
  "{count} in this move left the yard that day: {tags}. Include an animal only if it made this move before it left."
}

fn save_move(tab: BrowserTab, yard: Yard, to_pen: Str) {
  tab.type("To pen", yard.pen(to_pen))
  tab.click("Record move")
}

fn pens_on_sheet(yard: Yard, load: Str) -> List<Text> {
  yard.shipper.send(Server.shipments.one(load)).animals.map(it => "{it.tag} {it.pen}")
}

fn pen_and_clear_date(yard: Yard, tag: Str) -> Text {
  animal = yard.shipper.send(Server.dossier.of_animal(yard.id(tag))).animal
  "{animal.pen} {animal.clear_on?.date() else panic("it was never held")}"
}

test "moving the whole pen after a load has gone moves just the animal that stayed" {
  play(() => {
    yard = yard_before_loading()
    load = yard.ship("101 102")
    tab = open_move_form(yard, from: "Pen 1")
    expect offered(tab) == ("103", "101 102") and tab.is_visible("Left the yard that day")
    expect ticked(tab) == ""
    tab.click("The whole pen (1 animal)")
    expect ticked(tab) == "103" and warning(tab) == ""
    save_move(tab, yard, "Hospital")
    _ = yard.treat_pen(1, "Hospital", 28)
    expect yard.flagged(load) == ""
    expect pens_on_sheet(yard, load) == ["101 Pen 1", "102 Pen 1"]
    expect pen_and_clear_date(yard, "103") == "Hospital 2027-03-29"
  })
}

test "an animal that died that day isn't part of the whole pen" {
  play(() => {
    yard = yard_before_loading()
    yard.hand.send(Server.departures.take_off(yard.id("103"), "Died"))
    tab = open_move_form(yard, from: "Pen 1")
    expect tab.is_visible("The whole pen (2 animals)") and offered(tab) == ("101 102", "103")

    _ = yard.ship("101 102")
    tab.reload()
    expect offered(tab) == ("", "101 102 103") and not tab.screen().contains("The whole pen")
    expect tab.is_visible("No animals were still in that pen at the end of that day.")
  })
}

test "animals that left on a later day are part of the whole pen, and a late move flags them" {
  play(() => {
    yard = yard_before_loading()
    load = yard.ship("101 102")
    tab = open_move_form(yard, from: "Pen 1")
    tab.type("Moved on", "2027-02-28")
    expect offered(tab) == ("101 102 103", "") and not tab.is_visible("Left the yard that day")
    tab.click("The whole pen (3 animals)")
    expect warning(tab) == ""
    save_move(tab, yard, "Hospital")
    _ = yard.treat_pen(0, "Hospital", 28)
    expect yard.flagged(load) == "101 102"
    expect pen_and_clear_date(yard, "103") == "Hospital 2027-03-28"
  })
}

test "a load that was marked late counts as gone from the day that it left" {
  play(() => {
    yard = stocked_yard()
    _ = yard.ship_on(-2, "101 102")
    tab = open_move_form(yard, from: "Pen 1")
    tab.type("Moved on", "2027-02-25")
    expect offered(tab) == ("101 102 103", "") and tab.is_visible("The whole pen (3 animals)")
    tab.type("Moved on", "2027-02-26")
    expect offered(tab) == ("103", "101 102") and tab.is_visible("Left the yard that day")
    expect yard.move(-1, "Pen 2", "101") fails e
      and e.message.starts_with("101 had already left, on Feb 26")
  })
}

type Way = singly | all_together | by_tag

test "a hand records the morning's move of animals that have left, and it flags their load" {
  way = each(Way.singly, Way.all_together, Way.by_tag)
  play(() => {
    yard = yard_before_loading()
    load = yard.ship("101 102")
    tab = open_move_form(yard, from: "Pen 1")
    match way {
      :singly => for tag in ["101", "102"] { tab.click(role(:checkbox, tag)) }
      :all_together => tab.click("All that left (2 animals)")
      :by_tag => for tag in ["101", "102"] {
        tab.type("Animals that moved", tag)
        tab.click(role(:option, "{tag} left Mar 1, 2027"))
      }
    }

    expect ticked(tab) == "101 102" and warning(tab) == warning_of("2 animals", "101, 102")
    save_move(tab, yard, "Loading")
    expect pens_on_sheet(yard, load) == ["101 Loading", "102 Loading"]
    _ = yard.treat_pen(1, "Loading", 5)
    expect yard.flagged(load) == "101 102"
    expect pen_and_clear_date(yard, "103") == "Pen 1 2027-03-13"
  })
}

test "animals are shown as having left only on their day, and under the pen that they left from" {
  play(() => {
    yard = yard_before_loading()
    _ = yard.ship("101 102")
    wait(48h)
    tab = open_move_form(yard, from: "Pen 1")
    tab.type("Moved on", "2027-03-02")
    expect offered(tab) == ("103", "")
    tab.type("Moved on", "2027-03-01")
    expect offered(tab) == ("103", "101 102") and tab.is_visible("The whole pen (1 animal)")

    yard.move(1, "Loading", "101")
    yard.move(1, "Hospital", "102", is_visit: true)
    wait(1s)  // The open form hears of those moves.
    tab.type("From pen", yard.pen("Loading"))
    expect offered(tab) == ("", "101")
    tab.type("From pen", yard.pen("Hospital"))
    expect offered(tab) == ("", "")
    expect tab.is_visible("The records have no animals in that pen on that day.")
    tab.type("From pen", yard.pen("Pen 1"))
    expect offered(tab) == ("103", "102")
  })
}

test "an animal that's put back is part of the whole pen again" {
  play(() => {
    yard = yard_before_loading()
    _ = yard.ship("101 102")
    yard.shipper.send(yard.putting_back("102"))
    tab = open_move_form(yard, from: "Pen 1")
    expect tab.is_visible("The whole pen (2 animals)") and offered(tab) == ("102 103", "101")
  })
}

test "the form names chosen animals that are shipped while it's open, and can still be saved" {
  play(() => {
    yard = yard_before_loading()
    tab = open_move_form(yard, from: "Pen 1")
    tab.click("The whole pen (3 animals)")
    expect warning(tab) == ""
    load = yard.ship("101 102")
    wait(1s)
    expect warning(tab) == warning_of("2 animals", "101, 102")
    expect offered(tab) == ("103", "101 102") and ticked(tab) == "103 101 102"

    tab.click(role(:checkbox, "101"))
    expect warning(tab) == warning_of("1 animal", "102")
    save_move(tab, yard, "Loading")
    expect pens_on_sheet(yard, load) == ["101 Pen 1", "102 Loading"]
  })
}

test "the form names a chosen animal that left, whichever pen is shown and however it was chosen" {
  play(() => {
    yard = yard_before_loading()
    yard.hand.send(Server.departures.take_off(yard.id("103"), "Died"))
    _ = yard.ship("101")
    tab = open_move_form(yard, animal: "103")
    expect warning(tab) == warning_of("1 animal", "103")

    tab.type("Moved on", "2027-02-28")
    tab.type("From pen", yard.pen("Pen 1"))
    tab.click("The whole pen (3 animals)")
    expect warning(tab) == ""
    tab.type("From pen", yard.pen("Hospital"))
    tab.type("Moved on", "2027-03-01")
    expect warning(tab) == warning_of("2 animals", "101, 103")
  })
}

test "the form names every chosen animal that left, in the order of their tags" {
  play(() => {
    yard = yard_before_loading()
    yard.arrive(0, "Pen 1", "1 to 12")
    _ = yard.ship("12 11 10 9 8 7 6 5 4 3 2 1")
    tab = open_move_form(yard, from: "Pen 1")
    tab.click("All that left (12 animals)")
    expect warning(tab) == warning_of("12 animals", "1, 2, 3, 4, 5, 6, 7, 8, 9, 10, 11, 12")
  })
}
