// Moving what's left in a pen on a day when some of its animals have left the yard.
import test_tabs { BrowserTab, css }
import server/scenarios
import ./crew { Yard, empty_yard }
import ./main { march, play }
import ./dossier
import ./shipments
import ./departures

with scenarios, test_tabs

// 101, 102 and 103 have been in Pen 1 since February 1, and 103 is held until March 13.
fn yard_before_loading() -> Yard {
  yard = empty_yard(["Pen 1", "Hospital", "Loading"])
  yard.arrive(-27, "Pen 1", "101 to 103")
  _ = yard.treat(-5, "103", 18)
  yard
}

fn open_pen_1(yard: Yard) -> BrowserTab {
  yard.hand.open_tab("/moves/new?from={yard.pen("Pen 1")}")
}

fn save_move(tab: BrowserTab, yard: Yard, to_pen: Str) {
  tab.type("To pen", yard.pen(to_pen))
  tab.click("Record move")
}

fn pens_on_sheet(yard: Yard, load: Str) -> List<Text> {
  yard.shipper.send(Server.shipments.one(load)).animals.map(it => "{it.tag} {it.pen}")
}

fn pen_and_clear_date(yard: Yard, tag: Str) -> Text {
  animal = yard.shipper.send(Server.dossier.of_animal(yard.id(tag))).animal
  "{animal.pen} {animal.clear_on else panic("it was never held")}"
}

test "moving the whole pen after a load has gone moves just the animal that stayed" {
  play(() => {
    yard = yard_before_loading()
    load = yard.ship("101 102")
    tab = open_pen_1(yard)
    tab.click("The whole pen (1 animal)")
    save_move(tab, yard, "Hospital")
    _ = yard.treat_pen(1, "Hospital", 28)
    expect yard.flagged(load) == ""
    expect pens_on_sheet(yard, load) == ["101 Pen 1", "102 Pen 1"]
    expect pen_and_clear_date(yard, "103") == "Hospital 2027-03-29"
  })
}

test "an animal that died that day isn't part of the whole pen" {
  play(() => {
    yard = yard_before_loading()
    yard.hand.send(Server.departures.take_off(yard.id("103"), "Died"))
    expect open_pen_1(yard).is_visible("The whole pen (2 animals)")
  })
}

test "animals that left on a later day are part of the whole pen, and a late move flags them" {
  play(() => {
    yard = yard_before_loading()
    load = yard.ship("101 102")
    tab = open_pen_1(yard)
    tab.type("Moved on", "2027-02-28")
    tab.click("The whole pen (3 animals)")
    save_move(tab, yard, "Hospital")
    _ = yard.treat_pen(0, "Hospital", 28)
    expect yard.flagged(load) == "101 102"
    expect pen_and_clear_date(yard, "103") == "Hospital 2027-03-28"
  })
}
