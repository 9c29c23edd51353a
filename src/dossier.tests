import test_tabs { BrowserTab, css }
import server/scenarios
import ./crew { stocked_yard }
import ./main { play }

with scenarios, test_tabs

// The first day and the length of the bar that this finds, counting from the drawing's first day.
fn bar(tab: BrowserTab, selector: Str) -> Text {
  "{tab.attribute(css(selector), "x") else "?"}+{tab.attribute(css(selector), "width") else "?"}"
}

test "an animal's screen gives its clear date, each hold, a drawing of them, and its history" {
  play(() => {
    yard = stocked_yard()
    yard.move(-8, "Pen 2", "101")
    _ = yard.treat(-20, "101", 4, "Banamine")
    _ = yard.treat_pen(-8, "Pen 1", 28)
    _ = yard.treat_pen(-7, "Pen 1", 60)  // It had left by then.
    _ = yard.treat(0, "101", 3)
    tab = yard.shipper.open_tab("/animals")
    tab.click("101")

    expect tab.texts(css(".verdict h2, .verdict p")) == [
      "Held. Clear on Mar 20, 2027, in 19 days",
      "Was in Pen 1 when an unknown animal got Nuflor on Feb 20, 28-day wait. Ends Mar 20.",
      "Got Draxxin on Feb 28, 3-day wait. Ends Mar 3.",
    ]

    // The drawing runs from February 1 through March 19.
    expect tab.texts(css(".lane-label"))
      == ["Pen 1", "Pen 2", "Banamine", "Nuflor in Pen 1", "Draxxin"]
    expect tab.attribute(css("svg.lane-over"), "viewBox") == "0 0 47 10"
    expect tab.attribute(css(".lane-over line"), "x1") == "28.5"
    expect bar(tab, "[aria-label^='Pen 1'] rect") == "0+20"
    expect bar(tab, "[aria-label^='Pen 2'] rect") == "19+10"
    expect bar(tab, ".lane-over rect") == "7+4"
    expect bar(tab, ".lane-holding[aria-label^='Nuflor'] rect") == "19+28"

    expect tab.texts(css(".history .headline")) == [
      "Treated with Draxxin, 3-day wait",
      "Unknown animal in Pen 1 treated with Nuflor, 28-day wait",
      "Moved to Pen 2",
      "Treated with Banamine, 4-day wait",
      "Arrived in Pen 1",
    ]
  })
}

test "it says when an animal is clear, shipped or flagged" {
  play(() => {
    yard = stocked_yard()
    _ = yard.treat(-3, "101", 4)
    tab = yard.vet.open_tab("/animals/{yard.id("101")}")
    expect tab.texts(css(".verdict h2, .verdict p"))
      == ["Clear to ship", "Its last wait ended on Mar 1, 2027."]
    _ = yard.ship("101")
    tab.reload()
    expect tab.texts(css(".verdict h2")) == ["Shipped on Mar 1, 2027"]

    tab.click("Record a treatment")
    expect tab.value("Ear tag") == "101"
    _ = yard.treat(0, "101", 5)
    tab.visit("/animals/{yard.id("101")}")
    expect tab.texts(css(".verdict h2")) == ["Shipped on Mar 1, 2027, and flagged"]
    tab.visit("/animals/nobody")
    expect tab.is_visible("That animal isn't on record.")
  })
}
