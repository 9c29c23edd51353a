// README.md's example, step for step. If this has to change, so does that.
import test_tabs { css }
import server/scenarios
import ./account { signed_in }
import ./main { play }

with scenarios, test_tabs

test "an owner goes from an empty yard to a hold, a load and a flag, all by the forms" {
  play(() => {
    tab = signed_in("admin").open_tab("/")
    tab.click("Setup")
    for pen in ["Pen 1", "Pen 2"] {
      tab.type("New pen", pen)
      tab.click("Add pen")
    }

    for (pen, tags) in [("Pen 1", "101 to 103"), ("Pen 2", "201")] {
      tab.click("Animals")
      tab.click("Record an arrival")
      tab.type("Into pen", pen)
      tab.type("Ear tags", tags)
      tab.click("Record arrival")
    }

    for label in ["Treatments", "Record a treatment", "Its tag was unreadable"] { tab.click(label) }
    tab.type("Pen it was in", "Pen 1")
    tab.type("Medicine", "Nuflor")
    tab.type("Days to wait", "28")
    tab.click("Record treatment")

    tab.click("Animals")
    expect tab.texts(css("tbody .tag")) == ["101", "102", "103", "201"]
    expect tab.texts(css("tbody .badge")) == ["Held", "Held", "Held", "Clear"]
    held = "Mar 29, 2027 in 28 days"
    expect tab.texts(css(".clear-date")) == [held, held, held, "No treatments"]
    reason = "Was in Pen 1 when an unknown animal got Nuflor on Mar 1, 28-day wait"
    expect tab.texts(css(".reason")) == [reason, reason, reason]

    for label in ["Load 201", "Ship this load"] { tab.click(label) }
    tab.type("Going to", "Plains Packing")
    tab.click("Mark as shipped")

    for label in ["Treatments", "Record a treatment"] { tab.click(label) }
    tab.type("Ear tag", "201")
    tab.type("Medicine", "Draxxin")
    tab.type("Days to wait", "18")
    tab.click("Record treatment")

    expect tab.is_visible("1 shipped animal is flagged.")
    tab.click("See the shipment")
    expect tab.texts(css(".flags :is(.tag, strong, small)")) == [
      "201",
      "18 days early.",
      "Owner entered the treatment after the load had gone, on Mar 1, 2027, 9:00 AM.",
    ]
  })
}
