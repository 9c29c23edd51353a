import test_tabs { css }
import server/scenarios { becomes_true, wait }
import ./crew { stocked_yard }
import ./main { march, play, wait_until_a_minute_to_midnight }

with scenarios, test_tabs

test "the veterinarian treats one animal, and the shipping manager sees when it clears and why" {
  play(() => {
    yard = stocked_yard()
    (clinic, office) = (yard.vet.open_tab("/treatments/new"), yard.shipper.open_tab("/animals"))
    clinic.type("Ear tag", "102")
    clinic.type("Medicine", "Draxxin")
    clinic.type("Days to wait", "18")
    expect clinic.is_visible("Holds 1 animal until Mar 19, 2027: 102.")
    clinic.click("Record treatment")

    expect becomes_true(5s, () => office.is_visible("Got Draxxin on Mar 1, 18-day wait"))
    expect office.texts(css("tbody .badge")) == ["Clear", "Held", "Clear", "Clear", "Clear"]
    expect office.texts(css(".clear-date"))[..2] == ["No treatments", "Mar 19, 2027 in 18 days"]
  })
}

test "an unreadable tag holds whoever was in the pen that day, wherever they are now" {
  play(() => {
    yard = stocked_yard()
    yard.move(-3, "Pen 2", "101")  // It left the day before.
    yard.move(-2, "Pen 2", "102")  // It left that day.
    yard.move(-2, "Pen 1", "201", is_visit: true)
    yard.move(-1, "Pen 1", "202")  // It came the day after.
    tab = yard.vet.open_tab("/treatments/new")
    tab.click("Its tag was unreadable")
    tab.type("Pen it was in", yard.pen("Pen 1"))
    tab.type("Medicine", "Nuflor")
    tab.type("Given on", "2027-02-26")
    tab.type("Days to wait", "28")
    expect tab.is_visible("Holds 3 animals until Mar 26, 2027: 102, 103, 201.")
    tab.click("Record treatment")

    expect yard.held() == "102 103 201"
    reason = "Was in Pen 1 when an unknown animal got Nuflor on Feb 26, 28-day wait"
    expect yard.shipper.open_tab("/animals").texts(css(".reason")) == [reason, reason, reason]
  })
}

test "every hold is listed, and each goes at the midnight that ends it, with no reload" {
  play(() => {
    yard = stocked_yard()
    _ = yard.treat(0, "201", 2)
    _ = yard.treat_pen(-5, "Pen 2", 9)
    wait_until_a_minute_to_midnight()
    tab = yard.shipper.open_tab("/animals?search=201")
    expect tab.texts(css(".reason")) == [
      "Was in Pen 2 when an unknown animal got Nuflor on Feb 23, 9-day wait",
      "Got Draxxin on Feb 28, 2-day wait",
    ]

    wait(70s)
    expect tab.count(css(".reason")) == 1
    expect tab.texts(css(".clear-date")) == ["Mar 4, 2027 in 2 days"]
  })
}

test "a late move into a treated pen holds the animal too" {
  play(() => {
    yard = stocked_yard()
    _ = yard.treat_pen(-2, "Hospital", 28)
    expect yard.held() == ""
    yard.move(-4, "Hospital", "103")
    expect yard.held() == "103"
  })
}

test "an unknown tag, an impossible wait and a day to come are each explained" {
  play(() => {
    yard = stocked_yard()
    tab = yard.vet.open_tab("/treatments/new")
    tab.type("Ear tag", "10")
    tab.type("Medicine", "Draxxin")
    tab.type("Days to wait", "-1")
    tab.click("Record treatment")
    expect tab.is_visible("Enter a whole number of days, from 0 to 999.")
    tab.type("Days to wait", "18")
    tab.click("Record treatment")
    expect tab.is_visible("No animal has that tag.")
    expect yard.treat(2, "101", 18) fails e and e.message.contains("hasn't come yet")
    expect yard.held() == ""
  })
}

test "a medicine and a wait that were typed are still there after a reload, or a look at another screen" {
  (is_correction, is_reloaded) = (each(false, true), each(false, true))
  play(() => {
    yard = stocked_yard()
    id = yard.treat(0, "101", 18)
    tab = yard.vet.open_tab(
      if is_correction { "/treatments/{id}/correct" } else { "/treatments/new" }
    )
    typed = [("Medicine", "Nuflor"), ("Days to wait", "28")]
    for (field, text) in typed { tab.type(field, text) }
    if is_reloaded {
      tab.reload()
    } else {
      tab.click("Log")
      tab.back()
    }

    for (field, text) in typed { expect tab.value(field) == text }
  })
}

// ## Putting mistakes right

test "once the animal is identified, a correction frees its pen mates and their shipments" {
  play(() => {
    yard = stocked_yard()
    load = yard.ship("103")
    tab = yard.vet.open_tab("/treatments/{yard.treat_pen(-2, "Pen 1", 28)}")
    expect yard.held() == "101 102" and yard.flagged(load) == "103"
    tab.click("Correct")
    tab.click("I read its tag")
    tab.type("Ear tag", "102")
    tab.click("Save correction")
    expect tab.texts(css(".stats dd")) == ["Feb 26, 2027", "28 days", "Mar 26, 2027"]
    expect yard.held() == "102" and yard.flagged(load) == ""
  })
}

test "a correction that's refused leaves the old hold in place" {
  play(() => {
    yard = stocked_yard()
    id = yard.treat(0, "101", 18)
    dose = Dose { date: march(0), medicine: "Draxxin", wait_days: 18 }
    expect yard.vet.send(Server.treatments.correct(id, dose, :tag("999"))) fails _
    expect yard.held() == "101"
  })
}

test "a correction that keeps its animal can't be dated after that has left" {
  play(() => {
    yard = stocked_yard()
    _ = yard.ship("101")
    id = yard.treat(0, "101", 18)
    wait(24h)
    dose = Dose { date: march(2), medicine: "Draxxin", wait_days: 18 }
    expect yard.vet.send(Server.treatments.correct(id, dose, none)) fails e
      and e.message.starts_with("101 had already left")
  })
}

test "only the veterinarian strikes out a treatment, once, and the log keeps it and the reason" {
  play(() => {
    yard = stocked_yard()
    id = yard.treat(0, "101", 18)
    expect not yard.shipper.open_tab("/treatments/{id}").is_visible("Strike out")
    expect yard.shipper.send(Server.treatments.strike(id, "I need it")) fails e
      and e.kind is :forbidden

    tab = yard.vet.open_tab("/treatments/{id}")
    tab.click("Strike out")
    tab.type("Why?", "Entered twice")
    tab.click("Strike it out")
    expect tab.is_visible("Vera struck this out on Mar 1, 2027, so it holds nothing: Entered twice")
    expect yard.held() == ""
    expect yard.owner.send(Server.treatments.strike(id, "Again")) fails e
      and e.message == "That treatment has already been struck out or corrected."

    tab.visit("/animals/{yard.id("101")}")
    expect tab.texts(css(".headline.struck")) == ["Treated with Draxxin, 18-day wait"]
    expect tab.is_visible("Struck out: Treated with Draxxin, 18-day wait, on Feb 28, 2027")
  })
}
