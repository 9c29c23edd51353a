import tasks
import test_tabs { css }
import server/scenarios { becomes_true, kill, start, wait }
import ./crew { Yard, stocked_yard }
import ./main { march, play }
import ./shipping { NewShipment }
import ./treatments { NewTreatment }
import ./shipments

with scenarios, test_tabs

test "a late treatment flags the animals that it would have held, and no others" {
  play(() => {
    yard = stocked_yard()
    early = yard.ship("101 201", "Plains Packing")
    wait(48h)
    _ = yard.ship("102", "Valley Beef")  // It goes on March 3, the day that the wait ends.
    _ = yard.ship("202", "Valley Beef")

    clinic = yard.vet.open_tab("/treatments/new")
    clinic.click("Its tag was unreadable")
    clinic.type("Pen it was in", yard.pen("Pen 1"))
    clinic.type("Medicine", "Banamine")
    clinic.type("Given on", "2027-02-27")
    clinic.type("Days to wait", "4")
    expect clinic.is_visible("Flags 1 animal that was shipped before this wait was over: 101.")
    clinic.click("Record treatment")

    office = yard.shipper.open_tab("/shipments")
    expect office.texts(css("tbody .badge")) == ["Clear", "Clear", "1 flagged"]
    office.click("Mar 1, 2027")
    expect office.address() == "/shipments/{early}"
    expect office.texts(css(".flags .tag")) == ["101"]
    expect office.has_text(
      css(".flags"),
      "2 days early. Was in Pen 1 when an unknown animal got Banamine on Feb 27",
    )
    expect office.has_text(css(".flags"), "Vera entered the treatment after the load had gone")
    expect office.texts(css("tbody .badge")) == ["Flagged", "Clear"]
  })
}

test "a late move into a treated pen flags a shipment, and every open screen says so" {
  play(() => {
    yard = stocked_yard()
    _ = yard.treat_pen(-3, "Hospital", 28)
    load = yard.ship("101 102")
    tab = yard.shipper.open_tab("/animals")
    expect tab.count(css(".flag-banner")) == 0

    yard.move(-2, "Hospital", "102", is_visit: true)
    expect yard.flagged(load) == ""
    yard.move(-3, "Hospital", "101", is_visit: true)
    expect becomes_true(5s, () => tab.is_visible("1 shipped animal is flagged."))
    tab.click("See the shipment")
    expect tab.texts(css(".flags .tag")) == ["101"]
    expect tab.has_text(css(".flags"), "A move or a correction, entered after the load had gone")
  })
}

test "a late move out of the pen, before its treatment, takes the flag away" {
  play(() => {
    yard = stocked_yard()
    load = yard.ship("101 102")
    _ = yard.treat_pen(-3, "Pen 1", 28)
    expect yard.flagged(load) == "101 102"
    yard.move(-4, "Pen 2", "101")
    expect yard.flagged(load) == "102"
  })
}

test "a pen's treatment flags those that were shipped from it that day, but not the day before" {
  play(() => {
    yard = stocked_yard()
    first = yard.ship("101")
    wait(24h)
    second = yard.ship("102")
    _ = yard.treat_pen(2, "Pen 1", 28)
    expect yard.flagged(first) == "" and yard.flagged(second) == "102"
  })
}

test "a flag outlasts the wait and a restart" {
  play(() => {
    yard = stocked_yard()
    load = yard.ship("101")
    _ = yard.treat(0, "101", 2)
    wait(72h)
    kill()
    start([])
    expect yard.flagged(load) == "101"
  })
}

test "when a treatment races a shipment, the animal is either refused or flagged" {
  play(() => {
    simulate(only: [], () => {
      yard = stocked_yard()
      shipping = Server.shipping.ship(yard.ids("101"), NewShipment { destination: "Plains" })
      given = NewTreatment {
        date: march(1),
        subject: :tag("101"),
        medicine: "Draxxin",
        wait_days: 18,
      }

      replies = tasks.map_index(2, i => {
        if i == 0 {
          yard.shipper.post_call(shipping)
        } else {
          yard.vet.post_call(Server.treatments.record(given))
        }
      })

      expect replies[1].status() == 200
      flagged_counts = yard.shipper.send(Server.shipments.list()).map(it => it.flagged_count)
      if replies[0].status() == 200 {
        expect flagged_counts == [1]
      } else {
        expect flagged_counts.is_empty() and yard.held() == "101"
      }
    })
  })
}
