import calls { ExportCall }
import tasks
import test_tabs { css }
import server/scenarios { becomes_true, kill, start, wait }
import ./crew { Yard, stocked_yard }
import ./moves { NewMove }
import ./main { march, play }
import ./shipping { NewShipment }
import ./treatments { NewTreatment }
import ./shipments

with scenarios, test_tabs

test "a late treatment flags the animals that it would have held, and no others" {
  play(() => {
    yard = stocked_yard()
    early = yard.ship("101 201", "Plains Packing")
    wait(48h)
    _ = yard.ship("102", "Valley Beef")  // It goes on March 3, the day that the wait ends.
    _ = yard.ship("202", "Valley Beef")

    clinic = yard.vet.open_tab("/treatments/new")
    clinic.click("Its tag was unreadable")
    clinic.type("Pen it was in", yard.pen("Pen 1"))
    clinic.type("Medicine", "Banamine")
    clinic.type("Given on", "2027-02-27")
    clinic.type("Days to wait", "4")
    expect clinic.is_visible("Flags 1 animal that was shipped before this wait was over: 101.")
    clinic.click("Record treatment")

    office = yard.shipper.open_tab("/shipments")
    expect office.texts(css("tbody .badge")) == ["Clear", "Clear", "1 flagged"]
    office.click("Mar 1, 2027")
    expect office.address() == "/shipments/{early}"
    expect office.texts(css(".flags .tag")) == ["101"]
    expect office.has_text(
      css(".flags"),
      "2 days early. Was in Pen 1 when an unknown animal got Banamine on Feb 27",
    )
    expect office.has_text(css(".flags"), "Vera entered the treatment after the load had gone")
    expect office.texts(css("tbody .badge")) == ["Flagged", "Clear"]
  })
}

test "a late move into a treated pen flags a shipment, and every open screen says so" {
  play(() => {
    yard = stocked_yard()
    _ = yard.treat_pen(-3, "Hospital", 28)
    load = yard.ship("101 102")
    tab = yard.shipper.open_tab("/animals")
    expect tab.count(css(".flag-banner")) == 0

    yard.move(-2, "Hospital", "102", is_visit: true)
    expect yard.flagged(load) == ""
    yard.move(-3, "Hospital", "101", is_visit: true)
    expect becomes_true(5s, () => tab.is_visible("1 shipped animal is flagged."))
    tab.click("See the shipment")
    expect tab.texts(css(".flags .tag")) == ["101"]
    expect tab.has_text(css(".flags"), "A move or a correction, entered after the load had gone")
  })
}

test "a late move out of the pen, before its treatment, takes the flag away" {
  play(() => {
    yard = stocked_yard()
    load = yard.ship("101 102")
    _ = yard.treat_pen(-3, "Pen 1", 28)
    expect yard.flagged(load) == "101 102"
    yard.move(-4, "Pen 2", "101")
    expect yard.flagged(load) == "102"
  })
}

test "a pen's treatment flags those that were shipped from it that day, but not the day before" {
  play(() => {
    yard = stocked_yard()
    first = yard.ship("101")
    wait(24h)
    second = yard.ship("102")
    _ = yard.treat_pen(2, "Pen 1", 28)
    expect yard.flagged(first) == "" and yard.flagged(second) == "102"
  })
}

test "a flag outlasts the wait and a restart" {
  play(() => {
    yard = stocked_yard()
    load = yard.ship("101")
    _ = yard.treat(0, "101", 2)
    wait(72h)
    kill()
    start([])
    expect yard.flagged(load) == "101"
  })
}

fn shipping_101(yard: Yard) -> ExportCall<Text> {
  Server.shipping.ship(yard.ids("101"), NewShipment { date: march(1), destination: "Plains" })
}

fn treating_101() -> ExportCall<Text> {
  Server.treatments.record(NewTreatment {
    date: march(1),
    subject: :tag("101"),
    medicine: "Draxxin",
    wait_days: 18,
  })
}

fn expect_101_refused_or_flagged(yard: Yard, was_shipped: Bool) {
  flagged_counts = yard.shipper.send(Server.shipments.list()).map(it => it.flagged_count)
  if was_shipped {
    expect flagged_counts == [1]
  } else {
    expect flagged_counts.is_empty() and yard.held() == "101"
  }
}

// In each race, the yard is stocked outside the simulation, so that it varies only the two calls.
test "when a treatment races a shipment, the animal is either refused or flagged" {
  play(() => {
    yard = stocked_yard()
    shipping = shipping_101(yard)
    simulate(only: [], () => {
      replies = tasks.map_index(2, i => {
        if i == 0 { yard.shipper.post_call(shipping) } else { yard.vet.post_call(treating_101()) }
      })

      expect replies[1].status() == 200
      expect_101_refused_or_flagged(yard, replies[0].status() == 200)
    })
  })
}

test "when a move into a treated pen races a shipment, the animal is either refused or flagged" {
  play(() => {
    yard = stocked_yard()
    _ = yard.treat_pen(1, "Hospital", 18)
    shipping = shipping_101(yard)
    moving =
      Server.moves.record(yard.ids("101"), NewMove { date: march(1), pen_id: yard.pen("Hospital") })
    simulate(only: [], () => {
      replies = tasks.map_index(2, i => {
        if i == 0 { yard.shipper.post_call(shipping) } else { yard.hand.post_call(moving) }
      })

      expect replies[1].status() == 200
      expect_101_refused_or_flagged(yard, replies[0].status() == 200)
    })
  })
}

test "when a treatment races a put-back, the animal is either flagged or back and held" {
  play(() => {
    yard = stocked_yard()
    load = yard.ship("101")
    putting_back = yard.putting_back("101")
    simulate(only: [], () => {
      replies = tasks.map_index(2, i => {
        if i == 0 {
          yard.shipper.post_call(putting_back)
        } else {
          yard.vet.post_call(treating_101())
        }
      })

      expect replies[1].status() == 200
      expect (replies[0].status(), yard.flagged(load), yard.held()) is (200, "", "101")
        | (403, "101", "")
    })
  })
}

test "the warning reaches a shipping manager who is still on the sheet of their last load" {
  play(() => {
    yard = stocked_yard()
    _ = yard.ship("101")
    tab = yard.shipper.open_tab("/shipments/{yard.ship("201")}")
    _ = yard.treat(0, "101", 18)
    expect becomes_true(5s, () => tab.is_visible("1 shipped animal is flagged."))
  })
}

test "every screen has the warning and a withdrawn flag's notice, and neither is printed" {
  play(() => {
    yard = stocked_yard()
    (flagged, clear) = (yard.ship("101"), yard.ship("201"))
    treatment = yard.treat(0, "101", 18)
    _ = yard.treat_pen(0, "Pen 1", 28)
    yard.move(-1, "Hospital", "101")
    tab = yard.owner.open_tab("/")
    addresses = """
      / /animals /animals/{yard.id("102")} /arrivals/new /moves/new /log /settings /people /account
      /treatments /treatments/new /treatments/{treatment} /treatments/{treatment}/correct
      /shipments /shipments/{flagged} /shipments/{clear}
      """

    without = addresses.words().list().filter(address => {
      tab.visit(address)
      not tab.is_visible("1 shipped animal is flagged.")
        or not tab.is_visible("1 flag was withdrawn.")
    })

    expect without.join(" ") == ""
    tab.set_printing(true)
    expect not tab.is_visible("1 shipped animal is flagged.")
    expect not tab.is_visible("1 flag was withdrawn.")
  })
}
