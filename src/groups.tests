import tasks
import test_tabs { css }
import extra/data_table { Query }
import server/scenarios { kill, start, wait }
import ./crew { Yard, stocked_yard }
import ./main { march, play }
import ./logbook
import ./shipments
import ./shipping { NewShipment }
import ./treatments { Dose, NewTreatment }

with scenarios, test_tabs

fn entry_count(yard: Yard) -> Int { yard.hand.send(Server.logbook.list(Query {})).total }

fn giving(group: NewGroup, day: Int = 0) -> calls.ExportCall<Text> {
  Server.treatments.record(NewTreatment {
    date: march(day),
    subject: :group(group),
    medicine: "Draxxin",
    wait_days: 18,
  })
}

test "a group is one entry that holds just its animals, wherever they're moved" {
  play(() => {
    yard = stocked_yard()
    before = entry_count(yard)
    _ = yard.treat_group(0, "101 to 102, 201", :all, 18)
    expect entry_count(yard) == before + 1 and yard.held() == "101 102 201"
    yard.move(-1, "Hospital", "101")
    kill()
    start([])
    tab = yard.shipper.open_tab("/animals")
    held = "Mar 18, 2027 in 17 days"
    expect tab.texts(css(".clear-date")) == [held, held, "No treatments", held, "No treatments"]
    reason = "All 3 animals in its group got Draxxin on Feb 28, 18-day wait"
    expect tab.texts(css(".reason")) == [reason, reason, reason]
    expect yard.ship("201") fails e and e.message.contains("201 is held until Mar 18, 2027")
  })
}

test "a group is refused whole, with the tag that's at fault" {
  play(() => {
    yard = stocked_yard()
    _ = yard.ship("202")
    wait(24h)
    before = entry_count(yard)
    for (group, message) in [
      (NewGroup { tags: ["101", "999", "X"], treated: :all }, "Not on record: 999, X."),
      (NewGroup { tags: ["102", "101", "102"], treated: :all }, "In the list twice: 102."),
      (NewGroup { animal_ids: yard.ids("101"), tags: ["101"] }, "In the list twice: 101."),
      (NewGroup { tags: ["101", "202"], treated: :one }, "202 had already left, on Mar 1"),
      (NewGroup { tags: ["101", "102"] }, "Say whether all were treated, or one of them."),
      (NewGroup { treated: :all }, "Choose at least one animal."),
    ] {
      expect yard.vet.send(giving(group, day: 2)) fails e and e.message.starts_with(message)
    }

    expect entry_count(yard) == before and yard.held() == ""
  })
}

test "a group of one is an ordinary treatment, and needs no answer" {
  play(() => {
    yard = stocked_yard()
    _ = yard.vet.send(giving(NewGroup { tags: ["101"], treated: each(none, some(Treated.one)) }))
    expect yard.hand.open_tab("/animals").texts(css(".reason"))
      == ["Got Draxxin on Feb 28, 18-day wait"]
  })
}

test "a group is in the book, the log and each animal's history, and can be found by any tag" {
  play(() => {
    yard = stocked_yard()
    load = yard.ship("102")
    _ = yard.treat(-1, "103", 4, "Excede")
    _ = yard.treat_group(0, "201 102 101", :one, 18)
    expect yard.flagged(load) == "102"
    tab = yard.hand.open_tab("/treatments?{each("search=201", "filter=subject:group")}")
    expect tab.texts(css(".row-link")) == ["Draxxin"]
    expect tab.is_visible("One of 3 animals: 101, 102, 201")
    tab.click("Draxxin")
    expect tab.texts(css(".reached strong, .reached .tag"))
      == ["Pen 1", "101", "Shipped too early", "102", "Pen 2", "201"]

    headline = "One of 3 animals treated with Draxxin, 18-day wait"
    tab.visit("/log?search=102 Draxxin")
    expect tab.texts(css(".headline, .entry-tags")) == [headline, "101, 102, 201"]
    tab.visit("/animals/{yard.id("201")}")
    expect tab.texts(css(".history .headline")) == [headline, "Arrived in Pen 2"]
  })
}

test "a group that's kept by a correction can't be dated after one of its animals left" {
  play(() => {
    yard = stocked_yard()
    _ = yard.ship("102")
    id = yard.treat_group(0, "101 102", :all, 18)
    wait(24h)
    dose = Dose { date: march(2), medicine: "Draxxin", wait_days: 18 }
    expect yard.vet.send(Server.treatments.correct(id, dose, none)) fails e
      and e.message.starts_with("102 had already left")
    yard.vet.send(Server.treatments.strike(id, "Never given"))
    expect yard.held() == ""
  })
}

test "when a group races a shipment of one of its animals, that one is refused or flagged" {
  play(() => {
    yard = stocked_yard()
    shipping = Server.shipping.ship(yard.ids("102"), NewShipment { destination: "Plains" })
    treating = giving(NewGroup { tags: ["101", "102"], treated: :all })
    simulate(only: [], () => {
      replies = tasks.map_index(2, i => {
        if i == 0 { yard.shipper.post_call(shipping) } else { yard.vet.post_call(treating) }
      })

      flagged_counts = yard.shipper.send(Server.shipments.list()).map(it => it.flagged_count)
      if replies[0].status() == 200 {
        expect flagged_counts == [1] and yard.held() == "101"
      } else {
        expect flagged_counts.is_empty() and yard.held() == "101 102"
      }
    })
  })
}
