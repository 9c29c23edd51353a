import tasks
import test_tabs { BrowserTab, css }
import server/scenarios { becomes_true, wait }
import ./crew { Yard, stocked_yard }
import ./main { march, play }

with scenarios, test_tabs

fn on_yard(yard: Yard) -> Text {
  yard.shipper.send(Server.herd.list()).map(it => it.tag).join(" ")
}

fn start_load(yard: Yard, tags: [Str]) -> BrowserTab {
  tab = yard.shipper.open_tab("/animals")
  for tag in tags { tab.click("Load {tag}") }
  tab.click("Ship this load")
  tab.type("Going to", "Plains Packing")
  tab
}

test "the shipping manager ships the animals that are ticked, once, whatever the network does" {
  play(() => {
    yard = stocked_yard()
    tab = start_load(yard, ["101", "202"])
    tab.set_network(each(:ok, :lost_reply(1), :repeat(5s)))
    tab.click("Mark as shipped")
    expect becomes_true(30s, () => tab.is_visible("The load is marked as shipped."))
    wait(10s)  // A repeated request arrives meanwhile.
    expect on_yard(yard) == "102 103 201"
  })
}

test "a screen that still shows an animal as clear can't ship it" {
  play(() => {
    yard = stocked_yard()
    tab = start_load(yard, ["101", "201"])
    tab.set_network(:late_request(5s))
    tab.click("Mark as shipped")
    _ = yard.treat_pen(1, "Pen 2", 28)

    refusal = "Nothing was shipped. 201 is held until Mar 29, 2027 for Nuflor given in Pen 2 on Mar 1, 2027."
    expect becomes_true(20s, () => tab.is_visible(refusal))
    wait(10s)
    expect on_yard(yard) == "101 102 103 201 202"
  })
}

test "a hold that comes while the load is being checked stops it until that animal is taken off" {
  play(() => {
    yard = stocked_yard()
    tab = start_load(yard, ["101", "201"])
    _ = yard.treat(1, "201", 5)
    expect becomes_true(5s, () => tab.is_disabled("Mark as shipped"))
    expect tab.is_visible("Held or already gone: 201. Keep them off the truck.")
    wait(1s)
    tab.click("Take them off the load")
    tab.click("Mark as shipped")
    expect on_yard(yard) == "102 103 201 202"
  })
}

test "a ticked animal that drops out of the list of clear ones is still pointed out" {
  play(() => {
    yard = stocked_yard()
    tab = yard.shipper.open_tab("/animals?filter=status:clear")
    for tag in ["101", "201"] { tab.click("Load {tag}") }
    _ = yard.treat(1, "201", 5)
    wait(5s)
    expect not tab.is_visible("Load 201")
    expect tab.is_visible("Held or already gone: 201. Keep them off the truck.")
  })
}

test "a load can be gathered from several searches, and takes no held animal" {
  play(() => {
    yard = stocked_yard()
    _ = yard.treat(1, "102", 5)
    tab = yard.shipper.open_tab("/animals?filter=pen:Pen 1")
    expect tab.is_disabled("Load 102")
    tab.click("Load 101")
    tab.click("Load all 2 clear")
    tab.click("Reset")
    tab.type("Search", "202")
    wait(1s)
    tab.click("Load 202")
    expect tab.is_visible("3 animals on the load: 101, 103, 202")
    tab.click("Load 202")
    expect tab.is_visible("2 animals on the load: 101, 103")
  })
}

test "an animal is refused a minute before its wait ends, and accepted a minute after" {
  play(() => {
    yard = stocked_yard()
    _ = yard.treat(-8, "101", 10)
    wait(20h + 59m)
    expect yard.ship("101") fails e and e.message.contains("101 is held until Mar 2, 2027")
    wait(2m)
    _ = yard.ship("101")
  })
}

test "moving an animal out of a treated pen doesn't let it ship" {
  play(() => {
    yard = stocked_yard()
    _ = yard.treat_pen(1, "Pen 1", 10)
    yard.move(1, "Pen 2", "101")
    expect yard.ship("101") fails e and e.message.contains("101 is held")
    _ = yard.ship("201")
  })
}

test "of two loads that race for one animal, just one goes" {
  play(() => {
    yard = stocked_yard()
    loads = [yard.ids("101 102"), yard.ids("103 102")]
    senders = [copy yard.shipper, copy yard.owner]
    simulate(only: [], () => {
      replies = tasks.map_index(2, i => {
        senders[i].post_call(Server.shipping.ship(loads[i], NewShipment { destination: "Plains" }))
      })

      expect replies.count(reply => reply.contains("102 already left")) == 1
      expect on_yard(yard) == if replies[0].status() == 200 { "103 201 202" } else { "101 201 202" }
    })
  })
}

test "a load is saved whole and once, even if the server crashes or its disk fails" {
  play(() => {
    yard = stocked_yard()
    same_call = yard.shipper.with_header("idempotency-key", "load-1")
    shipping = Server.shipping.ship(yard.ids("101 102"), NewShipment { destination: "Plains" })
    _ = simulate(() => same_call.post_call(shipping))
    _ = same_call.send(shipping)
    expect on_yard(yard) == "103 201 202"
  })
}

test "only the shipping manager and the owner are offered shipping, or allowed it" {
  play(() => {
    yard = stocked_yard()
    other = each(copy yard.hand, copy yard.vet)
    expect not other.open_tab("/animals").is_visible("Load 101")
    expect other.send(Server.shipping.ship(yard.ids("101"), NewShipment {
      destination: "Plains",
    })) fails e and e.message == "Only the shipping manager or the owner can do that."
  })
}

test "nothing can be recorded for an animal on a day after it left" {
  play(() => {
    yard = stocked_yard()
    _ = yard.ship("101")
    wait(24h)
    expect yard.treat(2, "101", 5) fails e
      and e.message.starts_with("101 had already left, on Mar 1")
    expect yard.move(2, "Pen 2", "101") fails e and e.message.starts_with("101 had already left")
  })
}
