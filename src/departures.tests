import test_tabs { css }
import server/scenarios { wait }
import ./crew { stocked_yard }
import ./main { play }

with scenarios, test_tabs

test "an animal that has died leaves the yard, and can't be shipped" {
  play(() => {
    yard = stocked_yard()
    tab = yard.hand.open_tab("/animals/{yard.id("101")}")
    tab.click("Take off the yard")
    tab.type("Why?", "Died overnight")
    tab.click("Take it off")
    expect tab.texts(css(".verdict h2")) == ["Taken off the yard on Mar 1, 2027"]
    expect yard.ship("101") fails e and e.message.contains("101 already left")
    expect yard.shipper.send(yard.putting_back("101")) fails e and e.kind is :forbidden
    yard.hand.send(yard.putting_back("101"))
    _ = yard.ship("101")
  })
}

test "an animal that never got on the truck is put back, and held by what happened in its pen" {
  play(() => {
    yard = stocked_yard()
    load = yard.ship("101 102")
    wait(24h)
    _ = yard.treat_pen(2, "Pen 1", 28)
    expect yard.hand.send(yard.putting_back("101")) fails e and e.kind is :forbidden

    tab = yard.shipper.open_tab("/animals/{yard.id("101")}")
    tab.click("Put back on the yard")
    tab.type("Why?", "Found in its pen")
    tab.click("Put it back")
    expect yard.held() == "101 103"
    expect tab.is_visible("Put back, after being marked as shipped on Mar 1, 2027")
    tab.visit("/shipments/{load}")
    expect tab.texts(css("tbody .tag")) == ["102"]
    expect tab.is_visible("1 animal, shipped Mar 1, 2027 by Sam")
    expect tab.is_visible("Marked on this load by mistake, and put back: 101.")
  })
}

test "the shipping manager can't make a flag go away by putting the animal back" {
  play(() => {
    yard = stocked_yard()
    _ = yard.ship("101")
    _ = yard.treat(0, "101", 18)
    expect not yard.shipper.open_tab("/animals/{yard.id("101")}").is_visible("Put back on the yard")
    expect yard.shipper.send(yard.putting_back("101")) fails e
      and e.message == "Only the owner can do that."
    yard.owner.send(yard.putting_back("101"))
    expect yard.held() == "101"
  })
}

test "a screen that's behind can't take back a later shipment than the one it showed" {
  play(() => {
    yard = stocked_yard()
    _ = yard.ship("101")
    stale = yard.putting_back("101")
    yard.owner.send(stale)
    expect yard.shipper.send(stale) fails e and e.message == "101 is already on the yard."
    _ = yard.ship("101", "Valley Beef")
    expect yard.shipper.send(stale) fails e and e.code == "changed_elsewhere"
  })
}
