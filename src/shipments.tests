import test_tabs { css }
import server/scenarios
import ./crew { stocked_yard }
import ./main { play }

with scenarios, test_tabs

test "a load's sheet gives each animal's last pen and clear date, and the list counts its head" {
  play(() => {
    yard = stocked_yard()
    _ = yard.treat(-20, "101", 18)
    yard.move(-5, "Pen 2", "101")
    load = yard.ship("102 101")
    tab = yard.shipper.open_tab("/shipments/{load}")
    expect tab.is_visible("2 animals, shipped Mar 1, 2027 by Sam")
    expect tab.texts(css("tbody td"))
      == ["101", "Pen 2", "Feb 26, 2027", "Clear", "102", "Pen 1", "No treatments", "Clear"]

    tab.click("Shipments")
    expect tab.texts(css("tbody td")) == ["Mar 1, 2027", "Plains Packing", "2", "Sam", "Clear"]
  })
}

test "the warning counts flagged animals across shipments, and the preview keeps them apart" {
  play(() => {
    yard = stocked_yard()
    yard.arrive(-27, "Pen 1", "104")
    (_, _) = (yard.ship("101 102"), yard.ship("103 201"))
    tab = yard.vet.open_tab("/treatments/new")
    tab.click("Its tag was unreadable")
    tab.type("Pen it was in", yard.pen("Pen 1"))
    tab.type("Medicine", "Nuflor")
    tab.type("Days to wait", "28")
    expect tab.texts(css("form .alert")) == [
      "Holds 1 animal until Mar 29, 2027: 104.",
      "Flags 3 animals that were shipped before this wait was over: 101, 102, 103.",
    ]

    tab.click("Record treatment")
    expect tab.is_visible("3 shipped animals are flagged.")
    tab.click("See the 2 shipments")
    expect tab.texts(css("tbody .badge")) == ["1 flagged", "2 flagged"]
  })
}
