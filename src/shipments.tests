import test_tabs { css }
import server/scenarios { wait }
import ./crew { stocked_yard }
import ./main { play }

with scenarios, test_tabs

test "a load's sheet gives each animal's last pen and clear date, and the list counts its head" {
  play(() => {
    yard = stocked_yard()
    _ = yard.treat(-20, "101", 18)
    yard.move(-5, "Pen 2", "101")
    load = yard.ship("102 101")
    tab = yard.shipper.open_tab("/shipments/{load}")
    expect tab.is_visible("2 animals, shipped Mar 1, 2027 by Sam")
    expect tab.texts(css("tbody td"))
      == ["101", "Pen 2", "Feb 26, 2027", "Clear", "102", "Pen 1", "No treatments", "Clear"]

    tab.click("Shipments")
    expect tab.texts(css("tbody td")) == ["Mar 1, 2027", "Plains Packing", "2", "Sam", "Clear"]
  })
}

test "the warning counts flagged animals across shipments, and the preview keeps them apart" {
  play(() => {
    yard = stocked_yard()
    yard.arrive(-27, "Pen 1", "104")
    (_, _) = (yard.ship("101 102"), yard.ship("103 201"))
    tab = yard.vet.open_tab("/treatments/new")
    tab.click("Its tag was unreadable")
    tab.type("Pen it was in", yard.pen("Pen 1"))
    tab.type("Medicine", "Nuflor")
    tab.type("Days to wait", "28")
    expect tab.texts(css("form .alert")) == [
      "Holds 1 animal until Mar 29, 2027: 104.",
      "Flags 3 animals that were shipped before this wait was over: 101, 102, 103.",
    ]

    tab.click("Record treatment")
    expect tab.is_visible("3 shipped animals are flagged.")
    tab.click("See the 2 shipments")
    expect tab.texts(css("tbody .badge")) == ["1 flagged", "2 flagged"]
  })
}

test "every screen gives the day that a load left, and the log and sheet say how late it was" {
  play(() => {
    yard = stocked_yard()
    load = yard.ship_on(-2, "101 102")
    wait(each(0h, 48h))
    tab = yard.shipper.open_tab("/shipments/{load}")
    expect tab.is_visible("2 animals, shipped Feb 26, 2027 by Sam, entered 3 days later")
    tab.click("Shipments")
    expect tab.texts(css("tbody td")) == ["Feb 26, 2027", "Plains Packing", "2", "Sam", "Clear"]
    tab.click("Log")
    expect tab.texts(css("tbody td"))[..4]
      == ["Shipped to Plains Packing", "101, 102", "Feb 26, 2027", "Sam, 3 days later"]
    for id in yard.ids("101 102") {
      tab.visit("/animals/{id}")
      expect tab.is_visible("Shipped on Feb 26, 2027")
      expect tab.texts(css(".history time")) == ["Feb 26, 2027", "Feb 1, 2027"]
    }

    tab.visit("/animals?search=101")
    expect tab.is_visible("left Feb 26, 2027")
    tab.click("Yard")
    expect tab.texts(css(".pen")).any(it => it.starts_with("Pen 1") and it.contains("1 head"))
  })
}

test "loads are listed by the day that they left, and then by which was marked last" {
  play(() => {
    yard = stocked_yard()
    for (day, tag) in [(1, "201"), (-2, "101"), (0, "102"), (-2, "103")] {
      _ = yard.ship_on(day, tag, destination: "Buyer of {tag}")
    }

    tab = yard.shipper.open_tab("/shipments")
    expect tab.texts(css("tbody td:nth-child(2)"))
      == ["Buyer of 201", "Buyer of 102", "Buyer of 103", "Buyer of 101"]
  })
}

test "a later treatment flags a load by the day that it left" {
  play(() => {
    yard = stocked_yard()
    load = yard.ship_on(-2, "101 102")
    _ = (yard.treat(-8, "101", 7), yard.treat(-8, "102", 6), yard.treat_pen(-1, "Pen 1", 28))
    expect yard.treat(-1, "101", 5) fails e
      and e.message.starts_with("101 had already left, on Feb 26")
    tab = yard.shipper.open_tab("/shipments/{load}")
    expect tab.texts(css(".flags :is(.tag, strong)")) == ["101", "1 day early."]
    expect yard.held() == "103"
  })
}
