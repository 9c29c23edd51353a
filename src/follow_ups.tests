import test_tabs { css }
import server/scenarios { becomes_true }
import ./crew { stocked_yard }
import ./main { play }

with scenarios, test_tabs

test "a follow-up quiets the warning but keeps the flag, and a new flag brings the warning back" {
  play(() => {
    yard = stocked_yard()
    load = yard.ship("101 102")
    _ = yard.treat(0, "101", 18)
    (office, barn) = (yard.shipper.open_tab("/shipments/{load}"), yard.hand.open_tab("/"))
    expect barn.is_visible("1 shipped animal is flagged.")
    office.type("What did you do about it?", "Called Plains, who are holding the carcass")
    office.click("Save follow-up")
    expect office.texts(css(".follow-ups p")) == ["Called Plains, who are holding the carcass"]
    expect office.is_visible("1 flagged, followed up") and yard.flagged(load) == "101"
    expect becomes_true(5s, () => barn.count(css(".flag-banner")) == 0)

    _ = yard.treat(1, "101", 28, "Nuflor")
    expect becomes_true(5s, () => barn.is_visible("1 shipped animal is flagged."))
    expect becomes_true(5s, () => office.is_visible("1 flagged"))
  })
}

test "a follow-up from a screen that's behind doesn't cover a flag that its author never saw" {
  play(() => {
    yard = stocked_yard()
    load = yard.ship("101 102")
    _ = yard.treat(0, "101", 18)
    seen = Seen.of(yard.shipper.send(Server.follow_ups.of_shipment(load)).open_causes)
    _ = yard.treat(0, "102", 18)
    expect yard.shipper.send(Server.follow_ups.add(load, seen, "Called about 101")) fails e
      and e.message.starts_with("The flags have changed")
    expect yard.shipper.send(Server.flags.open_by_shipment()).get(load) == 2
  })
}

test "a hand sees that a flag was followed up, but can't read how, or write one" {
  play(() => {
    yard = stocked_yard()
    load = yard.ship("101")
    _ = yard.treat(0, "101", 18)
    seen = Seen.of(yard.vet.send(Server.follow_ups.of_shipment(load)).open_causes)
    expect yard.hand.send(Server.follow_ups.add(load, seen, "Nothing")) fails e
      and e.kind is :forbidden
    yard.vet.send(Server.follow_ups.add(load, seen, "Called the inspector"))
    tab = yard.hand.open_tab("/shipments/{load}")
    expect tab.texts(css(".follow-ups p")) == ["Followed up"]
      and not tab.is_visible("Save follow-up")
  })
}

test "a shipment that was never flagged takes no follow-up" {
  play(() => {
    yard = stocked_yard()
    load = yard.ship("101")
    expect not yard.shipper.open_tab("/shipments/{load}").is_visible("Save follow-up")
    expect yard.shipper.send(Server.follow_ups.add(load, Seen.of([]), "Called")) fails e
      and e.message == "That shipment has no flag to follow up."
  })
}
