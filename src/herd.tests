import test_tabs { css }
import server/scenarios
import ./account { signed_in }
import ./crew { stocked_yard }
import ./main { play }

with scenarios, test_tabs

test "the yard's totals, pens and coming dates count each animal once, where it is now" {
  play(() => {
    yard = stocked_yard()
    yard.arrive(-9, "Pen 1", "104 to 106")
    _ = yard.treat_pen(-1, "Pen 2", 9)  // Clear on March 8, a week from now.
    _ = yard.treat(0, "201", 9)         // A second hold, which ends a day later.
    _ = yard.treat(-3, "101", 4)        // This ends today.
    _ = yard.treat(1, "102", 1)
    yard.move(1, "Pen 1", "202")
    _ = yard.ship("103")

    tab = yard.shipper.open_tab("/")
    expect tab.texts(css(".stats dd")) == ["7", "4", "3", "2"]
    expect tab.texts(css(".pen h3")) == ["Hospital", "Pen 1", "Pen 2"]
    expect tab.texts(css(".pen > .muted")) == ["Empty", "6 head", "1 head"]
    expect tab.texts(css(".pen p")) == ["0 clear, 0 held", "4 clear, 2 held", "0 clear, 1 held"]
    expect tab.attribute(css(".share-clear"), "style") == "flex-grow: 4;"
    expect tab.texts(css(".coming-clear strong")) == ["Tue, Mar 2", "Mon, Mar 8", "Tue, Mar 9"]
    expect tab.texts(css(".coming-clear small")) == ["102", "202", "201"]

    tab.click("See every held animal")
    expect tab.texts(css("tbody .tag")) == ["102", "202", "201"]
    tab.back()
    tab.click("Ship cattle")
    expect tab.texts(css("tbody .tag")) == ["101", "104", "105", "106"]
    tab.back()
    tab.click("Pen 2")
    expect tab.texts(css("tbody .tag")) == ["201"]
  })
}

test "a new yard tells its owner how to begin" {
  play(() => {
    tab = signed_in("admin").open_tab("/")
    expect tab.is_visible("The yard is empty")
    tab.click("Animals")
    expect tab.is_visible("There are no animals on the yard.")
    tab.click("Shipments")
    expect tab.is_visible("Nothing has been shipped yet.")
  })
}

test "a search finds an exact tag first, and animals that have left last" {
  play(() => {
    yard = stocked_yard()
    yard.arrive(1, "Hospital", "10 9")
    _ = yard.ship("101")
    found = yard.hand.send(Server.herd.search(" 10")).map(it => "{it.tag} {it.place}")
    expect found == ["10 Hospital", "102 Pen 1", "103 Pen 1", "101 left Mar 1, 2027"]
  })
}

test "an empty pen lists no animals, and a search also finds those that have left" {
  play(() => {
    yard = stocked_yard()
    _ = yard.ship("102")
    tab = yard.hand.open_tab("/")
    tab.click("Hospital")
    expect tab.count(css("tbody .tag")) == 0
    tab.visit("/animals?search=10")
    expect tab.texts(css("tbody .tag")) == ["101", "103"]
      and tab.texts(css(".gone .tag")) == ["102"]
  })
}
