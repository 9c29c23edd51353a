import test_tabs { css }
import server/scenarios
import ./crew { stocked_yard }
import ./main { play }

with scenarios, test_tabs

test "treatments are listed by the day they were given, and can be searched, filtered and sorted" {
  play(() => {
    yard = stocked_yard()
    _ = yard.treat(0, "101", 2, "Banamine")
    _ = yard.treat_pen(-9, "Pen 2", 28)
    _ = yard.treat(-3, "102", 4, "Excede")
    tab = yard.hand.open_tab("/treatments")
    expect tab.texts(css(".row-link")) == ["Banamine", "Excede", "Nuflor"]
    expect tab.texts(css("tbody .badge")) == ["1 day to go", "Wait is over", "18 days to go"]
    expect not tab.is_visible("Record a treatment")

    tab.visit("/treatments?sort=clear_on")
    expect tab.texts(css(".row-link")) == ["Excede", "Banamine", "Nuflor"]
    tab.visit("/treatments?search=102")
    expect tab.texts(css(".row-link")) == ["Excede"]
    tab.visit("/treatments?filter=subject:pen")
    expect tab.texts(css(".row-link")) == ["Nuflor"]
  })
}

test "a pen's treatment shows where each animal that it reached has gone" {
  play(() => {
    yard = stocked_yard()
    yard.move(-1, "Pen 2", "102")
    yard.move(-1, "Pen 1", "201")
    _ = yard.ship("103")
    tab = yard.vet.open_tab("/treatments/{yard.treat_pen(-2, "Pen 1", 28)}")
    expect tab.texts(css(".stats dd")) == ["Feb 26, 2027", "28 days", "Mar 26, 2027"]
    expect tab.is_visible("3 animals in Pen 1 that day, and where they are now")
    expect tab.texts(css(".reached strong, .reached .tag"))
      == ["Pen 1", "101", "Pen 2", "102", "Shipped too early", "103"]
  })
}
