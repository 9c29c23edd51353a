import test_tabs { css }
import server/scenarios
import ./crew { Yard, stocked_yard }
import ./main { play }

with scenarios, test_tabs

// 101 was in Hospital from February 25, where a late treatment on the 27th flags it. Returns the
// ids of its load and of the treatment.
fn flag_101(yard: Yard) -> (Text, Text) {
  yard.move(-3, "Hospital", "101")
  (yard.ship("101 201"), yard.treat_pen(-1, "Hospital", 28))
}

test "a late move that takes a flag away leaves a line on the sheet, and a notice" {
  play(() => {
    yard = stocked_yard()
    (load, _) = flag_101(yard)
    yard.move(-2, "Pen 1", "101")
    expect yard.flagged(load) == ""
    tab = yard.shipper.open_tab("/animals")
    expect tab.is_visible("1 flag was withdrawn.")
    tab.click(css(".withdrawal-banner a"))
    expect tab.address() == "/shipments/{load}" and tab.texts(css(".withdrawals .tag")) == ["101"]
  })
}
