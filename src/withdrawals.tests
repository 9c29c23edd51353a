import calls { Edit, Seen }
import tasks
import test_tabs { css }
import server/scenarios { becomes_true, kill, start, wait }
import ./crew { Yard, stocked_yard }
import ./arrivals { Details }
import ./main { march, play }
import ./moves { NewMove }
import ./treatments
import ./follow_ups
import ./flags

with scenarios, test_tabs

// 101 was in Hospital from February 25, where a late treatment on the 27th flags it. Returns the
// ids of its load and of the treatment.
fn flag_101(yard: Yard) -> (Text, Text) {
  yard.move(-3, "Hospital", "101")
  (yard.ship("101 201"), yard.treat_pen(-1, "Hospital", 28))
}

test "a late move that takes a flag away leaves a line on the sheet, and a notice" {
  play(() => {
    yard = stocked_yard()
    (load, _) = flag_101(yard)
    yard.move(-2, "Pen 1", "101")
    expect yard.flagged(load) == ""
    tab = yard.shipper.open_tab("/animals")
    expect tab.is_visible("1 flag was withdrawn.")
    tab.click(css(".withdrawal-banner a"))
    expect tab.address() == "/shipments/{load}" and tab.texts(css(".withdrawals .tag")) == ["101"]
  })
}

fn lines(yard: Yard, load: Str) -> List<Text> {
  yard.hand.send(Server.withdrawals.of_shipment(load)).map(it => "{it.tag} {it.hold.medicine}")
}

test "the line gives the animal, the treatment, the change, and who entered it and when" {
  play(() => {
    yard = stocked_yard()
    (load, _) = flag_101(yard)
    is_struck = each(false, true)
    if is_struck {
      yard.strike_move("101", "Moved to Hospital")
    } else {
      yard.move(-2, "Pen 1", "101")
    }

    tab = yard.hand.open_tab("/shipments/{load}")
    expect tab.texts(css(".withdrawals .tag, .withdrawals p"))
      == ["101", "Flag withdrawn. It was for Nuflor given in Hospital on Feb 27, 28-day wait."]
    change = if is_struck {
      "Struck out: Moved to Hospital, on Feb 25"
    } else {
      "Moved to Pen 1 on Feb 26"
    }

    expect tab.texts(css(".withdrawals small"))
      == ["{change}, 2027. Entered by Hank, Mar 1, 2027, 9:00 AM."]
  })
}

test "a corrected arrival withdraws just the flags that it takes away, even an owner's" {
  play(() => {
    yard = stocked_yard()
    load = yard.ship("101 102")
    _ = yard.treat_pen(-9, "Pen 1", 28, "Excede")
    _ = yard.treat_pen(-1, "Pen 1", 28, "Nuflor")
    saved = Details { tag: "101", date: march(-27), pen_id: yard.pen("Pen 1") }
    later = Edit.of(saved, Details { ..saved, date: march(-5) })
    _ = yard.owner.send(Server.arrivals.correct(yard.id("101"), later))
    expect lines(yard, load) == ["101 Excede"] and yard.flagged(load) == "101 102"
    expect yard.hand.send(Server.withdrawals.of_shipment(load)).map(it => (it.change, it.author))
      == [("Changed arrival from Feb 1, 2027 to Feb 23, 2027", "Owner")]
  })
}

test "no line comes of a move that leaves the flag, or of any other change that takes it away" {
  change = each("move", "new tag", "strike", "correction", "put back")
  play(() => {
    yard = stocked_yard()
    (load, treatment) = flag_101(yard)
    match change {
      "move" => yard.move(-1, "Pen 1", "101")
      "new tag" => yard.retag("101", "555")
      "strike" => yard.vet.send(Server.treatments.strike(treatment, "Never given"))
      "correction" => {
        tab = yard.vet.open_tab("/treatments/{treatment}/correct")
        tab.type("Days to wait", "1")
        tab.click("Save correction")
      }
      else => yard.owner.send(yard.putting_back("101"))
    }

    expect yard.flagged(load).is_empty() != (change is "move" | "new tag")
    expect lines(yard, load).is_empty()
  })
}

test "a line is for good, even if its flag was followed up, comes back, or the animal is put back" {
  play(() => {
    yard = stocked_yard()
    (load, treatment) = flag_101(yard)
    yard.follow_up(load)
    yard.move(-2, "Pen 1", "101")
    yard.strike_move("101", "Moved to Pen 1")
    expect yard.flagged(load) == "101" and lines(yard, load) == ["101 Nuflor"]

    yard.move(-2, "Pen 2", "101")
    yard.vet.send(Server.treatments.strike(treatment, "Never given"))
    yard.shipper.send(yard.putting_back("101"))
    kill()
    start([])
    expect yard.vet.open_tab("/shipments/{load}").texts(css(".withdrawals .tag")) == ["101", "101"]
  })
}

// ## Flags that come back

fn warned_of(yard: Yard) -> Int {
  yard.hand.send(Server.flags.open_by_shipment()).values().sum()
}

test "a flag warns again each time that it comes back, and its load's other flags don't" {
  play(() => {
    yard = stocked_yard()
    (load, _) = flag_101(yard)
    for tag in ["101", "201"] { _ = yard.treat(0, tag, 18) }
    for _ in 0..2 {
      yard.follow_up(load)
      expect warned_of(yard) == 0
      yard.move(-2, "Pen 1", "101")
      yard.follow_up(load)  // This one is made while the flag is gone, so it doesn't cover it.
      yard.strike_move("101", "Moved to Pen 1")
      expect warned_of(yard) == 1
      expect yard.vet.send(Server.follow_ups.of_shipment(load)).open_causes.size == 1
    }
  })
}

test "a follow-up that was written before a flag went and came back doesn't quiet it" {
  play(() => {
    yard = stocked_yard()
    (load, _) = flag_101(yard)
    tab = yard.shipper.open_tab("/shipments/{load}")
    tab.type("What did you do about it?", "Called the packer")
    tab.set_network(:offline)
    tab.click("Save follow-up")
    yard.move(-2, "Pen 1", "101")
    yard.strike_move("101", "Moved to Pen 1")
    tab.set_network(:ok)
    wait(30s)
    expect tab.is_visible(
      "The flags have changed since you looked. Read them, and then save again."
    )
    expect warned_of(yard) == 1
  })
}

// ## Marking as seen

fn unseen_changes(yard: Yard, load: Str) -> Seen<List<Text>> {
  Seen.of(yard.vet.send(Server.withdrawals.of_shipment(load)).map(it => it.change_id))
}

test "a hand can't mark a line as seen, and when the shipping manager does, only the notice goes" {
  play(() => {
    yard = stocked_yard()
    (load, _) = flag_101(yard)
    barn = yard.hand.open_tab("/shipments/{load}")
    yard.move(-2, "Pen 1", "101")
    expect becomes_true(5s, () => barn.is_visible("1 flag was withdrawn."))
    expect barn.is_visible("Not seen yet") and not barn.is_visible("Mark as seen")
    expect yard.hand.send(Server.withdrawals.mark_seen(load, unseen_changes(yard, load))) fails e
      and e.kind is :forbidden

    wait(1h)
    office = yard.shipper.open_tab("/shipments/{load}")
    office.click("Mark as seen")
    expect becomes_true(5s, () => barn.count(css(".withdrawal-banner")) == 0)
    expect barn.is_visible("Seen by Sam, Mar 1, 2027, 10:00 AM.")
    expect office.texts(css(".withdrawals .tag")) == ["101"]
      and not office.is_visible("Mark as seen")
  })
}

test "marking covers only the lines that were shown, and quiets no flag" {
  play(() => {
    yard = stocked_yard()
    load = yard.ship("101 102 103")
    _ = yard.treat_pen(-1, "Pen 1", 28)
    yard.move(-2, "Hospital", "101")
    tab = yard.vet.open_tab("/shipments/{load}")
    tab.set_network(:offline)
    yard.move(-2, "Hospital", "102")
    tab.click("Mark as seen")
    tab.set_network(:ok)
    wait(30s)
    expect yard.hand.send(Server.withdrawals.of_shipment(load))
        .map(it => "{it.tag} {it.seen?.name else "unseen"}")
      == ["101 Vera", "102 unseen"]
    expect tab.is_visible("1 flag was withdrawn.")
      and tab.is_visible("1 shipped animal is flagged.")
  })
}

test "the notice counts every line, and leads to each load that has one" {
  play(() => {
    yard = stocked_yard()
    _ = yard.ship("101", "Plains Packing")
    second = yard.ship("102", "Valley Beef")
    for day in [-1, 0] { _ = yard.treat_pen(day, "Pen 1", 28) }
    yard.move(-2, "Hospital", "101 102 103")
    tab = yard.vet.open_tab("/")
    expect tab.texts(css(".withdrawal-banner :is(strong, a)")) == [
      "4 flags were withdrawn.",
      "See the Mar 1 load to Plains Packing",
      "See the Mar 1 load to Valley Beef",
    ]
    tab.click("See the Mar 1 load to Valley Beef")
    expect tab.address() == "/shipments/{second}"
    tab.click("Mark as seen")
    expect tab.is_visible("2 flags were withdrawn.")
  })
}

test "when marking races a move that withdraws another flag, that one is left unseen" {
  play(() => {
    yard = stocked_yard()
    load = yard.ship("101 102")
    _ = yard.treat_pen(-1, "Pen 1", 28)
    yard.move(-2, "Hospital", "101")
    marking = Server.withdrawals.mark_seen(load, unseen_changes(yard, load))
    moving = Server.moves.record(yard.ids("102"), NewMove {
      date: march(-2),
      pen_id: yard.pen("Hospital"),
    })

    simulate(only: [], () => {
      _ = tasks.map_index(2, i => if i == 0 {
        yard.vet.send(marking)
      } else {
        yard.hand.send(moving)
      })

      expect yard.hand.send(Server.withdrawals.of_shipment(load)).map(it => it.seen is none)
        == [false, true]
    })
  })
}
