import tasks
import test_tabs { BrowserTab, css }
import server/scenarios { becomes_true, wait }
import ./crew { Yard, stocked_yard }
import ./moves { NewMove }
import ./main { march, play, wait_until_a_minute_to_midnight }
import ./dossier

with scenarios, test_tabs

fn on_yard(yard: Yard) -> Text {
  yard.shipper.send(Server.herd.list()).map(it => it.tag).join(" ")
}

fn start_load(yard: Yard, tags: [Str]) -> BrowserTab {
  tab = yard.shipper.open_tab("/animals")
  for tag in tags { tab.click("Load {tag}") }
  tab.click("Ship this load")
  tab.type("Going to", "Plains Packing")
  tab
}

test "the shipping manager ships the animals that are ticked, once, whatever the network does" {
  play(() => {
    yard = stocked_yard()
    tab = start_load(yard, ["101", "202"])
    tab.set_network(each(:ok, :lost_reply(1), :repeat(5s)))
    tab.click("Mark as shipped")
    expect becomes_true(30s, () => tab.is_visible("The load is marked as shipped."))
    wait(10s)  // A repeated request arrives meanwhile.
    expect on_yard(yard) == "102 103 201"
  })
}

test "a screen that still shows an animal as clear can't ship it" {
  play(() => {
    yard = stocked_yard()
    tab = start_load(yard, ["101", "201"])
    tab.set_network(:late_request(5s))
    tab.click("Mark as shipped")
    _ = yard.treat_pen(1, "Pen 2", 28)

    refusal = "Nothing was shipped. 201 is held until Mar 29, 2027 for Nuflor given in Pen 2 on Mar 1, 2027."
    expect becomes_true(20s, () => tab.is_visible(refusal))
    wait(10s)
    expect on_yard(yard) == "101 102 103 201 202"
  })
}

test "a refusal gives the reasons for three animals, and counts the rest" {
  play(() => {
    yard = stocked_yard()
    for pen in ["Pen 1", "Pen 2"] { _ = yard.treat_pen(1, pen, 5) }
    reasons = ["101", "102", "103"].map(tag => {
      "{tag} is held until Mar 6, 2027 for Nuflor given in Pen 1 on Mar 1, 2027."
    })

    expect yard.ship("101 102 103 201 202") fails e
      and e.message == "Nothing was shipped. {reasons.join(" ")} 2 more can't go either."
  })
}

test "a hold that comes while the load is being checked stops it until that animal is taken off" {
  play(() => {
    yard = stocked_yard()
    tab = start_load(yard, ["101", "201"])
    _ = yard.treat(1, "201", 5)
    expect becomes_true(5s, () => tab.is_disabled("Mark as shipped"))
    expect tab.is_visible("Held or already gone: 201. Keep them off the truck.")
    wait(1s)
    tab.click("Take them off the load")
    tab.click("Mark as shipped")
    expect on_yard(yard) == "102 103 201 202"
  })
}

test "a ticked animal that drops out of the list of clear ones is still pointed out" {
  play(() => {
    yard = stocked_yard()
    tab = yard.shipper.open_tab("/animals?filter=status:clear")
    for tag in ["101", "201"] { tab.click("Load {tag}") }
    _ = yard.treat(1, "201", 5)
    wait(5s)
    expect not tab.is_visible("Load 201")
    expect tab.is_visible("Held or already gone: 201. Keep them off the truck.")
  })
}

test "a load can be gathered from several searches, and takes no held animal" {
  play(() => {
    yard = stocked_yard()
    _ = yard.treat(1, "102", 5)
    tab = yard.shipper.open_tab("/animals?filter=pen:Pen 1")
    expect tab.is_disabled("Load 102")
    tab.click("Load 101")
    tab.click("Load all 2 clear")
    tab.click("Reset")
    tab.type("Search", "202")
    wait(1s)
    tab.click("Load 202")
    expect tab.is_visible("3 animals on the load: 101, 103, 202")
    tab.click("Load 202")
    expect tab.is_visible("2 animals on the load: 101, 103")
  })
}

test "an animal is refused a minute before its wait ends, and accepted a minute after" {
  play(() => {
    yard = stocked_yard()
    _ = yard.treat(-8, "101", 10)
    wait_until_a_minute_to_midnight()
    expect yard.ship("101") fails e and e.message.contains("101 is held until Mar 2, 2027")
    wait(2m)
    _ = yard.ship("101")
  })
}

test "moving an animal out of a treated pen doesn't let it ship" {
  play(() => {
    yard = stocked_yard()
    _ = yard.treat_pen(1, "Pen 1", 10)
    yard.move(1, "Pen 2", "101")
    expect yard.ship("101") fails e and e.message.contains("101 is held")
    _ = yard.ship("201")
  })
}

test "of two loads that race for one animal, just one goes" {
  play(() => {
    yard = stocked_yard()
    loads = [yard.ids("101 102"), yard.ids("103 102")]
    senders = [copy yard.shipper, copy yard.owner]
    simulate(only: [], () => {
      replies = tasks.map_index(2, i => {
        senders[i].post_call(Server.shipping.ship(loads[i], NewShipment {
          date: march(1),
          destination: "Plains",
        }))
      })

      expect replies.count(reply => reply.contains("102 already left")) == 1
      expect on_yard(yard) == if replies[0].status() == 200 { "103 201 202" } else { "101 201 202" }
    })
  })
}

test "a load is saved whole and once, even if the server crashes or its disk fails" {
  play(() => {
    yard = stocked_yard()
    same_call = yard.shipper.with_header("idempotency-key", "load-1")
    shipping = Server.shipping.ship(yard.ids("101 102"), NewShipment {
      date: march(1),
      destination: "Plains",
    })

    _ = simulate(() => same_call.post_call(shipping))
    _ = same_call.send(shipping)
    expect on_yard(yard) == "103 201 202"
  })
}

test "only the shipping manager and the owner are offered shipping, or allowed it" {
  play(() => {
    yard = stocked_yard()
    other = each(copy yard.hand, copy yard.vet)
    expect not other.open_tab("/animals").is_visible("Load 101")
    expect other.send(Server.shipping.ship(yard.ids("101"), NewShipment {
      date: march(1),
      destination: "Plains",
    })) fails e and e.message == "Only the shipping manager or the owner can do that."
  })
}

test "nothing can be recorded for an animal on a day after it left" {
  play(() => {
    yard = stocked_yard()
    _ = yard.ship("101")
    wait(24h)
    expect yard.treat(2, "101", 5) fails e
      and e.message.starts_with("101 had already left, on Mar 1")
    expect yard.move(2, "Pen 2", "101") fails e and e.message.starts_with("101 had already left")
  })
}

// ## A load that left a few days ago

fn left_on(yard: Yard, tag: Str) -> time.Date? {
  yard.shipper.send(Server.dossier.of_animal(yard.id(tag))).leaving?.date
}

// Why that load is refused, or none if it's saved.
fn refusal_of(yard: Yard, day: Int, tags: Str) -> Text? {
  _ = yard.ship_on(day, tags) catch e { return e.message.replace("Nothing was shipped. ", "") }
  none
}

test "a load left today or on one of the 7 days before" {
  play(() => {
    yard = stocked_yard()
    for day in [-7, 2, -30_000] {
      expect refusal_of(yard, day, "102") == "Choose a day from Feb 22, 2027 to Mar 1, 2027."
    }

    _ = yard.ship_on(-6, "102")
    expect left_on(yard, "102") == march(-6) and on_yard(yard) == "101 103 201 202"
  })
}

test "a load didn't leave before an animal's arrival or its latest move, however late that came" {
  play(() => {
    yard = stocked_yard()
    yard.move(-1, "Pen 2", "101")
    yard.move(-2, "Hospital", "101")
    yard.arrive(0, "Pen 2", "301")
    expect refusal_of(yard, -3, "102 101 301")
      == "101 was moved to Pen 2 on Feb 27, 2027, so it hadn't left before then. 301 didn't arrive until Feb 28, 2027."
    yard.strike_move("101", "Moved to Pen 2")
    expect refusal_of(yard, -2, "101") is none
  })
}

test "an earlier date doesn't ship an animal that has been held since" {
  play(() => {
    yard = stocked_yard()
    _ = match each("tag", "pen", "group", "feed") {
      "tag" => yard.treat(0, "101", 10)
      "pen" => yard.treat_pen(0, "Pen 1", 10)
      "group" => yard.treat_group(0, "101 202", :one, 10)
      else => yard.feed(0, none, "Pen 1", 10)
    }

    expect refusal_of(yard, -2, "201 101")?.starts_with("101 is held") == true
    expect on_yard(yard) == "101 102 103 201 202"
  })
}

test "an animal that's clear today isn't shipped on a day when it was still held" {
  play(() => {
    yard = stocked_yard()
    (_, given) = match each("tag", "pen", "feed") {
      "tag" => (yard.treat(-8, "101", 7), "Draxxin given")
      "pen" => (yard.treat_pen(-8, "Pen 1", 7), "Nuflor given in Pen 1")
      else => (yard.feed(-12, -8, "Pen 1", 7), "Aureomycin given in Pen 1")
    }

    expect refusal_of(yard, -2, "101")
      == "101 was still held on Feb 26, 2027 for {given} on Feb 20, 2027."
    expect yard.flagged(yard.ship_on(-1, "101")) == ""
  })
}

test "an animal didn't leave before a treatment that names it, even one with no wait" {
  play(() => {
    yard = stocked_yard()
    _ = if each(false, true) {
      yard.treat(-1, "101", 0)
    } else {
      yard.treat_group(-1, "101 102", :all, 0)
    }

    expect refusal_of(yard, -2, "101")
      == "101 is on record for Draxxin given on Feb 27, 2027, so it hadn't left before then."
    expect refusal_of(yard, -1, "101") is none
  })
}

test "what a pen got after the truck left doesn't stop its load, once that holds nobody" {
  play(() => {
    yard = stocked_yard()
    _ = (yard.treat_pen(-1, "Pen 1", 2), yard.feed(0, none, "Pen 1", 0))
    expect yard.flagged(yard.ship_on(-2, "101")) == ""
    expect yard.hand.send(Server.dossier.of_animal(yard.id("101"))).animal.holds.is_empty()
  })
}

fn ship_as_left_on(tab: BrowserTab, day: Int) {
  tab.type("Left on", "{march(day)}")
  tab.click("Mark as shipped")
}

test "the form starts as today, and says which days it takes" {
  play(() => {
    yard = stocked_yard()
    first = start_load(yard, ["101"])
    expect first.value("Left on") == "2027-03-01"
    first.click("Mark as shipped")
    expect left_on(yard, "101") == march(1)

    tab = start_load(yard, ["102"])
    for day in [-7, 2] {
      ship_as_left_on(tab, day)
      expect left_on(yard, "102") is none and tab.count(css(".field-error")) == 1
      expect tab.is_visible("Any day from Feb 22, 2027 to today, Mar 1, 2027.")
    }

    ship_as_left_on(tab, -6)
    expect left_on(yard, "102") == march(-6)
  })
}

test "a refused date names the animal, and leaves the load as it was ticked" {
  play(() => {
    yard = stocked_yard()
    yard.move(-1, "Hospital", "103", is_visit: true)
    yard.arrive(0, "Pen 2", "301")
    tab = start_load(yard, ["101", "103"])
    ship_as_left_on(tab, -2)
    expect tab.is_visible(
      "Nothing was shipped. 103 visited Hospital on Feb 27, 2027, so it hadn't left before then."
    )
    expect on_yard(yard) == "101 102 103 201 202 301"
    expect tab.is_checked("Load 101") and tab.is_checked("Load 103")
    ship_as_left_on(tab, -1)
    expect left_on(yard, "101") == march(-1) and left_on(yard, "103") == march(-1)

    next = start_load(yard, ["301"])
    ship_as_left_on(next, -1)
    expect next.is_visible("Nothing was shipped. 301 didn't arrive until Feb 28, 2027.")
    ship_as_left_on(next, 0)
    expect left_on(yard, "301") == march(0)
  })
}

test "at midnight the date follows today and says so, unless it was set" {
  is_set = each(false, true)
  play(() => {
    yard = stocked_yard()
    wait_until_a_minute_to_midnight()
    tab = start_load(yard, ["101"])
    if is_set { tab.type("Left on", "2027-02-28") }
    wait(70s)
    day = if is_set { march(0) } else { march(2) }
    expect tab.value("Left on") == "{day}"
    expect tab.is_visible("Midnight has passed at the yard, so this date has changed. Check it.")
      != is_set
    expect tab.is_visible("Any day from Feb 23, 2027 to today, Mar 2, 2027.")
    tab.click("Mark as shipped")
    expect left_on(yard, "101") == day
  })
}

test "a load that reaches the server after midnight has the day that its form showed" {
  play(() => {
    yard = stocked_yard()
    wait_until_a_minute_to_midnight()
    wait(45s)
    tab = start_load(yard, ["101"])
    tab.set_network(:offline)
    tab.click("Mark as shipped")
    wait(20s)
    tab.set_network(:ok)
    expect becomes_true(60s, () => left_on(yard, "101") is not none)
    entry = yard.shipper.send(Server.dossier.of_animal(yard.id("101"))).history[0]
    expect left_on(yard, "101") == march(1) and entry.days_late == 1
  })
}

test "one load's date isn't carried over to the next" {
  play(() => {
    yard = stocked_yard()
    tab = start_load(yard, ["101"])
    tab.type("Left on", "2027-02-26")
    tab.click(each("Cancel", "Mark as shipped"))
    tab.click("Animals")
    tab.click("Load 102")
    tab.click("Ship this load")
    expect tab.value("Left on") == "2027-03-01"
  })
}

test "of a load and a move after its day that race, just one is saved" {
  play(() => {
    yard = stocked_yard()
    ids = yard.ids("101")
    shipping = Server.shipping.ship(ids, NewShipment { date: march(-2), destination: "Plains" })
    moving = Server.moves.record(ids, NewMove { date: march(-1), pen_id: yard.pen("Pen 2") })
    simulate(only: [], () => {
      replies = tasks.map_index(2, i => {
        if i == 0 { yard.shipper.post_call(shipping) } else { yard.hand.post_call(moving) }
      })

      found = yard.hand.send(Server.dossier.of_animal(ids[0]))
      expect (
        replies[0].status(),
        replies[1].status(),
        found.leaving is none,
        found.animal.pen,
      ) is (200, 400, false, "Pen 1") | (400, 200, true, "Pen 2")
    })
  })
}
