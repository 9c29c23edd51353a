import tasks
import test_tabs { BrowserTab, css, role }
import extra/data_table { Query }
import server/scenarios { kill, start, wait }
import ./crew { Yard, stocked_yard }
import ./main { march, play }
import ./logbook
import ./shipments
import ./shipping { NewShipment }
import ./treatments { Dose, NewTreatment }

with scenarios, test_tabs

fn entry_count(yard: Yard) -> Int { yard.hand.send(Server.logbook.list(Query {})).total }

fn giving(group: NewGroup, day: Int = 0) -> calls.ExportCall<Text> {
  Server.treatments.record(NewTreatment {
    date: march(day),
    subject: :group(group),
    medicine: "Draxxin",
    wait_days: 18,
  })
}

test "a group is one entry that holds just its animals, wherever they're moved" {
  play(() => {
    yard = stocked_yard()
    before = entry_count(yard)
    _ = yard.treat_group(0, "101 to 102, 201", :all, 18)
    expect entry_count(yard) == before + 1 and yard.held() == "101 102 201"
    yard.move(-1, "Hospital", "101")
    kill()
    start([])
    tab = yard.shipper.open_tab("/animals")
    held = "Mar 18, 2027 in 17 days"
    expect tab.texts(css(".clear-date")) == [held, held, "No treatments", held, "No treatments"]
    reason = "All 3 animals in its group got Draxxin on Feb 28, 18-day wait"
    expect tab.texts(css(".reason")) == [reason, reason, reason]
    expect yard.ship("201") fails e and e.message.contains("201 is held until Mar 18, 2027")
  })
}

test "a group is refused whole, with the tag that's at fault" {
  play(() => {
    yard = stocked_yard()
    _ = yard.ship("202")
    wait(24h)
    before = entry_count(yard)
    for (group, message) in [
      (NewGroup { tags: ["101", "999", "X"], treated: :all }, "Not on record: 999, X."),
      (NewGroup { tags: ["102", "101", "102"], treated: :all }, "In the list twice: 102."),
      (NewGroup { animal_ids: yard.ids("101"), tags: ["101"] }, "In the list twice: 101."),
      (NewGroup { tags: ["101", "202"], treated: :one }, "202 had already left, on Mar 1"),
      (NewGroup { tags: ["101", "102"] }, "Say whether all were treated, or one of them."),
      (NewGroup { treated: :all }, "Choose at least one animal."),
    ] {
      expect yard.vet.send(giving(group, day: 2)) fails e and e.message.starts_with(message)
    }

    expect entry_count(yard) == before and yard.held() == ""
  })
}

test "a group of one is an ordinary treatment, and needs no answer" {
  play(() => {
    yard = stocked_yard()
    _ = yard.vet.send(giving(NewGroup { tags: ["101"], treated: each(none, some(Treated.one)) }))
    expect yard.hand.open_tab("/animals").texts(css(".reason"))
      == ["Got Draxxin on Feb 28, 18-day wait"]
  })
}

test "a group is in the book, the log and each animal's history, and can be found by any tag" {
  play(() => {
    yard = stocked_yard()
    load = yard.ship("102")
    _ = yard.treat(-1, "103", 4, "Excede")
    _ = yard.treat_group(0, "201 102 101", :one, 18)
    expect yard.flagged(load) == "102"
    tab = yard.hand.open_tab("/treatments?{each("search=201", "filter=subject:group")}")
    expect tab.texts(css(".row-link")) == ["Draxxin"]
    expect tab.is_visible("One of 3 animals: 101, 102, 201")
    tab.click("Draxxin")
    expect tab.texts(css(".reached strong, .reached .tag"))
      == ["Pen 1", "101", "Shipped too early", "102", "Pen 2", "201"]

    headline = "One of 3 animals treated with Draxxin, 18-day wait"
    tab.visit("/log?search=102 Draxxin")
    expect tab.texts(css(".headline, .entry-tags")) == [headline, "101, 102, 201"]
    tab.visit("/animals/{yard.id("201")}")
    expect tab.texts(css(".history .headline")) == [headline, "Arrived in Pen 2"]
  })
}

test "a group that's kept by a correction can't be dated after one of its animals left" {
  play(() => {
    yard = stocked_yard()
    _ = yard.ship("102")
    id = yard.treat_group(0, "101 102", :all, 18)
    wait(24h)
    dose = Dose { date: march(2), medicine: "Draxxin", wait_days: 18 }
    expect yard.vet.send(Server.treatments.correct(id, dose, none)) fails e
      and e.message.starts_with("102 had already left")
    yard.vet.send(Server.treatments.strike(id, "Never given"))
    expect yard.held() == ""
  })
}

test "when a group races a shipment of one of its animals, that one is refused or flagged" {
  play(() => {
    yard = stocked_yard()
    shipping =
      Server.shipping.ship(yard.ids("102"), NewShipment { date: march(1), destination: "Plains" })
    treating = giving(NewGroup { tags: ["101", "102"], treated: :all })
    simulate(only: [], () => {
      replies = tasks.map_index(2, i => {
        if i == 0 { yard.shipper.post_call(shipping) } else { yard.vet.post_call(treating) }
      })

      flagged_counts = yard.shipper.send(Server.shipments.list()).map(it => it.flagged_count)
      if replies[0].status() == 200 {
        expect flagged_counts == [1] and yard.held() == "101"
      } else {
        expect flagged_counts.is_empty() and yard.held() == "101 102"
      }
    })
  })
}

// ## The form

fn group_form(yard: Yard, day: Int = 0) -> BrowserTab {
  tab = yard.vet.open_tab("/treatments/new")
  tab.click("A group of animals")
  tab.type("Medicine", "Draxxin")
  tab.type("Given on", "{march(day)}")
  tab.type("Days to wait", "18")
  tab
}

test "the veterinarian types tags and ranges, and has to say whether all were treated" {
  play(() => {
    yard = stocked_yard()
    tab = group_form(yard)
    tab.type("Ear tags", "101 to 102, 201")
    expect tab.is_visible("Holds 3 animals until Mar 18, 2027: 101, 102, 201.")
    tab.click("Record treatment")
    expect tab.is_visible("Say whether all were treated, or one of them.") and yard.held() == ""
    tab.click("All of them")
    tab.click("Record treatment")
    expect tab.is_visible("All 3 animals: 101, 102, 201") and yard.held() == "101 102 201"
  })
}

test "the form names a tag that's unknown or repeated, and saves nothing" {
  (typed, message) = each(
    ("101 999", "Not on record: 999. Nothing was saved."),
    ("101 to 103, 102", "102 is in the list twice."),
  )

  play(() => {
    yard = stocked_yard()
    tab = group_form(yard)
    tab.type("Ear tags", "101 102")
    tab.click("All of them")
    tab.type("Ear tags", typed)
    tab.click("Record treatment")
    expect tab.texts(css(".field-error")) == [message] and yard.held() == ""
  })
}

test "the veterinarian starts from that day's whole pen, and is told of flags and changed tags" {
  play(() => {
    yard = stocked_yard()
    yard.move(1, "Pen 2", "103")
    yard.move(1, "Pen 1", "202")
    load = yard.ship("101")
    yard.retag("201", "555")
    yard.retag("103", "201")
    tab = group_form(yard)
    tab.type("Or tick them in a pen", yard.pen("Pen 1"))
    tab.click("The whole pen (3 animals)")
    tab.click(role(:checkbox, "102"))
    tab.type("Ear tags", "202")
    tab.click("All of them")
    expect tab.texts(css("form .alert")) == [
      "Until Mar 1, 2027, the records had tag 201 on the animal that's now 555. If that's the one you treated, choose 555.",
      "Holds 2 animals until Mar 18, 2027: 201, 202.",
      "Flags 1 animal that was shipped before this wait was over: 101.",
    ]

    // Those that were ticked stay in sight when another pen is shown.
    tab.type("Or tick them in a pen", yard.pen("Hospital"))
    expect tab.texts(css(".other-animals .tiles label:has(:checked)")) == ["101", "201"]
    tab.click("Record treatment")
    expect yard.held() == "201 202" and yard.flagged(load) == "101"
  })
}

test "an animal that wasn't in the whole pen on a group's new date stays ticked, with no question" {
  play(() => {
    yard = stocked_yard()
    yard.move(0, "Pen 1", "201")
    tab = group_form(yard, day: 1)
    tab.type("Or tick them in a pen", yard.pen("Pen 1"))
    tab.click("The whole pen (4 animals)")
    tab.type("Given on", "{march(-2)}")
    expect tab.texts(css(".other-animals :is(legend, .tiles label:has(:checked))"))
      == ["Other animals", "201"]
    expect not tab.is_visible("Drop it") and not tab.is_visible("Keep it")
    tab.click("All of them")
    tab.click("Record treatment")
    expect yard.held() == "101 102 103 201" and yard.clear_on(16) == yard.held()
  })
}

test "a group that's corrected to a course is still ticked, if the veterinarian goes back to it" {
  (goes_back, held, clear_day) = each((false, "201 202", 17), (true, "101 201", 15))
  play(() => {
    yard = stocked_yard()
    tab = yard.vet.open_tab("/treatments/{yard.treat_group(-3, "101 201", :all, 18)}/correct")
    tab.click("A pen, by medicated feed")
    tab.type("Pen that was fed", yard.pen("Pen 2"))
    tab.type("Last day", "{march(-1)}")
    if goes_back {
      tab.click("A group of animals")
      expect tab.texts(css(".tiles label:has(:checked)")) == ["101", "201"]
      expect tab.is_checked("All of them")
    }

    tab.click("Save correction")
    expect tab.is_visible("The treatment is corrected.")
    expect yard.held() == held and yard.clear_on(clear_day) == held
  })
}

test "a correction narrows a pen's treatment to one of two" {
  play(() => {
    yard = stocked_yard()
    tab = yard.vet.open_tab("/treatments/{yard.treat_pen(0, "Pen 1", 28)}/correct")
    expect yard.held() == "101 102 103"
    tab.click("A group of animals")
    if each(false, true) {
      tab.type("Ear tags", "101 102")
    } else {
      for tag in ["101", "102"] { tab.click(role(:checkbox, tag)) }
    }

    tab.click("One of them")
    tab.click("Save correction")
    tab.visit("/animals?filter=status:held")
    reason = "One of 2 animals, perhaps this one, got Nuflor on Feb 28, 28-day wait"
    expect tab.texts(css("tbody .tag, .clear-date strong, .reason"))
      == ["101", "Mar 28, 2027", reason, "102", "Mar 28, 2027", reason]
    _ = yard.ship("103")
  })
}

test "narrowing a pen's treatment also offers those that only passed through that day" {
  play(() => {
    yard = stocked_yard()
    yard.move(0, "Pen 2", "101")
    yard.move(0, "Pen 1", "201", is_visit: true)
    tab = yard.vet.open_tab("/treatments/{yard.treat_pen(0, "Pen 1", 28)}/correct")
    for choice in ["A group of animals", "All of these (2 animals)", "One of them"] {
      tab.click(choice)
    }

    tab.click("Save correction")
    expect yard.held() == "101 201"
  })
}

test "a group has up to 1,000 animals, typed and ticked together" {
  set_time_limit(3m)
  play(() => {
    yard = stocked_yard()
    yard.arrive(0, "Hospital", "A1 to A1000")
    tab = group_form(yard)
    tab.type("Ear tags", "101")
    tab.type("Or tick them in a pen", yard.pen("Hospital"))
    tab.click("The whole pen (1,000 animals)")
    tab.click("All of them")
    tab.click("Record treatment")
    expect tab.is_visible("Choose up to 1,000 animals at a time.") and yard.held() == ""
    tab.click(role(:checkbox, "A1"))
    tab.click("Record treatment")
    expect yard.held().words().list().size == 1_000
  })
}

type Change = drop | add | note | type_again | narrow_pen | narrow_to_tag | widen_tag

// Opens a correction, and makes this change. Also returns whom it should hold, once 101 is 103.
fn make_change(yard: Yard, change: Change) -> (BrowserTab, Text) {
  id = match change {
    :narrow_pen => yard.treat_pen(0, "Pen 1", 18)
    :widen_tag => yard.treat(0, "101", 18)
    else => yard.treat_group(0, "101 to 102, 201", :all, 18)
  }

  tab = yard.vet.open_tab("/treatments/{id}/correct")
  match change {
    :drop => tab.click(role(:checkbox, "201"))
    :add => tab.type("Ear tags", "202")
    :note => tab.type("Note (optional)", "Left side")
    :type_again => {
      tab.click("All of these (3 animals)")
      tab.type("Ear tags", "101 to 102")
    }
    :narrow_pen | :widen_tag => {
      tab.click("A group of animals")
      tab.type("Ear tags", if change is :widen_tag { "102" } else { "101 102" })
      tab.click("One of them")
    }
    :narrow_to_tag => {
      tab.click("I read its tag")
      tab.type("Ear tag", "101")
    }
  }

  (
    tab,
    match change {
      :add => "102 103 201 202"
      :note => "102 103 201"
      :narrow_to_tag => "103"
      else => "102 103"
    },
  )
}

test "the animals that a correction keeps stay the same, whatever happens to their tags" {
  set_time_limit(3m)
  (change, is_offline) = (each(Change.all), each(false, true))
  play(() => {
    yard = stocked_yard()
    (tab, held) = make_change(yard, change)
    if is_offline { tab.set_network(:offline) }
    yard.swap_tags("101", "103")
    if not is_offline {
      expect tab.has_text(css("p.alert[role=status]"), ": {held.replace(" ", ", ")}.")
      if change is :type_again { expect tab.value("Ear tags") == "103, 102" }
    }

    tab.click("Save correction")
    tab.set_network(:ok)
    wait(30s)
    expect not tab.address().ends_with("/correct") and yard.held() == held
  })
}
