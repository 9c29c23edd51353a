import tasks
import test_tabs { BrowserTab, css }
import server/scenarios { becomes_true, kill, start, wait }
import ./crew { Yard, stocked_yard }
import ./main { march, play }
import ./move_form { open_move_form }
import ./withdrawals
import ./treatments { Dose }
import ./herd

with scenarios, test_tabs

// Days are counted as for `march`, so February 20 is day -8.

fn standings(tab: BrowserTab) -> List<Text> {
  (tags, badges) = (tab.texts(css("tbody .tag")), tab.texts(css("tbody .badge")))
  dates = tab.texts(css(".clear-date"))
  List.filled_by(tags.size, at => "{tags[at]} {badges[at]} {dates[at]}")
}

fn february_course(yard: Yard) {
  yard.move(-8, "Pen 2", "101")
  yard.move(-5, "Pen 1", "201", is_visit: true)
  yard.move(-3, "Pen 1", "202")
}

test "each animal has one hold for a course, from its own last day on the feed" {
  play(() => {
    yard = stocked_yard()
    _ = yard.feed(-13, -4, "Pen 1", 7)
    february_course(yard)
    tab = yard.shipper.open_tab("/animals")
    expect standings(tab) == [
      "101 Clear Since Feb 27, 2027",
      "102 Held Mar 3, 2027 in 2 days",
      "103 Held Mar 3, 2027 in 2 days",
      "201 Held Mar 2, 2027 tomorrow",
      "202 Clear No treatments",
    ]

    expect tab.texts(css(".reason")) == [24, 24, 23].map(day => {
      "Was on medicated feed in Pen 1 until Feb {day}: Aureomycin, 7-day wait"
    })

    expect yard.ship("201") fails e
      and e.message.ends_with("until Mar 2, 2027 for Aureomycin given in Pen 1 on Feb 23, 2027.")
  })
}

test "an animal on a running course stays held, on a page that's left open for days" {
  play(() => {
    yard = stocked_yard()
    _ = yard.feed(-8, none, "Pen 1", 2)
    yard.move(-1, "Pen 2", "101")
    _ = yard.ship("101")
    yard.move(1, "Pen 2", "102")
    tab = yard.shipper.open_tab("/animals?search=10")
    expect standings(tab) == ["102 Held Mar 3, 2027 in 2 days", "103 Held No clear date"]
    wait(96h)
    expect standings(tab) == ["102 Clear Since Mar 3, 2027", "103 Held No clear date"]
    expect tab.texts(css(".reason")) == ["Is on medicated feed in Pen 1: Aureomycin, 2-day wait"]
    expect yard.ship("102 103") fails e
      and e.message == "Nothing was shipped. 103 is held, on medicated feed: Aureomycin in Pen 1."
  })
}

test "an animal on feed isn't coming clear, even when its other waits end, and sorts last" {
  play(() => {
    yard = stocked_yard()
    _ = yard.feed(-8, none, "Pen 1", 2)
    for tag in ["101", "201"] { _ = yard.treat(0, tag, 4) }
    tab = yard.shipper.open_tab("/")
    expect tab.texts(css(".stats dd")) == ["5", "1", "4", "1"]
    expect tab.texts(css(".coming-clear small")) == ["201"]
    expect tab.is_visible("Held on medicated feed, with no clear date: 3 head.")
    tab.click("See every held animal")
    expect tab.texts(css("tbody .tag")) == ["201", "101", "102", "103"]
    tab.click("101")
    expect tab.texts(css(".verdict h2, .verdict p")) == [
      "Held, on medicated feed. No clear date",
      "Is on medicated feed in Pen 1: Aureomycin, 2-day wait.",
      "Got Draxxin on Feb 28, 4-day wait. Ends Mar 4.",
    ]
  })
}

test "a course with no wait holds and flags nothing, and courses that overlap each count" {
  play(() => {
    yard = stocked_yard()
    _ = yard.feed(-8, none, "Pen 1", 0)
    load = yard.ship("101")
    expect yard.held() == "" and yard.flagged(load) == ""
    for last in [-1, 0] { _ = yard.feed(-8, last, "Pen 1", 5) }
    expect yard.hand.open_tab("/animals?search=102").count(css(".reason")) == 2
    expect yard.hand.open_tab("/shipments/{load}").texts(css(".flags strong"))
      == ["3 days early.", "4 days early."]
  })
}

test "neither of a course's days is in the future, and the last isn't before the first" {
  play(() => {
    yard = stocked_yard()
    expect yard.feed(2, none, "Pen 1", 2) fails e and e.message.contains("hasn't come yet")
    expect yard.feed(0, 2, "Pen 1", 2) fails e and e.message.contains("hasn't come yet")
    expect yard.feed(0, -1, "Pen 1", 2) fails e and e.message.contains("before the first")
    later = Dose { date: march(1), medicine: "Aureomycin", wait_days: 2 }
    expect yard.vet.send(
      Server.treatments.correct(yard.feed(0, 0, "Pen 1", 2), later, none)
    ) fails e and e.message.contains("before the first")
  })
}

test "a course is in the book, the log, and each of its animals' history and drawing" {
  play(() => {
    yard = stocked_yard()
    _ = yard.feed(-13, -4, "Pen 1", 7)
    _ = yard.feed(-2, none, "Pen 2", 3)
    _ = yard.treat(0, "101", 2)
    february_course(yard)
    yard.move(-12, "Pen 1", "201", is_visit: true)
    tab = yard.hand.open_tab("/treatments?filter=subject:feed")
    expect tab.texts(css("tbody td")) == [
      "Aureomycin",
      "Medicated feed in Pen 2",
      "Feb 26, 2027",
      "3 days",
      "No clear date",
      "Still running",
      "Aureomycin",
      "Medicated feed in Pen 1",
      "Feb 15, 2027 to Feb 24, 2027",
      "7 days",
      "Mar 3, 2027",
      "2 days to go",
    ]

    headlines: List<Text> = [
      "Medicated feed begun in Pen 2: Aureomycin, 3-day wait",
      "Medicated feed in Pen 1 through Feb 24, 2027: Aureomycin, 7-day wait",
    ]

    tab.visit("/log?search=feed&filter=kind:treatment")
    expect tab.texts(css(".headline")) == headlines
    expect tab.texts(css(".entry-tags")) == ["The whole pen", "The whole pen"]
    tab.click(headlines[1])
    expect tab.texts(css(".stats dd")) == ["Feb 15, 2027", "Feb 24, 2027", "7 days", "Mar 3, 2027"]
    expect tab.texts(css(".reached .tag")) == ["101", "201", "102", "103"]
    tab.click("201")
    expect tab.texts(css(".history .headline a")) == headlines
    for drawn in [
      "Aureomycin in Pen 1: Feb 16, 2027 to Feb 22, 2027, Feb 23, 2027 to Mar 1, 2027",
      "Aureomycin in Pen 2: Feb 26, 2027 to Mar 1, 2027",
    ] {
      expect tab.count(css(".lane-holding[aria-label='{drawn}']")) == 1
    }
  })
}

// ## Ending a course

fn end_on(tab: BrowserTab, day: Int) {
  if not tab.is_visible("End it") { tab.click("End the course") }
  tab.type("Last day fed", "{march(day)}")
  tab.click("End it")
}

test "the veterinarian ends a course with a day of its own, once, and that's logged" {
  play(() => {
    yard = stocked_yard()
    id = yard.feed(-8, none, "Pen 1", 2)
    wait(96h)
    expect yard.vet.send(Server.courses.end(id, march(6))) fails e
      and e.message.contains("hasn't come yet")
    expect yard.hand.send(Server.courses.end(id, march(4))) fails e and e.kind is :forbidden
    expect not yard.hand.open_tab("/treatments/{id}").is_visible("End the course")

    tab = yard.vet.open_tab("/treatments/{id}")
    end_on(tab, -9)
    expect tab.is_visible("The last day can't be before the first, Feb 20, 2027.")
    end_on(tab, 4)
    expect tab.texts(css(".stats dd")) == ["Feb 20, 2027", "Mar 4, 2027", "2 days", "Mar 6, 2027"]
    expect not tab.is_visible("End the course")
    kill()
    start([])
    expect yard.owner.send(Server.courses.end(id, march(5))) fails e
      and e.message == "That course has already ended, on Mar 4, 2027."

    tab.visit("/animals/{yard.id("103")}")
    expect tab.is_visible("Held. Clear on Mar 6, 2027, tomorrow")
    ending = "Last day of the medicated feed in Pen 1: Aureomycin"
    expect tab.texts(css(".history :is(time, .headline a, .signature)"))[..6] == [
      "Mar 4, 2027",
      ending,
      "Vera, 1 day later",
      "Feb 20, 2027",
      "Medicated feed begun in Pen 1: Aureomycin, 2-day wait",
      "Vera, 9 days later",
    ]
    tab.click(ending)
    expect tab.address() == "/treatments/{id}"
  })
}

test "only a course that's still on record can be ended" {
  play(() => {
    yard = stocked_yard()
    struck = yard.feed(-8, none, "Pen 1", 2)
    yard.vet.send(Server.treatments.strike(struck, "Never fed"))
    expect yard.held() == ""
    expect yard.vet.send(Server.courses.end(struck, march(1))) fails e and e.kind is :invalid
    expect yard.vet.send(Server.courses.end(yard.treat_pen(0, "Pen 1", 2), march(1))) fails e
      and e.kind is :not_found
  })
}

test "of two endings and a correction that race, just one is saved" {
  play(() => {
    yard = stocked_yard()
    id = yard.feed(-8, none, "Pen 1", 2)
    dose = Dose { date: march(-8), medicine: "Aureomycin", wait_days: 3 }
    simulate(only: [], () => {
      statuses = tasks.map_index(3, i => match i {
        2 => yard.owner.post_call(Server.treatments.correct(id, dose, none, true)).status()
        else => yard.vet.post_call(Server.courses.end(id, march(i))).status()
      })

      expect statuses.count(it => it == 200) == 1
      hold = yard.vet.send(Server.herd.list())[0].holds[0]
      expect hold.clear_on.date()
        == if statuses[2] == 200 {
          none
        } else {
          some(march(if statuses[0] == 200 { 2 } else { 3 }))
        }
    })
  })
}

test "a course's flag stays followed up until it's withdrawn, and warns again when it's back" {
  play(() => {
    yard = stocked_yard()
    load = yard.ship("101 201")
    id = yard.feed(-8, none, "Pen 1", 5)
    tab = yard.shipper.open_tab("/shipments/{load}")
    expect tab.texts(css(".flags :is(.tag, strong)")) == ["101", "5 days early."]
    yard.follow_up(load)
    yard.move(-3, "Pen 2", "101")
    yard.vet.send(Server.courses.end(id, march(0)))
    tab.reload()
    expect tab.texts(css(".flags :is(.tag, strong)")) == ["101", "1 day early."]
    expect tab.count(css(".flag-banner, .withdrawals")) == 0

    yard.move(-4, "Hospital", "101")
    tab.reload()
    line = "Flag withdrawn. It was for Aureomycin fed in Pen 1 from Feb 20 to Feb 28, 5-day wait."
    expect yard.flagged(load) == "" and tab.texts(css(".withdrawals p")) == [line]

    yard.strike_move("101", "Moved to Hospital")
    barn = yard.hand.open_tab("/")
    tab.reload()
    expect yard.flagged(load) == "101" and barn.is_visible("1 shipped animal is flagged.")
    tab.type("What did you do about it?", "Called again")
    tab.click("Save follow-up")
    expect becomes_true(5s, () => barn.count(css(".flag-banner")) == 0)
    expect tab.texts(css(".follow-ups p, .withdrawals p"))
      == ["Called the packer", "Called again", line]
  })
}

test "an ending that takes a flag away adds no line" {
  play(() => {
    yard = stocked_yard()
    load = yard.ship("101")
    yard.vet.send(Server.courses.end(yard.feed(-8, none, "Pen 1", 5), march(-4)))
    expect yard.flagged(load) == ""
      and yard.hand.send(Server.withdrawals.of_shipment(load)).is_empty()
  })
}

test "a follow-up still covers a flag that an ending took away, if it comes back" {
  play(() => {
    yard = stocked_yard()
    yard.move(-1, "Pen 1", "201")
    load = yard.ship("201")
    id = yard.feed(-8, none, "Pen 1", 5)
    yard.follow_up(load)
    yard.vet.send(Server.courses.end(id, march(-2)))
    expect yard.flagged(load) == ""
    yard.move(-2, "Pen 1", "201")
    expect yard.flagged(load) == "201"
    expect yard.hand.open_tab("/").count(css(".flag-banner, .withdrawal-banner")) == 0
  })
}

// ## The form

fn course_form(yard: Yard, first: Int, wait_days: Int) -> BrowserTab {
  tab = yard.vet.open_tab("/treatments/new")
  tab.click("A pen, by medicated feed")
  tab.type("Pen that was fed", yard.pen("Pen 1"))
  tab.type("Medicine", "Aureomycin")
  tab.type("First day", "{march(first)}")
  tab.type("Days to wait", "{wait_days}")
  tab
}

const still_running = "Still running: the pen is on this feed now"

test "a course needs a last day unless it's running, and the form gives each animal's date" {
  play(() => {
    yard = stocked_yard()
    february_course(yard)
    tab = course_form(yard, -13, 7)
    tab.click("Record treatment")
    expect tab.count(css(".field-error")) == 1 and yard.held() == ""
    tab.type("Last day", "2027-02-14")
    tab.click("Record treatment")
    expect tab.texts(css(".field-error"))
      == ["The last day can't be before the first, Feb 15, 2027."]
    tab.type("Last day", "2027-02-24")
    expect tab.is_visible(
      "Holds 1 animal until Mar 2, 2027: 201. Holds 2 animals until Mar 3, 2027: 102, 103."
    )
    tab.click("Record treatment")
    expect tab.texts(css(".stats dd")) == ["Feb 15, 2027", "Feb 24, 2027", "7 days", "Mar 3, 2027"]
    expect yard.held() == "102 103 201"
  })
}

test "the form says whom a running course would hold and flag" {
  play(() => {
    yard = stocked_yard()
    load = yard.ship("101 201")
    yard.move(0, "Pen 2", "102")
    tab = course_form(yard, -8, 5)
    tab.type("Last day", "2027-02-21")  // This no longer counts once the box is ticked.
    tab.click(still_running)
    expect tab.texts(css("form .alert")) == [
      "Holds 1 animal until Mar 5, 2027: 102. Holds 1 animal with no clear date: 103.",
      "Flags 1 animal that was shipped before this wait was over: 101.",
    ]

    tab.click("Record treatment")
    expect tab.is_visible("Still running")
      and yard.held() == "102 103"
      and yard.flagged(load) == "101"
  })
}

fn clear_dates(yard: Yard) -> List<Text> {
  yard.hand.open_tab("/animals?filter=status:held").texts(css("tbody .tag, .clear-date"))
}

test "a correction that still showed a course running is refused, but a fresh one can restart it" {
  is_offline = each(true, false)
  play(() => {
    yard = stocked_yard()
    id = yard.feed(-8, none, "Pen 1", 2)
    yard.move(1, "Pen 1", "201")
    tab = yard.owner.open_tab("/treatments/{id}/correct")
    if is_offline { tab.set_network(:offline) }
    yard.vet.send(Server.courses.end(id, march(1)))
    wait(1s)
    tab.type("Note (optional)", "In the morning ration")
    for _ in 0..2 {
      tab.click("Save correction")
      tab.set_network(:ok)
      wait(30s)
      expect tab.is_visible(
        "Nothing was saved, because that course was ended after you opened this."
      )
    }

    expect clear_dates(yard)
      == ["101", "102", "103", "201"].flat_map(tag => [Text(tag), "Mar 3, 2027 in 2 days"])

    tab.click("Start again")
    expect tab.value("Last day") == "2027-03-01" and not tab.is_checked(still_running)
    tab.click(still_running)
    tab.click("Save correction")
    expect clear_dates(yard)
      == ["101", "102", "103", "201"].flat_map(tag => [Text(tag), "No clear date"])
  })
}

test "correcting a course's wait leaves its pen and its days" {
  last = each(none, some(0))
  play(() => {
    yard = stocked_yard()
    tab = yard.vet.open_tab("/treatments/{yard.feed(-8, last, "Pen 2", 2)}/correct")
    tab.type("Days to wait", "9")
    tab.click("Save correction")
    expect tab.texts(css(".stats dd"))[..3]
      == ["Feb 20, 2027", if last is none { "Still running" } else { "Feb 28, 2027" }, "9 days"]
    expect yard.held() == "201 202"
  })
}

// ## Warnings

fn marked_pens(tab: BrowserTab) -> List<Text> { tab.texts(css(".pen:has(.on-feed) h3")) }

test "the yard marks a pen while its course runs, and a hand who moves an animal in is warned" {
  wait_days = each(2, 0)
  play(() => {
    yard = stocked_yard()
    id = yard.feed(-8, none, "Pen 1", wait_days)
    _ = yard.feed(-8, 0, "Pen 2", 0)
    yard.vet.send(Server.treatments.strike(yard.feed(-8, none, "Hospital", 2), "Never fed"))
    tab = open_move_form(yard, animal: "201")
    tab.type("To pen", yard.pen("Hospital"))
    expect tab.count(css(".feed-warning")) == 0
    tab.type("To pen", yard.pen("Pen 1"))
    expect tab.has_text(
      css(".feed-warning"),
      "That pen is on medicated feed that day: Aureomycin fed in Pen 1 from Feb 20, {wait_days}-day wait.",
    )
    tab.click("Record move")
    expect marked_pens(tab) == ["Pen 1"]
    expect yard.held() == if wait_days == 0 { "" } else { "101 102 103 201" }
    yard.vet.send(Server.courses.end(id, march(1)))
    expect becomes_true(5s, () => marked_pens(tab).is_empty())
  })
}

test "the move and arrival forms warn of each course on just its own days" {
  (address, date_field, pen_field) =
    each(("/moves/new", "Moved on", "To pen"), ("/arrivals/new", "Arrived on", "Into pen"))
  play(() => {
    yard = stocked_yard()
    _ = yard.feed(-13, -4, "Pen 1", 7)
    _ = yard.feed(-4, none, "Pen 1", 2)
    tab = yard.hand.open_tab(address)
    tab.type(pen_field, yard.pen("Pen 1"))
    counts = [-14, -13, -5, -4, -3, 1].map(day => {
      tab.type(date_field, "{march(day)}")
      tab.count(css(".feed-warning"))
    })

    expect counts == [0, 1, 1, 2, 1, 1]
    if address == "/arrivals/new" {
      tab.type("Ear tags", "7")
      tab.click("Record arrival")
      expect yard.held() == "7 101 102 103"
    }
  })
}
