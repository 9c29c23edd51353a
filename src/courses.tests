import test_tabs { BrowserTab, css }
import server/scenarios { wait }
import ./crew { Yard, stocked_yard }
import ./main { march, play }
import ./treatments { Dose }

with scenarios, test_tabs

// Days are counted as for `march`, so February 20 is day -8.

fn standings(tab: BrowserTab) -> List<Text> {
  (tags, badges) = (tab.texts(css("tbody .tag")), tab.texts(css("tbody .badge")))
  dates = tab.texts(css(".clear-date"))
  List.filled_by(tags.size, at => "{tags[at]} {badges[at]} {dates[at]}")
}

fn february_course(yard: Yard) {
  yard.move(-8, "Pen 2", "101")
  yard.move(-5, "Pen 1", "201", is_visit: true)
  yard.move(-3, "Pen 1", "202")
}

test "each animal has one hold for a course, from its own last day on the feed" {
  play(() => {
    yard = stocked_yard()
    _ = yard.feed(-13, -4, "Pen 1", 7)
    february_course(yard)
    tab = yard.shipper.open_tab("/animals")
    expect standings(tab) == [
      "101 Clear Since Feb 27, 2027",
      "102 Held Mar 3, 2027 in 2 days",
      "103 Held Mar 3, 2027 in 2 days",
      "201 Held Mar 2, 2027 tomorrow",
      "202 Clear No treatments",
    ]

    expect tab.texts(css(".reason")) == [24, 24, 23].map(day => {
      "Was on medicated feed in Pen 1 until Feb {day}: Aureomycin, 7-day wait"
    })

    expect yard.ship("201") fails e
      and e.message.ends_with("until Mar 2, 2027 for Aureomycin given in Pen 1 on Feb 23, 2027.")
  })
}

test "an animal on a running course stays held, on a page that's left open for days" {
  play(() => {
    yard = stocked_yard()
    _ = yard.feed(-8, none, "Pen 1", 2)
    yard.move(-1, "Pen 2", "101")
    _ = yard.ship("101")
    yard.move(1, "Pen 2", "102")
    tab = yard.shipper.open_tab("/animals?search=10")
    expect standings(tab) == ["102 Held Mar 3, 2027 in 2 days", "103 Held No clear date"]
    wait(96h)
    expect standings(tab) == ["102 Clear Since Mar 3, 2027", "103 Held No clear date"]
    expect tab.texts(css(".reason")) == ["Is on medicated feed in Pen 1: Aureomycin, 2-day wait"]
    expect yard.ship("102 103") fails e
      and e.message == "Nothing was shipped. 103 is held, on medicated feed: Aureomycin in Pen 1."
  })
}

test "an animal on feed isn't coming clear, even when its other waits end, and sorts last" {
  play(() => {
    yard = stocked_yard()
    _ = yard.feed(-8, none, "Pen 1", 2)
    for tag in ["101", "201"] { _ = yard.treat(0, tag, 4) }
    tab = yard.shipper.open_tab("/")
    expect tab.texts(css(".stats dd")) == ["5", "1", "4", "1"]
    expect tab.texts(css(".coming-clear small")) == ["201"]
    expect tab.is_visible("Held on medicated feed, with no clear date: 3 head.")
    tab.click("See every held animal")
    expect tab.texts(css("tbody .tag")) == ["201", "101", "102", "103"]
    tab.click("101")
    expect tab.texts(css(".verdict h2, .verdict p")) == [
      "Held, on medicated feed. No clear date",
      "Is on medicated feed in Pen 1: Aureomycin, 2-day wait.",
      "Got Draxxin on Feb 28, 4-day wait. Ends Mar 4.",
    ]
  })
}

test "a course with no wait holds and flags nothing, and courses that overlap each count" {
  play(() => {
    yard = stocked_yard()
    _ = yard.feed(-8, none, "Pen 1", 0)
    load = yard.ship("101")
    expect yard.held() == "" and yard.flagged(load) == ""
    for last in [-1, 0] { _ = yard.feed(-8, last, "Pen 1", 5) }
    expect yard.hand.open_tab("/animals?search=102").count(css(".reason")) == 2
    expect yard.hand.open_tab("/shipments/{load}").texts(css(".flags strong"))
      == ["3 days early.", "4 days early."]
  })
}

test "neither of a course's days is in the future, and the last isn't before the first" {
  play(() => {
    yard = stocked_yard()
    expect yard.feed(2, none, "Pen 1", 2) fails e and e.message.contains("hasn't come yet")
    expect yard.feed(0, 2, "Pen 1", 2) fails e and e.message.contains("hasn't come yet")
    expect yard.feed(0, -1, "Pen 1", 2) fails e and e.message.contains("before the first")
    later = Dose { date: march(1), medicine: "Aureomycin", wait_days: 2 }
    expect yard.vet.send(
      Server.treatments.correct(yard.feed(0, 0, "Pen 1", 2), later, none)
    ) fails e and e.message.contains("before the first")
  })
}

test "a course is in the book, the log, and each of its animals' history and drawing" {
  play(() => {
    yard = stocked_yard()
    _ = yard.feed(-13, -4, "Pen 1", 7)
    _ = yard.feed(-2, none, "Pen 2", 3)
    _ = yard.treat(0, "101", 2)
    february_course(yard)
    yard.move(-12, "Pen 1", "201", is_visit: true)
    tab = yard.hand.open_tab("/treatments?filter=subject:feed")
    expect tab.texts(css("tbody td")) == [
      "Aureomycin",
      "Medicated feed in Pen 2",
      "Feb 26, 2027",
      "3 days",
      "No clear date",
      "Still running",
      "Aureomycin",
      "Medicated feed in Pen 1",
      "Feb 15, 2027 to Feb 24, 2027",
      "7 days",
      "Mar 3, 2027",
      "2 days to go",
    ]

    headlines: List<Text> = [
      "Medicated feed begun in Pen 2: Aureomycin, 3-day wait",
      "Medicated feed in Pen 1 through Feb 24, 2027: Aureomycin, 7-day wait",
    ]

    tab.visit("/log?search=feed&filter=kind:treatment")
    expect tab.texts(css(".headline")) == headlines
    expect tab.texts(css(".entry-tags")) == ["The whole pen", "The whole pen"]
    tab.click(headlines[1])
    expect tab.texts(css(".stats dd")) == ["Feb 15, 2027", "Feb 24, 2027", "7 days", "Mar 3, 2027"]
    expect tab.texts(css(".reached .tag")) == ["101", "201", "102", "103"]
    tab.click("201")
    expect tab.texts(css(".history .headline a")) == headlines
    for drawn in [
      "Aureomycin in Pen 1: Feb 16, 2027 to Feb 22, 2027, Feb 23, 2027 to Mar 1, 2027",
      "Aureomycin in Pen 2: Feb 26, 2027 to Mar 1, 2027",
    ] {
      expect tab.count(css(".lane-holding[aria-label='{drawn}']")) == 1
    }
  })
}
