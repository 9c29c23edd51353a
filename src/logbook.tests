import calls { Edit }
import test_tabs { css }
import server/scenarios { wait }
import ./crew { stocked_yard }
import ./main { play }
import ./people

with scenarios, test_tabs

test "the log says what happened, to which animals, who wrote it down and how late" {
  play(() => {
    yard = stocked_yard()
    _ = yard.ship("201")
    yard.move(-1, "Hospital", "103 101", is_visit: true)
    _ = yard.treat_pen(0, "Hospital", 28)
    tab = yard.hand.open_tab("/log")
    expect tab.texts(css(".headline")) == [
      "Unknown animal in Hospital treated with Nuflor, 28-day wait",
      "Visited Hospital",
      "Shipped to Plains Packing",
      "Arrived in Pen 2",
      "Arrived in Pen 1",
    ]

    expect tab.texts(css(".entry-tags"))[..3] == ["Tag unreadable", "101, 103", "201"]
    expect tab.texts(css(".signature"))[..3]
      == ["Vera, 1 day later", "Hank, 2 days later", "Sam, same day"]
  })
}

test "the log can be searched by tag and filtered by kind, a page at a time" {
  play(() => {
    yard = stocked_yard()
    yard.move(1, "Hospital", "202")
    tab = yard.vet.open_tab("/log?search=202")
    expect tab.texts(css(".headline")) == ["Moved to Hospital", "Arrived in Pen 2"]
    tab.visit("/log?filter=kind:arrival&page_size=1&page=2")
    expect tab.texts(css(".headline")) == ["Arrived in Pen 1"]
  })
}

test "renaming a pen or a person is logged, and older entries show the present names" {
  play(() => {
    yard = stocked_yard()
    barn = yard.hand.open_tab("/settings")
    for name in ["Pen 1", "North"] {
      barn.click("Rename {name}")
      barn.type("Name", "North")
      barn.click("Save")
    }

    wait(1h)
    office = yard.owner.open_tab("/account")
    office.type("Your name, as the log shows it", "Pat")
    office.click("Save name")
    office.visit("/log")
    expect office.texts(css(".headline")) == [
      "Renamed a person from Owner to Pat",
      "Renamed a pen from Pen 1 to North",
      "Arrived in Pen 2",
      "Arrived in North",
    ]

    expect office.texts(css(".signature"))[..2]
      == ["Pat, Mar 1, 2027, 10:00 AM", "Hank, Mar 1, 2027, 9:00 AM"]
  })
}

test "inviting someone again under another name is a renaming, and two people may share a name" {
  play(() => {
    yard = stocked_yard()
    for name in ["Ann", "Ann", "Vera"] {
      yard.owner.send(Server.people.invite(name, "ann@example.com", :hand))
    }

    _ = yard.owner.send(Server.people.set_own_name(Edit.of("Owner", "Owner")))
    tab = yard.hand.open_tab("/log?filter=kind:renaming")
    expect tab.texts(css(".headline")) == ["Renamed a person from Ann to Vera"]
  })
}
