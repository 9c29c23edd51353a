import test_tabs
import server/scenarios { wait }
import ./account { signed_in }
import ./main { march, play }

with scenarios, test_tabs

test "the date changes at midnight in the yard, and not in UTC" {
  play(() => {
    owner = signed_in("admin")
    wait(20h + 59m)  // A scene starts at 3 a.m. Central.
    expect owner.send(Server.calendar.today()) == march(1)
    wait(1m)
    expect owner.send(Server.calendar.today()) == march(2)
  })
}

test "the owner chooses the yard's time zone" {
  play(() => {
    owner = signed_in("admin")
    tab = owner.open_tab("/settings")
    tab.type("Time zone", "Pacific/Honolulu")
    tab.click("Save time zone")
    expect tab.has_text(test_tabs.css("main"), "It's Sunday, February 28, 2027 at the yard.")
    expect owner.send(Server.calendar.set_zone(Edit.of("Pacific/Honolulu", "Mars"))) fails e
      and e.message == "Choose one of the listed time zones."
  })
}
