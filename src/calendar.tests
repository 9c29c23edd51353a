import test_tabs
import server/scenarios { wait }
import ./account { signed_in }
import ./crew { stocked_yard }
import ./main { march, play, wait_until_a_minute_to_midnight }

with scenarios, test_tabs

test "the date changes at midnight in the yard, and not in UTC" {
  play(() => {
    owner = signed_in("admin")
    wait_until_a_minute_to_midnight()
    expect owner.send(Server.calendar.today()) == march(1)
    wait(1m)
    expect owner.send(Server.calendar.today()) == march(2)
  })
}

test "the owner chooses the yard's time zone" {
  play(() => {
    owner = signed_in("admin")
    tab = owner.open_tab("/settings")
    tab.type("Time zone", "Pacific/Honolulu")
    tab.click("Save time zone")
    expect tab.has_text(test_tabs.css("main"), "It's Sunday, February 28, 2027 at the yard.")
    expect owner.send(Server.calendar.set_zone(Edit.of("Pacific/Honolulu", "Mars"))) fails e
      and e.message == "Choose one of the listed time zones."
  })
}

// A load would otherwise be dated the day before a treatment that it followed, and miss its flag.
test "the zone can't be changed while that would put a record in the future" {
  play(() => {
    yard = stocked_yard()
    match each("arrival", "move", "treatment", "shipment") {
      "arrival" => yard.arrive(1, "Pen 1", "104")
      "move" => yard.move(1, "Pen 2", "101")
      "treatment" => _ = yard.treat_pen(1, "Pen 1", 10)
      else => _ = yard.ship("101")
    }

    tab = yard.owner.open_tab("/settings")
    tab.type("Time zone", "Pacific/Honolulu")
    tab.click("Save time zone")
    expect yard.owner.send(Server.calendar.today()) == march(1)
    expect tab.is_visible(
      "It's still Feb 28, 2027 there, and there are records dated Mar 1, 2027. Change the zone once that day has begun there."
    )

    wait(1h)
    tab.click("Save time zone")
    expect yard.owner.send(Server.calendar.zones()).current == "Pacific/Honolulu"
  })
}

test "the date can be turned back to the day of the latest record" {
  play(() => {
    yard = stocked_yard()
    yard.move(0, "Pen 2", "101")
    _ = yard.owner.send(Server.calendar.set_zone(Edit.of("America/Chicago", "Pacific/Honolulu")))
    expect yard.owner.send(Server.calendar.today()) == march(0)
  })
}

const midnight_warning = "Midnight has passed at the yard, so this date has changed. Check it."

test "a veterinarian who is filling in a treatment at midnight is told that its date has changed" {
  play(() => {
    yard = stocked_yard()
    wait_until_a_minute_to_midnight()
    tab = yard.vet.open_tab("/treatments/new")
    tab.type("Medicine", "Nuflor")
    wait(70s)
    expect tab.value("Given on") == "2027-03-02" and tab.is_visible(midnight_warning)
  })
}

test "no form's date changes unannounced, and one that was chosen stays" {
  (address, label) = each(
    ("/arrivals/new", "Arrived on"),
    ("/moves/new", "Moved on"),
    ("/treatments/new", "Given on"),
  )
  is_chosen = each(false, true)
  play(() => {
    yard = stocked_yard()
    wait_until_a_minute_to_midnight()
    tab = yard.owner.open_tab(address)
    if is_chosen { tab.type(label, "2027-02-28") }
    before = tab.value(label)
    expect not tab.is_visible(midnight_warning)
    wait(70s)
    expect (tab.value(label) == before) == is_chosen
    expect tab.is_visible(midnight_warning) != is_chosen
    tab.type(label, "2027-03-01")
    expect not tab.is_visible(midnight_warning)
  })
}
