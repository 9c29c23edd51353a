import test_tabs { css }
import server/scenarios { kill, start }
import ./crew { stocked_yard }
import ./main { march, play }
import ./herd
import ./dossier

with scenarios, test_tabs

test "a hand records a run of tags, and they're listed with their pen" {
  play(() => {
    yard = stocked_yard()
    tab = yard.hand.open_tab("/arrivals/new")
    expect tab.value("Arrived on") == "2027-03-01"
    tab.type("Into pen", yard.pen("Hospital"))
    tab.type("Ear tags", "98 to 99, a7")
    expect tab.is_visible("3 animals: 98, 99, A7")
    tab.click("Record arrival")
    expect tab.is_visible("3 animals added.")
    expect tab.texts(css("tbody .tag")) == ["98", "99", "101", "102", "103", "201", "202", "A7"]
    expect tab.count(css("tbody td", text: "Hospital")) == 3
  })
}

test "if one tag is taken, none is added, and what was typed stays" {
  play(() => {
    yard = stocked_yard()
    tab = yard.hand.open_tab("/arrivals/new")
    tab.type("Into pen", yard.pen("Pen 1"))
    tab.type("Ear tags", "103 to 105")
    tab.click("Record arrival")
    expect tab.is_visible("Already on record: 103. Each animal needs a tag of its own.")
    expect tab.value("Ear tags") == "103 to 105"
    expect yard.hand.send(Server.herd.list()).size == 5
  })
}

test "an arrival needs a real pen, and a date that has come" {
  play(() => {
    yard = stocked_yard()
    expect yard.arrive(2, "Pen 1", "7") fails e
      and e.message == "That day hasn't come yet. Today is Mar 1, 2027."
    expect yard.arrive(-20_000, "Pen 1", "7") fails e and e.message.contains("Check the year.")
    nowhere = NewArrival { date: march(1), pen_id: "nowhere", tags: "7" }
    expect yard.hand.send(Server.arrivals.record(nowhere)) fails e
      and e.message == "Choose one of the yard's pens."
  })
}

test "an arrival that's sent again after a restart is saved once" {
  play(() => {
    yard = stocked_yard()
    same_call = yard.hand.with_header("idempotency-key", "truck-1")
    arrival = NewArrival { date: march(1), pen_id: yard.pen("Pen 1"), tags: "7 8" }
    expect same_call.send(Server.arrivals.record(arrival)) == 2
    kill()
    start([])
    expect same_call.send(Server.arrivals.record(arrival)) == 2
    expect yard.hand.send(Server.herd.list()).size == 7
  })
}

test "an animal that gets a new tag keeps its holds, and can't take another's tag" {
  play(() => {
    yard = stocked_yard()
    _ = yard.treat(0, "101", 18)
    tab = yard.hand.open_tab("/animals/{yard.id("101")}")
    tab.click("Change tag or arrival")
    tab.type("Ear tag", "102")
    tab.click("Save")
    expect tab.is_visible("Already on record: 102. Each animal needs a tag of its own.")
    tab.type("Ear tag", "r7")
    tab.click("Save")
    expect tab.is_visible("Changed tag from 101 to R7") and yard.held() == "R7"
  })
}

test "an arrival that turns out to be earlier flags a shipment, and can't be put after a move" {
  play(() => {
    yard = stocked_yard()
    _ = yard.treat_pen(-5, "Hospital", 28)
    yard.arrive(-4, "Hospital", "7")
    yard.move(-2, "Pen 1", "7")
    (load, id) = (yard.ship("7"), yard.id("7"))
    saved = yard.hand.send(Server.dossier.of_animal(id)).arrival
    too_late = Edit.of(saved, Details { ..saved, date: march(-1) })
    expect yard.hand.send(Server.arrivals.correct(id, too_late)) fails e
      and e.message == "It was already here on Feb 26, 2027, by its other records."

    earlier = Server.arrivals.correct(id, Edit.of(saved, Details { ..saved, date: march(-5) }))
    expect yard.shipper.send(earlier) fails e and e.kind is :forbidden
    _ = yard.hand.send(earlier)
    expect yard.flagged(load) == "7"

    out_of_date = Edit.of(saved, Details { ..saved, tag: "8" })
    expect yard.owner.send(Server.arrivals.correct(id, out_of_date)) fails _
    expect yard.flagged(load) == "7"
  })
}
