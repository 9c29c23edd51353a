import test_tabs { css }
import server/scenarios { kill, start }
import ./crew { stocked_yard }
import ./main { march, play }
import ./herd

with scenarios, test_tabs

test "a hand records a run of tags, and they're listed with their pen" {
  play(() => {
    yard = stocked_yard()
    tab = yard.hand.open_tab("/arrivals/new")
    expect tab.value("Arrived on") == "2027-03-01"
    tab.type("Into pen", yard.pen("Hospital"))
    tab.type("Ear tags", "98 to 99, a7")
    expect tab.is_visible("3 animals: 98, 99, A7")
    tab.click("Record arrival")
    expect tab.is_visible("3 animals added.")
    expect tab.texts(css("tbody .tag")) == ["98", "99", "101", "102", "103", "201", "202", "A7"]
    expect tab.count(css("tbody td", text: "Hospital")) == 3
  })
}

test "if one tag is taken, none is added, and what was typed stays" {
  play(() => {
    yard = stocked_yard()
    tab = yard.hand.open_tab("/arrivals/new")
    tab.type("Into pen", yard.pen("Pen 1"))
    tab.type("Ear tags", "103 to 105")
    tab.click("Record arrival")
    expect tab.is_visible("Already on record: 103. Each animal needs a tag of its own.")
    expect tab.value("Ear tags") == "103 to 105"
    expect yard.hand.send(Server.herd.list()).size == 5
  })
}

test "an arrival needs a real pen, and a date that has come" {
  play(() => {
    yard = stocked_yard()
    expect yard.arrive(2, "Pen 1", "7") fails e
      and e.message == "That day hasn't come yet. Today is Mar 1, 2027."
    expect yard.arrive(-20_000, "Pen 1", "7") fails e and e.message.contains("Check the year.")
    nowhere = NewArrival { date: march(1), pen_id: "nowhere", tags: "7" }
    expect yard.hand.send(Server.arrivals.record(nowhere)) fails e
      and e.message == "Choose one of the yard's pens."
  })
}

test "an arrival that's sent again after a restart is saved once" {
  play(() => {
    yard = stocked_yard()
    same_call = yard.hand.with_header("idempotency-key", "truck-1")
    arrival = NewArrival { date: march(1), pen_id: yard.pen("Pen 1"), tags: "7 8" }
    expect same_call.send(Server.arrivals.record(arrival)) == 2
    kill()
    start([])
    expect same_call.send(Server.arrivals.record(arrival)) == 2
    expect yard.hand.send(Server.herd.list()).size == 7
  })
}
