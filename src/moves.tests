// Saving and striking out moves. The form's tests are in move_form*.tests.
import tasks
import test_tabs { css }
import server/scenarios
import ./crew { stocked_yard }
import ./main { march, play }
import ./dossier

with scenarios, test_tabs

test "a move names each animal once, on a day when it was here" {
  play(() => {
    yard = stocked_yard()
    yard.arrive(1, "Pen 1", "7")
    expect yard.move(0, "Hospital", "101 7") fails e
      and e.message == "7 didn't arrive until Mar 1, 2027."
    expect yard.move(2, "Hospital", "101") fails e and e.message.contains("hasn't come yet")
    expect yard.move(1, "Hospital", "101 101") fails e and e.message.contains("twice")
    expect yard.pens_by_tag().has("101 Pen 1")
  })
}

test "two people who move one animal at once both have their moves kept" {
  play(() => {
    yard = stocked_yard()
    movers = [(copy yard.hand, -3, yard.pen("Hospital")), (copy yard.owner, -1, yard.pen("Pen 2"))]
    ids = yard.ids("101")
    _ = tasks.map_index(2, i => {
      (mover, day, pen_id) = movers[i]
      mover.post_call(Server.moves.record(ids, NewMove { date: march(day), pen_id }))
    })

    expect yard.hand.send(Server.herd.in_pen(yard.pen("Hospital"), march(-2))).size == 1
    expect yard.pens_by_tag()[0] == "101 Pen 2"
  })
}

test "a hand strikes out a move for one animal or for all, and the holds follow" {
  play(() => {
    yard = stocked_yard()
    yard.move(-5, "Hospital", "101 102 103")
    _ = yard.treat_pen(-2, "Pen 1", 28)
    expect yard.held() == ""

    tab = yard.hand.open_tab("/animals/{yard.id("101")}")
    tab.click("Strike out: Moved to Hospital")
    tab.type("Why?", "It stayed behind")
    tab.click("Strike it out")
    expect tab.texts(css(".headline.struck")) == ["Moved to Hospital"]
    expect yard.held() == "101"

    tab.visit("/animals/{yard.id("102")}")
    expect tab.count(css(".headline.struck")) == 0
    tab.click("Strike out: Moved to Hospital")
    tab.click("For all 3 animals in that move, and not just this one")
    tab.type("Why?", "Wrong pen")
    tab.click("Strike it out")
    expect yard.held() == "101 102 103"
    tab.visit("/log")
    expect tab.texts(css(".entry-tags"))[..2] == ["102, 103", "101"]
    expect tab.texts(css(".headline.struck")) == ["Moved to Hospital"]
  })
}

test "striking out a move flags an animal that then turns out to have been in a treated pen" {
  play(() => {
    yard = stocked_yard()
    yard.move(-5, "Pen 2", "101")
    _ = yard.treat_pen(-2, "Pen 1", 28)
    load = yard.ship("101")
    history = yard.hand.send(Server.dossier.of_animal(yard.id("101"))).history
    striking = Server.moves.strike(history[1].id, none, "Wrong tag")
    expect yard.shipper.send(striking) fails e and e.kind is :forbidden
    yard.hand.send(striking)
    expect yard.flagged(load) == "101"
    expect yard.owner.send(striking) fails e
      and e.message == "That move has already been struck out."
  })
}
