import calls { Edit, Seen }
import server/access_test { Customer }
import server/scenarios { TestClient, anonymous }
import server/two_worlds
import ./account { signed_in }
import ./crew { Yard, stocked_yard }
import ./follow_ups
import ./main { march, play }
import ./people { invited }
import ./pens
import ./courses
import ./departures
import ./calendar
import ./herd
import ./groups { NewGroup }
import ./treatments { Dose, Subject }
import ./moves

// This finds each export by itself, and fails if a visitor or someone who has left can use one, or
// if someone can do work that isn't theirs. The whole crew shares one yard's records.
test "each route is kept to the people whose job it is" with scenarios {
  set_time_limit(5m)
  access_test.run(play, set_up_users, [:shared("/*")])
}

// This plays a scene twice, changing only a secret, and fails if any route then sends an outsider
// something different.
test "only an owner can tell what a member's email address is" with scenarios {
  set_time_limit(5m)
  two_worlds.run(play, worlds => {
    (admin, (bo, _)) = (signed_in("admin"), invited("bo"))
    _ = worlds.secretly_either(
      owner: admin,
      outsiders: [bo, anonymous()],
      () => admin.post_call(Server.people.invite("Ann", "ann@example.com", :hand)),
      () => admin.post_call(Server.people.invite("Ann", "amy@example.com", :hand)),
    )

    for email in ["ann@example.com", "amy@example.com"] {
      _ = bo.post_call(Server.calendar.set_zone(Edit.of("America/Chicago", email)))
      _ = bo.post_call(Server.follow_ups.add(email, Seen.of([]), email))
      guess_at(bo, email)
    }
  })
}

test "a hand can't tell what a follow-up says" with scenarios {
  set_time_limit(5m)
  two_worlds.run(play, worlds => {
    yard = stocked_yard()
    load = yard.ship("101")
    _ = yard.treat(0, "101", 18)
    seen = Seen.of(yard.shipper.send(Server.follow_ups.of_shipment(load)).open_causes)
    _ = worlds.secretly_either(
      owner: yard.shipper,
      outsiders: [copy yard.hand, anonymous()],
      () => yard.shipper.post_call(Server.follow_ups.add(load, seen, "Recalled")),
      () => yard.shipper.post_call(Server.follow_ups.add(load, seen, "Already sold")),
    )

    for action in ["Recalled", "Already sold"] {
      _ = yard.hand.post_call(Server.follow_ups.add(load, Seen.of([]), action))
      guess_at(yard.hand, action)
    }
  })
}

// These take too many inputs for two_worlds to try every mix of them.
fn guess_at(outsider: TestClient, guess: Str) {
  _ = outsider.post_call(Server.herd.in_pen(guess, march(1)))
  _ = outsider.post_call(Server.courses.in_pen(guess, march(1)))
  _ = outsider.post_call(Server.herd.former_wearers([guess], march(1)))
  _ = outsider.post_call(Server.moves.elsewhere([guess], march(1), guess))
  _ = outsider.post_call(Server.moves.strays(Map.of([guess], it => (Text(it), Text(it))), march(1)))
  for only_gone in [false, true] { _ = outsider.post_call(Server.herd.search(guess, only_gone)) }
  for subject in [
    Subject.tag(guess),
    Subject.pen(guess),
    Subject.group(NewGroup { animal_ids: [guess] }),
  ] {
    _ = outsider.post_call(Server.treatments.preview(march(1), subject, 10))
    _ = outsider.post_call(Server.treatments.absentees(subject, guess, march(1)))
  }
}

// Each role's list says what it may use, so that a route that's added later is refused too.
const for_everyone = """
  /_calls/account/* /_calls/reset/* /_calls/session /_calls/sign_out
  /_calls/calendar/today /_calls/calendar/zones /_calls/pens/list /_calls/herd/*
  /_calls/courses/running_pens /_calls/courses/in_pen
  /_calls/moves/elsewhere /_calls/moves/strays
  /_calls/withdrawals/of_shipment /_calls/withdrawals/unseen
  /_calls/treatments/preview /_calls/treatments/absentees /_calls/treatments/medicines
  /_calls/shipments/* /_calls/flags/*
  /_calls/follow_ups/of_shipment /_calls/logbook/* /_calls/dossier/* /_calls/treatment_book/*
  """

const for_hands = "/_calls/pens/* /_calls/arrivals/* /_calls/moves/* /_calls/departures/*"

const for_vets =
  "/_calls/treatments/* /_calls/courses/end /_calls/follow_ups/* /_calls/withdrawals/*"

const for_shippers =
  "/_calls/shipping/* /_calls/departures/put_back /_calls/follow_ups/* /_calls/withdrawals/*"

fn all_but(allowed: Str) -> Text { "/_calls/* except {for_everyone} {allowed}" }

// This is called for each of two users, on one server. If the test can't make an export work, it
// prints a line to add here, and a release waits for that.
fn set_up_users(name: Str) -> Customer {
  (hand, signed_out, owner) = (invited(name).0, invited("old-{name}").0, signed_in("admin"))
  expect signed_out.post("/_calls/sign_out", "").status() == 204
  ((vet, _), (shipper, _)) = (invited("vet-{name}", :vet), invited("shipper-{name}", :shipper))
  (leaver, leaver_id) = invited("left-{name}", :owner)
  yard = Yard { owner: copy owner, hand: copy hand, vet: copy vet, shipper: copy shipper }
  add_records(yard, name, copy leaver)
  Customer {
    people: [copy hand, copy vet, copy shipper],
    staff: [copy owner],
    staff_only: ["/_calls/people/*"],
    refused: [
      (signed_out, "/_calls/account/me"),
      (hand, all_but(for_hands)),
      (vet, all_but(for_vets)),
      (shipper, all_but(for_shippers)),
    ],
    leavers: [(leaver, owner.new_call(Server.people.set_disabled(leaver_id, true)))],
  }
}

// These calls show the test how to use the routes that need an animal in a certain state.
fn add_records(yard: Yard, name: Str, leaver: TestClient) {
  (pen, tag) = ("{name} pen", name.upper_ascii())
  _ = leaver.send(Server.pens.add(pen))
  yard.arrive(0, pen, "{tag}1 to {tag}4")
  yard.move(1, pen, "{tag}1 {tag}2")
  for id in yard.ids("{tag}3 {tag}4") { yard.hand.send(Server.departures.take_off(id, "Died")) }
  yard.hand.send(yard.putting_back("{tag}3"))
  dose = Dose { date: march(0), medicine: "Draxxin", wait_days: 0 }
  group = Subject.group(NewGroup { animal_ids: yard.ids("{tag}2 {tag}3"), treated: :one })
  group_id = yard.treat_group(0, "{tag}2 {tag}3", :all, 0)
  _ = yard.vet.send(Server.treatments.correct(group_id, dose, group))
  load = yard.ship("{tag}1")
  _ = yard.treat(0, "{tag}1", 18)
  seen = Seen.of(yard.vet.send(Server.follow_ups.of_shipment(load)).open_causes)
  yard.vet.send(Server.follow_ups.add(load, seen, "Asked {name} to check"))
  yard.vet.send(Server.courses.end(yard.feed(0, none, pen, 0), march(0)))
  _ = yard.feed(0, none, pen, 0)
}
