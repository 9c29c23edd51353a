// What the scenes share: a crew, three pens, and short ways to write down what they do.
import calls { Edit, ExportCall, Seen }
import server/scenarios { TestClient, wait }
import ./account { signed_in }
import ./arrivals { Details, NewArrival }
import ./main { march }
import ./herd
import ./moves { NewMove }
import ./people { invited }
import ./shipping { NewShipment }
import ./treatments { NewTreatment, Subject }
import ./pens
import ./calendar
import ./shipments
import ./departures
import ./dossier
import ./follow_ups
import ./courses { NewCourse }
import ./groups { NewGroup }
import ./treatment { Treated }
import ../share/tags { read_list }

pub data Yard { owner: TestClient, hand: TestClient, vet: TestClient, shipper: TestClient }

pub fn empty_yard(pen_names: [Str]) -> Yard {
  yard = Yard {
    owner: signed_in("admin"),
    hand: invited("Hank").0,
    vet: invited("Vera", :vet).0,
    shipper: invited("Sam", :shipper).0,
  }

  for name in pen_names { _ = yard.hand.send(Server.pens.add(name)) }
  yard
}

// 101, 102 and 103 have been in Pen 1 since February 1, and 201 and 202 in Pen 2.
pub fn stocked_yard() -> Yard {
  yard = empty_yard(["Pen 1", "Pen 2", "Hospital"])
  yard.arrive(-27, "Pen 1", "101 to 103")
  yard.arrive(-27, "Pen 2", "201 202")
  yard
}

pub fn Yard.pen(self, name: Str) -> Text {
  found = @hand.send(Server.pens.list()).first_where(pen => pen.name == name)
  found?.id else panic("there's no {name}")
}

// Each `day` is a day of March, as for `march`.
pub fn Yard.arrive(self, day: Int, pen: Str, tags: Str) {
  _ = @hand.send(Server.arrivals.record(NewArrival { date: march(day), pen_id: @pen(pen), tags }))
}

pub fn Yard.id(self, tag: Str) -> Text {
  found = @hand.send(Server.herd.search(tag)).first_where(animal => animal.tag == tag)
  found?.id else panic("there's no {tag}")
}

pub fn Yard.ids(self, tags: Str) -> List<Text> { tags.words().list().map(tag => @id(tag)) }

pub fn Yard.retag(self, from: Str, to: Str) {
  id = @id(from)
  saved = @hand.send(Server.dossier.of_animal(id)).arrival
  _ = @hand.send(Server.arrivals.correct(id, Edit.of(saved, Details { ..saved, tag: to })))
}

// The two were entered the wrong way round.
pub fn Yard.swap_tags(self, first: Str, second: Str) {
  @retag(first, "SPARE")
  @retag(second, first)
  @retag("SPARE", second)
  wait(1s)  // Open screens hear of it.
}

pub fn Yard.move(self, day: Int, pen: Str, tags: Str, is_visit: Bool = false) {
  _ = @hand.send(Server.moves.record(@ids(tags), NewMove {
    date: march(day),
    pen_id: @pen(pen),
    is_visit,
  }))
}

// Strikes out the animal's latest move with this headline.
pub fn Yard.strike_move(self, tag: Str, headline: Str) {
  history = @hand.send(Server.dossier.of_animal(@id(tag))).history
  move = history.first_where(it => it.headline == headline) else panic("there's no such move")
  @hand.send(Server.moves.strike(move.id, none, "A mistake"))
}

// These return the treatment's id.
pub fn Yard.treat(self, day: Int, tag: Str, wait_days: Int, medicine: Str = "Draxxin") -> Text {
  @vet.send(Server.treatments.record(NewTreatment {
    date: march(day),
    subject: :tag(tag),
    medicine,
    wait_days,
  }))
}

pub fn Yard.treat_pen(self, day: Int, pen: Str, wait_days: Int, medicine: Str = "Nuflor") -> Text {
  subject = Subject.pen(@pen(pen))
  @vet.send(Server.treatments.record(NewTreatment {
    date: march(day),
    subject,
    medicine,
    wait_days,
  }))
}

pub fn Yard.treat_group(self, day: Int, typed: Str, treated: Treated, wait_days: Int) -> Text {
  @vet.send(Server.treatments.record(NewTreatment {
    date: march(day),
    subject: :group(NewGroup { tags: read_list(typed), treated }),
    medicine: "Draxxin",
    wait_days,
  }))
}

// `last` is none for a course that's still running.
pub fn Yard.feed(self, first: Int, last: Int?, pen: Str, wait_days: Int) -> Text {
  @vet.send(Server.treatments.record(NewTreatment {
    date: march(first),
    subject: :feed(NewCourse { pen_id: @pen(pen), last: last.map(day => march(day)) }),
    medicine: "Aureomycin",
    wait_days,
  }))
}

// These return the shipment's id. This one's load leaves today.
pub fn Yard.ship(self, tags: Str, destination: Str = "Plains Packing") -> Text {
  date = @shipper.send(Server.calendar.today())
  @shipper.send(Server.shipping.ship(@ids(tags), NewShipment { date, destination }))
}

pub fn Yard.ship_on(self, day: Int, tags: Str, destination: Str = "Plains Packing") -> Text {
  @shipper.send(Server.shipping.ship(@ids(tags), NewShipment { date: march(day), destination }))
}

// The call that an animal's screen would now make to put it back. Who may send it depends on how it
// left.
pub fn Yard.putting_back(self, tag: Str) -> ExportCall<()> {
  id = @id(tag)
  leaving = @hand.send(Server.dossier.of_animal(id)).leaving else panic("{tag} is still here")
  Server.departures.put_back(id, Seen.of(leaving), "A mistake")
}

pub fn Yard.follow_up(self, shipment_id: Str) {
  open = @shipper.send(Server.follow_ups.of_shipment(shipment_id)).open_causes
  @shipper.send(Server.follow_ups.add(shipment_id, Seen.of(open), "Called the packer"))
}

// Each animal on the yard, as in "101 Pen 1".
pub fn Yard.pens_by_tag(self) -> List<Text> {
  @hand.send(Server.herd.list()).map(animal => "{animal.tag} {animal.pen}")
}

// The tags of the animals that are held today.
pub fn Yard.held(self) -> Text {
  today = @shipper.send(Server.calendar.today())
  animals = @shipper.send(Server.herd.list())
  animals
    .filter(it => it.clear_on == :on_feed or (it.clear_on is some(:on(date)) and today < date))
    .map(it => it.tag)
    .join(" ")
}

// The tags of the animals whose clear date is this day.
pub fn Yard.clear_on(self, day: Int) -> Text {
  animals = @shipper.send(Server.herd.list())
  animals.filter(it => it.clear_on == :on(march(day))).map(it => it.tag).join(" ")
}

// The tags of the animals that are flagged in this shipment.
pub fn Yard.flagged(self, shipment_id: Str) -> Text {
  animals = @shipper.send(Server.shipments.one(shipment_id)).animals
  animals.filter(it => not it.flags.is_empty()).map(it => it.tag).join(" ")
}
