// What the server saves. Rows are held in memory, and each change is synced to a log on disk before
// the reply is sent. rules.stet has what every change must obey.
part rules

import unicode
import server/members
import server/saved_state
import server/store
import ../share/loads { most_days_late }
import ./access
import ./animal { Animal, Departure, Move }
import ./clearance
import ./clearance { Treatments }
import ./days
import ./days { Day }
import ./entry { Arrival, Entry, EntryIndexes, Event, MoveOrder, Named, Note, came_for }
import ./follow_up { FollowUp, FollowUpTable }
import ./roles { Role }
import ./treatment { Treatment }
import ./withdrawal { Sighting, Withdrawal, WithdrawalKey, WithdrawalTable }

// A form shows the message that follows each `where`.
pub type UserName = Text
  where not it.is_blank() and it.char_count() <= 100, "Enter a name of up to 100 characters."

pub type PenName = Text
  where not it.is_blank() and it.char_count() <= 40, "Enter a name of up to 40 characters."

pub data Pen { name: PenName }

pub data PenIndexes { name: store.Index<Text> }

pub PenIndexes is store.Indexes<Text, Pen> {
  fn add_keys(edit self, _id: Text, pen: Pen) { @name.add_unique(unicode.name_key(pen.name)) }
}

// `pen` finds every animal that has ever been in a pen.
pub data AnimalIndexes { tag: store.Index<Text>, place: store.Index<Text>, pen: store.Index<Text> }

pub const on_yard_key = "on the yard"
pub const shipped_key = "shipped"

pub AnimalIndexes is store.Indexes<Text, Animal> {
  fn add_keys(edit self, _id: Text, animal: Animal) {
    claim every key: Text {
      @pen.has(key) == (old @pen.has(key) or animal.names_pen(key))
        and @tag.has(key) == (old @tag.has(key) or key == animal.tag)
        and @place.has(key)
          == (old @place.has(key)
            or (key == on_yard_key and animal.departure is none)
            or (key == shipped_key and animal.shipment_id() is not none))
    }

    @tag.add_unique(animal.tag)
    if animal.departure is none { @place.add(on_yard_key) }
    if animal.shipment_id() is not none { @place.add(shipped_key) }
    for pen_id in animal.pen_ids() { @pen.add(pen_id) }
  }
}

// Each table is by id, and later ids sort after earlier ones.
pub type State {
  pub names: store.Table<Text, UserName> = store.Table(),  // Shown in place of email addresses.
  pub pens: store.Table<Text, Pen, store.InMemory, PenIndexes> = store.Table(),
  pub animals: store.Table<Text, Animal, store.InMemory, AnimalIndexes> = store.Table(),
  pub treatments: Treatments = store.Table(),
  pub log: store.Table<Text, Entry, store.InMemory, EntryIndexes> = store.Table(),
  pub follow_ups: FollowUpTable = store.Table(),
  pub withdrawals: WithdrawalTable = store.Table(),
  pub time_zone: Text = "America/Chicago",
}

pub State is store.Tables

pub fn State.today(self, now: Moment) -> Day {
  claim days.is_day_in(@time_zone, now, result)

  days.in_zone(@time_zone, now)
}

// The latest day that any record has, or 0 if there are none. This reads every row.
pub fn State.latest_day(self) -> Day {
  claim every day: Day { @has_nothing_after(day) == (result <= day) }

  logged = @log.all().values().map(entry => entry.day)
  treated = @treatments.all().values().map(treatment => treatment.latest_day())
  handled = @animals.all().values().map(animal => animal.latest_day())
  max(logged.max() else 0, max(treated.max() else 0, handled.max() else 0))
}

pub spec fn State.has_nothing_after(self, day: Int) -> Bool {
  every id: Text {
    (@log.row(id) is not some(entry) or entry.day <= day)
      and (@treatments.row(id) is not some(treatment) or treatment.latest_day() <= day)
      and (@animals.row(id) is not some(animal) or animal.has_nothing_after(day))
  }
}

pub fn State.pen_name(self, id: Str) -> Text {
  @pens.get(id)?.name else panic("a pen is never removed")
}

pub fn State.entry(self, id: Str) -> Entry { @log.get(id) else panic("an entry is never removed") }

pub fn State.treatment(self, id: Str) -> Treatment {
  @treatments.get(id) else panic("a treatment is never removed")
}

// The entry that ended this course, if it was entered as running and has been ended since.
pub fn State.ending_id(self, treatment_id: Text) -> Text? {
  @log.all_with_key(it => it.ends, treatment_id).keys().first()
}

// The animals that left in this shipment, with their ids.
pub fn State.on_load(self, shipment_id: Str) -> List<(Text, Animal)> {
  claim every id: Text { result.any(it => it.0 == id) == @is_on_load(shipment_id, id) }
  claim every found in result {
    @animals.row(found.0) is some(row) and identical(row, found.1)
  }

  entry = @log.get(shipment_id) else return []
  @animals.get_all(entry.animal_ids).filter(((_, animal)) => animal.shipment_id() == shipment_id)
}

// Whether the shipment's entry names this animal, and it hasn't been put back since.
pub spec fn State.is_on_load(self, shipment_id: Text, id: Text) -> Bool {
  @log.row(shipment_id) is some(entry)
    and entry.animal_ids.has(id)
    and @animals.row(id)?.departure?.shipment_id == shipment_id
}

// Signs an entry and adds it to the log. Returns its id.
pub fn State.add_entry(
  edit self,
  edit tx: saved_state.Tx,
  event: Event,
  day: Day,
  animal_ids: List<Text>,
  note: Note,
  order: MoveOrder? = none,
) -> Text {
  id = tx.new_id()
  @log.insert(id, Entry {
    event,
    day,
    animal_ids,
    note,
    author_id: tx.user_id,
    entered_at: tx.now,
    order,
  })

  id
}

// Adds an entry if the name has changed.
pub fn State.log_rename(edit self, edit tx: saved_state.Tx, named: Named, was: Text, now: Text) {
  if was != now {
    _ = @add_entry(edit tx, :renamed(named, was, now), @today(tx.now), [], "")
  }
}

// Saves a change to where an animal has been, and withdraws any flag that this takes away.
pub fn State.change_whereabouts(edit self, entry_id: Text, id: Text, was: Animal, now: Animal) {
  @animals.put(id, now)
  shipment_id = now.shipment_id() else return
  treatment_ids = clearance.lost_flags(@treatments, id, was, now)
  if treatment_ids.is_empty() { return }
  @withdrawals.insert((shipment_id, entry_id, id), Withdrawal { treatment_ids })
}

// Whether the flags that these animals have lost are saved under this entry, and no others are.
pub spec fn State.has_withdrawn(self, before: State, entry_id: Text, ids: [Text]) -> Bool {
  every key: WithdrawalKey {
    if key.1 == entry_id
        and ids.has(key.2)
        and before.animals.row(key.2) is some(was)
        and @animals.row(key.2) is some(now)
        and now.shipment_id() == key.0
        and not clearance.lost_flags(before.treatments, key.2, was, now).is_empty() {
      not before.withdrawals.has(key)
        and @withdrawals.row(key) is some(line)
        and line.treatment_ids == clearance.lost_flags(before.treatments, key.2, was, now)
        and line.seen is none
    } else {
      @withdrawals.row(key) == before.withdrawals.row(key)
    }
  }
}

pub const database = saved_state.Database<State>.new()

// Users sign in with an email address that they've shown is theirs. Their session is in a cookie.
pub const store_options: saved_state.Options = saved_state.Options {
  members: members.Options {
    token_transport: :cookie,
    names: :confirmed_emails,
    top_role: Role.owner.rank(),  // So that an owner who leaves can be removed by another.
  },
}
