// Flags that a move, the striking out of one or a corrected arrival has taken away. Somebody may
// already have called the packer about one, so it stays on its load's sheet.
import calls { Seen }
import time
import server/backend { Tx, User }
import ./access
import ./account
import ./days
import ./holds
import ./holds { Hold }
import ./logbook
import ./state { State }
import ./withdrawal { Sighting, Withdrawal, WithdrawalKey }

pub data SeenBy { name: Text, at: Moment }

// One flag. `change` is what took it away, in the log's words.
pub data WithdrawnFlag {
  animal_id: Text,
  tag: Text,
  hold: Hold,
  change_id: Text,
  change: Text,
  author: Text,
  entered_at: Moment,
  seen: SeenBy?,
}

// The oldest come first.
export query of_shipment(_: User, db: State, shipment_id: Text) -> List<WithdrawnFlag> {
  var lines = List<WithdrawnFlag>()
  for row in db.withdrawals.all().under(shipment_id) {
    ((_, change_id, animal_id), saved) = (row.key(), row.value())
    tag = db.animals.get(animal_id)?.tag else panic("an animal is never removed")
    entry = db.entry(change_id)
    change = logbook.dated_headline(db, change_id, entry)
    for treatment_id in saved.treatment_ids {
      lines.push(WithdrawnFlag {
        animal_id,
        tag,
        hold: holds.shown_whole(db, db.treatment(treatment_id)),
        change_id,
        change,
        author: account.name_of(db, entry.author_id),
        entered_at: entry.entered_at,
        seen: saved.seen.map(it => SeenBy {
          name: account.name_of(db, it.author_id),
          at: it.entered_at,
        }),
      })
    }
  }

  lines
}

// A load, and how many of its withdrawn flags nobody has marked as seen.
pub data UnseenOnLoad { key shipment_id: Text, destination: Text, date: time.Date, count: Int }

export query unseen(_: User, db: State) -> List<UnseenOnLoad> {
  // The notice on every screen is drawn from this.
  claim succeeds and every shipment_id: Text {
    result.any(it => it.shipment_id == shipment_id)
      == any key: WithdrawalKey { key.0 == shipment_id and is_unseen(db, key) }
  }

  Set.of(db.withdrawals.all_by(it => it.unseen).keys().map(key => key.0))
    .keys()
    .map(id => unseen_on(db, id))
}

spec fn is_unseen(db: State, key: WithdrawalKey) -> Bool {
  db.withdrawals.row(key) is some(line) and line.seen is none
}

fn unseen_on(db: State, shipment_id: Text) -> UnseenOnLoad {
  claim result.shipment_id == shipment_id

  entry = db.entry(shipment_id)
  :shipped(destination) = entry.event else panic("only a shipped animal has flags")
  lines = db.withdrawals.all_with_key(it => it.unseen, shipment_id).values()
  count = lines.sum(it => it.treatment_ids.size)
  UnseenOnLoad { shipment_id, destination, date: days.date(entry.day), count }
}

// A change's lines are all saved at once, so `change_ids` says just which ones the person was
// shown. Any that have come since stay unseen, and one that's already marked keeps its first mark.
export mutation mark_seen(
  edit db: State,
  edit tx: Tx,
  shipment_id: Text,
  change_ids: Seen<List<Text>>,
) {
  claim succeeds == access.may(tx.role, :follow_up)
  claim if succeeds {
    every key: WithdrawalKey {
      if key.0 == shipment_id and change_ids.value.has(key.1) and is_unseen(old db, key) {
        db.withdrawals.row(key)?.seen == Sighting { author_id: tx.user_id, entered_at: tx.now }
      } else {
        db.withdrawals.row(key) == (old db).withdrawals.row(key)
      }
    }
  }

  // So it quiets no flag.
  claim identical(db, State { ..old db, withdrawals: db.withdrawals })

  access.permit(tx.role, :follow_up)
  shown = Set.of(change_ids.value)
  seen = Sighting { author_id: tx.user_id, entered_at: tx.now }
  keys = db.withdrawals.all_with_key(it => it.unseen, shipment_id).keys()
  for done, key in keys {
    invariant every other: WithdrawalKey {
      if keys[..done].has(other) and shown.has(other.1) {
        (old db).withdrawals.row(other) is some(was)
          and db.withdrawals.row(other) == Withdrawal { ..was, seen }
      } else {
        db.withdrawals.row(other) == (old db).withdrawals.row(other)
      }
    }

    if shown.has(key.1) { _ = db.withdrawals.update(key, line => line.seen = seen) }
  }
}
