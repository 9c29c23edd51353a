// The flags that one change took away from one shipped animal. A flag is worked out from the
// records, so nothing else would show that it had ever been there.
import server/store

// Who marked it as seen, and when.
pub data Sighting { author_id: Text, entered_at: Moment }

pub data Withdrawal { treatment_ids: List<Text>, seen: Sighting? = none }

// The ids of the shipment, of the change's entry in the log, and of the animal.
pub type WithdrawalKey = (Text, Text, Text)

// `unseen` is by the shipment's id, and `cause` by the animal's and the treatment's.
pub data WithdrawalIndexes { unseen: store.Index<Text>, cause: store.Index<(Text, Text)> }

pub WithdrawalIndexes is store.Indexes<WithdrawalKey, Withdrawal> {
  fn add_keys(edit self, key: WithdrawalKey, withdrawal: Withdrawal) {
    claim every id: Text {
      @unseen.has(id) == (old @unseen.has(id) or (id == key.0 and withdrawal.seen is none))
    }

    claim every ids: (Text, Text) {
      @cause.has(ids)
        == (old @cause.has(ids) or (ids.0 == key.2 and withdrawal.treatment_ids.has(ids.1)))
    }

    if withdrawal.seen is none { @unseen.add(key.0) }
    for treatment_id in withdrawal.treatment_ids { @cause.add((key.2, treatment_id)) }
  }
}

pub type WithdrawalTable = store.Table<WithdrawalKey, Withdrawal, store.InMemory, WithdrawalIndexes>
