// The flags that one change took away from one shipped animal. A flag is worked out from the
// records, so nothing else would show that it had ever been there.
import server/store

// Who marked it as seen, and when.
pub data Sighting { author_id: Text, entered_at: Moment }

pub data Withdrawal { treatment_ids: List<Text>, seen: Sighting? = none }

// The ids of the shipment, of the change's entry in the log, and of the animal.
pub type WithdrawalKey = (Text, Text, Text)

// `unseen` is by the shipment's id, and `animal` by the animal's.
pub data WithdrawalIndexes { unseen: store.Index<Text>, animal: store.Index<Text> }

pub WithdrawalIndexes is store.Indexes<WithdrawalKey, Withdrawal> {
  fn add_keys(edit self, key: WithdrawalKey, withdrawal: Withdrawal) {
    if withdrawal.seen is none { @unseen.add(key.0) }
    @animal.add(key.2)
  }
}

pub type WithdrawalTable = store.Table<WithdrawalKey, Withdrawal, store.InMemory, WithdrawalIndexes>
