// What someone did about the flags on a shipment, such as calling the packer. It never removes a
// flag. It only shows that those flags have been seen to, so that a new one stands out.
import server/private_rows { Private }
import server/store

pub type Action = Text
  where not it.is_blank() and it.char_count() <= 500, "Say what was done, in up to 500 characters."

// One reason why one animal is flagged.
pub data Cause { animal_id: Text, treatment_id: Text }

// What was said to a packer about medicine in meat may have legal weight, so `action` is private.
pub data FollowUp {
  causes: List<Cause>,
  action: Private<Action>,
  author_id: Text,
  entered_at: Moment,
}

// `cause` finds the follow-ups that cover one flag, without reading the rest of a large load's.
pub data FollowUpIndexes { cause: store.Index<(Text, Text)> }

pub FollowUpIndexes is store.Indexes<(Text, Text), FollowUp> {
  fn add_keys(edit self, _key: (Text, Text), done: FollowUp) {
    claim every key: (Text, Text) {
      @cause.has(key)
        == (old @cause.has(key) or done.causes.has(Cause { animal_id: key.0, treatment_id: key.1 }))
    }

    for cause in done.causes { @cause.add((cause.animal_id, cause.treatment_id)) }
  }
}

// They're under their shipment's id.
pub type FollowUpTable = store.Table<(Text, Text), FollowUp, store.InMemory, FollowUpIndexes>
