// What someone did about the flags on a shipment, such as calling the packer. It never removes a
// flag. It only shows that those flags have been seen to, so that a new one stands out.
import server/private_rows { Private }

pub type Action = Text
  where not it.is_blank() and it.char_count() <= 500, "Say what was done, in up to 500 characters."

// One reason why one animal is flagged.
pub data Cause { animal_id: Text, treatment_id: Text }

// What was said to a packer about medicine in meat may have legal weight, so `action` is private.
pub data FollowUp {
  causes: List<Cause>,
  action: Private<Action>,
  author_id: Text,
  entered_at: Moment,
}
