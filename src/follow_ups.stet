// Writing down what was done about a flagged shipment, and reading it back.
import calls { Seen }
import server/backend { Tx, User }
import server/private_rows { Private }
import ./access
import ./account
import ./flags
import ./flags { OpenCause }
import ./follow_up { Action, FollowUp }
import ./roles
import ./state { State }

// `action` is none for someone who may not read it.
pub data ShownFollowUp { key id: Text, author: Text, entered_at: Moment, action: Text? }

// `open_causes` are the flags that nobody has followed up yet.
pub data FollowUps { done: List<ShownFollowUp>, open_causes: List<OpenCause> }

export query of_shipment(user: User, db: State, shipment_id: Text) -> FollowUps {
  claim succeeds and every shown in result.done {
    (shown.action is none) == (roles.with_rank(user.role) == :hand)
  }

  done = db.follow_ups.all().under(shipment_id).map(row => {
    saved = row.value()
    ShownFollowUp {
      id: row.key().1,
      author: account.name_of(db, saved.author_id),
      entered_at: saved.entered_at,
      action: access.follow_up_action(user, saved),
    }
  })

  FollowUps { done, open_causes: flags.open_causes(db, shipment_id) }
}

// This covers only the flags that its author saw, and is refused if any have come, or come back,
// since.
export mutation add(
  edit db: State,
  edit tx: Tx,
  shipment_id: Text,
  seen: Seen<List<OpenCause>>,
  action: Action,
) {
  // It covers no flag that its author didn't see.
  claim if succeeds {
    any id: Text {
      db.follow_ups.differs_only_at(old db.follow_ups, (shipment_id, id))
        and db.follow_ups.row((shipment_id, id))?.causes == seen.value.map(it => it.cause())
    }
  }

  // So it takes no flag away, and puts no copy of its text in another table.
  claim identical(db, State { ..old db, follow_ups: db.follow_ups })

  access.permit(tx.role, :follow_up)
  causes = flags.open_causes(db, shipment_id)
  if causes.is_empty() and db.follow_ups.count_under(shipment_id) == 0 {
    fail calls.invalid("That shipment has no flag to follow up.")
  }

  seen.check_unchanged(
    causes,
    message: "The flags have changed since you looked. Read them, and then save again.",
  )
  db.follow_ups.insert((shipment_id, tx.new_id()), FollowUp {
    causes: causes.map(it => it.cause()),
    action: Private(tx.user_id, action),
    author_id: tx.user_id,
    entered_at: tx.now,
  })
}
