// The yard's own date, which decides when a wait ends.
import calls { Edit }
import time
import tzdata
import server/backend { Now, Tx, User }
import ./access
import ./days
import ./state { State }

// An open page reruns any query that takes `now` every few seconds. So only this one does, and the
// page compares the others' clear dates with it.
export query today(_: User, db: State, now: Now) -> time.Date {
  claim succeeds and result.day_number() == db.today(now)

  days.date(db.today(now))
}

pub data Zones { current: Text, choices: List<Text> }

export query zones(_: User, db: State) -> Zones {
  Zones { current: db.time_zone, choices: tzdata.names() }
}

export mutation set_zone(edit db: State, edit tx: Tx, name: Edit<Text>) -> Text {
  access.permit(tx.role, :run_yard)
  chosen = name.over(db.time_zone)
  if tzdata.load(chosen) is none { fail calls.invalid("Choose one of the listed time zones.") }

  // Otherwise a load could be dated before a treatment that it followed, and so miss its flag.
  (today_there, latest) = (days.in_zone(chosen, tx.now), db.latest_day())
  if today_there < latest {
    fail calls.invalid(
      "It's still {days.written(today_there)} there, and there are records dated {days.written(latest)}. Change the zone once that day has begun there."
    )
  }

  db.time_zone = chosen
  chosen
}
