// One animal: whether it may be shipped and why, where it has been, and every entry about it.
import icons { Icon }
import locale
import time
import ../../src/account
import ../../src/calendar
import ../../src/dossier { Dossier }
import ../../src/logbook { ShownEntry }
import ./animal_corrections { CorrectArrival, PutBack, StrikeMove, TakeOff }
import ./log_screen { Headline, Signature }
import ./shell { Shell }
import ./standing
import ./timeline { Timeline }
import ./words

view AnimalScreen(id: Text) at "/animals/{id}" in Shell {
  live me = await Server.account.me()
  live today = await Server.calendar.today()
  live found = await Server.dossier.of_animal(id)
  live tag = @found.animal.tag

  <title>"Animal {@tag}"</title>
  <header>
    <hgroup>
      <h1><span class="tag">{@tag}</span></h1>
      <p>
        if @found.leaving is none { "In " } else { "Last in " }
        "{@found.animal.pen} · Arrived {locale.date(@found.arrival.date)}"
      </p>
    </hgroup>
    <div class="row">
      if @me.jobs.has(:handle_cattle) {
        <a class="button" href="/moves/new?animal={id}">"Record a move"</a>
      }
      if @me.jobs.has(:treat) {
        <a class="button" href="/treatments/new?tag={@tag}">"Record a treatment"</a>
      }
    </div>
  </header>
  <Verdict dossier={@found} today={@today}/>
  <section>
    <h2>"Pens and waits"</h2>
    <Timeline dossier={@found} present={@found.leaving?.date else @today}/>
  </section>
  <section>
    <h2>"History"</h2>
    <ul class="list history">
      for entry in @found.history {
        <HistoryRow entry={entry} animal_id={id} is_hand={@me.jobs.has(:handle_cattle)}/>
      }
    </ul>
  </section>
  <div class="row screen-only">
    if @me.jobs.has(:handle_cattle) { <CorrectArrival id={id} saved={@found.arrival}/> }
    match @found.leaving {
      none if @me.jobs.has(:handle_cattle) => <TakeOff id={id} tag={@tag}/>
      some(leaving) if @found.may_put_back => <PutBack id={id} tag={@tag} leaving={leaving}/>
      else => {}
    }
  </div>
}

view Verdict(dossier: Dossier, today: time.Date) {
  match dossier.leaving {
    some(leaving) => <GoneVerdict
      dossier={dossier}
      date={leaving.date}
      shipment_id={leaving.shipment_id}
    />
    none => <YardVerdict dossier={dossier} today={today}/>
  }
}

view YardVerdict(dossier: Dossier, today: time.Date) {
  if standing.status(dossier.animal, today) is :held {
    <div class="alert warning verdict">
      <h2>
        <Icon name={icons.hourglass}/>
        match dossier.animal.clear_on?.date() {
          some(date) => "Held. Clear on {locale.date(date)}, {words.days_away(date, today)}"
          none => "Held, on medicated feed. No clear date"
        }
      </h2>
      for hold in standing.current_holds(dossier.animal.holds, today) {
        <p>
          "{words.reason(hold)}."
          if hold.clear_on is :on(date) { " Ends {locale.date(date, :month_and_day)}." }
        </p>
      }
    </div>
  } else {
    <div class="alert success verdict">
      <h2><Icon name={icons.check}/>"Clear to ship"</h2>
      match dossier.animal.clear_on?.date() {
        some(date) => <p>"Its last wait ended on {locale.date(date)}."</p>
        none => <p>"No treatment names it, or a pen that it was in at the time."</p>
      }
    </div>
  }
}

view GoneVerdict(dossier: Dossier, date: time.Date, shipment_id: Text?) {
  <div class="alert verdict" class.danger={not dossier.flags.is_empty()}>
    if shipment_id is some(id) {
      <h2>
        <Icon name={icons.truck}/>
        "Shipped on {locale.date(date)}"
        if not dossier.flags.is_empty() { ", and flagged" }
      </h2>
      for flag in dossier.flags key flag.hold.treatment_id {
        <p>
          "{words.reason(flag.hold)}. It wasn't clear until {words.clear_date(flag.hold.clear_on)}."
        </p>
      }
      <a href="/shipments/{id}">"See its shipment"</a>
    } else {
      <h2>"Taken off the yard on {locale.date(date)}"</h2>
    }
  </div>
}

view HistoryRow(entry: ShownEntry, animal_id: Text, is_hand: Bool) {
  <li>
    <time class="muted">{locale.date(entry.date)}</time>
    <div>
      <Headline entry={entry}/>
      <small><Signature entry={entry}/></small>
    </div>
    if is_hand and entry.kind is :move and not entry.is_struck {
      <StrikeMove entry={entry} animal_id={animal_id}/>
    }
  </li>
}
