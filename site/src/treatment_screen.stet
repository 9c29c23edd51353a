// One treatment, and every animal that it holds or has held, by where they are now.
import locale
import time
import widgets/dialog
import ../../src/calendar
import ../../src/courses
import ../../src/treatment_book { ReachedAnimal, TreatmentRecord }
import ./form_parts { DateField }
import ./log_screen { Signature }
import ./reason_dialog { ReasonDialog }
import ./shell { Shell }
import ./standing { is_running_course }
import ./treatments_screen { GivenTo, WaitBadge }
import ./words
import ../../src/account
import ../../src/treatments

view TreatmentScreen(id: Text) at "/treatments/{id}" in Shell {
  live me = await Server.account.me()
  live today = await Server.calendar.today()
  live record = await Server.treatment_book.one(id)
  live hold = @record.treatment.hold
  var is_striking = false
  var is_ending = false

  <title>"{@hold.medicine} on {locale.date(@hold.date)}"</title>
  <header>
    <hgroup>
      <h1>{@hold.medicine} " " <WaitBadge treatment={@record.treatment} today={@today}/></h1>
      <p>
        "Entered by "
        <Signature entry={@record.entry}/>
        if not @record.entry.note.is_blank() { " · {@record.entry.note}" }
      </p>
    </hgroup>
    if @me.jobs.has(:treat) and @record.strike is none {
      if is_running_course(@hold) {
        <button class="primary" on.click={@is_ending = true}>"End the course"</button>
      }
      <a class="button" href="/treatments/{id}/correct">"Correct"</a>
      <button on.click={@is_striking = true}>"Strike out"</button>
    }
  </header>
  if @record.strike is some(strike) {
    <p class="alert">
      "{strike.author} struck this out on {locale.date(strike.date)}, so it holds nothing: {strike.note}"
    </p>
  }
  if @is_ending {
    <EndingDialog id={id} today={@today} on.close={@is_ending = false}/>
  }
  if @is_striking {
    <ReasonDialog
      title="Strike out this treatment?"
      accept="Strike it out"
      on.accept={await Server.treatments.strike(id, value)}
      on.close={@is_striking = false}
    >
      "Do this only if the medicine was never given. It will no longer hold or flag any animal, and it stays in the log."
    </ReasonDialog>
  }
  <p><GivenTo treatment={@record.treatment}/></p>
  <dl class="stats">
    if @hold.recipient is :feed(_, last) {
      <div><dt>"First day"</dt><dd>{locale.date(@hold.date)}</dd></div>
      <div>
        <dt>"Last day"</dt><dd>{last.map(date => locale.date(date)) else "Still running"}</dd>
      </div>
    } else {
      <div><dt>"Given on"</dt><dd>{locale.date(@hold.date)}</dd></div>
    }
    <div><dt>"Wait"</dt><dd>{words.days(@hold.wait_days)}</dd></div>
    <div><dt>"Clear date"</dt><dd>{words.clear_date(@hold.clear_on)}</dd></div>
  </dl>
  if not @record.treatment.is_struck { <Reached record={@record}/> }
}

view EndingDialog(id: Text, today: time.Date, on.close) {
  <dialog.Dialog aria-label="End the course" on.close={on.close()}>
    // allow(unchecked-edit): This only suggests a date, and a second ending is refused.
    <form
      on.submit={
        await Server.courses.end(id, form)
        await on.close()
      }
    >
      <hgroup>
        <h2>"End the course"</h2>
        <p>"Each animal's wait starts on the last day that it was on this feed."</p>
      </hgroup>
      <DateField label="Last day fed" name="last" initial={today} today={today}/>
      <footer>
        <button class="primary">"End it"</button>
        <button type="button" on.click={on.close()}>"Cancel"</button>
      </footer>
    </form>
  </dialog.Dialog>
}

view Reached(record: TreatmentRecord) {
  live by_place = group_by_place(record.reached)

  <section>
    match record.treatment.hold.recipient {
      :pen(pen) => <h2>
        "{words.animals(record.reached.size)} in {pen} that day, and where they are now"
      </h2>
      :feed(pen, _) => <h2>
        "{words.animals(record.reached.size)} in {pen} on those days, and where they are now"
      </h2>
      :animal => <h2>"Where it is now"</h2>
      :group(_, _) => <h2>"Where they are now"</h2>
    }
    if record.reached.is_empty() {
      <p class="empty">
        "The records have no animals there then. A move that's entered later may change that."
      </p>
    }
    <ul class="list reached">
      for place in @by_place.keys() {
        <li>
          <strong>{place}</strong>
          <p class="tag-list">
            for animal in @by_place.get(place) else [] {
              <a class="tag" class.blocked={animal.is_flagged} href="/animals/{animal.id}">
                {animal.tag}
              </a>
            }
          </p>
        </li>
      }
    </ul>
  </section>
}

fn group_by_place(animals: [ReachedAnimal]) -> Map<Text, List<ReachedAnimal>> {
  var groups = Map<Text, List<ReachedAnimal>>()
  for animal in animals {
    groups.get_or_insert(if animal.is_flagged { "Shipped too early" } else { animal.place }, [])
      .push(animal)
  }

  groups
}
