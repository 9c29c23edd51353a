// The veterinarian's form, which says what a treatment will hold before it's saved.
import locale
import time
import ../../share/tags
import ../../share/waits
import ../../src/pens { ListedPen }
import ../../src/treatment { WaitDays }
import ../../src/treatments { Dose, Preview, Subject }
import ./course_fields { CourseEndFields }
import ./form_parts { DateField, FormButtons, NoteField }
import ./former_wearers { FormerWearers }
import ./group_fields { GroupFields }
import ./medicine_fields { MedicineFields }
import ./subject_entry { Original, SubjectEntry, ToSave }
import ./subject_fields { SubjectFields }
import ./words

// What the form's other fields start with.
pub data Start {
  medicine: Text = "",
  date: time.Date? = none,
  wait_days: WaitDays? = none,
  note: Text = "",
}

pub view TreatmentForm(
  original: Original,
  start: Start = Start {},
  today: time.Date,
  yard_pens: List<ListedPen>,
  save: Str,
  on.save: (ToSave, Dose),
) {
  var entry = SubjectEntry(original)
  var picked_date = start.date
  var wait_days = start.wait_days
  live date = @picked_date else today

  // The subject isn't read from the fields, which can't say which animals are kept or ticked.
  fn submit(dose: Dose) { await on.save((@entry.to_save(original), dose)) }

  // allow(unchecked-edit): This only adds a record, and never writes over one.
  <form class="card form-card" on.submit={await submit(form)}>
    <SubjectFields kind={edit @entry.kind} named={original.named()} yard_pens={yard_pens}/>
    if @entry.kind is :tag(typed) {
      <FormerWearers
        tags={[typed.text_now(original.named())]}
        date={@date}
        advice="treated, enter"
      />
    }
    <MedicineFields first_name={start.medicine} wait_days={edit @wait_days}>
      <DateField
        label={if @entry.kind is :feed(_) { "First day" } else { "Given on" }}
        initial={start.date else today}
        today={today}
        on.pick={@picked_date = value}
      />
    </MedicineFields>
    if @entry.kind is :feed(_) { <CourseEndFields end={edit @entry.end} today={today}/> }
    // This is below the date, since the whole pen goes by that.
    if @entry.kind is :group {
      <GroupFields
        entry={edit @entry.group}
        reached={original.reached}
        offered={if original.subject is :feed(_) { [] } else { original.reached }}
        yard_pens={yard_pens}
        first_pen_id={if original.subject is :pen(id) { id } else { "" }}
        date={@date}
      />
    }
    <NoteField hint="Dose, route, or what the animal looked like" initial={start.note}/>
    if @entry.to_preview(original) is some(subject) {
      if yard_pens.first_where(it => it.id == original.pen_id()) is some(pen) {
        <AbsentWarning subject={subject} pen={pen} date={@date}/>
      }
      if @wait_days is some(days) {
        <Outlook date={@date} subject={subject} wait_days={days} today={today}/>
      }
    }
    <FormButtons save={save}/>
  </form>
}

// Saving is still allowed, since a move may be missing.
view AbsentWarning(subject: Subject, pen: ListedPen, date: time.Date) {
  live found = Server.treatments.absentees(subject, pen.id, date)

  if @found is some(absent) and not absent.is_empty() {
    verb = if absent.size == 1 { "wasn't" } else { "weren't" }
    <p class="alert warning absent-warning" role="alert">
      "By the records, {absent.map(it => it.tag).join(", ")} {verb} in {pen.name} on {locale.date(date)}. Check before you save, since this will no longer hold the rest of that pen."
    </p>
  }
}

view Outlook(date: time.Date, subject: Subject, wait_days: WaitDays, today: time.Date) {
  live answer = Server.treatments.preview(date, subject, wait_days)

  if @answer is some(some(preview)) {
    <p class="alert" role="status">{what_it_holds(preview, today)}</p>
    if not preview.flagged_tags.is_empty() {
      <p class="alert danger" role="status">
        "Flags {preview.flagged_tags.size.with_noun("animal that was", "animals that were")} shipped before this wait was over: {tags.summary(preview.flagged_tags)}."
      </p>
    }
  }
}

fn what_it_holds(preview: Preview, today: time.Date) -> Text {
  if not waits.is_running(preview.clear_on, today) {
    return "That wait was over on {words.clear_date(preview.clear_on)}, so it holds nothing now."
  }

  held = preview.on_yard.filter(((_, clear_on)) => waits.is_running(clear_on, today))
  if held.is_empty() {
    return "By the records so far, this holds no animal that's on the yard. A move that's entered later may change that."
  }

  // Only a course has more than one.
  dates = Set.of(held.map(((_, clear_on)) => clear_on.date())).keys()
  sentences = dates.sorted_by(date => (date is none, date else today)).map(date => {
    named = held.filter(((_, clear_on)) => clear_on.date() == date).map(((tag, _)) => Text(tag))
    until = if date is some(day) { "until {locale.date(day)}" } else { "with no clear date" }
    "Holds {words.animals(named.size)} {until}: {tags.summary(named)}."
  })

  sentences.join(" ")
}
