// The veterinarian's form, which says what a treatment will hold before it's saved.
import calls
import locale
import time
import widgets/combobox { Combobox, Option }
import ../../share/tags
import ../../share/waits
import ../../src/courses { NewCourse }
import ../../src/groups { NewGroup }
import ../../src/herd
import ../../src/pens { ListedPen }
import ../../src/treatment { WaitDays }
import ../../src/treatments { Dose, Preview, Subject }
import ./course_fields { CourseEnd, CourseEndFields }
import ./form_parts { DateField, FormButtons, NoteField, PenField }
import ./former_wearers { FormerWearers }
import ./group_fields { GroupEntry, GroupFields }
import ./medicine_fields { MedicineFields }
import ./words

// What the form starts with. In a correction, `reached` is the record's animals, as they're now
// tagged.
pub data Start {
  subject: Subject = :tag(""),
  medicine: Text = "",
  date: time.Date? = none,
  wait_days: WaitDays? = none,
  note: Text = "",
  reached: List<Option> = [],
}

// Whether what was entered is just the animal or pen that the form was showing.
pub fn is_same_subject(entered: Subject, shown: Subject) -> Bool {
  if entered is :tag(typed) { shown == :tag(tags.normalized(typed)) } else { shown == entered }
}

pub view TreatmentForm(
  start: Start,
  today: time.Date,
  yard_pens: List<ListedPen>,
  save: Str,
  on.save: (Subject, Dose),
) {
  // Unless another is named here, a correction stays with its animal, even if that gets a new tag.
  // `entered_over` is what the form had for that animal when the field was last changed.
  var entered = start.subject
  var entered_over = start.subject
  live is_retagged = start.subject != @entered_over and is_same_subject(@entered, @entered_over)

  // Likewise, a group that's narrowed to one of its own tags keeps that animal.
  var reached_then = start.reached
  live kept: Option? = match (start.subject, @entered) {
    (:group(_), :tag(typed)) => @reached_then.first_where(it => it.label == tags.normalized(typed))
    else => none
  }

  live kept_now = start.reached.first_where(it => it.value == @kept?.value)
  live subject: Subject = if @is_retagged {
    start.subject
  } else if @kept_now is some(animal) and @kept != animal {
    :tag(animal.label)
  } else {
    @entered
  }

  var group = GroupEntry {
    ticked: if start.subject is :tag(_) | :group(_) { start.reached } else { [] },
    treated: if start.subject is :group(saved) { saved.treated } else { none },
  }

  var end = match start.subject {
    :feed(saved) => CourseEnd { is_running: saved.last is none, last: saved.last }
    else => CourseEnd {}
  }

  // In a correction, the pen that the record names.
  live saved_pen = yard_pens.first_where(
    pen => start.subject == :pen(pen.id) or (start.subject is :feed(fed) and fed.pen_id == pen.id)
  )

  var date = start.date
  var wait_days = start.wait_days

  // The subject isn't read from the fields, which can't say which animals are kept or ticked.
  fn submit(dose: Dose) {
    chosen: Subject = if @kept is some(animal) {
      :group(NewGroup { animal_ids: [animal.value] })
    } else {
      completed(@subject, @group, @end)
    }

    await on.save((chosen, dose))
  }

  // allow(unchecked-edit): This only adds a record, and never writes over one.
  <form class="card form-card" on.submit={await submit(form)}>
    <SubjectFields
      subject={@subject}
      yard_pens={yard_pens}
      on.change={(@entered, @entered_over, @reached_then) = (value, start.subject, start.reached)}
    />
    if @subject is :tag(typed) {
      <FormerWearers tags={[typed]} date={@date else today} advice="treated, enter"/>
    }
    <MedicineFields first_name={start.medicine} wait_days={edit @wait_days}>
      <DateField
        label={if @subject is :feed(_) { "First day" } else { "Given on" }}
        initial={start.date else today}
        today={today}
        on.pick={@date = value}
      />
    </MedicineFields>
    if @subject is :feed(_) { <CourseEndFields end={edit @end} today={today}/> }
    // This is below the date, since the whole pen goes by that.
    if @subject is :group(_) {
      <GroupFields
        entry={edit @group}
        reached={start.reached}
        offered={if start.subject is :feed(_) { [] } else { start.reached }}
        yard_pens={yard_pens}
        first_pen_id={if start.subject is :pen(id) { id } else { "" }}
        date={@date else today}
      />
    }
    <NoteField hint="Dose, route, or what the animal looked like" initial={start.note}/>
    if to_preview(@subject, @group, @end) is some(subject) {
      if @saved_pen is some(pen) {
        <AbsentWarning subject={subject} pen={pen} date={@date else today}/>
      }
      if @wait_days is some(days) {
        <Outlook date={@date else today} subject={subject} wait_days={days} today={today}/>
      }
    }
    <FormButtons save={save}/>
  </form>
}

// Adds what's in the fields below the date. Fails if those aren't filled in.
fn completed(subject: Subject, group: GroupEntry, end: CourseEnd) -> Subject {
  match subject {
    :group(_) => :group(group.group())
    :feed(course) if end.is_running => :feed(NewCourse { ..course, last: none })
    :feed(course) => {
      last = end.last else fail calls.invalid("Enter the last day.", field: "last")
      :feed(NewCourse { ..course, last })
    }
    :tag(_) | :pen(_) => subject
  }
}

// A group holds the same animals whichever answer it gets, so its preview doesn't wait for one.
fn to_preview(subject: Subject, group: GroupEntry, end: CourseEnd) -> Subject? {
  completed(subject, GroupEntry { ..group, treated: :all }, end) catch _ { return none }
}

view SubjectFields(subject: Subject, yard_pens: List<ListedPen>, on.change: Subject) {
  <fieldset class="choices">
    <legend>"Which animal was treated?"</legend>
    <label>
      <input
        type="radio"
        name="subject"
        value="tag"
        checked={subject is :tag(_)}
        on.change={on.change(:tag(""))}
      />
      "I read its tag"
    </label>
    <label>
      <input
        type="radio"
        name="subject"
        value="pen"
        checked={subject is :pen(_)}
        on.change={on.change(:pen(""))}
      />
      "Its tag was unreadable"
    </label>
    <label>
      <input
        type="radio"
        name="subject"
        value="group"
        checked={subject is :group(_)}
        on.change={on.change(:group(NewGroup {}))}
      />
      "A group of animals"
    </label>
    <label>
      <input
        type="radio"
        name="subject"
        value="feed"
        checked={subject is :feed(_)}
        on.change={on.change(:feed(NewCourse { pen_id: "", last: none }))}
      />
      "A pen, by medicated feed"
    </label>
  </fieldset>
  match subject {
    :tag(typed) => <TagField typed={typed} on.input={on.change(:tag(value))}/>
    :pen(id) => <PenField
      label="Pen it was in"
      name="subject.pen"
      choices={yard_pens}
      initial={id}
      on.pick={on.change(:pen(value))}
    />
    :feed(course) => <PenField
      label="Pen that was fed"
      choices={yard_pens}
      initial={course.pen_id}
      on.pick={on.change(:feed(NewCourse { ..course, pen_id: value }))}
    />
    :group(_) => {}
  }
}

view TagField(typed: Str, on.input: Text) {
  live matches = Server.herd.search(typed)

  <div class="picker-field">
    <label for="treated-tag">"Ear tag"</label>
    <Combobox
      id="treated-tag"
      name="subject.tag"
      required
      no_options=""
      text={typed}
      options={@matches else []}
      on.input={on.input(value)}
      on.pick={on.input(value.tag)}
    >
      view row(it) {
        <span class="tag">{it.tag}</span> <span class="muted">" {it.place}"</span>
      }
    </Combobox>
  </div>
}

// Saving is still allowed, since a move may be missing.
view AbsentWarning(subject: Subject, pen: ListedPen, date: time.Date) {
  live found = Server.treatments.absentees(subject, pen.id, date)

  if @found is some(absent) and not absent.is_empty() {
    verb = if absent.size == 1 { "wasn't" } else { "weren't" }
    <p class="alert warning absent-warning" role="alert">
      "By the records, {absent.map(it => it.tag).join(", ")} {verb} in {pen.name} on {locale.date(date)}. Check before you save, since this will no longer hold the rest of that pen."
    </p>
  }
}

view Outlook(date: time.Date, subject: Subject, wait_days: WaitDays, today: time.Date) {
  live answer = Server.treatments.preview(date, subject, wait_days)

  if @answer is some(some(preview)) {
    <p class="alert" role="status">{what_it_holds(preview, today)}</p>
    if not preview.flagged_tags.is_empty() {
      <p class="alert danger" role="status">
        "Flags {preview.flagged_tags.size.with_noun("animal that was", "animals that were")} shipped before this wait was over: {tags.summary(preview.flagged_tags)}."
      </p>
    }
  }
}

fn what_it_holds(preview: Preview, today: time.Date) -> Text {
  if not waits.is_running(preview.clear_on, today) {
    return "That wait was over on {words.clear_date(preview.clear_on)}, so it holds nothing now."
  }

  held = preview.on_yard.filter(((_, clear_on)) => waits.is_running(clear_on, today))
  if held.is_empty() {
    return "By the records so far, this holds no animal that's on the yard. A move that's entered later may change that."
  }

  // Only a course has more than one.
  dates = Set.of(held.map(((_, clear_on)) => clear_on.date())).keys()
  sentences = dates.sorted_by(date => (date is none, date else today)).map(date => {
    named = held.filter(((_, clear_on)) => clear_on.date() == date).map(((tag, _)) => Text(tag))
    until = if date is some(day) { "until {locale.date(day)}" } else { "with no clear date" }
    "Holds {words.animals(named.size)} {until}: {tags.summary(named)}."
  })

  sentences.join(" ")
}
