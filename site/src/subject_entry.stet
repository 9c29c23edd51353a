// Which animal, pen or group the veterinarian has entered, and what's saved for that.
import widgets/combobox { Option }
import ../../share/tags
import ../../src/courses { NewCourse }
import ../../src/groups { NewGroup }
import ../../src/treatments { Subject }
import ./chosen { Chosen }
import ./course_fields { CourseEnd }
import ./group_fields { GroupEntry }
import ./typed_tags { TypedTags }

// Whom the form was opened for, with their present tags. In a correction, `reached` is the animals
// that the record reaches.
pub data Original { subject: Subject, reached: List<Option> = [] }

pub fn Original.pen_id(self) -> Text? {
  match @subject {
    :pen(id) => id
    :feed(course) => course.pen_id
    :tag(_) | :group(_) => none
  }
}

// The animals that "Ear tag" keeps. A lone one needs no id, since it's saved as unchanged.
pub fn Original.named(self) -> List<Option> {
  match @subject {
    :tag(tag) => [Option { value: "", label: tag }]
    :group(_) => @reached
    :pen(_) | :feed(_) => []
  }
}

// The answer to "Which animal was treated?", with the field that's just below it.
pub type Kind = tag(TypedTags) | pen(id: Text) | group | feed(pen_id: Text)

// `group` and `end` stay as they are while another kind is chosen.
pub data SubjectEntry { kind: Kind, group: GroupEntry, end: CourseEnd }

pub fn SubjectEntry.new(original: Original) -> SubjectEntry {
  var entry = SubjectEntry { kind: :group, group: GroupEntry {}, end: CourseEnd {} }
  match original.subject {
    :tag(tag) => {
      entry.kind = :tag(TypedTags.one(tag, original.named()))
      entry.group = GroupEntry { ticked: Chosen(original.reached) }
    }
    :pen(id) => entry.kind = :pen(id)
    :group(saved) => entry.group = GroupEntry {
      ticked: Chosen(original.reached),
      treated: saved.treated,
    }
    :feed(saved) => {
      entry.kind = :feed(saved.pen_id)
      entry.end = CourseEnd { is_running: saved.last is none, last: saved.last }
    }
  }

  entry
}

// A new treatment sends `subject`. A correction sends `new_subject`, which is none if it names just
// what its record does.
pub data ToSave { subject: Subject, new_subject: Subject? }

// Fails if a group's or a course's fields aren't filled in.
pub fn SubjectEntry.to_save(self, original: Original) -> ToSave {
  subject = @shown(original)
  is_same = original.subject
    == if subject is :tag(text) { :tag(tags.normalized(text)) } else { subject }
  if is_same { return ToSave { subject, new_subject: none } }

  // A group that's narrowed to one of its own tags is sent as a group of one, which goes by id.
  if original.subject is :group(_) and @kind is :tag(typed) and typed.kept().values() is [id] {
    return ToSave { subject, new_subject: Subject.group(NewGroup { animal_ids: [id] }) }
  }

  ToSave { subject, new_subject: subject }
}

// A group holds the same animals whichever answer it gets, so its preview doesn't wait for one.
pub fn SubjectEntry.to_preview(self, original: Original) -> Subject? {
  answered = SubjectEntry { ..self, group: GroupEntry { ..@group, treated: :all } }
  answered.shown(original) catch _ { return none }
}

fn SubjectEntry.shown(self, original: Original) -> Subject {
  match @kind {
    :tag(typed) => :tag(typed.text_now(original.named()))
    :pen(id) => :pen(id)
    :group => :group(@group.group())
    :feed(pen_id) => :feed(NewCourse { pen_id, last: @end.last_day() })
  }
}
