// The top of the veterinarian's form, which asks which animal was treated.
import widgets/combobox { Combobox, Option }
import ../../src/herd
import ../../src/pens { ListedPen }
import ./form_parts { PenField }
import ./subject_entry { Kind }
import ./typed_tags { TypedTags }

// `named` is the animals that a typed tag keeps.
pub view SubjectFields(edit kind: Kind, named: List<Option>, yard_pens: List<ListedPen>) {
  <fieldset class="choices">
    <legend>"Which animal was treated?"</legend>
    <KindChoice
      label="I read its tag"
      value="tag"
      checked={@kind is :tag(_)}
      on.change={@kind = :tag(TypedTags.one("", named))}
    />
    <KindChoice
      label="Its tag was unreadable"
      value="pen"
      checked={@kind is :pen(_)}
      on.change={@kind = :pen("")}
    />
    <KindChoice
      label="A group of animals"
      value="group"
      checked={@kind is :group}
      on.change={@kind = :group}
    />
    <KindChoice
      label="A pen, by medicated feed"
      value="feed"
      checked={@kind is :feed(_)}
      on.change={@kind = :feed("")}
    />
  </fieldset>
  match @kind {
    :tag(typed) => <TagField
      typed={typed.text_now(named)}
      on.input={@kind = :tag(TypedTags.one(value, named))}
    />
    :pen(id) => <PenField
      label="Pen it was in"
      name="subject.pen"
      choices={yard_pens}
      initial={id}
      on.pick={@kind = :pen(value)}
    />
    :feed(pen_id) => <PenField
      label="Pen that was fed"
      choices={yard_pens}
      initial={pen_id}
      on.pick={@kind = :feed(value)}
    />
    :group => {}
  }
}

view KindChoice(label: Str, ...input) {
  <label><input type="radio" name="subject" .../>{label}</label>
}

view TagField(typed: Str, on.input: Text) {
  live matches = Server.herd.search(typed)

  <div class="picker-field">
    <label for="treated-tag">"Ear tag"</label>
    <Combobox
      id="treated-tag"
      name="subject.tag"
      required
      no_options=""
      text={typed}
      options={@matches else []}
      on.input={on.input(value)}
      on.pick={on.input(value.tag)}
    >
      view row(it) {
        <span class="tag">{it.tag}</span> <span class="muted">" {it.place}"</span>
      }
    </Combobox>
  </div>
}
