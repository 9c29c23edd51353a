// Ear tags, and reading a typed list of them. The page reads the list too, to show what it found.
import calls

// Tags are saved in capitals, so that a12 and A12 are one animal.
pub type Tag = Text
  where 1 <= it.size <= 20 and it.bytes.all(byte => byte is '0'..='9' | 'A'..='Z' | '-'),
    "A tag has up to 20 letters, digits and hyphens."

// This keeps a slip such as "100 to 10000" from filling the yard.
pub const most_at_once = 1_000

pub fn normalized(typed: Str) -> Text { typed.trim().upper_ascii() }

pub fn read_one(typed: Str) -> Tag {
  Tag.of(normalized(typed)) else fail refusal(
    "“{typed.first_bytes(30)}” isn't a tag. Use up to 20 letters, digits and hyphens."
  )
}

// Reads tags and ranges, as in "A098 to A104, 220 221". A hyphen is part of a tag, as in 412-017.
pub fn read_list(typed: Str) -> List<Tag> {
  var found = List<Tag>(), is_in_range = false
  for word in typed.replace(",", " ").replace(";", " ").words() {
    if word.lower_ascii() == "to" and not is_in_range {
      is_in_range = true
    } else if is_in_range {
      first = found.pop() else fail unfinished_range()
      found.append(range(first, read_one(word)))
      is_in_range = false
    } else {
      found.push(read_one(word))
    }

    if found.size > most_at_once { fail too_many() }
  }

  if is_in_range { fail unfinished_range() }
  if found.is_empty() { fail refusal("Enter at least one ear tag.") }
  check_distinct(found)
  found
}

fn range(first: Tag, last: Tag) -> List<Tag> {
  ((prefix, from_digits), (last_prefix, to_digits)) = (split_number(first), split_number(last))
  unreadable = refusal("“{first} to {last}” isn't a range. Try one like “A101 to A140”.")
  from = from_digits.to_int() else fail unreadable
  to = to_digits.to_int() else fail unreadable
  if prefix != last_prefix or to < from { fail unreadable }
  if to - from >= most_at_once { fail too_many() }

  var found = List<Tag>()
  for number in from..=to {
    found.push(read_one("{prefix}{number.zero_pad(from_digits.size)}"))
  }

  if found.last() != last { fail unreadable }  // The two ends have different leading zeros.
  found
}

// Splits off the digits that a tag ends with.
fn split_number(tag: Str) -> (Text, Text) {
  start = tag.bytes.find_last_where(byte => not byte.is_digit()).map(at => at + 1) else 0
  (tag[..start], tag[start..])
}

fn check_distinct(tags: [Tag]) {
  var seen = Set<Text>()
  for tag in tags {
    if seen.has(tag) { fail refusal("{tag} is in the list twice.") }
    seen.add(tag)
  }
}

// Names a few tags for a sentence, as in "101, 102, 103 and 9 more".
pub fn summary(tags: [Text], limit: Int = 8) -> Text {
  if tags.size <= limit { return tags.join(", ") }
  "{tags[..limit].join(", ")} and {tags.size - limit} more"
}

fn refusal(message: Str) -> calls.CallError { calls.invalid(message, field: "tags") }

fn unfinished_range() -> calls.CallError { refusal("A range needs both ends, as in “101 to 140”.") }

fn too_many() -> calls.CallError {
  refusal("Enter up to {most_at_once.with_commas()} animals at a time.")
}
