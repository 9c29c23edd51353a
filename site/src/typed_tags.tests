fn tagged(first: Str, second: Str) -> List<Option> {
  [Option { value: "first", label: first }, Option { value: "second", label: second }]
}

test "a list keeps just the record's own animals, and shows their new tags" {
  typed = TypedTags.list("a1 to a2", tagged("A2", "A3"))
  expect typed.kept().keys() == ["A2"] and typed.kept().values() == ["first"]
  expect typed.text_now(tagged("A2", "A1")) == "a1 to a2"
  expect typed.text_now(tagged("A3", "A2")) == "A1, A3"
}

test "one tag is kept however it's typed, and isn't read as a list" {
  expect TypedTags.one(" a2", tagged("A2", "A3")).text_now(tagged("B", "A2")) == "B"
  expect TypedTags.one("A2 A3", tagged("A2", "A3")).kept().is_empty()
}

test "a list that's half typed is left as it is" {
  expect TypedTags.list("A2 to", tagged("A2", "A3")).text_now(tagged("B", "A3")) == "A2 to"
}
