test "tags are separated by spaces, commas or lines, and saved in capitals" {
  expect read_list(" 101,a7\n412-017;  9 ") == ["101", "A7", "412-017", "9"]
}

test "a range includes both ends, and keeps its prefix and its zeros" {
  expect read_list("a098 to A101, 7") == ["A098", "A099", "A100", "A101", "7"]
  expect read_list("412-9 TO 412-10") == ["412-9", "412-10"]
  expect read_list("5 to 5") == ["5"]
  expect read_list("1 to 1000").size == 1_000
}

test "a list that can't be read is refused, with the reason" {
  expect read_list(each("", " , ")) fails e and e.message == "Enter at least one ear tag."
  expect read_list(each("to 5", "5 to")) fails e and e.message.contains("needs both ends")
  expect read_list(each("9 to 5", "A1 to B5", "A to C", "1 to 005", "1 to to 5")) fails e
    and e.message.contains("isn't a range")
  expect read_list(each("1 to 1001", "A 1 to 1000")) fails e and e.message.contains("up to 1,000")
  expect read_list("1 to 5, 3") fails e and e.message == "3 is in the list twice."
  expect read_list("10#") fails e and e.message.starts_with("“10#” isn't a tag.")
}

test "no text makes it panic" (typed: Text, from: Int, to: Int) {
  _ = read_list(typed) catch _ { [] }
  _ = read_list("{from} to {to}") catch _ { [] }
}

expect summary(["1", "2"], limit: 2) == "1, 2"
expect summary(["1", "2", "3", "4"], limit: 2) == "1, 2 and 2 more"
