const ann: Chip = "0000000a"
const bo: Chip = "0000000b"
const list: List<Serial> = ["LE-1", "LE-2", "LE-1"]

test "numbers are given in order until the list is used up, and a repeat in it is skipped" {
  var numbers = Numbers.new()
  expect numbers.give(ann, none, list) == "LE-1"
  expect numbers.give(bo, none, list) == "LE-2"
  expect numbers.give("0000000c", none, list) fails Refusal.list_used_up
}

test "a blank unit gets a new number, and one that has any of its ID's keeps it on another day" {
  var numbers = Numbers.new()
  expect numbers.give(ann, none, list) == "LE-1"
  expect numbers.give(ann, none, list) == "LE-2"
  own = each(list)
  expect numbers.give(ann, own, ["LE-3"]) == own
}

test "a unit that arrives with a number keeps it from the others" {
  var numbers = Numbers.new()
  expect numbers.note_seen(ann, "LE-1")
  expect not numbers.note_seen(ann, "LE-1")
  expect numbers.give(ann, "LE-1", list) fails Refusal.foreign_number
  expect numbers.give(bo, none, list) == "LE-2"
}

test "a number that turns up on a second unit isn't given again, even to the first" {
  var numbers = Numbers.new()
  _ = numbers.give(ann, none, list)
  expect numbers.note_seen(bo, "LE-1")
  expect numbers.give(ann, each(none, Serial.of("LE-1")), list) == "LE-2"
}

test "the list may have blank lines, spaces, CR LF and a byte-order mark" {
  expect parse_list("\u{feff}LE-1\r\n\r\n  LE-2 \n") == ["LE-1", "LE-2"]
  expect parse_list("").is_empty()
}

test "a line that isn't a serial number is refused" {
  line = each("le-2", "LE 2", "LE*2", "LE-000000000000000000000000000002")
  expect parse_list("LE-1\n\n{line}\n") fails BadLine { line_number: 3 }
}

test "a unit whose number was replaced keeps the new one" {
  var numbers = Numbers.new()
  _ = numbers.give(ann, none, list)
  _ = numbers.note_seen(bo, "LE-1")
  for own in list[..2] {
    expect numbers.give(ann, own, ["LE-1", "LE-2", "LE-3"]) == "LE-2"
  }
}
