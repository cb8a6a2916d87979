fn frames_in(bytes: [u8]) -> List<Text> {
  var reader = FrameReader.new()
  bytes.filter_map(byte => reader.push(byte))
}

const unit = Address { chip: "00c0ffee", boot: 4_294_967_295 }
const longest: Serial = "LE-2027-0107-0000000000000000001"

test "a frame ends with the CRC-32 of its words" {
  expect Command.hello.frame() == "$hello*3610a686\r\n"
}

test "every command reads back after any junk, and isn't taken for a reply" (junk: List<u8>) {
  for command in [
    Command.hello,
    :order(unit, :test(:laser)),
    :order(unit, :write(longest)),
    :order(unit, :reboot),
  ] {
    body = copy frames_in(concat([junk, command.frame()])).last() else ""
    expect Command.parse(body) == command
    expect Reply.parse(body) is none
  }
}

test "every reply reads back, and isn't taken for a command" {
  says = each(
    Answer.in_rom,
    :in_application,
    :in_menu(none),
    :in_menu(longest),
    :passed(:fan),
    :failed(:motors),
    :written(longest),
  )

  reply = Reply { from: unit, says }
  expect frames_in(reply.frame()).map(body => Reply.parse(body)) == [reply]
  expect frames_in(reply.frame()).all(body => Command.parse(body) is none)
}

test "any command reads back as itself, after the key" (command: Command) {
  sent = concat([[menu_key], command.frame()])
  expect frames_in(sent).map(body => Command.parse(body)) == [command]
}

test "any reply reads back as itself" (reply: Reply) {
  expect frames_in(reply.frame()).map(body => Reply.parse(body)) == [reply]
}

test "a frame with any one byte changed or lost is dropped" {
  frame = Command.order(unit, :write("LE-1")).frame().trim_end().bytes.map(byte => byte)
  for at, original in frame {
    expect frames_in(concat([frame[..at], frame[at + 1..], "\r\n"])).is_empty()
    for other in 0..256 {
      var damaged = copy frame
      damaged[at] = u8(other)
      expect frames_in(damaged).size == if other == original { 1 } else { 0 }
    }
  }
}

test "words that aren't in the protocol are refused" {
  body = each(
    "",
    "00c0ffee 1",
    "00c0ffee 1 menu ",
    "00c0ffee 1 menu le-1",
    "00c0ffee 4294967296 menu",
    "c0ffee 1 menu",
    "00c0ffee 1 passed toaster",
  )

  expect Reply.parse(body) is none
}
