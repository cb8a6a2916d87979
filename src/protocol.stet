// What a controller and the station say to each other.
//
// A controller prints banners for people as it boots. Everything that has to be exact goes in a
// frame, `$WORDS*CRC32`, since noise on the line could otherwise turn one number into another.
import crc

const max_serial_size = 32  // This is the size of the controller's field.

// Serial numbers have no lower case, so no two differ only by case, and none looks like a banner.
pub type Serial = Text
  where 1 <= it.size <= max_serial_size and it.bytes.all(b => b is 'A'..='Z' | '0'..='9' | '-')

// The ID that's burned into a controller's processor.
pub type Chip = Text where it.size == 8 and it.bytes.all(b => b is 'a'..='f' | '0'..='9')

// One boot of one unit. A controller has a different `boot` each time that it starts.
pub data Address { chip: Chip, boot: u32 }

// What a controller prints as it boots, in order. The last only comes after a missed countdown.
pub table Banner | text: Str {
  rom            | "Laser engraver boot ROM"
  memory         | "Checking memory banks"
  loader         | "Loading firmware image"
  countdown      | "Press ESC for the service menu"
  application    | "Starting the main application"
}

pub const menu_key: u8 = 0x1b

pub type SelfTest = interlock | fan | motors | laser

// A controller only carries out an order that has its own address. So one that's late can't reach
// the next boot, or the next unit on that console.
pub type Command = hello | order(Address, Order)
pub type Order = test(SelfTest) | write(Serial) | reboot

pub data Reply { from: Address, says: Answer }

pub type Answer =
  | in_rom
  | in_application
  | in_menu(holds: Serial?)
  | passed(SelfTest)
  | failed(SelfTest)
  | written(Serial)

pub fn Command.frame(self) -> Text {
  :order(to, order) = self else return frame_of("hello")
  frame_of(match order {
    :test(which) => "{to.words()} test {which}"
    :write(serial) => "{to.words()} write {serial}"
    :reboot => "{to.words()} reboot"
  })
}

pub fn Command.parse(body: Str) -> Command? {
  if body == "hello" { return :hello }
  (to, rest) = try cut_address(body)
  :order(to, match rest.cut(' ') {
    ("test", some(name)) => :test(try SelfTest.from_name(name))
    ("write", some(serial)) => :write(try Serial.of(serial))
    ("reboot", none) => :reboot
    else => return none
  })
}

pub fn Reply.frame(self) -> Text {
  words = match @says {
    :in_rom => "rom"
    :in_application => "application"
    :in_menu(none) => "menu"
    :in_menu(some(serial)) => "menu {serial}"
    :passed(which) => "passed {which}"
    :failed(which) => "failed {which}"
    :written(serial) => "written {serial}"
  }

  frame_of("{@from.words()} {words}")
}

pub fn Reply.parse(body: Str) -> Reply? {
  (from, rest) = try cut_address(body)
  says: Answer = match rest.cut(' ') {
    ("rom", none) => :in_rom
    ("application", none) => :in_application
    ("menu", none) => :in_menu(none)
    ("menu", some(serial)) => :in_menu(try Serial.of(serial))
    ("passed", some(name)) => :passed(try SelfTest.from_name(name))
    ("failed", some(name)) => :failed(try SelfTest.from_name(name))
    ("written", some(serial)) => :written(try Serial.of(serial))
    else => return none
  }

  Reply { from, says }
}

fn Address.words(self) -> Text { "{@chip} {@boot}" }

fn cut_address(body: Str) -> (Address, Str)? {
  (chip, some(after_chip)) = body.cut(' ') else return none
  (boot, some(rest)) = after_chip.cut(' ') else return none
  (Address { chip: try Chip.of(chip), boot: try u32.of(try boot.parse_digits(10)) }, rest)
}

const checksum_size = 8
const max_frame_size = 80  // The longest frame that either side sends has 69 bytes after its `$`.

fn checksum(body: [u8]) -> Text { crc.crc32(0, body).hex(checksum_size) }

fn frame_of(body: Str) -> Text { "${body}*{checksum(body)}\r\n" }

// Picks the intact frames out of a stream of bytes. It doesn't rely on line ends, which get garbled
// like anything else.
pub type FrameReader { partial: List<u8>? = none }

pub fn FrameReader.new() -> FrameReader { FrameReader {} }

// Returns the words of the frame that this byte completes, if it does.
pub fn FrameReader.push(edit self, byte: u8) -> Text? {
  if byte == '$' {
    @partial = []
    return none
  }

  var bytes = try @partial.take()
  bytes.push(byte)
  if bytes.cut('*') is (body, some(sum)) and sum.size == checksum_size {
    return if sum == checksum(body).bytes { copy try body.utf8() } else { none }
  }

  if bytes.size < max_frame_size { @partial = bytes }
  none
}
