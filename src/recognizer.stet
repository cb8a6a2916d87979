// Finds banners and replies in a console's garbled output, a byte at a time.
import ./protocol { Banner, FrameReader, Reply }

pub type Heard = banner(Banner) | reply(Reply)

pub type Recognizer { matchers: List<Matcher>, frames: FrameReader }

pub fn Recognizer.new() -> Recognizer {
  Recognizer { matchers: Banner.all.map(banner => Matcher.new(banner)), frames: FrameReader.new() }
}

// Returns what these bytes complete, in order. It doesn't matter how the stream is cut into pieces.
pub fn Recognizer.read(edit self, bytes: [u8]) -> List<Heard> {
  var heard = List<Heard>()
  for byte in bytes {
    if @push_for_banner(byte) is some(banner) { heard.push(:banner(banner)) }
    if @frames.push(byte) is some(body) and Reply.parse(body) is some(reply) {
      heard.push(:reply(reply))
    }
  }

  heard
}

fn Recognizer.push_for_banner(edit self, byte: u8) -> Banner? {
  var found: Banner? = none
  for edit matcher in @matchers {
    if matcher.push(byte) { found = matcher.banner }
  }

  // Otherwise the rest of this banner would match it again, and look like a restart.
  if found is not none {
    for edit matcher in @matchers { matcher = Matcher.new(matcher.banner) }
  }

  found
}

// Looks for one banner by Sellers's algorithm. `errors[n]` is the fewest bytes that have to be
// changed, added or dropped to make the stream end with the first n bytes of the banner.
type Matcher { banner: Banner, errors: List<Int> }

fn Matcher.new(banner: Banner) -> Matcher {
  Matcher { banner, errors: List.filled_by(banner.text.size + 1, n => n) }
}

// Returns true if the stream now ends with the banner, with up to a quarter of it garbled.
fn Matcher.push(edit self, byte: u8) -> Bool {
  text = @banner.text
  var diagonal = 0
  for at, wanted in text.bytes {
    if_aligned = diagonal + if byte == wanted { 0 } else { 1 }
    diagonal = @errors[at + 1]
    @errors[at + 1] = min(if_aligned, min(diagonal, @errors[at]) + 1)
  }

  @errors[text.size] <= text.size / 4
}
