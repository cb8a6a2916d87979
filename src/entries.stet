// The ledger's format: a header, and then a line of JSON and its checksum for each entry.
import crc
import json { Json }
import ./outcome { Outcome }
import ./protocol { Chip, Serial }

pub const header = "countdown ledger 1\n"
const checksum_size = 8
const sector_size = 512  // No disk writes less at a time.

pub type Fact =
  | given(Chip, Serial)  // This is saved before the number is sent.
  | seen(Chip, Serial)
  | finished(Outcome)

pub data Entry { at: Moment, console: Text, fact: Fact }

pub Entry is Json { is_saved = true }

pub data Damaged { line_number: Int }

Damaged is Shown {
  fn text(self) -> LogLine { "line {@line_number} of the ledger is damaged" }
}

pub fn Entry.line(self) -> Text {
  body = json.encode(self)
  "{body} {checksum(body)}\n"
}

// `size` is how many bytes the header and the entries take up, without the last line's end.
pub data Contents { entries: List<Entry>, size: Size }

// The lines after the header. The last is empty if the file ends as it should.
spec fn lines_of(file: [u8]) -> [[u8]] { file[min(header.size, file.size)..].parts('\n') }

spec fn size_of(lines: [[u8]]) -> Int { lines.sum(line => line.size + 1) }

proof fn few_lines_fit(lines: [[u8]]) {
  claim size_of(lines) >= lines.size
  claim if size_of(lines) == 1 { lines[0].is_empty() }
}

// A crash can leave the last line unfinished, or with sectors missing. That line was never synced,
// so nothing was done on the strength of it, and it's left out. Any other damage may hide a spent
// number, so it's refused.
pub fn parse(file: [u8]) -> Contents fails Damaged {
  // Every line that can be read is an entry, in its place.
  claim if succeeds {
    every at, line in lines_of(file) {
      if parse_line(line) is some(entry) {
        at < result.entries.size and result.entries[at] == entry
      }
    }
  }

  // No entry is made up.
  claim if succeeds {
    every at, entry in result.entries {
      lines_of(file).get(at) is some(line)
        and (parse_line(line) == entry
          or parse_line(line.first_items(max(line.size - 1, 0))) == entry)
    }
  }

  // Only the last line is ever left out.
  claim if succeeds {
    every at in result.entries.size + 1..lines_of(file).size {
      at == lines_of(file).size - 1 and lines_of(file)[at].is_empty()
    }
  }

  // `size` is where the last entry ends, so a copy that's cut there has them all.
  claim if succeeds {
    result.entries.size <= lines_of(file).size
      and (result.size + size_of(lines_of(file)[result.entries.size..]) == file.size
        or (result.entries.size == lines_of(file).size and result.size == file.size - 1))
  }

  rest = file.strip_prefix(header) else fail Damaged { line_number: 1 }
  var contents = Contents { entries: [], size: header.size - 1 }
  spec lines = lines_of(file)
  for line in rest.split('\n') {
    invariant _rest.remaining() == lines[contents.entries.size..]
    invariant contents.size + size_of(_rest.remaining()) == file.size
    invariant every at, entry in contents.entries { parse_line(lines[at]) == entry }

    spec later = lines[contents.entries.size + 1..]
    prove contents.size + 1 + line.size + size_of(later) == file.size
    proof few_lines_fit(later)
    end = contents.size + 1 + line.size
    entry = parse_line(line) else {
      // An entry that has only lost its line's end may have been synced, so it's kept.
      if end == file.size and parse_line(line.first_items(max(line.size - 1, 0))) is some(whole) {
        contents.entries.push(whole)
        contents.size = end - 1
        break
      }

      is_torn = end == file.size or (end == file.size - 1 and lost_sectors(file, end - line.size))
      if is_torn and not starts_with_entry(line) { break }
      fail Damaged { line_number: contents.entries.size + 2 }
    }

    contents.entries.push(entry)
    contents.size = end
  }

  contents
}

// A lost sector reads as zeros, from end to end. One zero alone could as well be later damage.
fn lost_sectors(file: [u8], from: Size) -> Bool {
  file[from..].count(byte => byte == 0) > 1 and every at in from + 1..file.size {
    at % sector_size == 0 or (file[at] == 0) == (file[at - 1] == 0)
  }
}

// Only one line is ever unsynced, so an entry with more after it isn't the work of a crash.
fn starts_with_entry(line: [u8]) -> Bool {
  any at, byte in line {
    byte == '}' and parse_line(line.first_items(at + 2 + checksum_size)) is not none
  }
}

fn parse_line(line: [u8]) -> Entry? {
  (body, some(sum)) = line.cut_last(' ') else return none
  if sum != checksum(body).bytes { return none }
  json.decode_saved<Entry>(body) catch _ { return none }
}

fn checksum(body: [u8]) -> Text { crc.crc32(0, body).hex(checksum_size) }
