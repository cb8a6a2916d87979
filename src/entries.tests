fn entry(fact: Fact) -> Entry { Entry { at: Moment.epoch(), console: "rack/slot 1\n", fact } }

fn sample() -> List<Entry> {
  [
    entry(:given("0000000a", "LE-1")),
    entry(:seen("0000000b", "OLD-7")),
    entry(:finished(Outcome { chip: none, verdict: :failed(:rom, :hang), missed_countdowns: 2 })),
  ]
}

fn file_of(entries: [Entry]) -> List<u8> {
  concat([header, entries.map(entry => entry.line()).join("")])
}

test "a ledger that's cut anywhere keeps its whole entries" {
  file = file_of(sample())
  for cut in header.size..=file.size {
    whole = [1, 2, 3].count(count => file_of(sample()[..count]).size - 1 <= cut)
    kept = copy sample()[..whole]
    expect parse(file[..cut]) == Contents { entries: kept, size: file_of(kept).size - 1 }
  }
}

test "a flipped bit is refused" {
  file = file_of(sample())
  for at in 0..file.size - 1 {
    var damaged = copy file
    damaged[at] ^= 1
    expect parse(damaged) fails Damaged { line_number }
      and line_number == file[..at].count(b => b == '\n') + 1
  }
}

// Returns entries whose last line starts at this place in one of the disk's sectors.
fn ending_at(offset: Int, console: Str) -> List<Entry> {
  first = entry(:seen("0000000b", "OLD-7"))
  padding = (offset - file_of([first]).size).floor_mod(512)
  [
    Entry { ..first, console: first.console + "x".repeat(padding) },
    Entry { ..entry(:given("0000000a", "LE-1")), console },
  ]
}

test "no change to one byte of the last line loses its entry" {
  saved = ending_at(each(0, 450, 511), "slot1")
  file = file_of(saved)
  for at in file_of(saved[..1]).size - 1..file.size {
    for byte in [0, '\n', ' ', '}', 0xff, file[at] ^ 0x20] {
      var damaged = copy file
      damaged[at] = byte
      kept = parse(damaged).entries catch _ { continue }
      expect kept == saved
    }
  }
}

test "a line is only left out for zeros that fill its part of a sector" {
  saved = ending_at(450, "slot1")
  file = file_of(saved)
  start = file_of(saved[..1]).size
  for from in start..file.size - 1 {
    for to in [from + 2, start + 62, file.size - 1] {
      if to <= from or to >= file.size or (from, to) == (start, start + 62) { continue }
      var damaged = copy file
      for at in from..to { damaged[at] = 0 }
      expect parse(damaged) fails Damaged { line_number: 3 }
    }
  }
}

test "whichever sectors of the last line a power cut loses, the ledger opens without it" {
  saved = ending_at(each(0, 450, 510), "long".repeat(each(1, 250)))
  var file = file_of(saved)
  start = file_of(saved[..1]).size
  lost = each(1..1 << ((file.size - 1) / 512 - start / 512 + 1))
  for at in start..file.size {
    if ((lost >> (at / 512 - start / 512)) & 1) == 1 { file[at] = 0 }
  }

  expect parse(file).entries == saved[..1]
}

test "an emptied ledger isn't taken for a new one" {
  expect parse([]) fails Damaged { line_number: 1 }
  expect parse(header).entries.is_empty()
}

test "a whole entry isn't dropped for a changed byte in place of the last line's end" {
  var file = file_of(sample())
  file[file.size - 1] = each(u8(0), 0x0b, 'x', ' ')
  expect parse(file) == Contents { entries: sample(), size: file.size - 1 }
}

test "a whole entry that runs on into the last line isn't taken for a torn end" {
  var file = file_of(sample())
  end = file_of(sample()[..2]).size - 1
  for at in end..end + each(1, 30, file.size - 1 - end) { file[at] = 0 }
  expect parse(file[..file.size - each(0, 1, 5)]) fails Damaged { line_number: 3 }
}

test "any entries read back" (entries: List<Entry>) {
  expect parse(file_of(entries)).entries == entries
}
