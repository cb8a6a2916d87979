import system { FakeDisk }
import tasks

with Fs, Disk, FileInfo, FileControl = FakeDisk.new()

const list: List<Serial> = ["LE-1", "LE-2", "LE-3"]
const chips: List<Chip> = ["0000000a", "0000000b", "0000000c"]

// Starts a station, and has it reserve one number.
fn reserve_once(chip: Chip, own: Serial? = none) -> Serial {
  with Book = open("books", list) { reserve("books", "slot1", chip, own) }
}

test "numbers that were given or seen are still spent after a power cut" {
  create("books")
  with Book = open("books", list) {
    expect reserve("books", "slot1", chips[0], none) == "LE-1"
    note_seen("books", "slot2", chips[1], "LE-2")
  }

  Disk.restart(each(0..5))
  expect reserve_once(chips[2]) == "LE-3"
  expect reserve_once(chips[0], "LE-1") == "LE-1"
  expect reserve_once(chips[0]) fails Refusal.list_used_up
}

test "a power cut at any point leaves a ledger that opens, with any number that was returned" {
  create("books")
  Disk.power_loss_after = each(0..14)
  first: Serial? = reserve_once(chips[0]) catch _ { none }
  Disk.restart(each(0..10))
  expect reserve_once(chips[1]) != first
}

test "consoles that ask at the same time get different numbers" {
  create("books")
  with Book = open("books", list) {
    given = simulate(only: [], () => tasks.map(chips, chip => reserve("books", "s", chip, none)))
    expect given.sorted() == list
  }

  expect read("books").size == 3
}

test "no number is returned if it can't be saved" {
  create("books")
  with Book = open("books", list) {
    Fs.free_bytes = 0
    expect reserve("books", "slot1", chips[0], none) fails io.Error { reason: :full, .. }
  }
}

test "a ledger that's replaced while it's open isn't added to" {
  create("books")
  with Book = open("books", list) {
    _ = reserve("books", "slot1", chips[0], none)
    io.save("books/ledger.log", entries.header)
    expect reserve("books", "slot1", chips[1], none) fails io.Error { reason: :changed, .. }
  }
}

test "a ledger isn't created over another" {
  create("books")
  expect create("books") fails io.Error { reason: :exists, .. }
}

test "a spent number isn't given again after damage to the last line's end" {
  create("books")
  expect reserve_once(chips[0]) == "LE-1"
  var file = io.read("books/ledger.log")
  file[file.size - 1] ^= 1
  io.save("books/ledger.log", file)
  expect reserve_once(chips[1]) == "LE-2"
  expect read("books").map(entry => copy entry.fact)
    == [:given(chips[0], "LE-1"), :given(chips[1], "LE-2")]
}

test "a ledger that's edited while it's open isn't added to, even if its size is the same" {
  create("books")
  with Book = open("books", list) {
    if each(true, false) { _ = reserve("books", "slot1", chips[0], none) }
    _ = tasks.sleep(1s)
    io.open_to_write("books/ledger.log").write_at(0, "C")
    expect reserve("books", "slot1", chips[1], none) fails io.Error { reason: :changed, .. }
  }
}

test "a number that was only seen on a unit isn't taken for its own on another day" {
  create("books")
  with Book = open("books", list) { note_seen("books", "slot1", chips[0], "OLD-1") }
  with Book = open("books", list) {
    expect reserve("books", "slot1", chips[0], "OLD-1") fails Refusal.foreign_number
  }
}

test "an entry is saved even if the station is stopped while it waits for its turn" {
  create("books")
  with Book = open("books", list) {
    _ = tasks.map_index(2, console => if console == 0 {
      _turn = io.open_appender("books/ledger.log")
      _ = tasks.sleep(1s)
    } else {
      _ = tasks.sleep(100ms)
      tasks.limit_waits(100ms, () => note_seen("books", "slot1", chips[0], "LE-1"))
    })
  }

  Disk.restart(each(0..5))
  expect reserve_once(chips[1]) == "LE-2"
}

test "a spent number isn't given again after a flipped bit leaves a zero in the last line" {
  create("books")
  expect reserve_once(chips[0]) == "LE-1"
  var file = io.read("books/ledger.log")
  file[file.find_last(' ') else panic("a space comes before the checksum")] ^= 0x20
  io.save("books/ledger.log", file)
  expect reserve_once(chips[1]) fails entries.Damaged { line_number: 2 }
}

test "the numbers left are the list's distinct ones that are neither given nor seen" {
  create("books")
  expect reserve_once(chips[0]) == "LE-1"
  with Book = open("books", list + list) {
    expect Book.numbers_left() == 2
    _ = reserve("books", "slot1", chips[0], "LE-1")
    note_seen("books", "slot1", chips[1], "OLD-1")
    expect Book.numbers_left() == 2
    for chip in chips { note_seen("books", "slot1", chip, "LE-3") }
    expect Book.numbers_left() == 1
    _ = reserve("books", "slot1", chips[2], none)
    expect Book.numbers_left() == 0
  }
}
