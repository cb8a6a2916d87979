// The ledger on disk, which the consoles' tasks share. It's one folder that's kept from day to day.
import error
import io
import system { FileTime }
import ./entries { Entry, Fact }
import ./numbers { Numbers, Refusal }
import ./outcome { Outcome }
import ./protocol { Chip, Serial }

pub shared port Book = OpenBook {
  give,
  note_seen,
  is_on_another,
  is_first_given,
  was_too_slow,
  add_to_list,
  numbers_left,
  stamp,
  note_added,
  added,
}

// What the station remembers of the ledger. `last_stamp` shows whether anything else has changed
// it, and `new_entries` has what the station has added, in the file's order.
pub type OpenBook {
  numbers: Numbers,
  list: List<Serial>,
  unspent: Set<Serial>,
  slow_units: Set<Chip>,
  last_stamp: Stamp,
  new_entries: List<Entry> = [],
}
  claim every serial: Serial {
    @unspent.has(serial) == (@list.has(serial) and not @numbers.is_spent(serial))
  }

  claim every method {
    every serial: Serial, chip: Chip {
      if (old @numbers).may_be_on(chip, serial) { @numbers.may_be_on(chip, serial) }
    }
  }

data Stamp { size: Size, modified: FileTime }

fn stamp_of(log: io.Appender) -> Stamp {
  Stamp { size: log.size, modified: log.file.stat().modified }
}

type Choice = chosen(Serial) | refused(Refusal)

fn OpenBook.give(edit self, chip: Chip, own: Serial?) -> Choice {
  claim if result is :chosen(serial) {
    @numbers.may_be_on(chip, serial)
      and every other: Chip { other == chip or not (old @numbers).may_be_on(other, serial) }
  }

  claim if result is :chosen(serial) and own != serial {
    every any_chip: Chip { not (old @numbers).may_be_on(any_chip, serial) }
  }

  claim (result is :refused(:foreign_number))
    == (own is some(held) and not (old @numbers).was_given(chip, held))

  claim if own is some(kept)
      and (old @numbers).was_given(chip, kept)
      and not (old @numbers).is_on_another(chip, kept) {
    result == :chosen(kept)
  }

  // Only the number that's chosen becomes this ID's own, so asking again can't change a refusal.
  claim every number: Serial, holder: Chip {
    @numbers.was_given(holder, number)
      == ((old @numbers).was_given(holder, number)
        or (result == :chosen(number) and holder == chip))
  }

  chosen = @numbers.give(chip, own, @list) catch refusal { return :refused(refusal) }
  @unspent.swap_remove(chosen)
  :chosen(chosen)
}

fn OpenBook.note_seen(edit self, chip: Chip, serial: Serial) -> Bool {
  claim @numbers.may_be_on(chip, serial)
  claim result == not (old @numbers).may_be_on(chip, serial)

  // Being seen on a unit doesn't make a number its own.
  claim every number: Serial, holder: Chip {
    @numbers.was_given(holder, number) == (old @numbers).was_given(holder, number)
  }

  @unspent.swap_remove(serial)
  @numbers.note_seen(chip, serial)
}

fn OpenBook.is_on_another(self, chip: Chip, serial: Serial) -> Bool {
  claim result == any other: Chip { other != chip and @numbers.may_be_on(other, serial) }

  @numbers.is_on_another(chip, serial)
}

fn OpenBook.is_first_given(self, chip: Chip, serial: Serial) -> Bool {
  @numbers.is_first_given(chip, serial)
}

// A later verdict doesn't change this, since it may be that of another unit with the same ID.
fn OpenBook.was_too_slow(self, chip: Chip) -> Bool { @slow_units.has(chip) }

fn slow_unit(fact: Fact) -> Chip? {
  if fact is :finished(Outcome { chip, verdict: :failed(_, :too_slow), .. }) { chip } else { none }
}

// Returns false if the number is spent or already listed.
fn OpenBook.add_to_list(edit self, serial: Serial) -> Bool {
  claim result == not ((old @numbers).is_spent(serial) or (old @list).has(serial))
  claim @list == if result { old @list + [serial] } else { old @list }

  if @numbers.is_spent(serial) or not @unspent.add(serial) { return false }
  @list.push(serial)
  true
}

fn OpenBook.numbers_left(self) -> Size { @unspent.size }

fn OpenBook.stamp(self) -> Stamp { @last_stamp }

fn OpenBook.note_added(edit self, entry: Entry, stamp: Stamp) {
  if slow_unit(entry.fact) is some(chip) { @slow_units.add(chip) }
  @new_entries.push(entry)
  @last_stamp = stamp
}

fn OpenBook.added(self) -> List<Entry> { @new_entries }

fn file_in(folder: Path) -> Path { "{folder}/ledger.log" }

// This is a command of its own, so that a mistyped folder can't start the numbers over.
pub fn create(folder: Path) {
  io.make_folders(folder)
  io.save_new(file_in(folder), entries.header)
}

pub fn read(folder: Path) -> List<Entry> { entries.parse(io.read(file_in(folder))).entries }

// Hold this for as long as the ledger is open.
pub fn lock(folder: Path) -> io.Lock {
  if not io.exists(file_in(folder)) {
    fail error.other("{folder.display()} has no ledger. If this is the first day, run init")
  }

  io.lock("{folder}/", 0s) catch io.Error { reason: :busy, .. } {
    fail error.other("another station is using {folder.display()}")
  }
}

pub fn open(folder: Path, take list: List<Serial>) -> OpenBook {
  // The numbers that the station starts with as spent, or as given, are just those in the file.
  claim if succeeds {
    last io.read(path, _) returned file
      and path == file_in(folder)
      and entries.parse(file) returns contents
      and has_just(result.numbers, contents.entries)
  }

  // The new copy has the old one's bytes, as far as the end of its entries.
  claim before io.save(path, bytes, _) {
    path == file_in(folder)
      and last io.read returned file
      and entries.parse(file) returns contents
      and bytes == file[..contents.size] + ['\n']
  }

  claim if succeeds { io.save returned _ }

  file = io.read(file_in(folder))
  contents = entries.parse(file)

  // A new copy drops a torn end. It's made even if there's none, since lines whose sync failed can
  // read back as whole and still be missing from the disk.
  intact = concat([file[..contents.size], "\n"])
  io.save(file_in(folder), intact)
  last_stamp = Stamp { size: intact.size, modified: io.open(file_in(folder)).stat().modified }
  numbers = replay(contents.entries)
  unspent = Set.of(list.filter(serial => not numbers.is_spent(serial)))
  slow_units = Set.of(contents.entries.filter_map(entry => slow_unit(entry.fact)))
  OpenBook { numbers, list, unspent, slow_units, last_stamp }
}

spec fn has_just(numbers: Numbers, saved: [Entry]) -> Bool {
  every serial: Serial, chip: Chip {
    numbers.may_be_on(chip, serial) == (any entry in saved { spends(entry.fact, chip, serial) })
      and numbers.was_given(chip, serial)
        == any entry in saved { entry.fact == :given(chip, serial) }
  }
}

spec fn spends(fact: Fact, chip: Chip, serial: Serial) -> Bool {
  fact is :given(holder, spent) | :seen(holder, spent) and holder == chip and spent == serial
}

fn replay(saved: [Entry]) -> Numbers {
  // Every number in the ledger is still spent after the station restarts, and no other is.
  claim has_just(result, saved)

  var numbers = Numbers.new()
  for entry in saved {
    match entry.fact {
      :given(chip, serial) => numbers.note_given(chip, serial)
      :seen(chip, serial) => _ = numbers.note_seen(chip, serial)
      :finished(_) => {}
    }
  }

  numbers
}

// Returns a number that may now be written to this unit. `own` is the one that it has, if any.
pub fn reserve(folder: Path, console: Str, chip: Chip, own: Serial?) -> Serial {
  claim if succeeds {
    last Book.give(chip: chip, own: own) returned :chosen(chosen) and chosen == result
  }

  claim if succeeds {
    any record(into, _, fact) returned _ { into == folder and fact == :given(chip, result) }
  }

  serial = match Book.give(chip, own) {
    :chosen(chosen) => chosen
    :refused(refusal) => fail refusal
  }

  // Even a unit's old number is saved again, since another console's task may not have synced it.
  record(folder, console, :given(chip, serial))
  serial
}

pub fn note_seen(folder: Path, console: Str, chip: Chip, serial: Serial) {
  // The number is spent from now on, and is saved unless the book already had it on this unit.
  claim Book.note_seen(chip: chip, serial: serial) called
  claim if succeeds {
    after Book.note_seen(_, _) returned true {
      any record(into, _, fact) returned _ { into == folder and fact == :seen(chip, serial) }
    }
  }

  if Book.note_seen(chip, serial) { record(folder, console, :seen(chip, serial)) }
}

// Once this returns, the entry survives a power cut. Other consoles are served during the sync.
pub fn record(folder: Path, console: Str, fact: Fact) {
  claim if succeeds { io.Appender.sync returned _ }
  claim before io.Appender.sync(_) { io.Appender.add returned _ }

  // What's synced is this fact's line, at the end of this ledger's file.
  claim before io.open_appender(path, _, _, _) { path == file_in(folder) }
  claim before io.Appender.sync(log) {
    last Clock.now returned at and log.added == Entry { at, console, fact }.line().bytes
  }

  // What has already happened to a unit is saved even if the station is being stopped.
  as_cleanup(() => {
    var log = io.open_appender(file_in(folder))
    if stamp_of(log) != Book.stamp() { fail io.error(file_in(folder), :changed) }
    entry = Entry { at: Clock.now(), console, fact }
    log.add(entry.line())
    log.sync()
    Book.note_added(entry, stamp_of(log))
  })
}
