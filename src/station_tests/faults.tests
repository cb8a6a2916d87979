// What goes wrong with the station itself: stops, crashes, a failing disk and closed consoles.
// These tests use the simulator's bays in place of the fixture's stock, since those have noisy
// lines, and swap their units while the station is down.
import io
import random
import sim
import system { FakeDisk }
import tasks
import ../ledger
import ../protocol { Chip, Serial }
import ../simulator/bay { Bay, Conditions, Plan }
import ../station { Consoles, Station, Summary }
import ./fixture { console_names, run, verdicts_in }

shared port Rack = FakeRack { take_output, receive, stored, fill }

// The rack runs on while the station is down, and keeps every number that a unit ever stored.
type FakeRack {
  start: MonotonicTime = MonotonicTime.distant_past(),
  bays: List<Bay> = [],
  writes: List<(Chip, Serial)> = [],
}

fn FakeRack.fill(edit self, plans: List<Plan>, conditions: Conditions, now: MonotonicTime) {
  @start = now
  for index, plan in plans {
    @bays.push(Bay.new(plan, conditions, random.stream(1, index)))
  }
}

fn FakeRack.take_output(edit self, index: Size, now: MonotonicTime) -> List<u8> {
  @bays[index].run_until(now - @start)
}

fn FakeRack.receive(edit self, index: Size, bytes: List<u8>, now: MonotonicTime) {
  @bays[index].receive(bytes, now - @start)
  for event in @bays[index].take_events() {
    if event is :stored(chip, serial) { @writes.push((chip, serial)) }
  }
}

fn FakeRack.stored(self) -> List<(Chip, Serial)> { @writes }

type RackCables {}

RackCables is Consoles {
  fn backlog(self, _console: Size) -> List<u8> { [] }

  fn read(self, console: Size) -> Consoles.read {
    while tasks.sleep(50ms) is :woke {
      output = Rack.take_output(console, Clock.monotonic())
      if not output.is_empty() { return :received(output) }
    }

    :received([])
  }

  fn write(self, console: Size, bytes: [u8]) { Rack.receive(console, bytes, Clock.monotonic()) }
}

with Fs, Disk, FileInfo, FileControl = FakeDisk.new(), Rack = FakeRack {}, Consoles = RackCables {}

// Returns a station for the rack.
fn start_rack(plans: List<Plan>, conditions: Conditions = Conditions {}) -> Station {
  ledger.create("books")
  Rack.fill(plans, conditions, Clock.monotonic())
  Station { ledger: "books", consoles: console_names(plans.size), once: true }
}

fn no_number_is_shared() -> Bool {
  writes = Rack.stored()
  writes.all(first => writes.all(second => first.1 != second.1 or first.0 == second.0))
}

test "a station that's stopped names the unfinished consoles, and the next one carries on" {
  station = start_rack([[:healthy], [:healthy]])
  summary = tasks.limit_waits(100ms * each(10..22), () => run(station, list_size: 2))
  expect summary.unfinished == ["slot1", "slot2"]
  expect verdicts_in(run(station, list_size: 2)).all(verdict => verdict is :passed(_))
  expect no_number_is_shared()
}

test "a power cut at any change to the disk doesn't put a number on two units" {
  conditions = Conditions { swap: 3s }
  station = start_rack([[:healthy, :healthy], [:healthy, :healthy]], conditions)
  Disk.power_loss_after = each(0..16)
  _ = tasks.limit_waits(3s, () => run(station, list_size: 4)) catch _ { Summary {} }
  Disk.restart(each(0..3))

  // Other units are in the rack by the time that the power is back.
  _ = tasks.sleep(3s)
  verdicts = verdicts_in(run(station, list_size: 4))
  expect verdicts is [:passed(_), :passed(_)]
  expect no_number_is_shared()
}

test "whatever crashes or fails, no number is put on two units" {
  conditions = Conditions { noise: 0.5, swap: 3s }
  station = start_rack([[:healthy, :healthy], [:healthy, :healthy]], conditions)
  simulate(() => sim.with_crashes(() => {
    _ = tasks.limit_waits(3s, () => run(station)) catch _ { Summary {} }
  }))

  Disk.restart(0)
  _ = tasks.sleep(3s)
  expect verdicts_in(run(station)) is [:passed(_), :passed(_)]
  expect no_number_is_shared()
}

test "a full disk stops the station before it writes a number" {
  station = start_rack([[:healthy], [:healthy]])
  Fs.free_bytes = 40
  expect run(station, list_size: 2) fails io.Error { reason: :full, .. }
  expect Rack.stored().is_empty()
}

test "a console that closes doesn't stop the others" {
  station = start_rack([[:healthy], [:healthy]])
  Consoles.read.answer_next(:closed)
  summary = run(station, list_size: 2)
  expect verdicts_in(summary) == [:passed("LE-0001")] and summary.unfinished.size == 1
}

test "a broken console counts as closed" {
  station = start_rack([[:healthy]])
  Consoles.read.answer_next(:malformed)
  expect run(station, list_size: 1) == Summary { unfinished: ["slot1"] }
}

test "a second station can't use the ledger while the first is running" {
  station = start_rack([[:healthy]])
  has_run = tasks.map([0s, 500ms], delay => {
    _ = tasks.sleep(delay)
    run(station, list_size: 2).is_all_passed() catch e {
      expect "{e}".contains("another station is using")
      false
    }
  })

  expect has_run == [true, false]
}
