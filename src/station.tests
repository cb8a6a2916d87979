// These tests run the station's tasks against simulated bays, on a simulated disk and clock.
import io
import random
import sim
import system { FakeDisk }
import ./outcome { Verdict }
import ./protocol { Address, Banner, Chip, Reply }
import ./report
import ./simulator/bay { Bay, Conditions, Plan }
import ./simulator/controller { Kind }

shared port Rack = FakeRack { take_output, receive, stored, fill }

// The rack runs on while the station is down, and keeps every number that a unit ever stored.
type FakeRack {
  start: MonotonicTime = MonotonicTime.distant_past(),
  bays: List<Bay> = [],
  writes: List<(Chip, Serial)> = [],
}

fn FakeRack.fill(edit self, plans: List<Plan>, conditions: Conditions, now: MonotonicTime) {
  @start = now
  for index, plan in plans {
    @bays.push(Bay.new(plan, conditions, random.stream(1, index)))
  }
}

fn FakeRack.take_output(edit self, index: Size, now: MonotonicTime) -> List<u8> {
  @bays[index].run_until(now - @start)
}

fn FakeRack.receive(edit self, index: Size, bytes: List<u8>, now: MonotonicTime) {
  @bays[index].receive(bytes, now - @start)
  for event in @bays[index].take_events() {
    if event is :stored(chip, serial) { @writes.push((chip, serial)) }
  }
}

fn FakeRack.stored(self) -> List<(Chip, Serial)> { @writes }

type Cables {}

Cables is Consoles {
  fn backlog(self, _console: Size) -> List<u8> { [] }

  fn read(self, console: Size) -> Consoles.read {
    while tasks.sleep(50ms) is :woke {
      output = Rack.take_output(console, Clock.monotonic())
      if not output.is_empty() { return :received(output) }
    }

    :received([])
  }

  fn write(self, console: Size, bytes: [u8]) { Rack.receive(console, bytes, Clock.monotonic()) }
}

with Fs, Disk, FileInfo, FileControl = FakeDisk.new(), Rack = FakeRack {}, Consoles = Cables {}

fn station_for(plans: List<Plan>, conditions: Conditions = Conditions {}) -> Station {
  ledger.create("books")
  Rack.fill(plans, conditions, Clock.monotonic())
  Station { ledger: "books", consoles: List.filled_by(plans.size, at => "slot{at}"), once: true }
}

fn Station.run(self, take list: List<Serial>) -> Summary {
  @run_attended(list, _ => { _ = tasks.sleep(forever) })
}

fn day_list(size: Size) -> List<Serial> {
  List.filled_by(size, at => Serial.of("LE-{at + 1}") else panic("that's a serial number"))
}

fn Summary.only_verdicts(self) -> List<Verdict> {
  @verdicts.filter_map(entry => if entry.fact is :finished(outcome) {
    outcome.verdict
  } else {
    none
  })
}

fn no_number_is_shared() -> Bool {
  writes = Rack.stored()
  writes.all(first => writes.all(second => first.1 != second.1 or first.0 == second.0))
}

test "a rack of units is judged side by side" {
  station = station_for([[:healthy], [:loops(:memory)], [:deaf(1)], [:holds("LE-1")], [:deaf(2)]])
  start = Clock.monotonic()
  summary = station.run(day_list(3))
  expect summary.only_verdicts() == [
    :passed("LE-2"),
    :failed(:memory, :restart_loop),
    :passed("LE-3"),
    :failed(:serial_write, :foreign_number),
    :unnumbered,
  ]

  expect summary.unfinished.is_empty() and Clock.monotonic() - start < 8s
  expect ledger.read("books").count(entry => entry.fact is :finished(_)) == 5
}

test "a station that's stopped names the unfinished consoles, and the next one carries on" {
  station = station_for([[:healthy], [:healthy]])
  summary = tasks.limit_waits(100ms * each(10..22), () => station.run(day_list(2)))
  expect summary.unfinished == ["slot0", "slot1"]
  expect station.run(day_list(2)).only_verdicts().all(verdict => verdict is :passed(_))
  expect no_number_is_shared()
}

test "a power cut at any change to the disk doesn't put a number on two units" {
  conditions = Conditions { swap: 3s }
  station = station_for([[:healthy, :healthy], [:healthy, :healthy]], conditions)
  Disk.power_loss_after = each(0..16)
  _ = tasks.limit_waits(3s, () => station.run(day_list(4))) catch _ { Summary {} }
  Disk.restart(each(0..3))

  // Other units are in the rack by the time that the power is back.
  _ = tasks.sleep(3s)
  verdicts = station.run(day_list(4)).only_verdicts()
  expect verdicts is [:passed(_), :passed(_)]
  expect no_number_is_shared()
}

test "whatever crashes or fails, no number is put on two units" {
  conditions = Conditions { noise: 0.5, swap: 3s }
  station = station_for([[:healthy, :healthy], [:healthy, :healthy]], conditions)
  simulate(() => sim.with_crashes(() => {
    _ = tasks.limit_waits(3s, () => station.run(day_list(100))) catch _ { Summary {} }
  }))

  Disk.restart(0)
  _ = tasks.sleep(3s)
  expect station.run(day_list(100)).only_verdicts() is [:passed(_), :passed(_)]
  expect no_number_is_shared()
}

test "a full disk stops the station before it writes a number" {
  station = station_for([[:healthy], [:healthy]])
  Fs.free_bytes = 40
  expect station.run(day_list(2)) fails io.Error { reason: :full, .. }
  expect Rack.stored().is_empty()
}

test "a console that closes doesn't stop the others" {
  station = station_for([[:healthy], [:healthy]])
  Consoles.read.answer_next(:closed)
  summary = station.run(day_list(2))
  expect summary.only_verdicts() == [:passed("LE-1")] and summary.unfinished.size == 1
}

test "without --once, a station that's stopped names just the consoles that were partway" {
  station = Station { ..station_for([[:fails_test(:interlock)], [:deaf(99)]]), once: false }
  summary = tasks.limit_waits(3s, () => station.run(day_list(2)))
  expect summary.only_verdicts() == [:failed(:self_test, :failed_test(:interlock))]
  expect summary.unfinished == ["slot1"]
}

test "without --once, all is well only if no unit has begun, or it has passed" {
  (time, is_all_passed) = each((20ms, true), (400ms, false), (1500ms, false), (4s, true))
  station = Station { ..station_for([[:healthy]]), once: false }
  expect tasks.limit_waits(time, () => station.run(day_list(1))).is_all_passed() == is_all_passed
}

test "a unit that fails or is put on hold isn't counted as passed" {
  station = station_for([[:healthy], [each(Kind.healthy, :hangs(:rom))]])
  summary = station.run(day_list(1))
  expect summary.verdicts.size == 2 and summary.unfinished.is_empty()
  expect not summary.is_all_passed()
}

test "a unit that's swapped out before its verdict leaves its console unfinished" {
  // The first unit is in its tests, or has just missed a countdown.
  (kind, swap) = each((Kind.healthy, 1s), (Kind.deaf(99), 3s))
  once = each(true, false)
  station = Station { ..station_for([[kind, :healthy]], Conditions { swap }), once }
  summary = tasks.limit_waits(8s, () => station.run(day_list(2)))
  expect summary.only_verdicts() == [:passed("LE-1")]
  expect summary.unfinished == ["slot0"] and not summary.is_all_passed()
}

test "a unit that's swapped out after its verdict doesn't" {
  plan: Plan = [:healthy, :healthy]
  station = Station { ..station_for([plan], Conditions { swap: 4s }), once: false }
  summary = tasks.limit_waits(8s, () => station.run(day_list(2)))
  expect summary.only_verdicts() == [:passed("LE-1"), :passed("LE-2")] and summary.is_all_passed()
}

test "a second station can't use the ledger while the first is running" {
  station = station_for([[:healthy]])
  has_run = tasks.map([0s, 500ms], delay => {
    _ = tasks.sleep(delay)
    station.run(day_list(2)).is_all_passed() catch e {
      expect "{e}".contains("another station is using")
      false
    }
  })

  expect has_run == [true, false]
}

test "a number that a unit arrived with is still spent on the next day" {
  station = station_for([[:holds("LE-1"), :healthy]], Conditions { swap: 10s })
  expect station.run([]).only_verdicts() == [:failed(:serial_write, :foreign_number)]
  Disk.restart(0)
  _ = tasks.sleep(10s)
  expect station.run(day_list(2)).only_verdicts() == [:passed("LE-2")]
}

test "a unit gets another number if its own turns up on a second unit before it has passed" {
  station = station_for([[:healthy], [:hangs(:rom), :holds("LE-1")]], Conditions { swap: 1500ms })
  expect station.run(day_list(2)).only_verdicts()
    == [:passed("LE-2"), :failed(:serial_write, :foreign_number)]

  expect Rack.stored().map(write => copy write.1) == ["LE-1", "LE-2"]
  expect not Console.print.calls.any(call => call.args.t.contains("two units may share"))
}

// From `arrives_at` on, the second console has a unit that shows LE-1 and does nothing else.
type WithStray { arrives_at: MonotonicTime }

WithStray is Consoles {
  fn backlog(self, _console: Size) -> List<u8> { [] }

  fn read(self, console: Size) -> Consoles.read {
    if tasks.sleep(50ms) is not :woke { return :received([]) }
    if console == 0 { return :received(Rack.take_output(0, Clock.monotonic())) }
    shown = Reply { from: Address { chip: "0000000b", boot: 0 }, says: :in_menu("LE-1") }
    :received(if Clock.monotonic() < @arrives_at { [] } else { copy shown.frame().bytes })
  }

  fn write(self, console: Size, bytes: [u8]) {
    if console == 0 { Rack.receive(0, bytes, Clock.monotonic()) }
  }
}

test "whenever a number turns up on a unit, no other is sent it or passes with it after that" {
  kind = each(Kind.healthy, :loops(:serial_write), :forgets)
  station = Station { ..station_for([[kind], [:healthy]]), once: false }
  with Consoles = WithStray { arrives_at: Clock.monotonic() + 200ms * each(5..18) } {
    _ = tasks.limit_waits(9s, () => station.run(day_list(2)))
  }

  sent = Consoles.write.calls.map(call => copy call.args.bytes)
  answered_at = sent.find_where(bytes => bytes.contains("$0000000b")) else panic("it's tested")
  expect not sent[answered_at..].any(bytes => bytes.contains("write LE-1"))

  facts = ledger.read("books").map(entry => copy entry.fact)
  seen_at = facts.find(:seen("0000000b", "LE-1")) else panic("it's in the ledger")
  has_passed = facts.any(fact => fact is :finished(Outcome { verdict: :passed(_), .. }))
  expect has_passed == (kind is :healthy)
  expect not facts[seen_at..].any(fact => {
    fact is :finished(Outcome { verdict: :passed("LE-1"), .. })
  })
}

// The first bay's unit is plugged into a console for a time, and then left out for six seconds.
data Visit { console: Size, time: Duration }
type Moved { start: MonotonicTime, visits: List<Visit> }

fn Moved.is_plugged_into(self, console: Size) -> Bool {
  var from = @start
  for visit in @visits {
    if from <= Clock.monotonic() < from + visit.time { return visit.console == console }
    from += visit.time + 6s
  }

  false
}

Moved is Consoles {
  fn backlog(self, _console: Size) -> List<u8> { [] }

  fn read(self, console: Size) -> Consoles.read {
    if tasks.sleep(50ms) is not :woke or not @is_plugged_into(console) { return :received([]) }
    :received(Rack.take_output(0, Clock.monotonic()))
  }

  fn write(self, console: Size, bytes: [u8]) {
    if @is_plugged_into(console) { Rack.receive(0, bytes, Clock.monotonic()) }
  }
}

const long_enough = 4s
const too_short = 400ms

fn summary_of(visits: [Visit]) -> Summary {
  station = Station { ..station_for([[:healthy], [:healthy]]), once: false }
  with Consoles = Moved { start: Clock.monotonic(), visits } {
    tasks.limit_waits(10s * visits.size, () => station.run(day_list(1)))
  }
}

test "a unit that passes and then fails on an earlier console is listed on both" {
  summary =
    summary_of([Visit { console: 1, time: long_enough }, Visit { console: 0, time: too_short }])

  expect summary.only_verdicts() == [:failed(:self_test, :hang), :passed("LE-1")]
  expect report.verdicts(report.latest_verdicts(ledger.read("books")))
    .starts_with("Failed at the self-test: 1\n")
}

test "all is well if a unit that was pulled out passes when it's put back" {
  summary =
    summary_of([Visit { console: 0, time: too_short }, Visit { console: 0, time: long_enough }])

  expect report.verdicts(summary.verdicts).starts_with("Passed: 1\n") and summary.is_all_passed()
}

test "wherever a unit is moved, the summary and the exit code go by each console's last verdict" {
  summary = summary_of(List.filled_by(3, _ => {
    Visit { console: each(0, 1), time: each(long_enough, too_short) }
  }))

  saved = ledger.read("books").filter(entry => entry.fact is :finished(_))
  expected =
    ["slot0", "slot1"].filter_map(name => copy saved.last_where(entry => entry.console == name))

  expect summary.verdicts == expected
  expect summary.is_all_passed() == not report.verdicts(expected).contains("Failed")
}

test "a unit that left before the station started is passed over, but its number is spent" {
  station = station_for([[:healthy]])
  gone = Address { chip: "0000000b", boot: 0 }
  printed = [
    Reply { from: gone, says: :in_menu("LE-1") },
    Reply { from: gone, says: :failed(:fan) },
  ]

  // Either the next unit's boot follows, or the terminal was too full to take it.
  rest = each(Text(Banner.rom.text), ">".repeat(4096))
  Consoles.backlog.answer_next(concat([printed[0].frame(), printed[1].frame(), rest]))
  summary = station.run(day_list(2))
  expect summary.only_verdicts() == [:passed("LE-2")] and summary.is_all_passed()
}

test "a broken console counts as closed" {
  station = station_for([[:healthy]])
  Consoles.read.answer_next(:malformed)
  expect station.run(day_list(1)) == Summary { unfinished: ["slot0"] }
}

type CutCables {}

CutCables is Consoles {
  fn backlog(self, _console: Size) -> List<u8> { [] }

  fn read(self, _console: Size) -> Consoles.read {
    _ = tasks.sleep(1h)
    :received([])
  }

  fn write(self, _console: Size, _bytes: [u8]) {}
}

test "a unit is named if a boot hangs there without giving its ID" with Consoles = CutCables {} {
  station = station_for([[:healthy]])
  found = Reply { from: Address { chip: "0000000a", boot: 0 }, says: :in_menu(none) }
  Consoles.read.answer_next(:received(concat([found.frame(), Banner.memory.text])))
  expect station.run(day_list(1)).unfinished == ["slot0"]
  expect Console.print.calls.any(call => call.args.t.contains("unit 0000000a has no verdict"))
}

test "a cable that's cut after a missed countdown gets a warning" with Consoles = CutCables {} {
  station = station_for([[:healthy]])
  Consoles.read.answer_next(:received(copy Banner.application.text.bytes))
  expect tasks.limit_waits(1m, () => station.run(day_list(1))) == Summary { unfinished: ["slot0"] }
  expect Console.print.calls.map(call => Text(call.args.t))
    == ["slot0: no answer since a missed countdown; check the cable, or cycle the power"]
}
