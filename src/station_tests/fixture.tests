// What the tests in this folder share. They run the station, on a simulated disk and clock, against
// units whose chip IDs and mishaps are chosen by the test. A unit is known by its place in the
// stock, whatever its ID. The consoles are slot1 and so on, and the numbers LE-0001 and so on.
import system { FakeDisk }
import tasks
import ../entries
import ../ledger
import ../outcome { Outcome, Stage, Verdict }
import ../protocol { Banner, Chip, Command, FrameReader, Reply, SelfTest, Serial }
import ../report
import ../requests { Request, Response }
import ../simulator/controller { Controller, Kind }
import ../station { Consoles, Station, Summary }

pub const ann: Chip = "0000000a"
pub const twin: Chip = "ffffffff"  // Every unit has this ID, unless its script gives another.

// What a unit has just printed, or been told to do.
pub type Cue = banner(Banner) | self_test | write

// At each cue, the unit prints a dot each second for that long, and answers nothing.
pub data Stall { cue: Cue, time: Duration = forever, then_restarts: Bool = false }

// The unit says that it has stored a number, but hasn't, in its first `lost_writes` writes. At its
// first writes it `stores` those numbers in turn, whatever it's told to write, and says so. Its
// first boots end as they print the banners in `cut_at`. Boots are counted from 1. At the cue of
// each of its `silences` in turn, it prints and answers nothing for that long.
pub data Script {
  chip: Chip = twin,
  kind: Kind = :healthy,
  lost_writes: Int = 0,
  stores: List<Serial> = [],
  cut_at: List<Banner> = [],
  fails_in_boot: (SelfTest, u32)? = none,
  stall: Stall? = none,
  silences: List<(Cue, Duration)> = [],
}

pub data Unit {
  controller: Controller,
  script: Script,
  sent: List<Serial> = [],
  unread: Text = "",
  stalled_until: Duration? = none,
  next_dot: Duration = 0s,
}

fn Unit.take_cue(edit self, cue: Cue, now: Duration) {
  if @script.stall is some(stall) and stall.cue == cue {
    (@stalled_until, @next_dot) = (now + stall.time, now + 1s)
  } else if @script.silences.first() is some((awaited, time)) and awaited == cue {
    (@stalled_until, @next_dot) = (now + time, now + time)
    _ = @script.silences.remove(0)
  }
}

fn Unit.run_until(edit self, now: Duration) -> Text {
  if @stalled_until is some(end) and now < end {
    if now < @next_dot { return "" }
    @next_dot += 1s
    return "."
  }

  if @stalled_until.take() is not none and @script.stall?.then_restarts == true {
    @controller.restart(now)
  }

  output = @controller.run_until(now)
  for banner in Banner.all {
    if output.contains(banner.text) { @take_cue(:banner(banner), now) }
  }

  output
}

pub shared port Stock = Shelves {
  add,
  plug_in,
  swap,
  print,
  close,
  restart,
  take_output,
  receive,
  unit,
  all_units,
}

// `stray` is output that comes from no unit.
pub data Line { unit: Size?, stray: Text = "", is_closed: Bool = false }

pub data Shelves { units: List<Unit> = [], lines: List<Line> = [] }

fn Shelves.add(edit self, script: Script) -> Size {
  @units.push(Unit { controller: Controller.new(script.chip, script.kind, 0s), script })
  @units.size - 1
}

fn Shelves.plug_in(edit self, units: List<Size?>, now: Duration) {
  for unit in units {
    if unit is some(at) { @restart(at, now) }
  }

  @lines = units.map(unit => Line { unit })
}

// Only the cable is moved, so the unit doesn't restart.
fn Shelves.swap(edit self, console: Size, unit: Size?) { @lines[console].unit = unit }

fn Shelves.print(edit self, console: Size, text: Text) { @lines[console].stray.add(text) }

fn Shelves.close(edit self, console: Size) { @lines[console].is_closed = true }

fn Shelves.restart(edit self, unit: Size, now: Duration) {
  @units[unit].controller.restart(now)
  @units[unit].stalled_until = none
}

// Returns none if the console has closed.
fn Shelves.take_output(edit self, console: Size, now: Duration) -> Text? {
  if @lines[console].is_closed { return none }
  stray = replace(edit @lines[console].stray, "")
  plugged = @lines[console].unit else return stray
  edit unit = @units[plugged]
  output = stray + replace(edit unit.unread, "") + unit.run_until(now)
  if unit.script.cut_at.first() is some(banner) and output.contains(banner.text) {
    _ = unit.script.cut_at.remove(0)
    unit.controller.restart(now)
  }

  output
}

fn Shelves.receive(edit self, console: Size, bytes: List<u8>, now: Duration) {
  plugged = @lines[console].unit else return
  edit unit = @units[plugged]
  if unit.stalled_until is not none { return }
  if command_in(bytes) is :order(_, :test(_)) { unit.take_cue(:self_test, now) }
  if command_in(bytes) is :order(to, :write(serial)) {
    unit.take_cue(:write, now)
    unit.sent.push(serial)
    if unit.sent.size <= unit.script.lost_writes {
      return unit.unread.add(Reply { from: to, says: :written(serial) }.frame())
    }

    if unit.script.stores.get(unit.sent.size - 1) is some(wrong) {
      return unit.controller.receive(Command.order(to, :write(wrong)).frame(), now)
    }
  }

  if command_in(bytes) is :order(to, :test(which))
      and unit.script.fails_in_boot == (which, to.boot) {
    return unit.unread.add(Reply { from: to, says: :failed(which) }.frame())
  }

  unit.controller.receive(bytes, now)
}

fn Shelves.unit(self, unit: Size) -> Unit { @units[unit] }

fn Shelves.all_units(self) -> List<Unit> { @units }

fn command_in(message: [u8]) -> Command {
  var frames = FrameReader.new()
  for byte in message {
    if frames.push(byte) is some(body) and Command.parse(body) is some(command) { return command }
  }

  panic("every message has a command")
}

pub fn uptime() -> Duration { Clock.monotonic() - MonotonicTime.distant_past() }

pub data Cables {}

pub Cables is Consoles {
  fn backlog(self, console: Size) -> List<u8> {
    (Stock.take_output(console, uptime()) else "").into_bytes()
  }

  fn read(self, console: Size) -> Consoles.read {
    if tasks.sleep(50ms) is :canceled { return :received([]) }
    output = Stock.take_output(console, uptime()) else return :closed
    :received(output.into_bytes())
  }

  fn write(self, console: Size, bytes: [u8]) { Stock.receive(console, bytes, uptime()) }
}

pub fn disk_with_ledger() -> FakeDisk {
  var disk = FakeDisk.new()
  disk.files["books/ledger.log"] = copy entries.header.bytes
  disk
}

pub fn day_list(size: Size) -> List<Serial> {
  List.filled_by(size, at => {
    Serial.of("LE-{(at + 1).zero_pad(4)}") else panic("that's a serial number")
  })
}

pub fn console_names(count: Size) -> List<Text> { List.filled_by(count, at => "slot{at + 1}") }

// Switches on these units of the stock, one at each console. Their first banners come 100 ms from
// now. If the station is run again, it finds the consoles as it left them.
pub fn station_with(
  units: List<Size?>,
  once: Bool = true,
  time_limit: Duration? = none,
) -> Station {
  Stock.plug_in(units, uptime())
  Station { ledger: "books", consoles: console_names(units.size), once, time_limit }
}

// Does the same with new units. A console has none if its script is none.
pub fn station_for(scripts: [Script?], once: Bool = true, time_limit: Duration? = none) -> Station {
  station_with(scripts.map(script => script.map(staged => Stock.add(staged))), once, time_limit)
}

// Returns a script for each of these kinds, with IDs that differ.
pub fn rack_of(kinds: [Kind]) -> List<Script?> {
  List.filled_by(kinds.size, at => {
    some(Script { chip: Chip.of(at.hex(8)) else panic("that's an ID"), kind: kinds[at] })
  })
}

// Switches on a new unit at this console. Its first banner comes 100 ms from now.
pub fn put_in(console: Size, script: Script) {
  unit = Stock.add(script)
  Stock.restart(unit, uptime())
  Stock.swap(console, unit)
}

// Runs the station with no operator.
pub fn run(station: Station, list_size: Size = 100, stop_after: Duration = forever) -> Summary {
  station.run_attended(day_list(list_size), _ => { _ = tasks.sleep(stop_after) })
}

// Runs a station until the operator has finished.
pub fn attend(
  scripts: [Script?],
  list_size: Size = 100,
  once: Bool = false,
  time_limit: Duration? = none,
  operator: fn(concurrent fn(take Request) -> Response),
) -> Summary {
  station_for(scripts, once, time_limit).run_attended(day_list(list_size), operator)
}

// This fails the test if the station ends meanwhile.
pub fn wait(time: Duration) { expect tasks.sleep(time) is :woke }

// Runs a station with `once`, and puts a unit on each console in turn.
pub fn run_staggered(scripts: [Script], gap: Duration) -> Summary {
  station_with(List.filled(scripts.size, none), once: true).run_attended(day_list(100), _ => {
    for console, script in scripts {
      put_in(console, script)
      _ = tasks.sleep(gap)
    }

    _ = tasks.sleep(40s)
  })
}

// Runs a station for one new unit, and returns its verdict.
pub fn judge(script: Script, list_size: Size = 100) -> Verdict {
  verdict_of(Stock.add(script), list_size)
}

pub fn verdict_of(unit: Size, list_size: Size = 100) -> Verdict {
  summary = run(station_with([unit]), list_size)
  [verdict] = verdicts_in(summary) else panic("one unit gets one verdict")
  expect summary.is_all_passed() == (verdict is :passed(_))
  verdict
}

pub fn verdicts_in(summary: Summary) -> List<Verdict> {
  summary.verdicts.map(entry => {
    :finished(outcome) = entry.fact else panic("a summary has only verdicts")
    outcome.verdict
  })
}

pub fn printed(words: Str) -> List<Text> {
  Console.print.calls.map(call => Text(call.args.t)).filter(line => line.contains(words))
}

// Returns what the `report` command would print.
pub fn ledger_report() -> Text {
  saved = ledger.read("books")
  report.verdicts(report.latest_verdicts(saved)) + report.loose_ends(saved)
}
