// The command line. README.md describes each command.
import cli
import error
import io
import sockets
import system
import ./control
import ./ledger
import ./numbers
import ./protocol { Serial }
import ./report
import ./requests { Request }
import ./simulator/bay { Conditions, Interval, Percent, Plan }
import ./simulator/controller { Kind }
import ./simulator/rack
import ./slot { Slot }
import ./station { Consoles, Station }
import ./terminals { Lines }

// Nothing goes round the functions whose claims keep a number to one unit.
claim never uses Consoles.write except [Station.mind]
claim never uses Slot.give_number except [Station.mind]

claim never uses files except [
  files.read,
  control.serve,
  ledger.create,
  ledger.lock,
  ledger.open,
  ledger.record,
  Lines.open,
  rack.run,
]

// Tests and numbers a rack of booting engraver controllers.
type Command =
  | init(ledger: cli.File)  // start a new ledger
  | station(consoles: Terminals, StationOptions)  // test and number the units on these consoles
  | status(ledger: cli.File)  // show the state of each console of the running station
  | pause(ledger: cli.File, console: Text)  // have the running station leave a console alone
  | retest(ledger: cli.File, console: Text)  // have it take up what's on a console afresh
  | top_up(ledger: cli.File, list: cli.File)  // add numbers to its list
  | report(ledger: cli.File)  // list the verdicts, and the numbers that need explaining
  | rack(folder: cli.File, slots: Slots, RackOptions)  // simulate controllers on pseudo-terminals

Command is cli.Cli

type Terminals = List<cli.File> where it.size > 0
type TimeLimit = Duration where it >= 1s

data StationOptions {
  ledger: cli.File,        // the folder that init made
  serials: cli.File,       // the day's serial numbers, one on each line
  once: Bool,              // stop when each console has had a verdict, or is given up on
  time_limit: TimeLimit?,  // fail a unit that has no verdict after this long
}

StationOptions is cli.Cli {
  ledger as "--ledger FOLDER", time_limit as "--time-limit DURATION"
}

type Slots = List<Text> where it.size > 0

data RackOptions {
  noise: Percent = 1.0,  // how many bytes in 100 are garbled
  surprise: Interval?,   // restart each unit at random, about this often
  swap: Interval?,       // put in each slot's next unit this often
  seed: Int?,            // repeat an earlier run's chip IDs
}

RackOptions is cli.Cli {
  noise as "--noise PERCENT"
  surprise as "--surprise DURATION"
  swap as "--swap DURATION"
}

fn read_list(file: cli.File) -> List<Serial> {
  numbers.parse_list(io.read_text(file.path())) catch numbers.BadLine(bad) {
    fail error.other("line {bad.line_number} of {file} isn't a serial number")
  }
}

// Returns 1 unless every unit passed.
fn run_station(consoles: [cli.File], options: StationOptions) -> u8 {
  list = read_list(options.serials)
  names = consoles.map(console => Text(console.text()))
  bench = Station {
    ledger: options.ledger.path(),
    consoles: names,
    once: options.once,
    time_limit: options.time_limit,
  }

  with Consoles = Lines.open(consoles.map(console => console.path())) {
    summary = bench.run_attended(list, answer => control.serve(bench.ledger, names.size, answer))
    Console.print("\n{report.verdicts(summary.verdicts).trim_end()}")
    for name in summary.unfinished { Console.print("Unfinished: {name}") }
    if summary.is_all_passed() { 0 } else { 1 }
  }
}

fn ask_station(folder: cli.File, request: Request) -> u8 {
  Console.print(control.ask(folder.path(), request))
  0
}

fn parse_plan(slot: Str) -> Plan {
  var plan = List<Kind>()
  for word in slot.split(',') {
    plan.push(Kind.parse(word) else fail error.other("{word} isn't a kind of unit"))
  }

  plan
}

fn run_rack(folder: Path, slots: [Text], options: RackOptions) -> u8 {
  plans = slots.map(slot => parse_plan(slot))
  if options.swap is none and plans.any(plan => plan.size > 1) {
    fail error.other("a slot has several units, so --swap is needed")
  }

  conditions = Conditions { noise: options.noise, surprise: options.surprise, swap: options.swap }
  rack.run(folder, plans, conditions, options.seed else Random.below(1_000_000_000))
  0
}

fn run(command: Command) -> u8 {
  match command {
    :init(folder) => {
      ledger.create(folder.path())
      0
    }
    :station(consoles, options) => run_station(consoles, options)
    :status(folder) => ask_station(folder, :status)
    :pause(folder, console) => ask_station(folder, :pause(console))
    :retest(folder, console) => ask_station(folder, :retest(console))
    :top_up(folder, list) => ask_station(folder, :top_up(read_list(list)))
    :report(folder) => {
      entries = ledger.read(folder.path())
      latest = report.latest_verdicts(entries)
      io.write_stdout(report.verdicts(latest) + report.loose_ends(entries))
      0
    }
    :rack(folder, slots, options) => run_rack(folder.path(), slots, options)
  }
}

fn main() -> u8 {
  command = cli.read<Command>("countdown") catch e { return cli.report(e) }

  // A signal is the usual way to stop, so the exit code is the command's own.
  (exit_code, _) = sockets.until_signal([:int, :term, :hup], 10s, () => {
    run(command) catch e { io.report(2, "countdown: {e}") }
  })

  exit_code
}
