import tasks
import ./ledger
import ./outcome { Outcome, Stage, Verdict }
import ./protocol { Banner, Serial }
import ./report
import ./station { Consoles, Summary }
import ./station_tests/fixture {
  Cables, Cue, Script, Shelves, Stall, Stock, day_list, disk_with_ledger, judge, printed, put_in,
  run, run_staggered, station_for, station_with, twin, uptime, verdict_of,
}

with Fs, Disk, FileInfo, FileControl = disk_with_ledger(), Stock = Shelves {}, Consoles = Cables {}

test "a second blank unit with the same ID gets a number of its own, and a warning" {
  expect judge(Script {}) == :passed("LE-0001") and printed("share").is_empty()
  expect judge(Script { lost_writes: each(0..3) }) == :passed("LE-0002")
  expect printed("share")
    == ["slot1: chip ID ffffffff has had a number before; two units may share it"]
}

test "a unit that comes back with any number of its ID keeps it, with no warning" {
  for _ in 0..2 { _ = judge(Script {}) }
  own: Serial = each("LE-0001", "LE-0002")
  expect judge(Script { kind: :holds(own), lost_writes: each(0, 1) }) == :passed(own)
  expect printed("share").size == 1
  expect judge(Script {}) == :passed("LE-0003")
}

test "two units with one ID keep their own numbers side by side, though a write is lost" {
  (first, second) = (Stock.add(Script { lost_writes: 1 }), Stock.add(Script {}))
  expect run(station_with([first, second])).is_all_passed()
  expect Stock.unit(first).sent == ["LE-0001", "LE-0001"] and Stock.unit(second).sent == ["LE-0002"]
  expect printed("PASS")
    == ["slot2: PASS unit ffffffff is LE-0002", "slot1: PASS unit ffffffff is LE-0001"]

  expect printed("share") is [warning] and warning.starts_with("slot2: ")
  expect judge(Script {}) == :passed("LE-0003")
}

test "a second unit with the same ID stays blank if the list has run out" {
  expect judge(Script {}, list_size: 1) == :passed("LE-0001")
  expect judge(Script {}, list_size: 1) == :unnumbered
  expect Stock.unit(1).sent.is_empty() and printed("share").is_empty()
}

test "a unit that comes back with a number from elsewhere fails, and keeps it" {
  for _ in 0..2 { _ = judge(Script {}) }
  expect judge(Script { chip: "0000000a" }) == :passed("LE-0003")

  // The number is unknown, or another ID's, or still free. Being seen once doesn't make it its own.
  held: Serial = each("ZZ-9", "LE-0003", "LE-0004")
  unit = Stock.add(Script { kind: :holds(held) })
  for _ in 0..2 {
    expect verdict_of(unit) == :failed(:serial_write, :foreign_number)
  }

  expect Stock.unit(unit).sent.is_empty() and Stock.unit(unit).controller.serial == held
}

test "a unit that writes the wrong number fails after three writes, and that number is spent" {
  faulty = Script { chip: "0000000a", stores: "LE-0003" }
  summary = run_staggered([faulty, Script { chip: "0000000b" }, Script { chip: "0000000c" }], 4s)
  expect report.verdicts(summary.verdicts) == """
    Passed: 2
      0000000b  slot2  LE-0002
      0000000c  slot3  LE-0004
    Failed at the serial number check: 1
      0000000a  slot1  the number didn't stick

    """

  expect not summary.is_all_passed() and summary.unfinished.is_empty()
  expect Stock.unit(0).sent == ["LE-0001", "LE-0001", "LE-0001"]
  expect Stock.unit(0).controller.address.boot == 4
  expect report.stray_numbers(ledger.read("books")) == """
    Numbers spent on a unit that hasn't passed with them: 2
      LE-0001  0000000a
      LE-0003  0000000a

    """
}

test "if it writes the number of a unit that has passed, the report lists both" {
  expect judge(Script { chip: "0000000a" }) == :passed("LE-0001")
  _ = run_staggered([Script { chip: "0000000b", stores: "LE-0001" }], 0s)
  expect printed("FAIL")
    == ["slot1: FAIL unit 0000000b at the serial number check: the number didn't stick"]

  expect report.stray_numbers(ledger.read("books"))
    .ends_with("Numbers that may be on more than one unit: 1\n  LE-0001  0000000a, 0000000b\n")
}

type Few = Int where 0 <= it <= 3

// One of the units that have been in the rack comes back, or a blank one is put in.
type Arrival = returning(Few) | blank(is_twin: Bool, lost_writes: Few)

// The station is stopped after that many tenths of a second, unless it has finished.
data Shift { arrivals: [Arrival; 2], tenths: Int where 10 <= it <= 60 }

test "whoever comes and goes, no number is sent to two units" (shifts: [Shift; 4]) {
  var stock = List<Size>()
  for shift in shifts {
    var plugged = List<Size>()
    for arrival in shift.arrivals {
      unit = match arrival {
        :returning(at) if at < stock.size and not plugged.has(stock[at]) => stock[at]
        :returning(_) => Stock.add(Script {})
        :blank(is_twin, lost_writes) =>
          Stock.add(Script { chip: if is_twin { twin } else { "0000000a" }, lost_writes })
      }

      plugged.push(unit)
      _ = stock.push_unique(unit)
    }

    _ = tasks.limit_waits(
      100ms * shift.tenths,
      () => run(station_with(plugged.map(unit => some(unit)))),
    )
  }

  var taken = Set<Serial>()
  for unit in stock {
    for serial in Set.of(Stock.unit(unit).sent) { expect taken.add(serial) }
  }
}

const keeps_restarting = "keeps restarting during its countdown; check its power and the cable"

// The warning came once, straight after the tenth miss, and that was the last of the console.
fn expect_left_at_tenth_miss(console: Str) {
  expect printed("{console}: ").last_items(2) == [
    "{console}: the station missed the countdown (10 so far); trying again",
    "{console}: {keeps_restarting}",
  ]

  expect printed(keeps_restarting).size == 1
}

test "with --once, a unit that restarts in every countdown is left unfinished" {
  looping = Script { chip: "0000000a", kind: :loops_in_countdown }
  summary = tasks.limit_waits(1m, () => run(station_for([Script {}, looping])))
  expect_left_at_tenth_miss("slot2")
  expect summary.unfinished == ["slot2"] and not summary.is_all_passed()
  expect printed("PASS") == ["slot1: PASS unit ffffffff is LE-0001"]
  expect ledger.read("books").all(entry => entry.console == "slot1")
}

test "restarts at the loader between the countdowns neither put off the warning nor make a loop" {
  cut_at = List.filled_by(60, boot => if boot % 2 == 0 { Banner.loader } else { :countdown })
  summary = tasks.limit_waits(1m, () => run(station_for([Script { cut_at }])))
  expect_left_at_tenth_miss("slot1")
  expect summary == Summary { unfinished: ["slot1"] } and ledger.read("books").is_empty()
}

fn expect_pass_after_twelve_misses(script: Script, once: Bool) {
  summary = tasks.limit_waits(1m, () => run(station_for([script], once)))
  expect summary.is_all_passed()
  expect summary.verdicts.map(entry => copy entry.fact)
    == [:finished(Outcome { chip: twin, verdict: :passed("LE-0001"), missed_countdowns: 12 })]
}

test "without --once, a unit that restarts in twelve countdowns gets one warning, and then passes" {
  expect_pass_after_twelve_misses(Script { cut_at: List.filled(12, Banner.countdown) }, once: false)
  expect printed(keeps_restarting).size == 1
}

test "twelve countdowns that run out get no warning" {
  expect_pass_after_twelve_misses(Script { kind: :deaf(12) }, once: each(true, false))
  expect printed(keeps_restarting).is_empty()
}

// A good unit passes, and is taken out after that long. The next is put in two seconds later.
fn swap_quickly(stay: Duration, next: Script, then: fn()) {
  _ = station_with([Stock.add(Script {})], once: false).run_attended(day_list(100), _ => {
    _ = tasks.sleep(stay)
    Stock.swap(0, none)
    _ = tasks.sleep(2s)
    put_in(0, next)
    then()
  })
}

test "after a quick swap, a stuck unit gets one warning, 30 seconds after it's found" {
  swap_quickly(35s, Script { chip: "0000000b", stall: Stall { cue: :banner(:memory) } }, () => {
    for (time, warnings) in [(29500ms, 0), (1s, 1), (40s, 1)] {
      _ = tasks.sleep(time)
      expect printed("no progress").size == warnings
    }
  })
}

test "after a quick swap, a good unit that's slow to boot gets no warning" {
  silences = Banner.all[..3].map(banner => (Cue.banner(banner), 2s))
  swap_quickly(28s, Script { chip: "0000000b", silences }, () => { _ = tasks.sleep(20s) })
  expect printed("0000000b is LE-0002").size == 1 and printed("no progress").is_empty()
}

test "a good unit that's silent for 4.9 seconds at each stage of its boot passes" {
  silences = Banner.all[..3].map(banner => (Cue.banner(banner), 4900ms))
  expect judge(Script { silences }) == :passed("LE-0001")
}

test "a hang at any of those is called five to six seconds after the last byte" {
  stage = each(Stage.all[..3])
  last_byte_at = uptime() + 100ms + 200ms * Int(stage)
  expect judge(Script { kind: :hangs(stage) }) == :failed(stage, :hang)
  expect 5s <= uptime() - last_byte_at < 6s
}
