// Units that keep missing their countdowns, or restarting in them.
import tasks
import ../ledger
import ../outcome { Outcome }
import ../protocol { Banner }
import ../station { Consoles, Summary }
import ./fixture {
  Cables, Script, Shelves, Stock, disk_with_ledger, printed, run, station_for, twin,
}

with Fs, Disk, FileInfo, FileControl = disk_with_ledger(), Stock = Shelves {}, Consoles = Cables {}

const keeps_restarting = "keeps restarting during its countdown; check its power and the cable"

// The warning came once, straight after the tenth miss, and that was the last of the console.
fn expect_left_at_tenth_miss(console: Str) {
  expect printed("{console}: ").last_items(2) == [
    "{console}: the station missed the countdown (10 so far); trying again",
    "{console}: {keeps_restarting}",
  ]

  expect printed(keeps_restarting).size == 1
}

test "with --once, a unit that restarts in every countdown is left unfinished" {
  looping = Script { chip: "0000000a", kind: :loops_in_countdown }
  summary = tasks.limit_waits(1m, () => run(station_for([Script {}, looping])))
  expect_left_at_tenth_miss("slot2")
  expect summary.unfinished == ["slot2"] and not summary.is_all_passed()
  expect printed("PASS") == ["slot1: PASS unit ffffffff is LE-0001"]
  expect ledger.read("books").all(entry => entry.console == "slot1")
}

test "restarts at the loader between the countdowns neither put off the warning nor make a loop" {
  cut_at = List.filled_by(60, boot => if boot % 2 == 0 { Banner.loader } else { :countdown })
  summary = tasks.limit_waits(1m, () => run(station_for([Script { cut_at }])))
  expect_left_at_tenth_miss("slot1")
  expect summary == Summary { unfinished: ["slot1"] } and ledger.read("books").is_empty()
}

fn expect_pass_after_twelve_misses(script: Script, once: Bool) {
  summary = tasks.limit_waits(1m, () => run(station_for([script], once)))
  expect summary.is_all_passed()
  expect summary.verdicts.map(entry => copy entry.fact)
    == [:finished(Outcome { chip: twin, verdict: :passed("LE-0001"), missed_countdowns: 12 })]
}

test "without --once, a unit that restarts in twelve countdowns gets one warning, and then passes" {
  expect_pass_after_twelve_misses(Script { cut_at: List.filled(12, Banner.countdown) }, once: false)
  expect printed(keeps_restarting).size == 1
}

test "twelve countdowns that run out get no warning" {
  expect_pass_after_twelve_misses(Script { kind: :deaf(12) }, once: each(true, false))
  expect printed(keeps_restarting).is_empty()
}
