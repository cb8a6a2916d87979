import tasks
import ./ledger
import ./outcome { Outcome, Stage, Verdict }
import ./protocol { Banner, Serial }
import ./station { Consoles, Summary }
import ./station_tests/fixture {
  Cables, Cue, Script, Shelves, Stall, Stock, day_list, disk_with_ledger, judge, printed, put_in,
  run, run_staggered, station_for, station_with, twin, uptime, verdict_of,
}

with Fs, Disk, FileInfo, FileControl = disk_with_ledger(), Stock = Shelves {}, Consoles = Cables {}

const keeps_restarting = "keeps restarting during its countdown; check its power and the cable"

// The warning came once, straight after the tenth miss, and that was the last of the console.
fn expect_left_at_tenth_miss(console: Str) {
  expect printed("{console}: ").last_items(2) == [
    "{console}: the station missed the countdown (10 so far); trying again",
    "{console}: {keeps_restarting}",
  ]

  expect printed(keeps_restarting).size == 1
}

test "with --once, a unit that restarts in every countdown is left unfinished" {
  looping = Script { chip: "0000000a", kind: :loops_in_countdown }
  summary = tasks.limit_waits(1m, () => run(station_for([Script {}, looping])))
  expect_left_at_tenth_miss("slot2")
  expect summary.unfinished == ["slot2"] and not summary.is_all_passed()
  expect printed("PASS") == ["slot1: PASS unit ffffffff is LE-0001"]
  expect ledger.read("books").all(entry => entry.console == "slot1")
}

test "restarts at the loader between the countdowns neither put off the warning nor make a loop" {
  cut_at = List.filled_by(60, boot => if boot % 2 == 0 { Banner.loader } else { :countdown })
  summary = tasks.limit_waits(1m, () => run(station_for([Script { cut_at }])))
  expect_left_at_tenth_miss("slot1")
  expect summary == Summary { unfinished: ["slot1"] } and ledger.read("books").is_empty()
}

fn expect_pass_after_twelve_misses(script: Script, once: Bool) {
  summary = tasks.limit_waits(1m, () => run(station_for([script], once)))
  expect summary.is_all_passed()
  expect summary.verdicts.map(entry => copy entry.fact)
    == [:finished(Outcome { chip: twin, verdict: :passed("LE-0001"), missed_countdowns: 12 })]
}

test "without --once, a unit that restarts in twelve countdowns gets one warning, and then passes" {
  expect_pass_after_twelve_misses(Script { cut_at: List.filled(12, Banner.countdown) }, once: false)
  expect printed(keeps_restarting).size == 1
}

test "twelve countdowns that run out get no warning" {
  expect_pass_after_twelve_misses(Script { kind: :deaf(12) }, once: each(true, false))
  expect printed(keeps_restarting).is_empty()
}

// A good unit passes, and is taken out after that long. The next is put in two seconds later.
fn swap_quickly(stay: Duration, next: Script, then: fn()) {
  _ = station_with([Stock.add(Script {})], once: false).run_attended(day_list(100), _ => {
    _ = tasks.sleep(stay)
    Stock.swap(0, none)
    _ = tasks.sleep(2s)
    put_in(0, next)
    then()
  })
}

test "after a quick swap, a stuck unit gets one warning, 30 seconds after it's found" {
  swap_quickly(35s, Script { chip: "0000000b", stall: Stall { cue: :banner(:memory) } }, () => {
    for (time, warnings) in [(29500ms, 0), (1s, 1), (40s, 1)] {
      _ = tasks.sleep(time)
      expect printed("no progress").size == warnings
    }
  })
}

test "after a quick swap, a good unit that's slow to boot gets no warning" {
  silences = Banner.all[..3].map(banner => (Cue.banner(banner), 2s))
  swap_quickly(28s, Script { chip: "0000000b", silences }, () => { _ = tasks.sleep(20s) })
  expect printed("0000000b is LE-0002").size == 1 and printed("no progress").is_empty()
}

test "a good unit that's silent for 4.9 seconds at each stage of its boot passes" {
  silences = Banner.all[..3].map(banner => (Cue.banner(banner), 4900ms))
  expect judge(Script { silences }) == :passed("LE-0001")
}

test "a hang at any of those is called five to six seconds after the last byte" {
  stage = each(Stage.all[..3])
  last_byte_at = uptime() + 100ms + 200ms * Int(stage)
  expect judge(Script { kind: :hangs(stage) }) == :failed(stage, :hang)
  expect 5s <= uptime() - last_byte_at < 6s
}
