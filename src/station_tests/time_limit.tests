// Units that stick or dawdle at a station that has a time limit.
import tasks
import ../ledger
import ../protocol { SelfTest }
import ../report
import ../station { Consoles, Summary }
import ./fixture {
  Cables, Cue, Script, Shelves, Stall, Stock, ann, attend, day_list, disk_with_ledger,
  ledger_report, verdicts_in, printed, put_in, run, station_for, station_with, uptime, wait,
}

with Fs, Disk, FileInfo, FileControl = disk_with_ledger(), Stock = Shelves {}, Consoles = Cables {}

fn stuck() -> Script { Script { chip: ann, stall: Stall { cue: :banner(:memory) } } }

fn run_timed(script: Script, time_limit: Duration? = 8s) -> Summary {
  run(station_for([script], time_limit: time_limit), stop_after: 1m)
}

const slow_at_memory: Text = "slot1: FAIL unit 0000000a at the memory check: too slow"

test "a unit that sticks fails as too slow, in the summary and the ledger" {
  began = uptime()
  summary = run_timed(stuck())
  expect 8100ms <= uptime() - began < 8300ms
  expect printed("FAIL") == [slow_at_memory]
  expect not summary.is_all_passed() and summary.unfinished.is_empty()
  for entries in [summary.verdicts, ledger.read("books")] {
    expect report.verdicts(entries)
      == "Failed at the memory check: 1\n  0000000a  slot1  too slow\n"
  }
}

test "with no time limit, a unit that sticks gets no verdict" {
  expect run_timed(stuck(), time_limit: none) == Summary { unfinished: ["slot1"] }
}

fn slow_at_tests(time: Duration) -> Script { Script { stall: Stall { cue: :self_test, time } } }

test "a unit that's slow at its tests fails once, gets no further order, and spends no number" {
  failure: Text = "slot1: FAIL unit ffffffff at the self-test: too slow"
  _ = attend([slow_at_tests(3s)], time_limit: 8s, ask => {
    wait(8300ms)
    expect printed("FAIL") == [failure]
    sent = Consoles.write.calls.size
    wait(20s)
    expect Consoles.write.calls[sent..].all(call => call.args.bytes.starts_with("$hello*"))
    expect ask(:status) == :done("{failure}\nNumbers left: 100")
  })

  expect ledger.read("books").size == 1
}

test "a unit that's slow at its tests passes if the limit is long enough" {
  expect run_timed(slow_at_tests(3s), 30s).is_all_passed()
  expect printed("PASS") == ["slot1: PASS unit ffffffff is LE-0001"]
}

fn silent_at_tests() -> Script {
  Script { chip: ann, silences: [2s, 2s, 2s, 6s].map(time => (Cue.self_test, time)) }
}

const slow_at_self_test: Text = "slot1: FAIL unit 0000000a at the self-test: too slow"

test "a unit whose time runs out in a long, silent test isn't found again when that ends" {
  summary = attend([silent_at_tests()], time_limit: 8s, ask => {
    wait(8300ms)
    sent = Consoles.write.calls.size
    wait(22s)
    expect printed("") == ["slot1: found unit 0000000a", slow_at_self_test]
    expect Consoles.write.calls[sent..].all(call => call.args.bytes.starts_with("$hello*"))
    expect ask(:status) == :done("{slow_at_self_test}\nNumbers left: 100")
  })

  expect not summary.is_all_passed() and ledger.read("books").size == 1
}

test "a slow unit passes after a retest, or seven seconds out, but not after a quick restart" {
  time_out = each(none, some(7s), some(2s))
  summary = attend([silent_at_tests()], time_limit: 8s, ask => {
    wait(30s)
    if time_out is some(time) {
      Stock.swap(0, none)
      wait(time)
      Stock.plug_in([0], uptime())
    } else {
      expect ask(:retest("slot1")) is :done(_)
    }

    wait(5s)
  })

  expect printed("FAIL") == [slow_at_self_test] and summary.is_all_passed() == (time_out != 2s)
  expect printed("PASS unit 0000000a is LE-0001").is_empty() == (time_out == 2s)
}

test "the next station restarts a unit that it finds at its menu only if that was too slow" {
  was_slow = each(true, false)
  script = if was_slow { silent_at_tests() } else { Script { chip: ann } }
  station = station_for([script], time_limit: 8s)
  _ = run(station, stop_after: 1m)
  boot = Stock.unit(0).controller.address.boot
  expect run(station, stop_after: 1m).is_all_passed()
  expect Stock.unit(0).controller.address.boot == boot + if was_slow { 2 } else { 1 }
  expect printed("restarted").is_empty() and printed("missed").is_empty()
}

test "a slow unit whose cable is moved is restarted first, and can pass in its next boot" {
  summary = attend([silent_at_tests(), none], time_limit: 8s, ask => {
    wait(20s)
    Stock.swap(0, none)
    Stock.swap(1, 0)
    wait(10s)
    expect ask(:status) == :done("""
      slot1: silent, was FAIL unit 0000000a at the self-test: too slow
      slot2: PASS unit 0000000a is LE-0001
      Numbers left: 99
      """)
  })

  orders = Consoles.write.calls
    .filter(call => call.args.console == 1 and call.args.bytes.contains(ann))
    .map(call => copy call.args.bytes)

  expect orders[0].contains("reboot")
  expect SelfTest.all.all(which => orders.any(order => order.contains("test {which}")))
  expect verdicts_in(summary) == [:failed(:self_test, :too_slow), :passed("LE-0001")]
  expect not summary.is_all_passed()
    and ledger_report() == "Passed: 1\n  0000000a  slot2  LE-0001\n"
}

table SlowAt | cue: Cue {
  rom        | :banner(:rom)
  memory     | :banner(:memory)
  loader     | :banner(:loader)
  self_test  | :self_test
  write      | :write
}

// None of these restarts the unit.
type Handling = leave | unplug | plug_in(is_moved: Bool) | put_in_another | retest

data Turn { handling: Handling, seconds: Int where 0 <= it <= 7 }

test "whatever is done with a slow unit, in this run or the next, that boot gets no test or write" (
  slow_at: SlowAt,
  runs: [[Turn; 3]; 2],
) {
  unit = Stock.add(Script { chip: ann, silences: [(slow_at.cue, 8s)] })
  station = station_with([unit, none], once: false, time_limit: 4s)
  var sent = 0
  for index, turns in runs {
    _ = station.run_attended(day_list(100), ask => {
      if index == 0 {
        wait(4300ms)
        expect printed("too slow").size == 1
        sent = Consoles.write.calls.size
      }

      for turn in turns {
        match turn.handling {
          :leave => {}
          :unplug => for console in 0..2 { Stock.swap(console, none) }
          :plug_in(is_moved) => for console in 0..2 {
            Stock.swap(console, if is_moved == (console == 1) { unit } else { none })
          }
          :put_in_another => put_in(0, Script {})
          :retest => _ = ask(:retest("slot1"))
        }

        wait(1s * turn.seconds)
      }
    })
  }

  for call in Consoles.write.calls[sent..] {
    message = call.args.bytes.utf8_lossy()
    expect not message.contains("{ann} 1 test") and not message.contains("{ann} 1 write")
  }
}

test "a unit's time runs on through its restarts" {
  (limit, restarts, reason) = each((8s, 2, "too slow"), (30s, 4, "restart loop"))
  _ = run_timed(
    Script { stall: Stall { cue: :banner(:memory), time: 3s, then_restarts: true } },
    limit,
  )
  expect printed("restarted").size == restarts
  expect printed("FAIL") == ["slot1: FAIL unit ffffffff at the memory check: {reason}"]
}

test "the number of a unit that sticks in its write stays spent" {
  _ = run_timed(Script { chip: ann, stall: Stall { cue: :write } })
  expect printed("FAIL") == ["slot1: FAIL unit 0000000a at the serial number write: too slow"]
  expect report.loose_ends(ledger.read("books"))
    == "Numbers spent on a unit that hasn't passed with them: 1\n  LE-0001  0000000a\n"

  _ = run_timed(Script {})
  expect printed("PASS") == ["slot1: PASS unit ffffffff is LE-0002"]
}

fn needs_five_seconds() -> Script { slow_at_tests(800ms) }

// Returns the summary of a station at which a good unit takes the first one's place.
fn swap_after(time: Duration, first: Script?) -> Summary {
  attend([first], once: true, time_limit: 8s, _ => {
    wait(time)
    Stock.plug_in([Stock.add(needs_five_seconds())], uptime())
    wait(4500ms)
    _ = tasks.sleep(1m)
  })
}

test "the time for which a console was empty isn't the unit's" {
  expect swap_after(20s, none).is_all_passed() and printed("PASS").size == 1
}

test "a unit that's swapped in doesn't take over the time of the one before it" {
  expect swap_after(6s, stuck()).unfinished == ["slot1"]
  expect printed("taken out") == ["slot1: unit 0000000a was taken out before it had a verdict"]
  expect printed("PASS").size == 1 and printed("FAIL").is_empty()
}

test "a paused unit isn't timed, and a retested one starts from nothing" {
  _ = attend([stuck()], time_limit: 8s, ask => {
    wait(6s)
    expect ask(:pause("slot1")) is :done(_)
    wait(10s)

    // The second retest follows the verdict of the first.
    for verdicts in 0..2 {
      expect ask(:retest("slot1")) is :done(_)
      wait(2s)
      Stock.restart(0, uptime())
      wait(8090ms)
      expect printed("FAIL").size == verdicts
      wait(200ms)
      expect printed("FAIL") == List.filled(verdicts + 1, slow_at_memory)
    }
  })
}

test "a stuck unit fails, but not the ones beside it whose countdowns are missed" {
  scripts: List<Script?> = [
    stuck(),
    Script { chip: "0000000b", kind: :deaf(12) },
    Script { chip: "0000000c", kind: :loops_in_countdown },
    Script { chip: "0000000d", stall: Stall { cue: :banner(:application) }, kind: :deaf(1) },
  ]

  summary = attend(scripts, once: true, time_limit: 4s, _ => wait(40s))
  expect printed("FAIL") == [slow_at_memory]
  expect printed("PASS") == ["slot2: PASS unit 0000000b is LE-0001"]
  expect summary.unfinished == ["slot3", "slot4"]
}
