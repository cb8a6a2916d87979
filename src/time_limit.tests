// Runs a station that has a time limit against staged units that stick or dawdle.
import tasks
import ./ledger
import ./protocol { Address, Answer, Banner, Chip, Reply }
import ./report
import ./staged_units {
  Cables, Cue, Script, Shelves, Stall, Stock, day_list, disk_with_ledger, printed, put_in,
  station_with, uptime,
}
import ./station { Consoles, Station, Summary }

const ann: Chip = "0000000a"

with Fs, Disk, FileInfo, FileControl = disk_with_ledger(), Stock = Shelves {}, Consoles = Cables {}

fn stuck() -> Script { Script { chip: ann, stall: Stall { cue: :banner(:memory) } } }

// The unit's first banner comes 100 ms from now.
fn station_for(script: Script?, time_limit: Duration? = 8s, once: Bool = true) -> Station {
  Station { ..station_with([script.map(staged => Stock.add(staged))], once), time_limit }
}

// The station is stopped after a minute, unless it has finished.
fn run(script: Script, time_limit: Duration? = 8s) -> Summary {
  station_for(script, time_limit).run_attended(day_list(100), _ => { _ = tasks.sleep(1m) })
}

// This leaves the console as the last station did.
fn next_station() -> Station {
  Station { ledger: "books", consoles: ["slot1"], once: true, time_limit: 8s }
}

const slow_at_memory: Text = "slot1: FAIL unit 0000000a at the memory check: too slow"

test "a unit that sticks fails as too slow, in the summary and the ledger" {
  began = uptime()
  summary = run(stuck())
  expect 8100ms <= uptime() - began < 8300ms
  expect printed("FAIL") == [slow_at_memory]
  expect not summary.is_all_passed() and summary.unfinished.is_empty()
  for entries in [summary.verdicts, ledger.read("books")] {
    expect report.verdicts(entries)
      == "Failed at the memory check: 1\n  0000000a  slot1  too slow\n"
  }
}

test "with no limit, it gets no verdict" {
  expect run(stuck(), time_limit: none) == Summary { unfinished: ["slot1"] }
}

fn slow_at_tests(time: Duration) -> Script { Script { stall: Stall { cue: :self_test, time } } }

// This fails the test if the station ends meanwhile.
fn wait(time: Duration) { expect tasks.sleep(time) is :woke }

test "a unit that's slow at its tests fails once, gets no further order, and spends no number" {
  failure: Text = "slot1: FAIL unit ffffffff at the self-test: too slow"
  _ = station_for(slow_at_tests(3s), once: false).run_attended(day_list(100), ask => {
    wait(8300ms)
    expect printed("FAIL") == [failure]
    sent = Consoles.write.calls.size
    wait(20s)
    expect Consoles.write.calls[sent..].all(call => call.args.bytes.starts_with("$hello*"))
    expect ask(:status) == :done("{failure}\nNumbers left: 100")
  })

  expect ledger.read("books").size == 1
}

test "it passes with a longer limit" {
  expect run(slow_at_tests(3s), 30s).is_all_passed()
  expect printed("PASS") == ["slot1: PASS unit ffffffff is LE-0001"]
}

fn silent_at_tests() -> Script {
  Script { chip: ann, silences: [2s, 2s, 2s, 6s].map(time => (Cue.self_test, time)) }
}

const slow_at_self_test: Text = "slot1: FAIL unit 0000000a at the self-test: too slow"

test "a unit whose time runs out in a long, silent test isn't found again when that ends" {
  summary = station_for(silent_at_tests(), once: false).run_attended(day_list(100), ask => {
    wait(8300ms)
    sent = Consoles.write.calls.size
    wait(22s)
    expect printed("") == ["slot1: found unit 0000000a", slow_at_self_test]
    expect Consoles.write.calls[sent..].all(call => call.args.bytes.starts_with("$hello*"))
    expect ask(:status) == :done("{slow_at_self_test}\nNumbers left: 100")
  })

  expect not summary.is_all_passed() and ledger.read("books").size == 1
}

test "it passes if it's retested, or taken out for seven seconds, but not after a quick restart" {
  time_out = each(none, some(7s), some(2s))
  summary = station_for(silent_at_tests(), once: false).run_attended(day_list(100), ask => {
    wait(30s)
    if time_out is some(time) {
      Stock.swap(0, none)
      wait(time)
      Stock.plug_in([0], uptime())
    } else {
      expect ask(:retest("slot1")) is :done(_)
    }

    wait(5s)
  })

  expect printed("FAIL") == [slow_at_self_test] and summary.is_all_passed() == (time_out != 2s)
  expect printed("PASS unit 0000000a is LE-0001").is_empty() == (time_out == 2s)
}

test "the next station restarts a unit that it finds at its menu only if that was too slow" {
  was_slow = each(true, false)
  _ = run(if was_slow { silent_at_tests() } else { Script { chip: ann } })
  boot = Stock.unit(0).controller.address.boot
  expect next_station().run_attended(day_list(100), _ => { _ = tasks.sleep(1m) }).is_all_passed()
  expect Stock.unit(0).controller.address.boot == boot + if was_slow { 2 } else { 1 }
  expect printed("restarted").is_empty() and printed("missed").is_empty()
}

table SlowAt | cue: Cue {
  rom        | :banner(:rom)
  memory     | :banner(:memory)
  loader     | :banner(:loader)
  self_test  | :self_test
  write      | :write
}

// None of these restarts the unit.
type Handling = leave | unplug | plug_in(is_moved: Bool) | put_in_another | retest

data Turn { handling: Handling, seconds: Int where 0 <= it <= 7 }

test "whatever is done with a slow unit, in this run or the next, that boot gets no test or write" (
  slow_at: SlowAt,
  runs: [[Turn; 3]; 2],
) {
  unit = Stock.add(Script { chip: ann, silences: [(slow_at.cue, 8s)] })
  station = Station { ..station_with([unit, none], once: false), time_limit: 4s }
  var sent = 0
  for run, turns in runs {
    _ = station.run_attended(day_list(100), ask => {
      if run == 0 {
        wait(4300ms)
        expect printed("too slow").size == 1
        sent = Consoles.write.calls.size
      }

      for turn in turns {
        match turn.handling {
          :leave => {}
          :unplug => for console in 0..2 { Stock.swap(console, none) }
          :plug_in(is_moved) => for console in 0..2 {
            Stock.swap(console, if is_moved == (console == 1) { unit } else { none })
          }
          :put_in_another => put_in(0, Script {})
          :retest => _ = ask(:retest("slot1"))
        }

        wait(1s * turn.seconds)
      }
    })
  }

  for call in Consoles.write.calls[sent..] {
    message = call.args.bytes.utf8_lossy()
    expect not message.contains("{ann} 1 test") and not message.contains("{ann} 1 write")
  }
}

test "a unit's time runs on through its restarts" {
  (limit, restarts, reason) = each((8s, 2, "too slow"), (30s, 4, "restart loop"))
  _ = run(Script { stall: Stall { cue: :banner(:memory), time: 3s, then_restarts: true } }, limit)
  expect printed("restarted").size == restarts
  expect printed("FAIL") == ["slot1: FAIL unit ffffffff at the memory check: {reason}"]
}

test "the number of a unit that sticks in its write stays spent" {
  _ = run(Script { chip: ann, stall: Stall { cue: :write } })
  expect printed("FAIL") == ["slot1: FAIL unit 0000000a at the serial number write: too slow"]
  expect report.stray_numbers(ledger.read("books"))
    == "Numbers spent on a unit that hasn't passed with them: 1\n  LE-0001  0000000a\n"

  _ = run(Script {})
  expect printed("PASS") == ["slot1: PASS unit ffffffff is LE-0002"]
}

fn needs_five_seconds() -> Script { slow_at_tests(800ms) }

// Returns the summary of a station at which a good unit takes the first one's place.
fn swap_after(time: Duration, first: Script?) -> Summary {
  station_for(first).run_attended(day_list(100), _ => {
    wait(time)
    Stock.plug_in([Stock.add(needs_five_seconds())], uptime())
    wait(4500ms)
    _ = tasks.sleep(1m)
  })
}

test "the time for which a console was empty isn't the unit's" {
  expect swap_after(20s, none).is_all_passed() and printed("PASS").size == 1
}

test "nor is the time of the unit before it" {
  expect swap_after(6s, stuck()).unfinished == ["slot1"]
  expect printed("taken out") == ["slot1: unit 0000000a was taken out before it had a verdict"]
  expect printed("PASS").size == 1 and printed("FAIL").is_empty()
}

test "a paused unit isn't timed, and a retested one starts from nothing" {
  _ = station_for(stuck(), once: false).run_attended(day_list(100), ask => {
    wait(6s)
    expect ask(:pause("slot1")) is :done(_)
    wait(10s)

    // The second retest follows the verdict of the first.
    for verdicts in 0..2 {
      expect ask(:retest("slot1")) is :done(_)
      wait(2s)
      Stock.restart(0, uptime())
      wait(8090ms)
      expect printed("FAIL").size == verdicts
      wait(200ms)
      expect printed("FAIL") == List.filled(verdicts + 1, slow_at_memory)
    }
  })
}

test "a stuck unit fails, but not the ones beside it whose countdowns are missed" {
  scripts = [
    stuck(),
    Script { chip: "0000000b", kind: :deaf(12) },
    Script { chip: "0000000c", kind: :loops_in_countdown },
    Script { chip: "0000000d", stall: Stall { cue: :banner(:application) }, kind: :deaf(1) },
  ]

  station = station_with(scripts.map(script => some(Stock.add(script))), once: true)
  summary = Station { ..station, time_limit: 4s }.run_attended(day_list(100), _ => wait(40s))
  expect printed("FAIL") == [slow_at_memory]
  expect printed("PASS") == ["slot2: PASS unit 0000000b is LE-0001"]
  expect summary.unfinished == ["slot3", "slot4"]
}

// A unit passes, and says this once its station has gone.
fn pass_and_say(says: Answer) {
  expect run(Script { chip: ann }).is_all_passed()
  Stock.print(0, Reply { from: Stock.unit(0).controller.address, says }.frame())
}

test "a unit that has passed and gone isn't failed by the next station for its unread answer" {
  pass_and_say(each(Answer.in_menu("LE-0001"), :passed(:fan)))
  Stock.swap(0, none)
  (lines, entries) = (printed(""), ledger.read("books"))
  _ = next_station().run_attended(day_list(100), ask => {
    _ = tasks.sleep(10s)
    expect printed("") == lines and ask(:status) == :done("slot1: empty\nNumbers left: 99")
  })

  expect ledger.read("books") == entries
}

test "if it's still there, it's tested again and keeps its number" {
  pass_and_say(each(Answer.in_menu("LE-0001"), :passed(:fan)))
  expect next_station().run_attended(day_list(100), _ => { _ = tasks.sleep(1m) }).is_all_passed()
  expect printed("passed its self-tests").size == 2 and printed("0000000a is LE-0001").size == 2
}

test "a unit whose banners are unread still fails if it hung before the start" {
  station = station_for(none)
  id = Reply { from: Address { chip: ann, boot: 1 }, says: :in_rom }
  Stock.print(0, "{Banner.rom.text}{id.frame()}{Banner.memory.text}")
  _ = station.run_attended(day_list(100), _ => { _ = tasks.sleep(1m) })
  expect printed("FAIL") == ["slot1: FAIL unit 0000000a at the memory check: went silent"]
}
