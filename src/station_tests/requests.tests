// The operator's requests: status, pause, retest and top-up.
import io
import tasks
import ../ledger
import ../outcome { Outcome, Verdict }
import ../protocol { Address, Banner, Reply, SelfTest, Serial }
import ../requests { Response }
import ../simulator/controller { Kind }
import ../station { Consoles }
import ./fixture {
  Cables, Script, Shelves, Stock, ann, attend, day_list, disk_with_ledger, printed, put_in,
  station_with, uptime, wait,
}

with Fs, Disk, FileInfo, FileControl = disk_with_ledger(), Stock = Shelves {}, Consoles = Cables {}

fn Response.lines(self) -> List<Text> {
  :done(text) = self else panic("it was refused")
  text.lines().map(line => Text(line))
}

test "status has each console's state and the numbers left, and changes nothing" {
  rack: List<Script?> = [
    Script { chip: "b358faf7" },
    Script { chip: "b9bed8e8", kind: :fails_test(:fan) },
    Script { chip: "b1c76afe", kind: :hangs(:memory) },
    Script { chip: "def5b853", kind: :deaf(1000) },
    none,
  ]

  expected: List<Text> = [
    "slot1: PASS unit b358faf7 is LE-0001",
    "slot2: FAIL unit b9bed8e8 at the self-test: the fan test failed",
    "slot3: silent, was FAIL unit b1c76afe at the memory check: went silent",
    "slot4: working on unit def5b853",
    "slot5: empty",
    "Numbers left: 99",
  ]

  _ = attend(rack, ask => {
    wait(10s)
    before = ledger_file()
    expect ask(:status).lines() == expected
    expect ask(:retest("slot4"))
      == :refused("the station is working on a unit at slot4; pause it first")
    expect ask(:pause("slot9")) == :refused("slot9 isn't one of the station's consoles")
    expect ask(:status).lines() == expected
    expect ledger_file() == before
  })
}

fn ledger_file() -> List<u8> {
  io.read("books/ledger.log") catch _ { panic("it's there") }
}

test "a state is silent from five seconds of silence until something is recognized" {
  (script, state) = each(
    (Script { chip: ann }, "PASS unit 0000000a is LE-0001"),
    (Script { chip: ann, kind: :deaf(1000) }, "working on unit 0000000a"),
  )

  _ = attend([script], ask => {
    wait(5s)
    Stock.swap(0, none)
    Stock.print(0, Banner.application.text)
    wait(4500ms)
    expect ask(:status).lines()[0] == "slot1: {state}"
    wait(1s)
    Stock.print(0, "#noise#")
    wait(1s)
    expect ask(:status).lines()[0] == "slot1: silent, was {state}"
    if script.kind is not :healthy { expect ask(:retest("slot1")) is :refused(_) }
    Stock.print(0, Banner.rom.text)
    wait(1s)
    chip: Text = if script.kind is :healthy { "unknown" } else { ann }
    expect ask(:status).lines()[0] == "slot1: working on unit {chip}"
  })
}

test "a console that has closed, or that --once has left, keeps its state and can't be steered" {
  _ = attend(
    [Script { chip: ann }, Script { kind: :loops_in_countdown }, none, none],
    once: true,
    ask => {
      Stock.close(2)
      wait(30s)
      expect ask(:pause("slot1")) == :refused("the station has finished with slot1")
      expect ask(:pause("slot2")) == :refused("the station has finished with slot2")
      expect ask(:pause("slot3")) == :refused("slot3 has closed")
      for console in ["slot1", "slot2", "slot3"] {
        expect ask(:retest(console)) == ask(:pause(console))
      }

      expect ask(:status).lines()[..3]
        == ["slot1: PASS unit 0000000a is LE-0001", "slot2: unfinished", "slot3: closed"]
    },
  )
}

// Counts the messages to this console that have these words.
fn sent(words: Str = "", console: Size = 0) -> Int {
  Consoles.write.calls.count(
    call => call.args.console == console and call.args.bytes.contains(words)
  )
}

fn wait_until_sent(words: Str) {
  while sent(words) == 0 { wait(10ms) }
}

test "wherever a unit is paused, it's sent nothing more, and gets no verdict or warning" {
  kind = each(Kind.healthy, :fails_test(:fan), :hangs(:memory), :loops(:loader), :deaf(9))
  delay = 200ms * each(0..16)
  _ = attend([Script { kind }], ask => {
    wait(delay)
    for _ in 0..2 { expect ask(:pause("slot1")) == :done("slot1: paused") }
    before = sent()
    wait(8s)
    expect sent() == before and printed("").last() == "slot1: paused"
    expect ask(:status).lines()[0] == "slot1: paused"
  })
}

test "a paused console is unfinished only if its unit was partway" {
  (delay, is_partway) = each((0s, false), (1s, true), (5s, false))
  summary = attend([Script {}], ask => {
    wait(delay)
    _ = ask(:pause("slot1"))
  })

  expect summary.unfinished.has("slot1") == is_partway and summary.is_all_passed() != is_partway
}

test "a number that's shown on a paused console is spent" {
  _ = attend([none, none], ask => {
    _ = ask(:pause("slot1"))
    Stock.print(
      0,
      Reply { from: Address { chip: ann, boot: 0 }, says: :in_menu("LE-0001") }.frame(),
    )
    wait(1s)
    expect ask(:status).lines() == ["slot1: paused", "slot2: empty", "Numbers left: 99"]
    Stock.swap(1, Stock.add(Script {}))
    wait(5s)
    expect printed("PASS") == ["slot2: PASS unit ffffffff is LE-0002"]
  })
}

test "a number that's shown or written is spent before the start, in a pause and across a retest" {
  is_written = each(true, false)
  frames = day_list(3).map(serial => {
    from = Address { chip: ann, boot: 0 }
    Reply { from, says: if is_written { :written(serial) } else { :in_menu(serial) } }.frame()
  })

  station = station_with([none, none], once: false)
  Stock.print(0, frames[0])
  _ = station.run_attended(day_list(100), ask => {
    expect ask(:pause("slot1")) is :done(_)
    Stock.print(0, frames[1] + frames[2][..20])
    wait(each(0s, 1s))
    expect ask(:retest("slot1")) is :done(_)
    Stock.print(0, frames[2][20..])
    put_in(1, Script {})
    wait(5s)
  })

  expect printed("PASS") == ["slot2: PASS unit ffffffff is LE-0004"]
}

test "with --once, pausing leaves a console as unfinished, and the last one ends the station" {
  summary = attend([Script {}, none, none], once: true, ask => {
    wait(5s)
    expect ask(:pause("slot2")) == :done("slot2: paused")
    expect ask(:status).lines()[1] == "slot2: unfinished" and ask(:pause("slot2")) is :refused(_)
    expect ask(:pause("slot3")) == :done("slot3: paused")
    expect tasks.sleep(1s) is :canceled
  })

  expect summary.verdicts.size == 1 and summary.unfinished == ["slot2", "slot3"]
}

test "a pause is answered even if a full disk stops the station before it's carried out" {
  expect attend([Script {}], ask => {
    Fs.free_bytes = 0
    (_, response) = tasks.all(
      () => hold_up_ledger(3s),
      () => {
        wait(2s)
        ask(:pause("slot1"))
      },
    )

    expect response == :refused("the station has finished with slot1")
  }) fails io.Error { reason: :full, .. }
}

fn hold_up_ledger(time: Duration) {
  _turn = io.open_appender("books/ledger.log") catch _ { panic("it's there") }
  wait(time)
}

test "a pause doesn't succeed until a verdict that's being saved has been given" {
  _ = attend([Script { kind: :fails_test(:fan) }], ask => {
    _ = tasks.all(
      () => hold_up_ledger(3s),
      () => {
        wait(2s)
        expect printed("FAIL").is_empty() and ask(:pause("slot1")) is :done(_)
        expect printed("FAIL").size == 1
      },
    )
  })
}

fn outcomes() -> List<Outcome> {
  saved = ledger.read("books") catch _ { panic("it's intact") }
  saved.filter_map(entry => if entry.fact is :finished(outcome) { outcome } else { none })
}

fn with_no_miss(verdict: Verdict) -> Outcome {
  Outcome { chip: ann, verdict, missed_countdowns: 0 }
}

test "each retest restarts a unit and runs all four tests, and it keeps its number" {
  summary = attend([Script { chip: ann, fails_in_boot: (:fan, 1) }], ask => {
    wait(5s)
    for _ in 0..2 {
      before = SelfTest.all.map(which => sent("test {which}"))
      expect ask(:retest("slot1")) == :done("slot1: retesting")
      expect printed("").last() == "slot1: retesting" and ask(:status).lines()[0] == "slot1: empty"
      wait(5s)
      expect SelfTest.all.all(which => sent("test {which}") > before[Int(which)])
      expect ask(:status).lines() == ["slot1: PASS unit 0000000a is LE-0001", "Numbers left: 99"]
    }
  })

  pass = with_no_miss(:passed("LE-0001"))
  expect outcomes() == [with_no_miss(:failed(:self_test, :failed_test(:fan))), pass, pass]
  expect summary.is_all_passed() and printed("restarted").is_empty()
}

test "a unit can be paused and pulled out, and its console is unfinished unless it comes back" {
  comes_back = each(true, false)
  summary = attend([Script { chip: if comes_back { ann } else { "0000000b" } }], ask => {
    wait_until_sent("test fan")
    _ = ask(:pause("slot1"))
    before = sent()
    Stock.swap(0, none)
    wait(8s)
    unit = if comes_back { 0 } else { Stock.add(Script { chip: ann }) }
    Stock.swap(0, unit)
    Stock.restart(unit, uptime())
    wait(3s)
    expect ask(:status).lines()[0] == "slot1: paused" and sent() == before and outcomes().is_empty()
    _ = ask(:retest("slot1"))
    wait(5s)
  })

  expect outcomes() == [with_no_miss(:passed("LE-0001"))]
  expect summary.unfinished.is_empty() == comes_back and summary.is_all_passed() == comes_back
}

test "any later verdict will do for a paused unit that gave no ID, but only on its console" {
  console = each(0, 1)
  summary = attend([none, none], ask => {
    Stock.print(0, Banner.memory.text)
    wait(1s)
    _ = ask(:pause("slot1"))
    for _ in 0..2 { expect ask(:retest("slot1")) is :done(_) }
    Stock.swap(console, Stock.add(Script {}))
    wait(5s)
  })

  expect summary.verdicts.size == 1 and summary.is_all_passed() == (console == 0)
}

test "a unit that's paused during its write keeps the number only if it stored it" {
  is_stored = each(true, false)
  summary = attend([Script { chip: ann, lost_writes: if is_stored { 0 } else { 1 } }], ask => {
    wait_until_sent("write LE-0001")
    _ = ask(:pause("slot1"))
    wait(each(0s, 1s))
    expect sent("reboot") == 0 and ask(:retest("slot1")) is :done(_)
    wait(5s)
  })

  expect outcomes() == [with_no_miss(:passed(if is_stored { "LE-0001" } else { "LE-0002" }))]
  expect printed("two units may share it").is_empty() == is_stored and summary.is_all_passed()
  expect is_stored or sent("write LE-0001") == 1
}

test "a blank unit isn't given a number that its twin showed just before the retest" {
  _ = attend([Script { chip: ann }], ask => {
    wait(5s)
    Stock.print(
      0,
      Reply { from: Stock.unit(0).controller.address, says: :in_menu("LE-0001") }.frame(),
    )
    Stock.swap(0, Stock.add(Script { chip: ann }))
    _ = ask(:retest("slot1"))
    wait(5s)
  })

  expect Stock.unit(1).controller.serial == "LE-0002"
}

test "a top-up adds its new numbers in order, and retests the held units if there were any" {
  rack: List<Script?> = [Script { chip: ann }, Script { chip: "0000000b" }, Script {}]
  summary = attend(rack, list_size: 1, ask => {
    wait(5s)
    expect printed("PASS").size == 1 and printed("HOLD").size == 2
    for added in [1, 0] {
      expect ask(:top_up(["LE-0001", "LE-0002", "LE-0002"]))
        == :done("Added: {added}\nNumbers left: {added}")

      expect printed("retesting").size == 2
      wait(5s)
      expect printed("is LE-0002").size == 1 and printed("HOLD").size == 3
    }

    expect ask(:top_up(["LE-0004", "LE-0003"])) == :done("Added: 2\nNumbers left: 2")
    wait(5s)
    expect printed("is LE-0004").size == 1 and printed("retesting").size == 3
    expect ask(:top_up(["LE-0003"])) == :done("Added: 0\nNumbers left: 1")
  })

  expect summary.is_all_passed()
}

test "a top-up retests no console that's silent, paused, closed, failed or left by --once" {
  once = each(true, false)
  rack: List<Script?> = [Script {}, Script {}, Script {}, Script { kind: :fails_test(:fan) }, none]
  _ = attend(rack, list_size: 0, once: once, ask => {
    wait(3s)
    Stock.swap(0, none)
    _ = ask(:pause("slot2"))
    Stock.close(2)
    wait(6s)
    states = ask(:status).lines()
    expect printed("HOLD").size == 3 and ask(:top_up(["LE-0001"])) is :done(_)
    wait(1s)
    expect printed("retesting").is_empty() and ask(:status).lines()[..5] == states[..5]
  })
}

test "a top-up that comes while a hold is being saved doesn't strand that unit" {
  _ = attend([Script { chip: ann }], list_size: 0, ask => {
    _ = tasks.all(
      () => hold_up_ledger(3s),
      () => {
        wait(2s)
        expect ask(:top_up(["LE-0001"])) is :done(_) and printed("HOLD").is_empty()
      },
    )

    wait(5s)
  })

  expect outcomes() == [with_no_miss(:unnumbered), with_no_miss(:passed("LE-0001"))]
}

type Few = Int where 0 <= it <= 8

// Every unit has the same ID. Swaps come during a pause, since any other can't be noticed.
type Move = pause | retest | swap(is_good: Bool) | top_up(size: Few)

data Turn { tenths: Int where 0 <= it <= 30, move: Move }

test "no mix of requests from two operators sends a number to two units, or to a bad one" (
  turns: [[Turn; 8]; 2],
) {
  _ = attend([Script {}, Script {}], list_size: 1, ask => tasks.each_index(2, own => {
    for turn in turns[own] {
      wait(100ms * turn.tenths)
      name = "slot{own + 1}"
      match turn.move {
        :pause => expect ask(:pause(name)) is :done(_)
        :retest => _ = ask(:retest(name))
        :top_up(size) => expect ask(:top_up(day_list(size))) is :done(_)
        :swap(is_good) => {
          expect ask(:pause(name)) is :done(_)
          Stock.swap(own, Stock.add(Script {
            kind: if is_good { :healthy } else { :fails_test(:interlock) },
          }))

          expect ask(:retest(name)) is :done(_)
        }
      }
    }
  }))

  var taken = Set<Serial>()
  for unit in Stock.all_units() {
    expect unit.script.kind is :healthy or unit.sent.is_empty()
    for serial in Set.of(unit.sent) { expect taken.add(serial) }
  }
}
