// These tests play the operator of a station whose units are staged.
import io
import tasks
import ./protocol { Address, Banner, Chip, Reply }
import ./simulator/controller { Kind }
import ./staged_units {
  Cables, Script, Shelves, Stock, day_list, disk_with_ledger, printed, station_with,
}
import ./station { Consoles, Summary }

const ann: Chip = "0000000a"

with Fs, Disk, FileInfo, FileControl = disk_with_ledger(), Stock = Shelves {}, Consoles = Cables {}

// Runs a station until the operator has finished. A console has no unit if its script is none.
fn attend(
  scripts: [Script?],
  list_size: Size = 100,
  once: Bool = false,
  operator: fn(concurrent fn(take Request) -> Response),
) -> Summary {
  station = station_with(scripts.map(script => script.map(staged => Stock.add(staged))), once)
  station.run_attended(day_list(list_size), operator)
}

// This fails the test if the station ends meanwhile.
fn wait(time: Duration) { expect tasks.sleep(time) is :woke }

fn Response.lines(self) -> List<Text> {
  :done(text) = self else panic("it was refused")
  text.lines().map(line => Text(line))
}

test "status has each console's state and the numbers left, and changes nothing" {
  rack: List<Script?> = [
    Script { chip: "b358faf7" },
    Script { chip: "b9bed8e8", kind: :fails_test(:fan) },
    Script { chip: "b1c76afe", kind: :hangs(:memory) },
    Script { chip: "def5b853", kind: :deaf(1000) },
    none,
  ]

  expected: List<Text> = [
    "slot1: PASS unit b358faf7 is LE-0001",
    "slot2: FAIL unit b9bed8e8 at the self-test: the fan test failed",
    "slot3: silent, was FAIL unit b1c76afe at the memory check: went silent",
    "slot4: working on unit def5b853",
    "slot5: empty",
    "Numbers left: 99",
  ]

  _ = attend(rack, ask => {
    wait(10s)
    before = ledger_file()
    expect ask(:status).lines() == expected
    expect ask(:pause("slot9")) == :refused("slot9 isn't one of the station's consoles")
    expect ask(:status).lines() == expected
    expect ledger_file() == before
  })
}

fn ledger_file() -> List<u8> {
  io.read("books/ledger.log") catch _ { panic("it's there") }
}

test "a state is silent from five seconds of silence until something is recognized" {
  (script, state) = each(
    (Script { chip: ann }, "PASS unit 0000000a is LE-0001"),
    (Script { chip: ann, kind: :deaf(1000) }, "working on unit 0000000a"),
  )

  _ = attend([script], ask => {
    wait(5s)
    Stock.swap(0, none)
    Stock.print(0, Banner.application.text)
    wait(4500ms)
    expect ask(:status).lines()[0] == "slot1: {state}"
    wait(1s)
    Stock.print(0, "#noise#")
    wait(1s)
    expect ask(:status).lines()[0] == "slot1: silent, was {state}"
    Stock.print(0, Banner.rom.text)
    wait(1s)
    chip: Text = if script.kind is :healthy { "unknown" } else { ann }
    expect ask(:status).lines()[0] == "slot1: working on unit {chip}"
  })
}

test "a console that has closed, or that --once has left, keeps its state and takes no orders" {
  _ = attend(
    [Script { chip: ann }, Script { kind: :loops_in_countdown }, none, none],
    once: true,
    ask => {
      Stock.close(2)
      wait(30s)
      expect ask(:pause("slot1")) == :refused("the station has finished with slot1")
      expect ask(:pause("slot2")) == :refused("the station has finished with slot2")
      expect ask(:pause("slot3")) == :refused("slot3 has closed")
      expect ask(:status).lines()[..3]
        == ["slot1: PASS unit 0000000a is LE-0001", "slot2: unfinished", "slot3: closed"]
    },
  )
}

// Counts the messages to this console that have these words.
fn sent(words: Str = "", console: Size = 0) -> Int {
  Consoles.write.calls.count(
    call => call.args.console == console and call.args.bytes.contains(words)
  )
}

fn wait_until_sent(words: Str) {
  while sent(words) == 0 { wait(10ms) }
}

test "wherever a unit is paused, it's sent nothing more, and gets no verdict or warning" {
  kind = each(Kind.healthy, :fails_test(:fan), :hangs(:memory), :loops(:loader), :deaf(9))
  delay = 200ms * each(0..16)
  _ = attend([Script { kind }], ask => {
    wait(delay)
    for _ in 0..2 { expect ask(:pause("slot1")) == :done("slot1: paused") }
    before = sent()
    wait(8s)
    expect sent() == before and printed("").last() == "slot1: paused"
    expect ask(:status).lines()[0] == "slot1: paused"
  })
}

test "a paused console is unfinished only if its unit was partway" {
  (delay, is_partway) = each((0s, false), (1s, true), (5s, false))
  summary = attend([Script {}], ask => {
    wait(delay)
    _ = ask(:pause("slot1"))
  })

  expect summary.unfinished.has("slot1") == is_partway and summary.is_all_passed() != is_partway
}

test "a number that's shown on a paused console is spent" {
  _ = attend([none, none], ask => {
    _ = ask(:pause("slot1"))
    Stock.print(
      0,
      Reply { from: Address { chip: ann, boot: 0 }, says: :in_menu("LE-0001") }.frame(),
    )
    wait(1s)
    expect ask(:status).lines() == ["slot1: paused", "slot2: empty", "Numbers left: 99"]
    Stock.swap(1, Stock.add(Script {}))
    wait(5s)
    expect printed("PASS") == ["slot2: PASS unit ffffffff is LE-0002"]
  })
}

test "with --once, pausing leaves a console as unfinished, and the last one ends the station" {
  summary = attend([Script {}, none, none], once: true, ask => {
    wait(5s)
    expect ask(:pause("slot2")) == :done("slot2: paused")
    expect ask(:status).lines()[1] == "slot2: unfinished" and ask(:pause("slot2")) is :refused(_)
    expect ask(:pause("slot3")) == :done("slot3: paused")
    expect tasks.sleep(1s) is :canceled
  })

  expect summary.verdicts.size == 1 and summary.unfinished == ["slot2", "slot3"]
}

test "an order is answered even if a full disk stops the station before it's carried out" {
  expect attend([Script {}], ask => {
    Fs.free_bytes = 0
    (_, response) = tasks.all(
      () => hold_up_ledger(3s),
      () => {
        wait(2s)
        ask(:pause("slot1"))
      },
    )

    expect response == :refused("the station has finished with slot1")
  }) fails io.Error { reason: :full, .. }
}

fn hold_up_ledger(time: Duration) {
  _turn = io.open_appender("books/ledger.log") catch _ { panic("it's there") }
  wait(time)
}

test "a pause doesn't succeed until a verdict that's being saved has been given" {
  _ = attend([Script { kind: :fails_test(:fan) }], ask => {
    _ = tasks.all(
      () => hold_up_ledger(3s),
      () => {
        wait(2s)
        expect printed("FAIL").is_empty() and ask(:pause("slot1")) is :done(_)
        expect printed("FAIL").size == 1
      },
    )
  })
}
