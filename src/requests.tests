// These tests play the operator of a station whose units are staged.
import io
import tasks
import ./protocol { Banner, Chip }
import ./staged_units { Cables, Script, Shelves, Stock, day_list, disk_with_ledger, station_with }
import ./station { Consoles, Summary }

const ann: Chip = "0000000a"

with Fs, Disk, FileInfo, FileControl = disk_with_ledger(), Stock = Shelves {}, Consoles = Cables {}

// Runs a station until the operator has finished. A console has no unit if its script is none.
fn attend(
  scripts: [Script?],
  list_size: Size = 100,
  once: Bool = false,
  operator: fn(concurrent fn(take Request) -> Response),
) -> Summary {
  station = station_with(scripts.map(script => script.map(staged => Stock.add(staged))), once)
  station.run_attended(day_list(list_size), operator)
}

// This fails the test if the station ends meanwhile.
fn wait(time: Duration) { expect tasks.sleep(time) is :woke }

fn Response.lines(self) -> List<Text> {
  :done(text) = self else panic("it was refused")
  text.lines().map(line => Text(line))
}

test "status has each console's state and the numbers left, and changes nothing" {
  rack: List<Script?> = [
    Script { chip: "b358faf7" },
    Script { chip: "b9bed8e8", kind: :fails_test(:fan) },
    Script { chip: "b1c76afe", kind: :hangs(:memory) },
    Script { chip: "def5b853", kind: :deaf(1000) },
    none,
  ]

  expected: List<Text> = [
    "slot1: PASS unit b358faf7 is LE-0001",
    "slot2: FAIL unit b9bed8e8 at the self-test: the fan test failed",
    "slot3: silent, was FAIL unit b1c76afe at the memory check: went silent",
    "slot4: working on unit def5b853",
    "slot5: empty",
    "Numbers left: 99",
  ]

  _ = attend(rack, ask => {
    wait(10s)
    before = ledger_file()
    expect ask(:status).lines() == expected
    expect ledger_file() == before
  })
}

fn ledger_file() -> List<u8> {
  io.read("books/ledger.log") catch _ { panic("it's there") }
}

test "a state is silent from five seconds of silence until something is recognized" {
  (script, state) = each(
    (Script { chip: ann }, "PASS unit 0000000a is LE-0001"),
    (Script { chip: ann, kind: :deaf(1000) }, "working on unit 0000000a"),
  )

  _ = attend([script], ask => {
    wait(5s)
    Stock.swap(0, none)
    Stock.print(0, Banner.application.text)
    wait(4500ms)
    expect ask(:status).lines()[0] == "slot1: {state}"
    wait(1s)
    Stock.print(0, "#noise#")
    wait(1s)
    expect ask(:status).lines()[0] == "slot1: silent, was {state}"
    Stock.print(0, Banner.rom.text)
    wait(1s)
    chip: Text = if script.kind is :healthy { "unknown" } else { ann }
    expect ask(:status).lines()[0] == "slot1: working on unit {chip}"
  })
}

test "a console that has closed, or that --once has left, keeps its state" {
  _ = attend(
    [Script { chip: ann }, Script { kind: :loops_in_countdown }, none, none],
    once: true,
    ask => {
      Stock.close(2)
      wait(30s)
      expect ask(:status).lines()[..3]
        == ["slot1: PASS unit 0000000a is LE-0001", "slot2: unfinished", "slot3: closed"]
    },
  )
}
