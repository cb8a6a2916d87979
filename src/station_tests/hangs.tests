// Units that go silent, or that talk and make no progress.
import tasks
import ../outcome { Stage }
import ../protocol { Address, Banner, Reply }
import ../station { Consoles, Summary }
import ./fixture {
  Cables, Cue, Script, Shelves, Stall, Stock, day_list, disk_with_ledger, judge, printed, put_in,
  run, station_for, station_with, uptime,
}

with Fs, Disk, FileInfo, FileControl = disk_with_ledger(), Stock = Shelves {}, Consoles = Cables {}

test "a good unit that's silent for 4.9 seconds at each stage of its boot passes" {
  silences = Banner.all[..3].map(banner => (Cue.banner(banner), 4900ms))
  expect judge(Script { silences }) == :passed("LE-0001")
}

test "a hang at any stage of a boot is called five to six seconds after the last byte" {
  stage = each(Stage.all[..3])
  last_byte_at = uptime() + 100ms + 200ms * Int(stage)
  expect judge(Script { kind: :hangs(stage) }) == :failed(stage, :hang)
  expect 5s <= uptime() - last_byte_at < 6s
}

// Nothing comes down these, so the station has to wake by itself.
type CutCables {}

CutCables is Consoles {
  fn backlog(self, _console: Size) -> List<u8> { [] }

  fn read(self, _console: Size) -> Consoles.read {
    _ = tasks.sleep(1h)
    :received([])
  }

  fn write(self, _console: Size, _bytes: [u8]) {}
}

test "a unit is named if a boot hangs there without giving its ID" with Consoles = CutCables {} {
  station = station_for([Script {}])
  found = Reply { from: Address { chip: "0000000a", boot: 0 }, says: :in_menu(none) }
  Consoles.read.answer_next(:received(concat([found.frame(), Banner.memory.text])))
  expect run(station, list_size: 1).unfinished == ["slot1"]
  expect printed("unit 0000000a has no verdict").size == 1
}

test "a cable that's cut after a missed countdown gets a warning" with Consoles = CutCables {} {
  station = station_for([Script {}])
  Consoles.read.answer_next(:received(copy Banner.application.text.bytes))
  expect tasks.limit_waits(1m, () => run(station, list_size: 1))
    == Summary { unfinished: ["slot1"] }
  expect printed("")
    == ["slot1: no answer since a missed countdown; check the cable, or cycle the power"]
}

// A good unit passes, and is taken out after that long. The next is put in two seconds later.
fn swap_quickly(stay: Duration, next: Script, then: fn()) {
  _ = station_with([Stock.add(Script {})], once: false).run_attended(day_list(100), _ => {
    _ = tasks.sleep(stay)
    Stock.swap(0, none)
    _ = tasks.sleep(2s)
    put_in(0, next)
    then()
  })
}

test "after a quick swap, a stuck unit gets one warning, 30 seconds after it's found" {
  swap_quickly(35s, Script { chip: "0000000b", stall: Stall { cue: :banner(:memory) } }, () => {
    for (time, warnings) in [(29500ms, 0), (1s, 1), (40s, 1)] {
      _ = tasks.sleep(time)
      expect printed("no progress").size == warnings
    }
  })
}

test "after a quick swap, a good unit that's slow to boot gets no warning" {
  silences = Banner.all[..3].map(banner => (Cue.banner(banner), 2s))
  swap_quickly(28s, Script { chip: "0000000b", silences }, () => { _ = tasks.sleep(20s) })
  expect printed("0000000b is LE-0002").size == 1 and printed("no progress").is_empty()
}
