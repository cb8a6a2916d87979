import ./protocol { Address, Banner, Reply }
import ./station_tests/fixture {
  Cables, Script, Shelves, Stock, ann, attend, day_list, disk_with_ledger, printed, put_in, rack_of,
  run, station_for, verdicts_in, wait,
}

with Fs, Disk, FileInfo, FileControl = disk_with_ledger(), Stock = Shelves {}, Consoles = Cables {}

test "a console that closes doesn't stop the others" {
  station = station_for(rack_of([:healthy, :healthy]))
  Consoles.read.answer_next(:closed)
  summary = run(station, list_size: 2)
  expect verdicts_in(summary) == [:passed("LE-0001")] and summary.unfinished.size == 1
}

test "a second station can't use the ledger while the first is running" {
  station = station_for([Script {}])
  has_run = tasks.map([0s, 500ms], delay => {
    _ = tasks.sleep(delay)
    run(station, list_size: 2).is_all_passed() catch e {
      expect "{e}".contains("another station is using")
      false
    }
  })

  expect has_run == [true, false]
}

test "a unit that left before the station started is passed over, but its number is spent" {
  station = station_for([Script {}])
  gone = Address { chip: "0000000b", boot: 0 }
  printed = [
    Reply { from: gone, says: :in_menu("LE-0001") },
    Reply { from: gone, says: :failed(:fan) },
  ]

  // Either the next unit's boot follows, or the terminal was too full to take it.
  rest = each(Text(Banner.rom.text), ">".repeat(4096))
  Consoles.backlog.answer_next(concat([printed[0].frame(), printed[1].frame(), rest]))
  summary = run(station, list_size: 2)
  expect verdicts_in(summary) == [:passed("LE-0002")] and summary.is_all_passed()
}

test "a broken console counts as closed" {
  station = station_for([Script {}])
  Consoles.read.answer_next(:malformed)
  expect run(station, list_size: 1) == Summary { unfinished: ["slot1"] }
}

// Nothing comes down these, so the station has to wake by itself.
type CutCables {}

CutCables is Consoles {
  fn backlog(self, _console: Size) -> List<u8> { [] }

  fn read(self, _console: Size) -> Consoles.read {
    _ = tasks.sleep(1h)
    :received([])
  }

  fn write(self, _console: Size, _bytes: [u8]) {}
}

test "a unit is named if a boot hangs there without giving its ID" with Consoles = CutCables {} {
  station = station_for([Script {}])
  found = Reply { from: Address { chip: "0000000a", boot: 0 }, says: :in_menu(none) }
  Consoles.read.answer_next(:received(concat([found.frame(), Banner.memory.text])))
  expect run(station, list_size: 1).unfinished == ["slot1"]
  expect printed("unit 0000000a has no verdict").size == 1
}

test "a cable that's cut after a missed countdown gets a warning" with Consoles = CutCables {} {
  station = station_for([Script {}])
  Consoles.read.answer_next(:received(copy Banner.application.text.bytes))
  expect tasks.limit_waits(1m, () => run(station, list_size: 1))
    == Summary { unfinished: ["slot1"] }
  expect printed("")
    == ["slot1: no answer since a missed countdown; check the cable, or cycle the power"]
}
