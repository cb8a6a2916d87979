import ./outcome { Verdict }
import ./protocol { Address, Banner, Reply }
import ./simulator/controller { Kind }
import ./station_tests/fixture {
  Cables, Script, Shelves, Stock, ann, attend, day_list, disk_with_ledger, printed, put_in, rack_of,
  run, station_for, verdicts_in, wait,
}

with Fs, Disk, FileInfo, FileControl = disk_with_ledger(), Stock = Shelves {}, Consoles = Cables {}

test "a console that closes doesn't stop the others" {
  station = station_for(rack_of([:healthy, :healthy]))
  Consoles.read.answer_next(:closed)
  summary = run(station, list_size: 2)
  expect verdicts_in(summary) == [:passed("LE-0001")] and summary.unfinished.size == 1
}

test "a second station can't use the ledger while the first is running" {
  station = station_for([Script {}])
  has_run = tasks.map([0s, 500ms], delay => {
    _ = tasks.sleep(delay)
    run(station, list_size: 2).is_all_passed() catch e {
      expect "{e}".contains("another station is using")
      false
    }
  })

  expect has_run == [true, false]
}

test "a number that a unit arrived with is still spent on the next day" {
  station = station_for([Script { chip: ann, kind: :holds("LE-0001") }])
  expect verdicts_in(run(station, list_size: 0)) == [:failed(:serial_write, :foreign_number)]
  Disk.restart(0)
  put_in(0, Script {})
  expect verdicts_in(run(station, list_size: 2)) == [:passed("LE-0002")]
}

test "a unit gets another number if its own turns up on a second unit before it has passed" {
  summary = attend(rack_of([:healthy, :hangs(:rom)]), once: true, _ => {
    wait(1500ms)
    put_in(1, Script { kind: :holds("LE-0001") })
    _ = tasks.sleep(forever)
  })

  expect verdicts_in(summary) == [:passed("LE-0002"), :failed(:serial_write, :foreign_number)]
  var sent = Stock.unit(0).sent
  sent.dedup()
  expect sent == ["LE-0001", "LE-0002"] and printed("two units may share").is_empty()
}

test "whenever a number turns up on a unit, no other is sent it or passes with it after that" {
  kind = each(Kind.healthy, :loops(:serial_write), :forgets)
  shown = Reply { from: Address { chip: "0000000b", boot: 0 }, says: :in_menu("LE-0001") }
  arrives_at = 200 * each(5..18)
  _ = attend([Script { kind }, none], list_size: 2, _ => {
    for ms in 0..9000 by 50 {
      if ms >= arrives_at { Stock.print(1, shown.frame()) }
      wait(50ms)
    }
  })

  sent = Consoles.write.calls.map(call => copy call.args.bytes)
  answered_at = sent.find_where(bytes => bytes.contains("$0000000b")) else panic("it's tested")
  expect not sent[answered_at..].any(bytes => bytes.contains("write LE-0001"))

  facts = ledger.read("books").map(entry => copy entry.fact)
  seen_at = facts.find(:seen("0000000b", "LE-0001")) else panic("it's in the ledger")
  has_passed = facts.any(fact => fact is :finished(Outcome { verdict: :passed(_), .. }))
  expect has_passed == (kind is :healthy)
  expect not facts[seen_at..].any(fact => {
    fact is :finished(Outcome { verdict: :passed("LE-0001"), .. })
  })
}

test "a unit that left before the station started is passed over, but its number is spent" {
  station = station_for([Script {}])
  gone = Address { chip: "0000000b", boot: 0 }
  printed = [
    Reply { from: gone, says: :in_menu("LE-0001") },
    Reply { from: gone, says: :failed(:fan) },
  ]

  // Either the next unit's boot follows, or the terminal was too full to take it.
  rest = each(Text(Banner.rom.text), ">".repeat(4096))
  Consoles.backlog.answer_next(concat([printed[0].frame(), printed[1].frame(), rest]))
  summary = run(station, list_size: 2)
  expect verdicts_in(summary) == [:passed("LE-0002")] and summary.is_all_passed()
}

test "a broken console counts as closed" {
  station = station_for([Script {}])
  Consoles.read.answer_next(:malformed)
  expect run(station, list_size: 1) == Summary { unfinished: ["slot1"] }
}

// Nothing comes down these, so the station has to wake by itself.
type CutCables {}

CutCables is Consoles {
  fn backlog(self, _console: Size) -> List<u8> { [] }

  fn read(self, _console: Size) -> Consoles.read {
    _ = tasks.sleep(1h)
    :received([])
  }

  fn write(self, _console: Size, _bytes: [u8]) {}
}

test "a unit is named if a boot hangs there without giving its ID" with Consoles = CutCables {} {
  station = station_for([Script {}])
  found = Reply { from: Address { chip: "0000000a", boot: 0 }, says: :in_menu(none) }
  Consoles.read.answer_next(:received(concat([found.frame(), Banner.memory.text])))
  expect run(station, list_size: 1).unfinished == ["slot1"]
  expect printed("unit 0000000a has no verdict").size == 1
}

test "a cable that's cut after a missed countdown gets a warning" with Consoles = CutCables {} {
  station = station_for([Script {}])
  Consoles.read.answer_next(:received(copy Banner.application.text.bytes))
  expect tasks.limit_waits(1m, () => run(station, list_size: 1))
    == Summary { unfinished: ["slot1"] }
  expect printed("")
    == ["slot1: no answer since a missed countdown; check the cable, or cycle the power"]
}
