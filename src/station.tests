import ./outcome { Verdict }
import ./protocol { Address, Banner, Reply }
import ./simulator/controller { Kind }
import ./station_tests/fixture {
  Cables, Script, Shelves, Stock, ann, attend, day_list, disk_with_ledger, printed, put_in, rack_of,
  run, station_for, verdicts_in, wait,
}

with Fs, Disk, FileInfo, FileControl = disk_with_ledger(), Stock = Shelves {}, Consoles = Cables {}

test "a rack of units is judged side by side" {
  station = station_for(rack_of([:healthy, :loops(:memory), :deaf(1), :holds("LE-0001"), :deaf(2)]))
  start = Clock.monotonic()
  summary = run(station, list_size: 3)
  expect verdicts_in(summary) == [
    :passed("LE-0002"),
    :failed(:memory, :restart_loop),
    :passed("LE-0003"),
    :failed(:serial_write, :foreign_number),
    :unnumbered,
  ]

  expect summary.unfinished.is_empty() and Clock.monotonic() - start < 8s
  expect ledger.read("books").count(entry => entry.fact is :finished(_)) == 5
}

test "a console that closes doesn't stop the others" {
  station = station_for(rack_of([:healthy, :healthy]))
  Consoles.read.answer_next(:closed)
  summary = run(station, list_size: 2)
  expect verdicts_in(summary) == [:passed("LE-0001")] and summary.unfinished.size == 1
}

test "without --once, a station that's stopped names just the consoles that were partway" {
  station = station_for(rack_of([:fails_test(:interlock), :deaf(99)]), once: false)
  summary = tasks.limit_waits(3s, () => run(station, list_size: 2))
  expect verdicts_in(summary) == [:failed(:self_test, :failed_test(:interlock))]
  expect summary.unfinished == ["slot2"]
}

test "without --once, all is well only if no unit has begun, or it has passed" {
  (time, is_all_passed) = each((20ms, true), (400ms, false), (1500ms, false), (4s, true))
  station = station_for([Script {}], once: false)
  expect tasks.limit_waits(time, () => run(station, list_size: 1)).is_all_passed() == is_all_passed
}

test "a unit that fails or is put on hold isn't counted as passed" {
  station = station_for(rack_of([:healthy, each(Kind.healthy, :hangs(:rom))]))
  summary = run(station, list_size: 1)
  expect summary.verdicts.size == 2 and summary.unfinished.is_empty()
  expect not summary.is_all_passed()
}

test "a unit that's swapped out before its verdict leaves its console unfinished" {
  // The first unit is in its tests, or has just missed a countdown.
  (kind, swap) = each((Kind.healthy, 1s), (Kind.deaf(99), 3s))
  summary = attend([Script { chip: ann, kind }], once: each(true, false), _ => {
    wait(swap)
    put_in(0, Script {})
    _ = tasks.sleep(8s - swap)
  })

  expect verdicts_in(summary) == [:passed("LE-0001")]
  expect summary.unfinished == ["slot1"] and not summary.is_all_passed()
}

test "a unit that's swapped out after its verdict doesn't" {
  summary = attend([Script { chip: ann }], _ => {
    wait(4s)
    put_in(0, Script {})
    wait(4s)
  })

  expect verdicts_in(summary) == [:passed("LE-0001"), :passed("LE-0002")]
    and summary.is_all_passed()
}

test "a second station can't use the ledger while the first is running" {
  station = station_for([Script {}])
  has_run = tasks.map([0s, 500ms], delay => {
    _ = tasks.sleep(delay)
    run(station, list_size: 2).is_all_passed() catch e {
      expect "{e}".contains("another station is using")
      false
    }
  })

  expect has_run == [true, false]
}

test "a number that a unit arrived with is still spent on the next day" {
  station = station_for([Script { chip: ann, kind: :holds("LE-0001") }])
  expect verdicts_in(run(station, list_size: 0)) == [:failed(:serial_write, :foreign_number)]
  Disk.restart(0)
  put_in(0, Script {})
  expect verdicts_in(run(station, list_size: 2)) == [:passed("LE-0002")]
}

test "a unit gets another number if its own turns up on a second unit before it has passed" {
  summary = attend(rack_of([:healthy, :hangs(:rom)]), once: true, _ => {
    wait(1500ms)
    put_in(1, Script { kind: :holds("LE-0001") })
    _ = tasks.sleep(forever)
  })

  expect verdicts_in(summary) == [:passed("LE-0002"), :failed(:serial_write, :foreign_number)]
  var sent = Stock.unit(0).sent
  sent.dedup()
  expect sent == ["LE-0001", "LE-0002"] and printed("two units may share").is_empty()
}

test "whenever a number turns up on a unit, no other is sent it or passes with it after that" {
  kind = each(Kind.healthy, :loops(:serial_write), :forgets)
  shown = Reply { from: Address { chip: "0000000b", boot: 0 }, says: :in_menu("LE-0001") }
  arrives_at = 200 * each(5..18)
  _ = attend([Script { kind }, none], list_size: 2, _ => {
    for ms in 0..9000 by 50 {
      if ms >= arrives_at { Stock.print(1, shown.frame()) }
      wait(50ms)
    }
  })

  sent = Consoles.write.calls.map(call => copy call.args.bytes)
  answered_at = sent.find_where(bytes => bytes.contains("$0000000b")) else panic("it's tested")
  expect not sent[answered_at..].any(bytes => bytes.contains("write LE-0001"))

  facts = ledger.read("books").map(entry => copy entry.fact)
  seen_at = facts.find(:seen("0000000b", "LE-0001")) else panic("it's in the ledger")
  has_passed = facts.any(fact => fact is :finished(Outcome { verdict: :passed(_), .. }))
  expect has_passed == (kind is :healthy)
  expect not facts[seen_at..].any(fact => {
    fact is :finished(Outcome { verdict: :passed("LE-0001"), .. })
  })
}

// A unit is plugged into a console for a time, and then left out for six seconds.
data Visit { console: Size, time: Duration }

const long_enough = 4s
const too_short = 400ms

fn summary_of(visits: [Visit]) -> Summary {
  attend([Script {}, none], list_size: 1, _ => {
    Stock.swap(0, none)
    for visit in visits {
      Stock.swap(visit.console, 0)
      wait(visit.time)
      Stock.swap(visit.console, none)
      wait(6s)
    }
  })
}

test "a unit that passes and then fails on an earlier console is listed on both" {
  summary =
    summary_of([Visit { console: 1, time: long_enough }, Visit { console: 0, time: too_short }])

  expect verdicts_in(summary) == [:failed(:self_test, :hang), :passed("LE-0001")]
  expect report.verdicts(report.latest_verdicts(ledger.read("books")))
    .starts_with("Failed at the self-test: 1\n")
}

test "all is well if a unit that was pulled out passes when it's put back" {
  summary =
    summary_of([Visit { console: 0, time: too_short }, Visit { console: 0, time: long_enough }])

  expect report.verdicts(summary.verdicts).starts_with("Passed: 1\n") and summary.is_all_passed()
}

test "wherever a unit is moved, the summary and the exit code go by each console's last verdict" {
  summary = summary_of(List.filled_by(3, _ => {
    Visit { console: each(0, 1), time: each(long_enough, too_short) }
  }))

  saved = ledger.read("books").filter(entry => entry.fact is :finished(_))
  expected =
    ["slot1", "slot2"].filter_map(name => copy saved.last_where(entry => entry.console == name))

  expect summary.verdicts == expected
  expect summary.is_all_passed() == not report.verdicts(expected).contains("Failed")
}

test "a unit that left before the station started is passed over, but its number is spent" {
  station = station_for([Script {}])
  gone = Address { chip: "0000000b", boot: 0 }
  printed = [
    Reply { from: gone, says: :in_menu("LE-0001") },
    Reply { from: gone, says: :failed(:fan) },
  ]

  // Either the next unit's boot follows, or the terminal was too full to take it.
  rest = each(Text(Banner.rom.text), ">".repeat(4096))
  Consoles.backlog.answer_next(concat([printed[0].frame(), printed[1].frame(), rest]))
  summary = run(station, list_size: 2)
  expect verdicts_in(summary) == [:passed("LE-0002")] and summary.is_all_passed()
}

test "a broken console counts as closed" {
  station = station_for([Script {}])
  Consoles.read.answer_next(:malformed)
  expect run(station, list_size: 1) == Summary { unfinished: ["slot1"] }
}

// Nothing comes down these, so the station has to wake by itself.
type CutCables {}

CutCables is Consoles {
  fn backlog(self, _console: Size) -> List<u8> { [] }

  fn read(self, _console: Size) -> Consoles.read {
    _ = tasks.sleep(1h)
    :received([])
  }

  fn write(self, _console: Size, _bytes: [u8]) {}
}

test "a unit is named if a boot hangs there without giving its ID" with Consoles = CutCables {} {
  station = station_for([Script {}])
  found = Reply { from: Address { chip: "0000000a", boot: 0 }, says: :in_menu(none) }
  Consoles.read.answer_next(:received(concat([found.frame(), Banner.memory.text])))
  expect run(station, list_size: 1).unfinished == ["slot1"]
  expect printed("unit 0000000a has no verdict").size == 1
}

test "a cable that's cut after a missed countdown gets a warning" with Consoles = CutCables {} {
  station = station_for([Script {}])
  Consoles.read.answer_next(:received(copy Banner.application.text.bytes))
  expect tasks.limit_waits(1m, () => run(station, list_size: 1))
    == Summary { unfinished: ["slot1"] }
  expect printed("")
    == ["slot1: no answer since a missed countdown; check the cable, or cycle the power"]
}
