// Which number each unit gets, when IDs repeat, writes go wrong or numbers turn up elsewhere.
import tasks
import ../ledger
import ../outcome { Outcome }
import ../protocol { Address, Reply, Serial }
import ../report
import ../simulator/controller { Kind }
import ../station { Consoles }
import ./fixture {
  Cables, Script, Shelves, Stock, ann, attend, disk_with_ledger, judge, ledger_report, printed,
  put_in, rack_of, run, run_staggered, station_for, station_with, twin, verdict_of, verdicts_in,
  wait,
}

with Fs, Disk, FileInfo, FileControl = disk_with_ledger(), Stock = Shelves {}, Consoles = Cables {}

test "a second blank unit with the same ID gets a number of its own, and a warning" {
  expect judge(Script {}) == :passed("LE-0001") and printed("share").is_empty()
  expect judge(Script { lost_writes: each(0..3) }) == :passed("LE-0002")
  expect printed("share")
    == ["slot1: chip ID ffffffff has had a number before; two units may share it"]
}

test "a unit that comes back with any number of its ID keeps it, with no warning" {
  for _ in 0..2 { _ = judge(Script {}) }
  own: Serial = each("LE-0001", "LE-0002")
  expect judge(Script { kind: :holds(own), lost_writes: each(0, 1) }) == :passed(own)
  expect printed("share").size == 1
  expect judge(Script {}) == :passed("LE-0003")
}

test "two units with one ID keep their own numbers side by side, though a write is lost" {
  (first, second) = (Stock.add(Script { lost_writes: 1 }), Stock.add(Script {}))
  expect run(station_with([first, second])).is_all_passed()
  expect Stock.unit(first).sent == ["LE-0001", "LE-0001"] and Stock.unit(second).sent == ["LE-0002"]
  expect printed("PASS")
    == ["slot2: PASS unit ffffffff is LE-0002", "slot1: PASS unit ffffffff is LE-0001"]

  expect printed("share") is [warning] and warning.starts_with("slot2: ")
  expect judge(Script {}) == :passed("LE-0003")
}

test "a second unit with the same ID stays blank if the list has run out" {
  expect judge(Script {}, list_size: 1) == :passed("LE-0001")
  expect judge(Script {}, list_size: 1) == :unnumbered
  expect Stock.unit(1).sent.is_empty() and printed("share").is_empty()
}

test "a unit that comes back with a number from elsewhere fails, and keeps it" {
  for _ in 0..2 { _ = judge(Script {}) }
  expect judge(Script { chip: "0000000a" }) == :passed("LE-0003")

  // The number is unknown, or another ID's, or still free. Being seen once doesn't make it its own.
  held: Serial = each("ZZ-9", "LE-0003", "LE-0004")
  unit = Stock.add(Script { kind: :holds(held) })
  for _ in 0..2 {
    expect verdict_of(unit) == :failed(:serial_write, :foreign_number)
  }

  expect Stock.unit(unit).sent.is_empty() and Stock.unit(unit).controller.serial == held
}

test "a number that a unit arrived with is still spent on the next day" {
  station = station_for([Script { chip: ann, kind: :holds("LE-0001") }])
  expect verdicts_in(run(station, list_size: 0)) == [:failed(:serial_write, :foreign_number)]
  Disk.restart(0)
  put_in(0, Script {})
  expect verdicts_in(run(station, list_size: 2)) == [:passed("LE-0002")]
}

test "a unit gets another number if its own turns up on a second unit before it has passed" {
  summary = attend(rack_of([:healthy, :hangs(:rom)]), once: true, _ => {
    wait(1500ms)
    put_in(1, Script { kind: :holds("LE-0001") })
    _ = tasks.sleep(forever)
  })

  expect verdicts_in(summary) == [:passed("LE-0002"), :failed(:serial_write, :foreign_number)]
  var sent = Stock.unit(0).sent
  sent.dedup()
  expect sent == ["LE-0001", "LE-0002"] and printed("two units may share").is_empty()
}

test "whenever a number turns up on a unit, no other is sent it or passes with it after that" {
  kind = each(Kind.healthy, :loops(:serial_write), :forgets)
  shown = Reply { from: Address { chip: "0000000b", boot: 0 }, says: :in_menu("LE-0001") }
  arrives_at = 200 * each(5..18)
  _ = attend([Script { kind }, none], list_size: 2, _ => {
    for ms in 0..9000 by 50 {
      if ms >= arrives_at { Stock.print(1, shown.frame()) }
      wait(50ms)
    }
  })

  sent = Consoles.write.calls.map(call => copy call.args.bytes)
  answered_at = sent.find_where(bytes => bytes.contains("$0000000b")) else panic("it's tested")
  expect not sent[answered_at..].any(bytes => bytes.contains("write LE-0001"))

  facts = ledger.read("books").map(entry => copy entry.fact)
  seen_at = facts.find(:seen("0000000b", "LE-0001")) else panic("it's in the ledger")
  has_passed = facts.any(fact => fact is :finished(Outcome { verdict: :passed(_), .. }))
  expect has_passed == (kind is :healthy)
  expect not facts[seen_at..].any(fact => {
    fact is :finished(Outcome { verdict: :passed("LE-0001"), .. })
  })
}

test "a unit that writes the wrong number fails after three writes, and that number is spent" {
  faulty = Script { chip: "0000000a", stores: List.filled(3, "LE-0003") }
  summary = run_staggered([faulty, Script { chip: "0000000b" }, Script { chip: "0000000c" }], 4s)
  expect report.verdicts(summary.verdicts) == """
    Passed: 2
      0000000b  slot2  LE-0002
      0000000c  slot3  LE-0004
    Failed at the serial number check: 1
      0000000a  slot1  the number didn't stick

    """

  expect not summary.is_all_passed() and summary.unfinished.is_empty()
  expect Stock.unit(0).sent == ["LE-0001", "LE-0001", "LE-0001"]
  expect Stock.unit(0).controller.address.boot == 4
  expect report.loose_ends(ledger.read("books")) == """
    Numbers spent on a unit that hasn't passed with them: 2
      LE-0001  0000000a
      LE-0003  0000000a

    """
}

test "a unit that writes two wrong numbers and then its own passes, and all three are spent" {
  summary = attend([Script { chip: ann, stores: ["LE-0002", "LE-0003"] }, none], ask => {
    wait(8s)
    put_in(1, Script { chip: "0000000b" })
    wait(4s)
    expect ask(:status) is :done(status) and status.ends_with("Numbers left: 96")
  })

  expect Stock.unit(0).sent == ["LE-0001", "LE-0001", "LE-0001"] and summary.is_all_passed()
  expect ledger_report() == """
    Passed: 2
      0000000a  slot1  LE-0001
      0000000b  slot2  LE-0004
    Numbers spent on a unit that hasn't passed with them: 2
      LE-0002  0000000a
      LE-0003  0000000a

    """
}

test "the wrong number that a unit wrote is from elsewhere when it's retested" {
  summary = attend([Script { chip: ann, stores: List.filled(3, "LE-0003") }], ask => {
    wait(8s)
    expect printed("didn't stick").size == 1 and ask(:retest("slot1")) is :done(_)
    wait(4s)
    expect ask(:status) is :done(status) and status.ends_with("Numbers left: 98")
  })

  expect Stock.unit(0).sent.size == 3 and not summary.is_all_passed()
  expect verdicts_in(summary) == [:failed(:serial_write, :foreign_number)]
}

test "a wrong write can use up the list, and a top-up doesn't bring that number back" {
  summary = attend([Script { chip: ann, stores: ["LE-0002"] }, none], list_size: 2, ask => {
    wait(6s)
    put_in(1, Script { chip: "0000000b" })
    wait(4s)
    expect printed("HOLD unit 0000000b").size == 1
    expect ask(:top_up(["LE-0002", "LE-0003"])) == :done("Added: 1\nNumbers left: 1")
    wait(4s)
  })

  expect verdicts_in(summary) == [:passed("LE-0001"), :passed("LE-0003")]
  expect summary.is_all_passed()
}

test "if a unit writes the number of one that has passed, the report lists both" {
  expect judge(Script { chip: "0000000a" }) == :passed("LE-0001")
  _ = run_staggered([Script { chip: "0000000b", stores: List.filled(3, "LE-0001") }], 0s)
  expect printed("FAIL")
    == ["slot1: FAIL unit 0000000b at the serial number check: the number didn't stick"]

  expect report.loose_ends(ledger.read("books"))
    .ends_with("Numbers that may be on more than one unit: 1\n  LE-0001  0000000a, 0000000b\n")
}

type Few = Int where 0 <= it <= 3

// One of the units that have been in the rack comes back, or a blank one is put in.
type Arrival = returning(Few) | blank(is_twin: Bool, lost_writes: Few)

// The station is stopped after that many tenths of a second, unless it has finished.
data Shift { arrivals: [Arrival; 2], tenths: Int where 10 <= it <= 60 }

test "whoever comes and goes, no number is sent to two units" (shifts: [Shift; 4]) {
  var stock = List<Size>()
  for shift in shifts {
    var plugged = List<Size>()
    for arrival in shift.arrivals {
      unit = match arrival {
        :returning(at) if at < stock.size and not plugged.has(stock[at]) => stock[at]
        :returning(_) => Stock.add(Script {})
        :blank(is_twin, lost_writes) =>
          Stock.add(Script { chip: if is_twin { twin } else { "0000000a" }, lost_writes })
      }

      plugged.push(unit)
      _ = stock.push_unique(unit)
    }

    _ = tasks.limit_waits(
      100ms * shift.tenths,
      () => run(station_with(plugged.map(unit => some(unit)))),
    )
  }

  var taken = Set<Serial>()
  for unit in stock {
    for serial in Set.of(Stock.unit(unit).sent) { expect taken.add(serial) }
  }
}
