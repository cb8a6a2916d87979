// What a run's summary lists, and whether its exit code says that all is well.
import tasks
import ../ledger
import ../protocol { Banner }
import ../report
import ../simulator/controller { Kind }
import ../station { Consoles, Summary }
import ./fixture {
  Cables, Script, Shelves, Stock, ann, attend, day_list, disk_with_ledger, ledger_report, printed,
  put_in, rack_of, run, run_staggered, station_for, station_with, twin, uptime, verdicts_in, wait,
}

with Fs, Disk, FileInfo, FileControl = disk_with_ledger(), Stock = Shelves {}, Consoles = Cables {}

test "a rack of units is judged side by side" {
  station = station_for(rack_of([:healthy, :loops(:memory), :deaf(1), :holds("LE-0001"), :deaf(2)]))
  start = Clock.monotonic()
  summary = run(station, list_size: 3)
  expect verdicts_in(summary) == [
    :passed("LE-0002"),
    :failed(:memory, :restart_loop),
    :passed("LE-0003"),
    :failed(:serial_write, :foreign_number),
    :unnumbered,
  ]

  expect summary.unfinished.is_empty() and Clock.monotonic() - start < 8s
  expect ledger.read("books").count(entry => entry.fact is :finished(_)) == 5
}

test "without --once, a station that's stopped names just the consoles that were partway" {
  station = station_for(rack_of([:fails_test(:interlock), :deaf(99)]), once: false)
  summary = tasks.limit_waits(3s, () => run(station, list_size: 2))
  expect verdicts_in(summary) == [:failed(:self_test, :failed_test(:interlock))]
  expect summary.unfinished == ["slot2"]
}

test "without --once, all is well only if no unit has begun, or it has passed" {
  (time, is_all_passed) = each((20ms, true), (400ms, false), (1500ms, false), (4s, true))
  station = station_for([Script {}], once: false)
  expect tasks.limit_waits(time, () => run(station, list_size: 1)).is_all_passed() == is_all_passed
}

test "a unit that fails or is put on hold isn't counted as passed" {
  station = station_for(rack_of([:healthy, each(Kind.healthy, :hangs(:rom))]))
  summary = run(station, list_size: 1)
  expect summary.verdicts.size == 2 and summary.unfinished.is_empty()
  expect not summary.is_all_passed()
}

test "a unit that's swapped out before its verdict leaves its console unfinished" {
  // The first unit is in its tests, or has just missed a countdown.
  (kind, swap) = each((Kind.healthy, 1s), (Kind.deaf(99), 3s))
  summary = attend([Script { chip: ann, kind }], once: each(true, false), _ => {
    wait(swap)
    put_in(0, Script {})
    _ = tasks.sleep(8s - swap)
  })

  expect verdicts_in(summary) == [:passed("LE-0001")]
  expect summary.unfinished == ["slot1"] and not summary.is_all_passed()
}

test "a unit that's swapped out after its verdict doesn't leave its console unfinished" {
  summary = attend([Script { chip: ann }], _ => {
    wait(4s)
    put_in(0, Script {})
    wait(4s)
  })

  expect verdicts_in(summary) == [:passed("LE-0001"), :passed("LE-0002")]
    and summary.is_all_passed()
}

test "of four units with one ID, the summary has the one that failed and the three that passed" {
  scripts = [Script { kind: :fails_test(:interlock) }, Script {}, Script {}, Script {}]
  summary = run_staggered(scripts, each(0s, 10s))
  expect report.verdicts(summary.verdicts) == """
    Passed: 3
      ffffffff  slot2  LE-0001
      ffffffff  slot3  LE-0002
      ffffffff  slot4  LE-0003
    Failed at the self-test: 1
      ffffffff  slot1  the interlock test failed

    """

  expect not summary.is_all_passed() and summary.unfinished.is_empty()
}

test "a pass takes a failure's place in the summary only on its console, and always in the report" {
  is_moved = each(false, true)
  summary = attend([Script { chip: ann, fails_in_boot: (:fan, 1) }, none], ask => {
    wait(5s)
    if is_moved { Stock.plug_in([none, 0], uptime()) } else { _ = ask(:retest("slot1")) }
    wait(5s)
  })

  pass = "Passed: 1\n  0000000a  slot{if is_moved { 2 } else { 1 }}  LE-0001\n"
  failure = "Failed at the self-test: 1\n  0000000a  slot1  the fan test failed\n"
  expect report.verdicts(summary.verdicts) == if is_moved { pass + failure } else { pass }
  expect summary.is_all_passed() != is_moved
  expect report.verdicts(report.latest_verdicts(ledger.read("books"))) == pass
}

test "a failed retest takes a pass's place, and the report lists its number as spent" {
  summary = attend([Script { chip: ann, fails_in_boot: (:motors, 3) }, none], ask => {
    wait(4s)
    expect printed("PASS").size == 1 and ask(:retest("slot1")) is :done(_)
    wait(4s)
    put_in(1, Script { chip: "0000000b" })
    wait(4s)
  })

  verdicts = """
    Passed: 1
      0000000b  slot2  LE-0002
    Failed at the self-test: 1
      0000000a  slot1  the motors test failed

    """

  expect report.verdicts(summary.verdicts) == verdicts and not summary.is_all_passed()
  expect ledger_report()
    == "{verdicts}Numbers spent on a unit that hasn't passed with them: 1\n  LE-0001  0000000a\n"
}

test "each unit that fails with no ID is listed, though a later one passes on that console" {
  summary = attend([none], _ => {
    for last in [Banner.loader, :memory] {
      Stock.print(0, "{Banner.rom.text}{last.text}")
      wait(6s)
    }

    put_in(0, Script { chip: "0000000b" })
    wait(4s)
  })

  expect report.verdicts(summary.verdicts) == """
    Passed: 1
      0000000b  slot1  LE-0001
    Failed at the memory check: 1
      unknown  slot1  went silent
    Failed at the firmware loader: 1
      unknown  slot1  went silent

    """

  expect ledger_report() == report.verdicts(summary.verdicts) and not summary.is_all_passed()
}

// A unit is plugged into a console for a time, and then left out for six seconds.
data Visit { console: Size, time: Duration }

const long_enough = 4s
const too_short = 400ms

fn summary_of(visits: [Visit]) -> Summary {
  attend([Script {}, none], list_size: 1, _ => {
    Stock.swap(0, none)
    for visit in visits {
      Stock.swap(visit.console, 0)
      wait(visit.time)
      Stock.swap(visit.console, none)
      wait(6s)
    }
  })
}

test "a unit that passes and then fails on an earlier console is listed on both" {
  summary =
    summary_of([Visit { console: 1, time: long_enough }, Visit { console: 0, time: too_short }])

  expect verdicts_in(summary) == [:failed(:self_test, :hang), :passed("LE-0001")]
  expect report.verdicts(report.latest_verdicts(ledger.read("books")))
    .starts_with("Failed at the self-test: 1\n")
}

test "all is well if a unit that was pulled out passes when it's put back" {
  summary =
    summary_of([Visit { console: 0, time: too_short }, Visit { console: 0, time: long_enough }])

  expect report.verdicts(summary.verdicts).starts_with("Passed: 1\n") and summary.is_all_passed()
}

test "wherever a unit is moved, the summary and the exit code go by each console's last verdict" {
  summary = summary_of(List.filled_by(3, _ => {
    Visit { console: each(0, 1), time: each(long_enough, too_short) }
  }))

  saved = ledger.read("books").filter(entry => entry.fact is :finished(_))
  expected =
    ["slot1", "slot2"].filter_map(name => copy saved.last_where(entry => entry.console == name))

  expect summary.verdicts == expected
  expect summary.is_all_passed() == not report.verdicts(expected).contains("Failed")
}

type Batches = Int where 0 <= it <= 3

data Guest { is_twin: Bool, is_good: Bool }

test "whoever comes and goes, the summary has each ID's last verdict on each console" (
  rounds: [[Guest?; 3]; 3],
  list_size: Batches,
) {
  station = station_with([none, none, none], once: false)
  summary = station.run_attended(day_list(3 * list_size), _ => {
    for guests in rounds {
      for console, guest in guests {
        some(Guest { is_twin, is_good }) = guest else continue
        put_in(console, Script {
          chip: if is_twin { twin } else { "0000000a" },
          kind: if is_good { :healthy } else { :fails_test(:fan) },
        })
      }

      _ = tasks.sleep(4s)
      Stock.plug_in([none, none, none], uptime())
      _ = tasks.sleep(6s)
    }
  })

  var announced = Map<(Text, Text), Text>()
  for line in printed("") {
    if line.words().list() is [console, "PASS" | "FAIL" | "HOLD", _, chip, ..] {
      announced[(chip, console.trim_suffix(":"))] = line.words().list()[1]
    }
  }

  var listed = Map<(Text, Text), Text>(), heading = ""
  for line in report.verdicts(summary.verdicts).lines() {
    match line.words().list() {
      [chip, console, ..] if line.starts_with(" ") => listed[(chip, console)] = heading
      ["Passed:", ..] => heading = "PASS"
      ["Failed", ..] => heading = "FAIL"
      else => heading = "HOLD"
    }
  }

  expect listed == announced
  expect summary.is_all_passed() == announced.all((_, verdict) => verdict == "PASS")
}
