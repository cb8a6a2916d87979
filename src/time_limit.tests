// Runs a station that has a time limit against staged units that stick or dawdle.
import tasks
import ./ledger
import ./protocol { Chip }
import ./report
import ./staged_units {
  Cables, Script, Shelves, Stall, Stock, day_list, disk_with_ledger, printed, station_with, uptime,
}
import ./station { Consoles, Station, Summary }

const ann: Chip = "0000000a"

with Fs, Disk, FileInfo, FileControl = disk_with_ledger(), Stock = Shelves {}, Consoles = Cables {}

fn stuck() -> Script { Script { chip: ann, stall: Stall { cue: :banner(:memory) } } }

// The unit's first banner comes 100 ms from now.
fn station_for(script: Script?, time_limit: Duration? = 8s, once: Bool = true) -> Station {
  Station { ..station_with([script.map(staged => Stock.add(staged))], once), time_limit }
}

// The station is stopped after a minute, unless it has finished.
fn run(script: Script, time_limit: Duration? = 8s) -> Summary {
  station_for(script, time_limit).run_attended(day_list(100), _ => { _ = tasks.sleep(1m) })
}

const slow_at_memory: Text = "slot1: FAIL unit 0000000a at the memory check: too slow"

test "a unit that sticks fails as too slow, in the summary and the ledger" {
  began = uptime()
  summary = run(stuck())
  expect 8100ms <= uptime() - began < 8300ms
  expect printed("FAIL") == [slow_at_memory]
  expect not summary.is_all_passed() and summary.unfinished.is_empty()
  for entries in [summary.verdicts, ledger.read("books")] {
    expect report.verdicts(entries)
      == "Failed at the memory check: 1\n  0000000a  slot1  too slow\n"
  }
}

test "with no limit, it gets no verdict" {
  expect run(stuck(), time_limit: none) == Summary { unfinished: ["slot1"] }
}
