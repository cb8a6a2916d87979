// What the station makes of output that was printed before it started.
import tasks
import ../ledger
import ../protocol { Address, Answer, Banner, Reply }
import ../station { Consoles, Station }
import ./fixture {
  Cables, Script, Shelves, Stock, ann, day_list, disk_with_ledger, printed, run, station_for,
  verdicts_in,
}

with Fs, Disk, FileInfo, FileControl = disk_with_ledger(), Stock = Shelves {}, Consoles = Cables {}

test "a unit that left before the station started is passed over, but its number is spent" {
  station = station_for([Script {}])
  gone = Address { chip: "0000000b", boot: 0 }
  printed = [
    Reply { from: gone, says: :in_menu("LE-0001") },
    Reply { from: gone, says: :failed(:fan) },
  ]

  // Either the next unit's boot follows, or the terminal was too full to take it.
  rest = each(Text(Banner.rom.text), ">".repeat(4096))
  Consoles.backlog.answer_next(concat([printed[0].frame(), printed[1].frame(), rest]))
  summary = run(station, list_size: 2)
  expect verdicts_in(summary) == [:passed("LE-0002")] and summary.is_all_passed()
}

// A unit passes, and says this once its station has gone. Returns that station, to be run again.
fn pass_and_say(says: Answer) -> Station {
  station = station_for([Script { chip: ann }], time_limit: 8s)
  expect run(station, stop_after: 1m).is_all_passed()
  Stock.print(0, Reply { from: Stock.unit(0).controller.address, says }.frame())
  station
}

test "a unit that has passed and gone isn't failed by the next station for its unread answer" {
  station = pass_and_say(each(Answer.in_menu("LE-0001"), :passed(:fan)))
  Stock.swap(0, none)
  (lines, entries) = (printed(""), ledger.read("books"))
  _ = station.run_attended(day_list(100), ask => {
    _ = tasks.sleep(10s)
    expect printed("") == lines and ask(:status) == :done("slot1: empty\nNumbers left: 99")
  })

  expect ledger.read("books") == entries
}

test "a unit that has passed and left an answer unread is tested again, and keeps its number" {
  station = pass_and_say(each(Answer.in_menu("LE-0001"), :passed(:fan)))
  expect run(station, stop_after: 1m).is_all_passed()
  expect printed("passed its self-tests").size == 2 and printed("0000000a is LE-0001").size == 2
}

test "a unit whose banners are unread still fails if it hung before the start" {
  station = station_for([none], time_limit: 8s)
  id = Reply { from: Address { chip: ann, boot: 1 }, says: :in_rom }
  Stock.print(0, "{Banner.rom.text}{id.frame()}{Banner.memory.text}")
  _ = run(station, stop_after: 1m)
  expect printed("FAIL") == ["slot1: FAIL unit 0000000a at the memory check: went silent"]
}
