import ./entries { Fact }

fn entry(fact: Fact) -> Entry { Entry { at: Moment.epoch(), console: "slot1", fact } }

fn judged(chip: Chip?, verdict: Verdict, missed_countdowns: Int = 0) -> Entry {
  entry(:finished(Outcome { chip, verdict, missed_countdowns }))
}

test "failures are sorted by stage, and a repaired unit is listed once" {
  entries = [
    judged("0000000a", :failed(:self_test, :failed_test(:fan))),
    judged("0000000b", :failed(:serial_check, :number_lost)),
    judged("0000000c", :unnumbered),
    judged("0000000d", :failed(:loader, :restart_loop)),
    judged(none, :failed(:rom, :hang)),
    judged(none, :failed(:rom, :hang)),
    judged("0000000a", :passed("LE-1"), 2),
  ]

  expect verdicts(latest_verdicts(entries)) == """
    Passed: 1
      0000000a  slot1  LE-1  (the station missed 2 countdowns)
    Failed at the boot ROM: 2
      unknown  slot1  went silent
      unknown  slot1  went silent
    Failed at the firmware loader: 1
      0000000d  slot1  restart loop
    Failed at the serial number check: 1
      0000000b  slot1  the number didn't stick
    Good, but the day's list ran out: 1
      0000000c  slot1

    """
}

test "spent numbers are listed unless they're on one unit that passed" {
  entries = [
    entry(:given("0000000a", "LE-1")),
    entry(:seen("0000000a", "LE-1")),
    judged("0000000a", :passed("LE-1")),
    entry(:given("0000000b", "LE-2")),
    entry(:given("0000000c", "LE-3")),
    judged("0000000c", :passed("LE-3")),
    entry(:seen("0000000d", "LE-3")),
  ]

  expect loose_ends(entries) == """
    Numbers spent on a unit that hasn't passed with them: 1
      LE-2  0000000b
    Numbers that may be on more than one unit: 1
      LE-3  0000000c, 0000000d

    """
}

test "an ID's numbers are listed once each and in the order first given, if it was given several" {
  entries = [
    entry(:seen("0000000a", "ZZ-9")),
    entry(:given("0000000b", "LE-5")),
    entry(:given("0000000a", "LE-2")),
    entry(:given("0000000c", "LE-3")),
    entry(:given("0000000c", "LE-3")),
    entry(:seen("0000000d", "LE-2")),
    entry(:given("0000000a", "LE-4")),
    entry(:given("0000000b", "LE-1")),
    entry(:given("0000000b", "LE-5")),
    judged("0000000b", :passed("LE-5")),
  ]

  expect loose_ends(entries) == """
    Numbers spent on a unit that hasn't passed with them: 2
      ZZ-9  0000000a
      LE-3  0000000c
    Numbers that may be on more than one unit: 1
      LE-2  0000000a, 0000000d
    Chip IDs given more than one number: 2
      0000000b  LE-5, LE-1
      0000000a  LE-2, LE-4

    """
}
