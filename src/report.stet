// Sums up a ledger's entries for people.
import unicode
import ./entries { Entry }
import ./outcome { Outcome, Stage, Verdict }
import ./protocol { Chip, Serial }

data Judged { console: Text, outcome: Outcome }

// Lists each unit under its latest verdict, with the failures sorted by the last stage reached.
pub fn verdicts(entries: [Entry]) -> Text {
  units = latest_verdicts(entries)
  rows = units.map(unit => (heading_of(unit.outcome.verdict), row_of(unit)))
  headings = [passed_heading] + Stage.all.map(stage => failed_heading(stage)) + [unnumbered_heading]
  var text = ""
  for heading in headings {
    text.add(section(heading, rows.filter(row => row.0 == heading).map(row => copy row.1)))
  }

  if units.is_empty() { "No unit has a verdict.\n" } else { text }
}

// Lists the spent numbers that need explaining: all but those on exactly one unit that passed.
pub fn stray_numbers(entries: [Entry]) -> Text {
  var holders = Map<Serial, List<Chip>>(), passes = Set<(Serial, Chip)>()
  for entry in entries {
    if entry.fact is :given(chip, serial) | :seen(chip, serial) {
      _ = holders.get_or_insert(serial, []).push_unique(chip)
    }
  }

  for unit in latest_verdicts(entries) {
    if unit.outcome is Outcome { chip: some(chip), verdict: :passed(serial), .. } {
      passes.add((serial, chip))
    }
  }

  var unconfirmed = List<List<Text>>(), shared = List<List<Text>>()
  for serial, chips in holders {
    row: List<Text> = [serial, chips.join(", ")]
    if chips.size > 1 {
      shared.push(row)
    } else if not passes.has((serial, chips[0])) {
      unconfirmed.push(row)
    }
  }

  section("Numbers spent on a unit that hasn't passed with them", unconfirmed)
    + section("Numbers that may be on more than one unit", shared)
}

// Units with no ID can't be told apart, so each of their verdicts is kept.
fn latest_verdicts(entries: [Entry]) -> List<Judged> {
  var units = List<Judged>(), met = Set<Chip>()
  for entry in reverse entries {
    :finished(outcome) = entry.fact else continue
    if outcome.chip is some(chip) and not met.add(chip) { continue }
    units.push(Judged { console: entry.console, outcome })
  }

  units.reversed()
}

const passed_heading: Text = "Passed"
const unnumbered_heading: Text = "Good, but the day's list ran out"

fn failed_heading(stage: Stage) -> Text { "Failed at the {stage.title}" }

fn heading_of(verdict: Verdict) -> Text {
  match verdict {
    :passed(_) => passed_heading
    :failed(stage, _) => failed_heading(stage)
    :unnumbered => unnumbered_heading
  }
}

fn row_of(unit: Judged) -> List<Text> {
  var row: List<Text> = [unit.outcome.chip else "unknown", unit.console]
  match unit.outcome.verdict {
    :passed(serial) => row.push(serial)
    :failed(_, fault) => row.push(fault.description())
    :unnumbered => {}
  }

  missed = unit.outcome.missed_countdowns
  if missed > 0 {
    row.push("(the station missed {missed.with_noun("countdown", "countdowns")})")
  }

  row
}

fn section(heading: Str, rows: [List<Text>]) -> Text {
  if rows.is_empty() { return "" }
  var text = "{heading}: {rows.size}\n"
  for line in unicode.format_table(rows, []).lines() { text.add("  {line}\n") }
  text
}
