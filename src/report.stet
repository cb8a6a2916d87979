// Sums up a ledger's entries for people.
import unicode
import ./entries { Entry }
import ./outcome { Outcome, Stage, Verdict }
import ./protocol { Chip, Serial }

// Lists every verdict in these entries, with the failures sorted by the last stage reached.
pub fn verdicts(entries: [Entry]) -> Text {
  rows = entries.filter_map(entry => {
    :finished(outcome) = entry.fact else return none
    (heading_of(outcome.verdict), row_of(entry.console, outcome))
  })

  headings = [passed_heading] + Stage.all.map(stage => failed_heading(stage)) + [unnumbered_heading]
  var text = ""
  for heading in headings {
    text.add(section(heading, rows.filter(row => row.0 == heading).map(row => copy row.1)))
  }

  if rows.is_empty() { "No unit has a verdict.\n" } else { text }
}

// Lists the spent numbers that need explaining: all but those on exactly one unit that passed, and
// whose ID was given no other.
pub fn stray_numbers(entries: [Entry]) -> Text {
  var holders = Map<Serial, List<Chip>>(), passes = Set<(Serial, Chip)>()
  var given = Map<Chip, Set<Serial>>()
  for entry in entries {
    if entry.fact is :given(chip, serial) | :seen(chip, serial) {
      _ = holders.get_or_insert(serial, []).push_unique(chip)
    }

    if entry.fact is :given(chip, serial) { given.get_or_insert(chip, Set()).add(serial) }
  }

  for entry in latest_verdicts(entries) {
    if entry.fact is :finished(Outcome { chip: some(chip), verdict: :passed(serial), .. }) {
      passes.add((serial, chip))
    }
  }

  var repeated = List<List<Text>>(), listed = Set<Serial>()
  for chip, serials in given {
    if serials.size == 1 { continue }
    repeated.push([chip, serials.keys().join(", ")])
    listed.add_all(serials)
  }

  var unconfirmed = List<List<Text>>(), shared = List<List<Text>>()
  for serial, chips in holders {
    row: List<Text> = [serial, chips.join(", ")]
    if chips.size > 1 {
      shared.push(row)
    } else if not passes.has((serial, chips[0])) and not listed.has(serial) {
      unconfirmed.push(row)
    }
  }

  section("Numbers spent on a unit that hasn't passed with them", unconfirmed)
    + section("Numbers that may be on more than one unit", shared)
    + section("Chip IDs given more than one number", repeated)
}

// Units with no ID can't be told apart, so each of their verdicts is kept.
pub fn latest_verdicts(entries: [Entry]) -> List<Entry> {
  var units = List<Entry>(), met = Set<Chip>()
  for entry in reverse entries {
    :finished(outcome) = entry.fact else continue
    if outcome.chip is some(chip) and not met.add(chip) { continue }
    units.push(entry)
  }

  units.reversed()
}

const passed_heading: Text = "Passed"
const unnumbered_heading: Text = "Good, but the day's list ran out"

fn failed_heading(stage: Stage) -> Text { "Failed at the {stage.title}" }

fn heading_of(verdict: Verdict) -> Text {
  match verdict {
    :passed(_) => passed_heading
    :failed(stage, _) => failed_heading(stage)
    :unnumbered => unnumbered_heading
  }
}

fn row_of(console: Str, outcome: Outcome) -> List<Text> {
  var row: List<Text> = [outcome.chip else "unknown", console]
  match outcome.verdict {
    :passed(serial) => row.push(serial)
    :failed(_, fault) => row.push(fault.description())
    :unnumbered => {}
  }

  missed = outcome.missed_countdowns
  if missed > 0 {
    row.push("(the station missed {missed.with_noun("countdown", "countdowns")})")
  }

  row
}

fn section(heading: Str, rows: [List<Text>]) -> Text {
  if rows.is_empty() { return "" }
  var text = "{heading}: {rows.size}\n"
  for line in unicode.format_table(rows, []).lines() { text.add("  {line}\n") }
  text
}
