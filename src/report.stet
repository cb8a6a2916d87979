// Sums up a ledger's entries for people.
import unicode
import ./entries { Entry }
import ./outcome { Outcome, Stage, Verdict }
import ./protocol { Chip, Serial }

type Row = List<Text>

// Lists every verdict in these entries, with the failures sorted by the last stage reached.
pub fn verdicts(entries: [Entry]) -> Text {
  rows = entries.filter_map(entry => {
    :finished(outcome) = entry.fact else return none
    (heading_of(outcome.verdict), row_of(entry.console, outcome))
  })

  headings = [passed_heading] + Stage.all.map(stage => failed_heading(stage)) + [unnumbered_heading]
  var text = ""
  for heading in headings {
    text.add(section(heading, rows.filter(row => row.0 == heading).map(row => copy row.1)))
  }

  if rows.is_empty() { "No unit has a verdict.\n" } else { text }
}

// Lists the spent numbers and the chip IDs that need explaining. A number doesn't if it's on
// exactly one unit, which passed with it, and whose ID was given no other.
pub fn loose_ends(entries: [Entry]) -> Text {
  spent = Spent.from_entries(entries)
  section("Numbers spent on a unit that hasn't passed with them", spent.unconfirmed_numbers())
    + section("Numbers that may be on more than one unit", spent.shared_numbers())
    + section("Chip IDs given more than one number", spent.repeated_ids())
}

// Where the numbers went, in the order that the ledger first names them.
type Spent {
  holders: Map<Serial, List<Chip>> = Map(),
  given: Map<Chip, Set<Serial>> = Map(),
  passes: Set<(Chip, Serial)> = Set(),  // only those that are an ID's latest verdict
}

fn Spent.from_entries(entries: [Entry]) -> Spent {
  var spent = Spent {}
  for entry in entries {
    if entry.fact is :given(chip, serial) | :seen(chip, serial) {
      _ = spent.holders.get_or_insert(serial, []).push_unique(chip)
    }

    if entry.fact is :given(chip, serial) { spent.given.get_or_insert(chip, Set()).add(serial) }
  }

  for entry in latest_verdicts(entries) {
    if entry.fact is :finished(Outcome { chip: some(chip), verdict: :passed(serial), .. }) {
      spent.passes.add((chip, serial))
    }
  }

  spent
}

// This leaves out the numbers that either of the other lists has.
fn Spent.unconfirmed_numbers(self) -> List<Row> {
  var of_repeated_ids = Set<Serial>()
  for _, serials in @given {
    if serials.size > 1 { of_repeated_ids.add_all(serials) }
  }

  @holders.filter_map((serial, chips) => {
    [chip] = chips else return none
    if @passes.has((chip, serial)) or of_repeated_ids.has(serial) { return none }
    listing(serial, chips)
  })
}

fn Spent.shared_numbers(self) -> List<Row> {
  @holders.filter_map((serial, chips) => if chips.size > 1 { listing(serial, chips) } else { none })
}

fn Spent.repeated_ids(self) -> List<Row> {
  var rows = List<Row>()
  for chip, serials in @given {
    if serials.size > 1 { rows.push([chip, serials.keys().join(", ")]) }
  }

  rows
}

fn listing(serial: Serial, chips: [Chip]) -> Row { [serial, chips.join(", ")] }

// Units with no ID can't be told apart, so each of their verdicts is kept.
pub fn latest_verdicts(entries: [Entry]) -> List<Entry> {
  var units = List<Entry>(), met = Set<Chip>()
  for entry in reverse entries {
    :finished(outcome) = entry.fact else continue
    if outcome.chip is some(chip) and not met.add(chip) { continue }
    units.push(entry)
  }

  units.reversed()
}

const passed_heading: Text = "Passed"
const unnumbered_heading: Text = "Good, but the day's list ran out"

fn failed_heading(stage: Stage) -> Text { "Failed at the {stage.title}" }

fn heading_of(verdict: Verdict) -> Text {
  match verdict {
    :passed(_) => passed_heading
    :failed(stage, _) => failed_heading(stage)
    :unnumbered => unnumbered_heading
  }
}

fn row_of(console: Str, outcome: Outcome) -> Row {
  var row: Row = [outcome.chip else "unknown", console]
  match outcome.verdict {
    :passed(serial) => row.push(serial)
    :failed(_, fault) => row.push(fault.description())
    :unnumbered => {}
  }

  missed = outcome.missed_countdowns
  if missed > 0 {
    row.push("(the station missed {missed.with_noun("countdown", "countdowns")})")
  }

  row
}

fn section(heading: Str, rows: [Row]) -> Text {
  if rows.is_empty() { return "" }
  var text = "{heading}: {rows.size}\n"
  for line in unicode.format_table(rows, []).lines() { text.add("  {line}\n") }
  text
}
