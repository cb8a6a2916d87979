// Where each console's task shows its state to the operator.
import ./outcome { Outcome }
import ./protocol { Chip }

pub type State =
  | empty
  | working(chip: Chip?, is_silent: Bool)
  | judged(outcome: Outcome, is_silent: Bool)
  | closed
  | unfinished

pub fn State.description(self) -> Text {
  words: Text = match self {
    :empty => "empty"
    :working(chip, _) => "working on unit {chip else "unknown"}"
    :judged(outcome, _) => outcome.description()
    :closed => "closed"
    :unfinished => "unfinished"
  }

  if self is :working(_, true) | :judged(_, true) { "silent, was {words}" } else { words }
}

// The consoles are numbered in the order of `Station.consoles`.
pub shared port Board = Rows { show, state }

pub type Rows { rows: List<Row> }

data Row { state: State = :empty }

pub fn Rows.new(consoles: Size) -> Rows { Rows { rows: List.filled(consoles, Row {}) } }

fn Rows.show(edit self, console: Size, state: State) { @rows[console].state = state }

fn Rows.state(self, console: Size) -> State { @rows[console].state }
