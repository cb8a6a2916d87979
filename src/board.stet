// Where each console's task shows its state, and picks up the operator's instructions.
import tasks
import ./outcome { Outcome }
import ./protocol { Chip }

pub type State =
  | empty
  | working(chip: Chip?, is_silent: Bool)
  | judged(outcome: Outcome, is_silent: Bool)
  | paused
  | closed
  | unfinished

pub fn State.description(self) -> Text {
  words: Text = match self {
    :empty => "empty"
    :working(chip, _) => "working on unit {chip else "unknown"}"
    :judged(outcome, _) => outcome.description()
    :paused => "paused"
    :closed => "closed"
    :unfinished => "unfinished"
  }

  if self is :working(_, true) | :judged(_, true) { "silent, was {words}" } else { words }
}

// A unit that has gone silent may have been taken out.
pub fn State.is_held(self) -> Bool { self is :judged(Outcome { verdict: :unnumbered, .. }, false) }

pub type Instruction = pause | retest | retest_if_held

// `left` means that the console's task has ended.
pub type Acknowledgment = paused | retesting | declined | left

// The consoles are numbered in the order of `Station.consoles`.
pub shared port Board = Rows {
  show,
  state,
  post,
  next_instruction,
  acknowledge,
  leave,
  is_acknowledged,
  collect,
}

// `awaited` has the ticket of each instruction that hasn't been collected, and any acknowledgment
// of it.
pub type Rows { rows: List<Row>, last_ticket: Int = 0, awaited: Map<Int, Acknowledgment?> = Map() }

data Row {
  state: State = :empty,
  instructions: Deque<(Int, Instruction)> = Deque(),
  is_left: Bool = false,
}

// A console's task holds this, so that it leaves no instruction unacknowledged, however it ends.
pub unique type Duty { console: Size } cleanup Board.leave(console)

pub fn Duty.new(console: Size) -> Duty { Duty { console } }

const posted = tasks.Notify.new()
const acknowledged = tasks.Notify.new()

pub fn Rows.new(consoles: Size) -> Rows { Rows { rows: List.filled(consoles, Row {}) } }

fn Rows.show(edit self, console: Size, state: State) { @rows[console].state = state }

fn Rows.state(self, console: Size) -> State { @rows[console].state }

// Returns the instruction's ticket.
fn Rows.post(edit self, console: Size, instruction: Instruction) -> Int {
  @last_ticket += 1
  if @rows[console].is_left {
    @awaited[@last_ticket] = :left
  } else {
    @awaited[@last_ticket] = none
    @rows[console].instructions.push_back((@last_ticket, instruction))
    posted.derive(console).wake_all()
  }

  @last_ticket
}

fn Rows.next_instruction(edit self, console: Size) -> (Int, Instruction)? {
  @rows[console].instructions.pop_front()
}

fn Rows.acknowledge(edit self, ticket: Int, acknowledgment: Acknowledgment) {
  if @awaited.has(ticket) { @awaited[ticket] = acknowledgment }
  acknowledged.wake_all()
}

// The console keeps its state, and takes no more instructions.
fn Rows.leave(edit self, console: Size) {
  @rows[console].is_left = true
  while @next_instruction(console) is some((ticket, _)) { @acknowledge(ticket, :left) }
}

fn Rows.is_acknowledged(self, ticket: Int) -> Bool { @awaited.get(ticket) is some(some(_)) }

fn Rows.collect(edit self, ticket: Int) -> Acknowledgment? { try @awaited.swap_remove(ticket) }

// Every instruction is acknowledged, at the latest when its console's task ends. So this outlasts a
// cancel, and never takes an instruction that's still to be carried out for one that wasn't.
pub fn await_acknowledgment(ticket: Int) -> Acknowledgment {
  _ = tasks.uncanceled(forever, () => acknowledged.wait_until(() => Board.is_acknowledged(ticket)))
  Board.collect(ticket) else panic("only its acknowledgment ends the wait")
}

// Runs `wait`, and cancels it if the console gets a new instruction.
pub fn until_instruction<R: Any>(console: Size, wait: fn() -> R) -> R {
  tasks.cancel_on_wake(posted.derive(console), wait)
}
