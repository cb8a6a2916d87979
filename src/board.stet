// Where each console's task shows its state to the operator, and picks up the operator's orders.
import tasks
import ./outcome { Outcome }
import ./protocol { Chip }

pub type State =
  | empty
  | working(chip: Chip?, is_silent: Bool)
  | judged(outcome: Outcome, is_silent: Bool)
  | paused
  | closed
  | unfinished

pub fn State.description(self) -> Text {
  words: Text = match self {
    :empty => "empty"
    :working(chip, _) => "working on unit {chip else "unknown"}"
    :judged(outcome, _) => outcome.description()
    :paused => "paused"
    :closed => "closed"
    :unfinished => "unfinished"
  }

  if self is :working(_, true) | :judged(_, true) { "silent, was {words}" } else { words }
}

// A unit that has gone silent may have been taken out.
pub fn State.is_held(self) -> Bool { self is :judged(Outcome { verdict: :unnumbered, .. }, false) }

pub type Order = pause | retest | retest_if_held

// `left` means that the console's task has ended.
pub type Answer = paused | retesting | declined | left

// The consoles are numbered in the order of `Station.consoles`.
pub shared port Board = Rows { show, state, post, next_order, answer, leave, is_answered, collect }

// `awaited` has the ticket of each order that hasn't been collected, and any answer to it.
pub type Rows { rows: List<Row>, last_ticket: Int = 0, awaited: Map<Int, Answer?> = Map() }

data Row { state: State = :empty, orders: Deque<(Int, Order)> = Deque(), is_left: Bool = false }

// A console's task holds this, so that it leaves no order unanswered, however it ends.
pub unique type Duty { console: Size } cleanup Board.leave(console)

pub fn Duty.new(console: Size) -> Duty { Duty { console } }

const posted = tasks.Notify.new()
const answered = tasks.Notify.new()

pub fn Rows.new(consoles: Size) -> Rows { Rows { rows: List.filled(consoles, Row {}) } }

fn Rows.show(edit self, console: Size, state: State) { @rows[console].state = state }

fn Rows.state(self, console: Size) -> State { @rows[console].state }

// Returns the order's ticket.
fn Rows.post(edit self, console: Size, order: Order) -> Int {
  @last_ticket += 1
  if @rows[console].is_left {
    @awaited[@last_ticket] = :left
  } else {
    @awaited[@last_ticket] = none
    @rows[console].orders.push_back((@last_ticket, order))
    posted.derive(console).wake_all()
  }

  @last_ticket
}

fn Rows.next_order(edit self, console: Size) -> (Int, Order)? { @rows[console].orders.pop_front() }

fn Rows.answer(edit self, ticket: Int, answer: Answer) {
  if @awaited.has(ticket) { @awaited[ticket] = answer }
  answered.wake_all()
}

// The console keeps its state, and takes no more orders.
fn Rows.leave(edit self, console: Size) {
  @rows[console].is_left = true
  while @next_order(console) is some((ticket, _)) { @answer(ticket, :left) }
}

fn Rows.is_answered(self, ticket: Int) -> Bool { @awaited.get(ticket) is some(some(_)) }

fn Rows.collect(edit self, ticket: Int) -> Answer? { try @awaited.swap_remove(ticket) }

// Every order is answered, at the latest when its console's task ends. So this outlasts a cancel,
// and never takes an order that's still to be carried out for one that wasn't.
pub fn await_answer(ticket: Int) -> Answer {
  _ = tasks.uncanceled(forever, () => answered.wait_until(() => Board.is_answered(ticket)))
  Board.collect(ticket) else panic("only its answer ends the wait")
}

// Runs `wait`, and cancels it if the console gets a new order.
pub fn until_order<R: Any>(console: Size, wait: fn() -> R) -> R {
  tasks.cancel_on_wake(posted.derive(console), wait)
}
