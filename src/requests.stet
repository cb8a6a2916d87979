// What the operator can ask of a running station, and how it's answered.
import json { Json }
import semaphore
import tasks
import ./board { Board, Instruction }
import ./ledger { Book }
import ./protocol { Serial }

// Making room for many more would hold up the consoles for long enough to miss a countdown.
pub const max_numbers_left = 5_000_000

// Top-ups take turns, so that each one's numbers stay together.
pub shared port TopUps = semaphore.Semaphore

pub type Request = status | pause(console: Text) | retest(console: Text) | top_up(List<Serial>)

// This has what the command prints, or the reason why nothing was changed.
pub type Response = done(Text) | refused(Text)

pub Request is Json
pub Response is Json

pub fn answer(consoles: [Text], take request: Request) -> Response {
  match request {
    :status => :done(status(consoles))
    :pause(console) => steer(consoles, console, :pause)
    :retest(console) => steer(consoles, console, :retest)
    :top_up(list) => semaphore.with_permit(TopUps, () => top_up(consoles.size, list)) catch _ {
      :refused("the station is stopping")
    }
  }
}

// Returns once the console's own task has carried out the instruction, or turned it down.
fn steer(consoles: [Text], name: Text, instruction: Instruction) -> Response {
  index = consoles.find(name) else return :refused("{name} isn't one of the station's consoles")
  match board.await_acknowledgment(Board.post(index, instruction)) {
    :paused => :done("{name}: paused")
    :retesting => :done("{name}: retesting")
    :declined => :refused("the station is working on a unit at {name}; pause it first")
    :left if Board.state(index) is :closed => :refused("{name} has closed")
    :left => :refused("the station has finished with {name}")
  }
}

pub fn too_many_numbers() -> Response {
  :refused("the station can't hold more than {max_numbers_left.with_commas()} numbers")
}

fn top_up(consoles: Size, list: [Serial]) -> Response {
  if Book.numbers_left() + list.size > max_numbers_left { return too_many_numbers() }

  var added = 0
  for serial in list {
    if not tasks.yield_now() { return :refused("the station is stopping") }
    if Book.add_to_list(serial) { added += 1 }
  }

  text = "Added: {added}\n{numbers_left()}"
  if added > 0 { retest_held(consoles) }
  :done(text)
}

// Every console gets the instruction, since one may be saving a hold that it doesn't show yet. Only
// those that show one are waited for, since the others may be in a long queue for the ledger.
fn retest_held(consoles: Size) {
  var tickets = List<Int>()
  for index in 0..consoles {
    ticket = Board.post(index, :retest_if_held)
    if Board.state(index).is_held() { tickets.push(ticket) } else { _ = Board.collect(ticket) }
  }

  for ticket in tickets { _ = board.await_acknowledgment(ticket) }
}

fn status(consoles: [Text]) -> Text {
  var text = ""
  for index, name in consoles { text.add("{name}: {Board.state(index).description()}\n") }
  text + numbers_left()
}

fn numbers_left() -> Text { "Numbers left: {Book.numbers_left()}" }
