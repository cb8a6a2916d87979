// What the operator can ask of a running station, and how it's answered.
import json { Json }
import ./board { Board, Order }
import ./ledger { Book }

pub type Request = status | pause(console: Text) | retest(console: Text)

// This has what the command prints, or the reason why nothing was changed.
pub type Response = done(Text) | refused(Text)

pub Request is Json
pub Response is Json

pub fn answer(consoles: [Text], take request: Request) -> Response {
  match request {
    :status => :done(status(consoles))
    :pause(console) => steer(consoles, console, :pause)
    :retest(console) => steer(consoles, console, :retest)
  }
}

// Returns once the console's own task has carried out the order, or turned it down.
fn steer(consoles: [Text], name: Text, order: Order) -> Response {
  index = consoles.find(name) else return :refused("{name} isn't one of the station's consoles")
  match board.await_answer(Board.post(index, order)) {
    :paused => :done("{name}: paused")
    :retesting => :done("{name}: retesting")
    :declined => :refused("the station is working on a unit at {name}; pause it first")
    :left if Board.state(index) is :closed => :refused("{name} has closed")
    :left => :refused("the station has finished with {name}")
  }
}

fn status(consoles: [Text]) -> Text {
  var text = ""
  for index, name in consoles { text.add("{name}: {Board.state(index).description()}\n") }
  text + numbers_left()
}

fn numbers_left() -> Text { "Numbers left: {Book.numbers_left()}" }
