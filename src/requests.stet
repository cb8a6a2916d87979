// What the operator can ask of a running station, and how it's answered.
import json { Json }
import ./board { Board }
import ./ledger { Book }

pub type Request = status

// This has what the command prints, or the reason why nothing was changed.
pub type Response = done(Text) | refused(Text)

pub Request is Json
pub Response is Json

pub fn answer(consoles: [Text], take request: Request) -> Response {
  match request {
    :status => :done(status(consoles))
  }
}

fn status(consoles: [Text]) -> Text {
  var text = ""
  for index, name in consoles { text.add("{name}: {Board.state(index).description()}\n") }
  text + numbers_left()
}

fn numbers_left() -> Text { "Numbers left: {Book.numbers_left()}" }
