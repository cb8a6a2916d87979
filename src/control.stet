// The socket by which a command reaches the station that's using a ledger. A connection carries one
// request and then its response, as lines of JSON.
import error
import file_details
import io
import json { Json }
import net
import streams
import system
import tasks
import unix
import ./protocol { Serial }
import ./requests { Request, Response }

const request_timeout = 5s
const max_line_bytes = 1 << 16  // The longest path that can name a console fits, even escaped.
const numbers_in_a_line = 1000
const max_callers = 128
const spare_descriptors = 32

// A top-up's numbers are sent ahead of it, so that no line takes the station long to read.
type Line = numbers(List<Serial>) | request(Request)

Line is Json

// Counts the numbers in all the requests that are under way, so that they can't fill the memory.
shared port Intake = Tally { add }

type Tally { numbers: Int = 0 }

fn Tally.add(edit self, count: Int) -> Int {
  @numbers += count
  @numbers
}

// This is absolute, since a relative path to a socket can only have 103 bytes.
fn socket_in(folder: Path) -> Path { system.any_path("{io.real_path(folder)}/station.sock") }

// Answers requests until it's canceled. Call this while holding the ledger's lock.
pub fn serve(folder: Path, consoles: Size, answer: concurrent fn(take Request) -> Response) {
  // Not every disk can hold a socket, and the units can be tested without one.
  listener = listen(folder) catch e {
    Log.line("countdown: this station can't be reached from another terminal: {e}")
    _ = tasks.sleep(forever)
    return
  }

  with Intake = Tally {} {
    tasks.workers(
      max_tasks: callers_at_once(consoles),
      () => listener.next_client(),
      caller => serve_caller(caller, answer),
    )
  }

  // The next station replaces a socket that's left behind.
  as_cleanup(() => io.remove(socket_in(folder), durable: false)) catch _ {}
}

fn listen(folder: Path) -> net.Conn {
  socket = socket_in(folder)
  io.remove(socket, durable: false)
  listener = net.listen_at(socket)
  file_details.chmod(socket, 0o600)
  listener
}

// The station would stop if callers left it no descriptor to open the ledger with. Each console has
// one for its terminal, and another while it waits for the ledger.
fn callers_at_once(consoles: Size) -> Int {
  :ok(descriptors, _) = Process.resource_limit(:files) else return 1
  (descriptors - 2 * consoles - spare_descriptors).clamp(1, max_callers)
}

fn serve_caller(caller: net.Conn, answer: fn(take Request) -> Response) {
  var counted = 0
  response: Response = if is_trusted(caller) {
    answer(tasks.limit_waits(request_timeout, () => read_request(caller, edit counted))) catch e {
      if e is TooMany(_) {
        requests.too_many_numbers()
      } else {
        :refused("the station couldn't read the request")
      }
    }
  } else {
    :refused("only the station's user, or root, can reach it")
  }

  _ = Intake.add(-counted)

  // The request may be what ended the station. If the caller has gone, there's nobody to tell.
  tasks.uncanceled(request_timeout, () => caller.add("{json.encode(response)}\n")) catch _ {}
  Net.close(caller)
}

// The socket's mode keeps others out too, but it's only set once the socket is there.
fn is_trusted(caller: net.Conn) -> Bool {
  :known(peer) = Sockets.peer_credentials(caller) else return false
  peer.user == 0 or peer.user == Process.user()
}

data CutShort {}
data TooMany {}

// `counted` is how many numbers this request has added to the intake.
fn read_request(caller: net.Conn, edit counted: Int) -> Request {
  var lines = streams.LineReader.new_fail_fast(max_line_bytes)
  var list = List<Serial>()
  while tasks.yield_now() and caller.next_line(edit lines) {
    match json.decode<Line>(lines.line()) {
      :numbers(more) => {
        counted += more.size
        if Intake.add(more.size) > requests.max_numbers_left { fail TooMany {} }
        list.append(more)
      }
      :request(:top_up(rest)) => return :top_up(list + rest)
      :request(request) => return request
    }
  }

  fail CutShort {}
}

fn send_request(station: net.Conn, request: Request) {
  :top_up(list) = request else return send_line(station, :request(request))
  for part in list.chunks(numbers_in_a_line) { send_line(station, :numbers(part)) }
  send_line(station, :request(:top_up([])))
}

fn send_line(station: net.Conn, line: Line) { station.add("{json.encode(line)}\n") }

// Returns what the command is to print, once the request has taken effect.
pub fn ask(folder: Path, request: Request) -> Text {
  response = tasks.limit_waits(request_timeout, () => {
    station = try connect(folder)
    exchange(station, request) catch _ { none }
  }) else fail error.other("the station didn't answer; the request may still be carried out")

  match response {
    :done(text) => text
    :refused(reason) => fail error.other("{system.unquoted_line(reason)}")
  }
}

// Returns none if the time runs out.
fn connect(folder: Path) -> net.Conn? {
  socket = socket_in(folder) catch io.Error { reason: :missing, .. } { fail no_station(folder) }
  match Net.connect(net.socket_at(socket), 0) {
    :ok(station) => station
    :refused(_) => fail no_station(folder)
    :denied => fail error.other("only the station's user, or root, can reach it")
    :too_many => fail error.other("too many files are open")
    :timed_out | :canceled | :malformed => none
  }
}

fn no_station(folder: Path) -> error.Error { error.other("no station is using {folder.display()}") }

fn exchange(station: net.Conn, request: Request) -> Response {
  send_request(station, request) catch _ {}  // It may have been refused before its end.
  var lines = streams.LineReader.new(system.no_limit)
  if not station.next_line(edit lines) { fail CutShort {} }
  json.decode<Response>(lines.line())
}
