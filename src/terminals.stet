// Pseudo-terminals and serial lines.
import error
import io
import net
import ./station { Consoles }

// Has the terminal pass every byte on at once, with no echo, editing or flow control. Noise could
// otherwise stop its output, or a controller could hear its own banners. The speed is left alone.
fn make_raw(terminal: net.Conn) -> Bool {
  :ok(found) = Exec.modes(terminal) else return false
  var modes = copy found
  modes.set([:ignbrk, :brkint, :parmrk, :istrip, :inlcr, :igncr, :icrnl, :ixon, :ixoff], false)
  modes.set([:opost, :isig, :icanon, :echo, :echonl, :iexten], false)
  modes.set([:cread, :clocal], true)
  modes.set_character(:min, 1)
  modes.set_character(:time, 0)
  Exec.set_modes(terminal, modes) is :done
}

// `device` is held open so that the terminal outlasts the programs that open it by `name`.
pub type Pseudo { pub readonly master: net.Conn, pub readonly name: Text, device: net.Conn }

pub fn Pseudo.open() -> Pseudo {
  (master, device) = match Exec.open_terminal(24, 80) {
    :ok(first, second) => (first, second)
    :failed(reason) => fail error.other("can't open a pseudo-terminal: {reason}")
  }

  :ok(name) = Exec.terminal_name(device) else fail error.other("a pseudo-terminal has no name")
  if not make_raw(device) { fail error.other("can't set the modes of {name}") }
  Pseudo { master, name, device }
}

pub type Lines { terminals: List<net.Conn> = [] }

pub fn Lines.open(paths: [Path]) -> Lines {
  var lines = Lines {}
  for index, path in paths {
    terminal = match Exec.open_stream(path, :both) {
      :ok(opened) => opened
      :failed(:invalid) => fail not_a_terminal(path)
      :failed(reason) => fail io.error(path, reason)
    }

    if not make_raw(terminal) { fail not_a_terminal(path) }

    // Two readers would each get part of the unit's output.
    if paths[..index].any(earlier => io.is_same_file(earlier, path)) {
      fail error.other("{path.display()} is named twice")
    }

    lines.terminals.push(terminal)
  }

  lines
}

fn not_a_terminal(path: Path) -> error.Error { error.other("{path.display()} isn't a terminal") }

// No terminal holds this much, so only one that never pauses is cut off.
const max_backlog = 1 << 20

pub Lines is Consoles {
  // If the terminal has closed, the next read says so.
  fn backlog(self, console: Size) -> List<u8> {
    var bytes = List<u8>()
    while bytes.size < max_backlog {
      if Net.read_some(@terminals[console], edit bytes, 4096) is not :ok(1..) { break }
    }

    bytes
  }

  fn read(self, console: Size) -> Consoles.read {
    var bytes = List<u8>()
    match Net.read(@terminals[console], edit bytes, 4096) {
      :ok(_) => :received(bytes)
      :closed | :malformed => :closed
      :timed_out => :timed_out
      :canceled => :canceled
    }
  }

  // If the terminal has closed, the next read says so.
  fn write(self, console: Size, bytes: [u8]) { _ = Net.write_some(@terminals[console], bytes) }
}
