// Pseudo-terminals and serial lines.
import error
import net

// Has the terminal pass every byte on at once, with no echo, editing or flow control. Noise could
// otherwise stop its output, or a controller could hear its own banners. The speed is left alone.
pub fn make_raw(terminal: net.Conn) -> Bool {
  :ok(found) = Exec.modes(terminal) else return false
  var modes = copy found
  modes.set([:ignbrk, :brkint, :parmrk, :istrip, :inlcr, :igncr, :icrnl, :ixon, :ixoff], false)
  modes.set([:opost, :isig, :icanon, :echo, :echonl, :iexten], false)
  modes.set([:cread, :clocal], true)
  modes.set_character(:min, 1)
  modes.set_character(:time, 0)
  Exec.set_modes(terminal, modes) is :done
}

// `device` is held open so that the terminal outlasts the programs that open it by `name`.
pub type Pseudo { pub readonly master: net.Conn, pub readonly name: Text, device: net.Conn }

pub fn Pseudo.open() -> Pseudo {
  (master, device) = match Exec.open_terminal(24, 80) {
    :ok(first, second) => (first, second)
    :failed(reason) => fail error.other("can't open a pseudo-terminal: {reason}")
  }

  :ok(name) = Exec.terminal_name(device) else fail error.other("a pseudo-terminal has no name")
  if not make_raw(device) { fail error.other("can't set the modes of {name}") }
  Pseudo { master, name, device }
}
