// Runs the simulated controllers in real time, each on a pseudo-terminal.
import error
import file_details
import io
import random
import system
import tasks
import ../terminals { Pseudo }
import ./bay { Bay, Conditions, Event, Plan }

const tick = 10ms

type Wired { name: Text, bay: Bay, terminal: Pseudo }

// Links FOLDER/slot1 and so on to the terminals, and runs until it's canceled.
pub fn run(folder: Path, plans: [Plan], conditions: Conditions, seed: Int) {
  io.make_folders(folder)
  _lock = io.lock("{folder}/", 0s) catch io.Error { reason: :busy, .. } {
    fail error.other("another rack is using {folder.display()}")
  }

  var slots = List<Wired>()
  for index, plan in plans {
    bay = Bay.new(plan, conditions, random.stream(seed, index))
    slots.push(Wired { name: "slot{index + 1}", bay, terminal: Pseudo.open() })
  }

  // A link that's left behind would lead to whichever terminal gets that number next.
  remove_links(folder)
  link_and_serve(folder, edit slots, seed) catch e {
    as_cleanup(() => remove_links(folder)) catch _ {}  // `e` is the failure to report.
    fail e
  }

  as_cleanup(() => remove_links(folder))
}

fn link_and_serve(folder: Path, edit slots: List<Wired>, seed: Int) {
  for slot in slots {
    file_details.make_symlink(system.any_path(slot.terminal.name), "{folder}/{slot.name}")
  }

  Console.print("The rack is on, with seed {seed}.")
  start = Clock.monotonic()
  while tasks.sleep(tick) is :woke {
    now = Clock.monotonic() - start
    for edit slot in slots { slot.exchange(now) }
  }
}

// A link to anything but a pseudo-terminal isn't a rack's, and may be a real console's.
fn remove_links(folder: Path) {
  for name in io.list_names(folder) {
    if name.strip_prefix("slot")?.to_u64() is none { continue }
    link: Path = "{folder}/{name}"
    if file_details.metadata(link, follow: false)?.kind != :link { continue }
    if file_details.link_target(link).starts_with("/dev/pts/") { io.remove(link) }
  }
}

fn Wired.exchange(edit self, now: Duration) {
  var typed = List<u8>()
  if Net.read_some(@terminal.master, edit typed, 4096) is not :ok(_) {
    fail error.other("the terminal of {@name} has closed")
  }

  @bay.receive(typed, now)

  // As on a serial line, output that nobody has room for is lost.
  printed = @bay.run_until(now)
  if not printed.is_empty() { _ = Net.write_some(@terminal.master, printed) }
  for event in @bay.take_events() { Console.print("{@name}: {describe(event)}") }
}

fn describe(event: Event) -> Text {
  match event {
    :inserted(chip, kind) => "unit {chip} put in, {kind}"
    :restarted(chip) => "unit {chip} restarted by surprise"
    :stored(chip, serial) => "unit {chip} stored {serial}"
  }
}
