const chip: Chip = "0000000a"
const first_boot = Address { chip, boot: 0 }

// Runs the controller between two times in milliseconds, and returns what it printed.
fn Controller.run(edit self, from: Int, to: Int) -> Text {
  var output = ""
  for ms in from..=to by 10 { output.add(@run_until(1ms * ms)) }
  output
}

fn at_menu(kind: Kind) -> Controller {
  var unit = Controller.new(chip, kind, 0s)
  _ = unit.run(0, 700)
  unit.receive([protocol.menu_key], 700ms)
  _ = unit.run(700, 700)
  unit
}

test "the key opens the menu for one second, and not before or after" {
  ms = each(690, 700, 1690, 1700)
  var unit = Controller.new(chip, :healthy, 0s)
  _ = unit.run(0, ms)
  unit.receive([protocol.menu_key], 1ms * ms)
  expect unit.run(ms, 3000).contains("Service menu") == (700 <= ms < 1700)
}

test "a unit that loops in its countdown prints one prompt a boot, and no key opens its menu" {
  var unit = Controller.new(chip, :loops_in_countdown, 0s), output = ""
  for ms in 0..=2100 by 10 {
    output.add(unit.run(ms, ms))
    unit.receive([protocol.menu_key], 1ms * ms)
  }

  expect output.count(Banner.countdown.text) == 3 and unit.address.boot == 3
  expect not output.contains("Service menu") and not output.contains(Banner.application.text)
}

test "a write is stored even if a restart cuts off its reply" {
  var unit = at_menu(:healthy)
  unit.receive(Command.order(first_boot, :write("LE-1")).frame(), 700ms)
  unit.restart(710ms)
  expect not unit.run(710, 3000).contains("written") and unit.serial == "LE-1"
}

test "an order for another boot or unit is answered with this one's address" {
  to = each(Address { chip, boot: 1 }, Address { chip: "0000000b", boot: 0 })
  var unit = at_menu(:healthy)
  unit.receive(Command.order(to, :write("LE-1")).frame(), 700ms)
  expect unit.run(700, 1000).contains(Reply { from: first_boot, says: :in_menu(none) }.frame())
  expect unit.serial is none
}

test Kind.parse {
  "healthy"            => :healthy
  "loops:loader"       => :loops(:loader)
  "loops:countdown"    => :loops_in_countdown
  "hangs:countdown"    => none
  "fails:laser"        => :fails_test(:laser)
  "deaf:2"             => :deaf(2)
  "holds:LE-1"         => :holds("LE-1")
  "deaf:-1"            => none
  "hangs"              => none
  "loops:serial_check" => none
}
