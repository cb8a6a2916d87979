import ./protocol { Answer, Banner, Reply, SelfTest }

const ann: Chip = "0000000a"
const bo: Chip = "0000000b"

fn at(boot: u32, chip: Chip = ann) -> Address { Address { chip, boot } }

fn Slot.reply(edit self, from: Address, says: Answer) -> List<Notice> {
  @hear(:reply(Reply { from, says }))
}

// Starts a boot, and takes it as far as the banner. Returns the notices of its start.
fn Slot.boot_to(edit self, from: Address, last: Banner) -> List<Notice> {
  notices = @hear(:banner(:rom)) + @reply(from, :in_rom)
  for banner in Banner.all[1..Int(last) + 1] { expect @hear(:banner(banner)).is_empty() }
  notices
}

// Returns a slot whose unit has passed its tests in boot 1, and is to be given LE-1.
fn writing() -> Slot {
  var slot = Slot.new()
  _ = slot.reply(at(1), :in_menu(none))
  for which in SelfTest.all {
    expect slot.command() == :order(at(1), :test(which)) and slot.wants_number() is none
    _ = slot.reply(at(1), :passed(which))
  }

  expect slot.wants_number() == (ann, none)
  slot.give_number("LE-1")
  slot
}

fn finished(verdict: Verdict, missed_countdowns: Int = 0) -> Notice {
  :finished(Outcome { chip: ann, verdict, missed_countdowns })
}

test "a unit passes once it shows its number after a restart" {
  var slot = writing()
  expect slot.command() == :order(at(1), :write("LE-1"))
  _ = slot.reply(at(1), :written("LE-1"))
  expect slot.reply(at(1), :in_menu("LE-1")) == [:holds(ann, "LE-1")]
  expect slot.command() == :order(at(1), :reboot)
  expect slot.boot_to(at(2), :countdown).is_empty() and slot.presses_key()
  expect slot.reply(at(2), :in_menu("LE-1")) == [:holds(ann, "LE-1"), finished(:passed("LE-1"))]
  expect slot.fall_silent().is_empty()
}

test "a restart during the write has it written again" {
  var slot = writing()
  expect slot.reply(at(2), :in_menu(none)) == [:restarted(:serial_write)]
  expect slot.command() == :order(at(2), :write("LE-1"))
}

test "a unit that's swapped in during the write doesn't get the number" {
  var slot = writing()
  _ = slot.reply(at(1, bo), :in_menu(none))
  expect slot.command() == :order(at(1, bo), :test(:interlock))
}

test "a number that's lost three times fails the unit" {
  var slot = writing()
  for boot in [u32(1), 2] {
    _ = slot.reply(at(boot), :written("LE-1"))
    expect slot.reply(at(boot + 1), :in_menu("LE-0")) == [:holds(ann, "LE-0")]
    slot.give_number("LE-1")
  }

  _ = slot.reply(at(3), :written("LE-1"))
  expect slot.reply(at(4), :in_menu(none)) == [finished(:failed(:serial_check, :number_lost))]
}

test "a late answer for a withdrawn number is no wrong write, but a second one is" {
  var slot = writing()
  slot.withdraw_number()
  slot.give_number("LE-2")
  expect slot.reply(at(1), :written("LE-1")) == [:holds(ann, "LE-1")]
  expect slot.command() == :order(at(1), :write("LE-2"))
  _ = slot.reply(at(1), :written(each<Serial>("LE-1", "LE-2")))
  expect slot.command() == :order(at(1), :reboot)
}

test "five restarts in a row are a loop, at the furthest stage that they reached" {
  var slot = Slot.new()
  for index, last in [Banner.loader, :loader, :rom, :loader, :memory] {
    expect slot.boot_to(at(u32(index)), last).all(notice => notice is not :finished(_))
  }

  expect slot.boot_to(at(5), :loader) == [finished(:failed(:loader, :restart_loop))]
  for boot in 6..20 { expect slot.boot_to(at(u32(boot)), :loader).is_empty() }
}

test "restarts with missed countdowns between them don't add up to a loop" {
  miss = each(Banner.countdown, :application)
  var slot = Slot.new()
  for boot in 0..50 {
    last: Banner = if boot % 5 == 4 { miss } else { :loader }
    expect slot.boot_to(at(u32(boot)), last).all(notice => notice is not :finished(_))
  }
}

test "a missed countdown is retried without end" {
  var slot = Slot.new()
  expect slot.boot_to(at(0), :application) == [:arrived(ann)]
  for count in 1..1000 {
    expect slot.command() == :order(at(u32(count - 1)), :reboot)
    expect slot.fall_silent() == [:out_of_reach]
    expect slot.boot_to(at(u32(count)), :application) == [:missed_countdown(count)]
  }
}

test "the next unit's restarts in its countdown are counted from none" {
  var slot = Slot.new()
  for boot in 0..9 { _ = slot.boot_to(at(u32(boot)), :countdown) }
  for boot in 0..30 {
    notices = slot.boot_to(at(u32(boot), bo), :countdown)
    expect notices.has(:loops_in_countdown) == (boot == 10)
  }
}

test "silence is a hang at the last stage, unless nothing has been heard" {
  var slot = Slot.new()
  expect slot.fall_silent().is_empty()
  _ = slot.boot_to(at(1), :memory)
  expect slot.fall_silent() == [finished(:failed(:memory, :hang))]
  expect slot.fall_silent().is_empty()
}

test "a hang with no ID isn't put down to the unit that was there before" {
  var slot = writing()
  _ = slot.refuse_number(:list_used_up)
  _ = slot.hear(:banner(:memory))
  expect slot.fall_silent()
    == [:finished(Outcome { chip: none, verdict: :failed(:memory, :hang), missed_countdowns: 0 })]
}

test "a restart straight after the last test doesn't hide the number that a unit came with" {
  var slot = Slot.new()
  _ = slot.reply(at(1), :in_menu("OLD-1"))
  for which in SelfTest.all { _ = slot.reply(at(1), :passed(which)) }
  _ = slot.boot_to(at(2), :countdown)
  expect slot.wants_number() is none
  _ = slot.reply(at(2), :in_menu("OLD-1"))
  expect slot.wants_number() == (ann, "OLD-1")
}

test "a unit that loses the number that it came with isn't taken for a blank one" {
  var slot = Slot.new()
  _ = slot.reply(at(1), :in_menu("OLD-1"))
  _ = slot.reply(at(2), :in_menu(none))
  for which in SelfTest.all { _ = slot.reply(at(2), :passed(which)) }
  expect slot.wants_number() == (ann, "OLD-1")
}

test "finishing the tests starts the count of restarts again" {
  var slot = Slot.new()
  for boot in 0..3 { _ = slot.boot_to(at(u32(boot)), :loader) }
  expect slot.boot_to(at(3), :countdown) == [:restarted(:loader)]
  _ = slot.reply(at(3), :in_menu(none))
  for which in SelfTest.all { _ = slot.reply(at(3), :passed(which)) }
  for boot in 4..8 {
    expect slot.reply(at(u32(boot)), :in_menu(none)) == [:restarted(:serial_write)]
  }

  expect slot.reply(at(8), :in_menu(none)) == [finished(:failed(:serial_write, :restart_loop))]
}

test "finishing the write starts the count again, and a later loop is filed by its own boots" {
  var slot = writing()
  for boot in 2..6 {
    expect slot.reply(at(u32(boot)), :in_menu(none)) == [:restarted(:serial_write)]
  }

  _ = slot.reply(at(5), :written("LE-1"))
  expect slot.boot_to(at(6), :memory).is_empty()
  for boot in 7..11 {
    expect slot.boot_to(at(u32(boot)), :memory) == [:restarted(:memory)]
  }

  expect slot.boot_to(at(11), :memory) == [finished(:failed(:memory, :restart_loop))]
}

test "a loop after a missed countdown isn't filed under a stage that was reached before it" {
  var slot = Slot.new()
  _ = slot.boot_to(at(0), :loader)
  _ = slot.boot_to(at(1), each(Banner.countdown, :application))
  for boot in 2..7 { _ = slot.boot_to(at(u32(boot)), :memory) }
  expect slot.boot_to(at(7), :memory) == [finished(:failed(:memory, :restart_loop), 1)]
}

test "a slot is busy from a unit's first banner until its verdict" {
  var slot = Slot.new()
  expect not slot.is_busy()
  _ = slot.hear(:banner(:rom))
  expect slot.is_busy()
  _ = slot.fall_silent()
  expect not slot.is_busy()
}

// Returns a slot whose unit failed its first test in boot 1, after one missed countdown.
fn failed() -> Slot {
  var slot = Slot.new()
  _ = slot.boot_to(at(0), :application)
  _ = slot.reply(at(1), :in_menu(none))
  expect slot.reply(at(1), :failed(:interlock))
    == [finished(:failed(:self_test, :failed_test(:interlock)), 1)]

  slot
}

test "after its verdict, a unit gets no key and no order" {
  var slot = failed()
  expect slot.command() == :hello
  expect slot.boot_to(at(2), each(Banner.all)).is_empty()
  expect slot.command() == :hello and not slot.presses_key()
}

test "a unit that comes back after five silent seconds is tested afresh" {
  var slot = failed()
  expect slot.fall_silent().is_empty()
  expect slot.reply(at(2), :in_menu(none)) == [:arrived(ann)]
  expect slot.command() == :order(at(2), :test(:interlock))
}

test "a unit with no ID isn't given the misses of the one before" {
  var slot = failed()
  _ = slot.hear(:banner(:rom))
  expect slot.fall_silent()
    == [:finished(Outcome { chip: none, verdict: :failed(:rom, :hang), missed_countdowns: 0 })]
}

test "the next unit is taken up after one that looped without giving its ID" {
  var slot = Slot.new()
  for _ in 0..6 { _ = slot.hear(:banner(:rom)) }
  expect slot.is_done()
  expect slot.boot_to(at(1), :loader) == [:arrived(ann)] and slot.presses_key()
}

test "a retested unit is restarted first, and no late result from that boot counts" {
  var slot = Slot.for_retest()
  expect slot.reply(at(1), each(Answer.in_menu(none), :in_application)) == [:arrived(ann)]
  for which in SelfTest.all { expect slot.reply(at(1), :passed(which)).is_empty() }
  expect slot.reply(at(1), :failed(:fan)).is_empty()
  expect slot.command() == :order(at(1), :reboot) and slot.wants_number() is none
  expect slot.reply(at(2), :in_menu(none)).is_empty()
  expect slot.command() == :order(at(2), :test(:interlock))
}

test "a retested unit that's found booting isn't restarted" {
  var slot = Slot.for_retest()
  _ = slot.hear(:banner(each(Banner.all[..4])))
  _ = slot.reply(at(1), :in_menu(none))
  expect slot.command() == :order(at(1), :test(:interlock))
}

test "a retested unit that goes silent at its menu has hung at the self-test" {
  var slot = Slot.for_retest()
  _ = slot.reply(at(1), :in_menu(none))
  expect slot.fall_silent() == [finished(:failed(:self_test, :hang))]
}

// The unit has exactly that much left of eight seconds. Returns what it gets when they're up.
fn Slot.run_out(edit self, left: Duration) -> Notice? {
  @spend(left - 1us)
  expect @check_time_limit(8s) is none
  @spend(1us)
  @check_time_limit(8s)
}

fn too_slow(stage: Stage, chip: Chip? = ann, missed_countdowns: Int = 0) -> Notice {
  :finished(Outcome { chip, verdict: :failed(stage, :too_slow), missed_countdowns })
}

test "a unit's time runs from its first banner, even if its ID comes later" {
  var slot = each(Slot.new(), Slot.for_retest())
  expect slot.run_out(1h) is none
  _ = slot.hear(:banner(:rom))
  slot.spend(3s)
  _ = slot.reply(at(1), :in_menu(none))
  expect slot.run_out(5s) == too_slow(:self_test)
  expect slot.run_out(1h) is none and slot.command() == :hello
}

test "a slow unit is filed under its latest boot's stage, and the ID from an earlier one" {
  var slot = writing()
  slot.spend(6s)
  _ = slot.hear(:banner(:memory))
  expect slot.run_out(2s) == too_slow(:memory)
}

test "a slow unit of which only a result was heard is taken to be at its menu" {
  var slot = Slot.new()
  _ = slot.reply(at(1), :passed(:fan))
  expect slot.run_out(8s) == too_slow(:self_test)
}

test "the next unit gets its full time, whether or not the last one gave its ID" {
  var slot = Slot.new()
  if each(true, false) { _ = slot.reply(at(1), :in_rom) }
  _ = slot.hear(:banner(:memory))
  slot.spend(6s)
  _ = slot.boot_to(at(1, bo), :loader)
  expect slot.run_out(8s) == too_slow(:loader, bo)
}

test "a boot whose countdown is missed costs no time, and the boots before it still do" {
  var slot = Slot.new()
  _ = slot.boot_to(at(1), :memory)
  slot.spend(3s)
  _ = slot.boot_to(at(2), :loader)
  slot.spend(4s)
  _ = slot.hear(:banner(each(Banner.countdown, :application)))
  expect slot.run_out(1h) is none
  _ = slot.boot_to(at(3), :rom)
  expect slot.run_out(5s) == too_slow(:rom, missed_countdowns: 1)
}

test "a unit whose time runs out in a countdown fails once that's caught" {
  var slot = Slot.new()
  _ = slot.boot_to(at(1), :countdown)
  expect slot.run_out(8s) is none and slot.presses_key()
  _ = slot.reply(at(1), :in_menu(none))
  expect slot.check_time_limit(8s) == too_slow(:self_test)
}

fn slow_and_nameless() -> Slot {
  var slot = Slot.new()
  _ = slot.hear(:banner(:memory))
  expect slot.run_out(8s) == too_slow(:memory, none)
  slot
}

test "a slow unit with no ID gets no second verdict for being taken out" {
  var slot = slow_and_nameless()
  expect slot.fall_silent().is_empty()
  slot.end_silence(:banner(:rom))
  expect slot.boot_to(at(1), :loader) == [:arrived(ann)] and slot.is_busy()
}

test "a slow unit of which only a result was heard is a new arrival if it boots after a silence" {
  var slot = Slot.new()
  _ = slot.reply(at(1), :passed(:fan))
  expect slot.run_out(8s) is not none and slot.fall_silent().is_empty()
  slot.end_silence(:banner(:rom))
  expect slot.boot_to(at(2), :loader) == [:arrived(ann)] and slot.is_busy()
}

test "a slow unit is left alone if its ID comes later in that boot, but the next is taken up" {
  var slot = slow_and_nameless()
  if each(true, false) {
    _ = slot.reply(at(1), :in_application)
    expect slot.is_done() and slot.command() == :hello
    expect slot.boot_to(at(2), :countdown).is_empty() and not slot.presses_key()
  }

  expect slot.boot_to(at(1, bo), :loader) == [:arrived(bo)]
  expect slot.run_out(8s) == too_slow(:loader, bo)
}
