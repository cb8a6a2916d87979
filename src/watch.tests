// These tests wire a Watch to a simulated bay, and step the time by hand.
import random
import ./outcome { Outcome, Stage, Verdict }
import ./protocol { Address, Banner, Reply }
import ./simulator/bay { Bay, Conditions, Plan }
import ./simulator/controller { Kind }
import ./numbers { Numbers }

type Bench {
  bay: Bay,
  watch: Watch = Watch.new(),
  numbers: Numbers = Numbers.new(),
  elapsed: Duration = 0s,
  unread: List<u8> = [],
  notices: List<Notice> = [],
  unreadable: List<Banner> = [],
}

fn Bench.new(plan: Plan, conditions: Conditions = Conditions {}, seed: u16 = 0) -> Bench {
  Bench { bay: Bay.new(plan, conditions, random.new(seed)) }
}

// Time passes for the unit while the station does nothing.
fn Bench.freeze(edit self, time: Duration) {
  end = @elapsed + time
  while @elapsed < end {
    @elapsed += 20ms
    var output = @bay.run_until(@elapsed)
    for banner in @unreadable {
      output = output.replace(banner.text, "#".repeat(banner.text.size))
    }

    @unread.append(output)
  }
}

fn Bench.step(edit self) {
  @freeze(20ms)
  now = MonotonicTime.distant_past() + @elapsed
  @notices.append(@watch.take_in(replace(edit @unread, []), () => now))
  if @watch.slot.wants_number() is some((chip, own)) {
    (@watch.slot.give_number(@numbers.give(chip, own, ["LE-1", "LE-2"]))) catch refusal {
      @notices.push(@watch.slot.refuse_number(refusal))
    }
  }

  if @watch.message_due(now) is some(message) { @bay.receive(message, @elapsed) }
}

fn Bench.outcomes(self) -> List<Outcome> {
  @notices.filter_map(notice => if notice is :finished(outcome) { outcome } else { none })
}

fn Bench.run(edit self, time: Duration) {
  end = @elapsed + time
  while @elapsed < end { @step() }
}

fn Bench.first_outcome(edit self) -> Outcome {
  while @outcomes().is_empty() {
    expect @elapsed < 10m
    @step()
  }

  copy @outcomes()[0]
}

table Case        | kind: Kind            | verdict: Verdict {
  healthy         | :healthy              | :passed("LE-1")
  deaf            | :deaf(7)              | :passed("LE-1")
  hangs_in_rom    | :hangs(:rom)          | :failed(:rom, :hang)
  hangs_in_memory | :hangs(:memory)       | :failed(:memory, :hang)
  hangs_in_loader | :hangs(:loader)       | :failed(:loader, :hang)
  hangs_in_test   | :hangs(:self_test)    | :failed(:self_test, :hang)
  hangs_in_write  | :hangs(:serial_write) | :failed(:serial_write, :hang)
  hangs_in_reboot | :hangs(:serial_check) | :failed(:serial_check, :hang)
  loops_in_rom    | :loops(:rom)          | :failed(:rom, :restart_loop)
  loops_in_memory | :loops(:memory)       | :failed(:memory, :restart_loop)
  loops_in_loader | :loops(:loader)       | :failed(:loader, :restart_loop)
  loops_in_test   | :loops(:self_test)    | :failed(:self_test, :restart_loop)
  loops_in_write  | :loops(:serial_write) | :failed(:serial_write, :restart_loop)
  bad_laser       | :fails_test(:laser)   | :failed(:self_test, :failed_test(:laser))
  forgets         | :forgets              | :failed(:serial_check, :number_lost)
  numbered        | :holds("OLD-1")       | :failed(:serial_write, :foreign_number)
}

test "each kind of unit gets its verdict, once" {
  case = each(Case.all)
  var bench = Bench.new([case.kind])
  bench.run(40s)
  missed_countdowns = if case is :deaf { 7 } else { 0 }
  chip = bench.bay.unit.address.chip
  expect bench.outcomes() == [Outcome { chip, verdict: case.verdict, missed_countdowns }]
  expect not bench.notices.has(:stalled)
}

test "noise doesn't change a verdict" (case: Case, seed: u16) {
  var bench = Bench.new([case.kind], Conditions { noise: 2.0 }, seed)
  expect bench.first_outcome().verdict == case.verdict
}

test "a station that keeps freezing doesn't blame a healthy unit" (pauses: List<(u8, u8)>) {
  var bench = Bench.new([:healthy])
  for (running, frozen) in pauses.first_items(12) {
    bench.run(10ms * Int(running))
    bench.freeze(40ms * Int(frozen))
  }

  expect bench.first_outcome().verdict == :passed("LE-1")
}

test "a station that sleeps through ten countdowns counts ten misses" {
  var bench = Bench.new([:healthy])
  for _ in 0..10 {
    bench.freeze(20s)
    bench.step()
  }

  expect bench.first_outcome() is Outcome { verdict: :passed(_), missed_countdowns: 10, .. }
}

test "a unit that passes amid surprises really has its number" (seed: u16) {
  var bench = Bench.new([:healthy], Conditions { noise: 1.0, surprise: 2s }, seed)
  verdict = bench.first_outcome().verdict
  if verdict is :passed(serial) {
    expect bench.bay.unit.serial == serial
  } else {
    expect verdict is :failed(_, :restart_loop)
    expect bench.bay.take_events().count(event => event is :restarted(_)) >= 5
  }
}

test "the next unit in a slot is taken up, however the last one ended" {
  case = each(Case.all)
  var bench = Bench.new([case.kind, :fails_test(:fan)], Conditions { swap: 20s })
  bench.run(25s)
  expect bench.outcomes().map(outcome => outcome.verdict)
    == [case.verdict, :failed(:self_test, :failed_test(:fan))]
}

test "a unit that's still there gets its own verdict, however late the station starts" {
  case = each(Case.all)
  var bench = Bench.new([:loops(:loader), case.kind], Conditions { swap: 5s })
  bench.freeze(5s + each(200ms, 1s, 5s))
  now = MonotonicTime.distant_past() + bench.elapsed
  bench.notices = bench.watch.catch_up(replace(edit bench.unread, []), now)
  outcome = bench.first_outcome()
  expect outcome.chip == bench.bay.unit.address.chip and outcome.verdict == case.verdict
}

test "unread answers from a menu only spend their numbers" (
  replies: List<Reply>,
  is_one_boot: Bool,
) {
  var backlog = "", numbers = List<Notice>()
  for reply in replies.filter(reply => reply.says is not :in_rom | :in_application) {
    from = if is_one_boot { Address { chip: "0000000a", boot: 1 } } else { reply.from }
    backlog.add("> {Reply { ..reply, from }.frame()}")
    if reply.says is :in_menu(some(serial)) | :written(serial) {
      numbers.push(:holds(from.chip, serial))
    }
  }

  var watch = Watch.new()
  expect watch.catch_up(backlog, MonotonicTime.distant_past()) == numbers
  expect not watch.slot.is_busy() and watch.ask(0s, 6s).is_empty()
}

test "a line that's all noise gets a warning, and no verdict" {
  var bench = Bench.new([:healthy], Conditions { noise: 100.0, surprise: 1s })
  bench.run(2m)
  expect bench.notices == [:stalled]
}

test "a countdown whose prompts can't be read is caught" {
  var bench = Bench.new([:healthy])
  bench.unreadable = [:countdown]
  expect bench.first_outcome() is Outcome { verdict: :passed(_), missed_countdowns: 0, .. }
}

test "a missed countdown that can't be read is retried, once the application answers" {
  var bench = Bench.new([:deaf(7)])
  bench.unreadable = [:countdown, :application]
  expect bench.first_outcome() is Outcome { verdict: :passed(_), missed_countdowns: 7, .. }
  expect not bench.notices.any(notice => notice is :restarted(_))
}

// Asks for that long, with a look at the time every 10 ms. Returns the notices, and when each came.
fn Watch.ask(edit self, from: Duration, to: Duration, noise: Str = "") -> List<(Duration, Notice)> {
  var notices = List<(Duration, Notice)>()
  for ms in from.ms()..to.ms() by 10 {
    now = MonotonicTime.distant_past() + 1ms * ms
    for notice in @take_in(noise, () => now) { notices.push((1ms * ms, notice)) }
    _ = @message_due(now)
  }

  notices
}

// Returns a watch that has just read this banner and asked its first question, at time 0.
fn watch_at(banner: Banner) -> Watch {
  var watch = Watch.new()
  _ = watch.hear(banner.text)
  _ = watch.message_due(MonotonicTime.distant_past())
  watch
}

fn hang_at(stage: Stage) -> Notice {
  :finished(Outcome { chip: none, verdict: :failed(stage, :hang), missed_countdowns: 0 })
}

test "a hang takes five seconds of being asked, and is reported once" {
  (banner, stage) = each((Banner.memory, Stage.memory), (:loader, :loader))
  var watch = watch_at(banner)
  expect watch.ask(0s, 1m) == [(5s, hang_at(stage))]
}

test "a hang takes five full seconds wherever the last byte falls, even just before the start" {
  (banner, stage) = each((Banner.memory, Stage.memory), (:loader, :loader))
  last_byte_at = 10ms * each(0..=25)
  var watch = Watch.new()
  if each(true, false) {
    _ = watch.catch_up(banner.text, MonotonicTime.distant_past() + last_byte_at)
  } else {
    watch = watch_at(banner)
    _ = watch.ask(0s, last_byte_at + 10ms, noise: ".")
  }

  expect watch.ask(last_byte_at, 7s) is [(called_at, notice)]
    and notice == hang_at(stage)
    and 5s <= called_at - last_byte_at <= 5250ms
}

test "an hour in which the station was held up counts as one question" {
  var watch = watch_at(:memory)
  expect watch.ask(1h, 1h + 1m) == [(1h + 4750ms, hang_at(:memory))]
}

test "silence after a missed countdown gets one warning, and no verdict" {
  var watch = watch_at(each(Banner.countdown, :application))
  expect watch.ask(0s, 1m) == [(5s, :out_of_reach)]
}

test "a unit that only sends noise gets one warning after 30 seconds, and hasn't hung" {
  var watch = watch_at(:memory)
  expect watch.ask(0s, 1m, noise: "#") == [(30s, :stalled)]
}

test "a missed countdown of which nothing can be read is put down to the last stage that was" {
  (banner, stage) = each((Banner.memory, Stage.memory), (:loader, :loader))
  var watch = watch_at(banner)
  expect watch.ask(0s, 1s, noise: "#").is_empty()
  if each(true, false) {
    expect watch.hear(Banner.rom.text) == [:restarted(stage)]
  } else {
    expect watch.ask(1s, 1m).map(timed => copy timed.1) == [hang_at(stage)]
  }
}

test "the key is pressed as soon as the loader is heard, and then every 100 ms" {
  var watch = watch_at(:memory)
  _ = watch.hear(Banner.loader.text)
  presses = List.filled_by(30, tick => 10 + 10 * tick).filter(ms => {
    message = watch.message_due(MonotonicTime.distant_past() + 1ms * ms) else ""
    message.has(0x1b)
  })

  expect presses == [10, 110, 210]
}

test "progress or a silence starts the 30 seconds before a warning again" {
  var watch = watch_at(:application)
  expect watch.ask(0s, 20s, noise: "#").is_empty()
  if each(true, false) {
    _ = watch.hear(Banner.loader.text)
  } else {
    expect watch.ask(20s, 26s).size == 1
  }

  expect watch.ask(26s, 55s, noise: "#").is_empty()
  expect watch.ask(55s, 57s, noise: "#") is [(_, :stalled)]
}

type Seconds = Int where 0 <= it <= 40

test "whatever came before it, a stuck unit is warned of 30 seconds after it's taken up" (
  earlier: Case?,
  stay: Seconds,
  gap: Seconds,
  is_noisy: Bool,
) {
  var bench = Bench.new([(earlier else :healthy).kind])
  if earlier is not none { bench.run(1s * stay) }
  arrival = bench.elapsed + 1s * gap
  _ = bench.watch.ask(bench.elapsed, arrival, if is_noisy { "#" } else { "" })
  _ = bench.watch.hear(Banner.rom.text)

  // Only a console's first unit is sure to be taken up without its ID.
  id = Reply { from: Address { chip: "0000000b", boot: 1 }, says: :in_rom }
  if earlier is not none { _ = bench.watch.hear(id.frame()) }
  expect bench.watch.ask(arrival, arrival + 35s, noise: ".") is [(warned_at, :stalled)]
    and 29750ms <= warned_at - arrival <= 30s
}

fn Bench.with_limit(self, limit: Duration) -> Bench { Bench { ..self, watch: Watch.new(limit) } }

// Returns the first outcome, and how long after the unit was taken up it came.
fn Bench.timed_outcome(edit self) -> (Outcome, Duration) {
  while not @watch.slot.is_busy() { @step() }
  taken_up_at = @elapsed
  outcome = @first_outcome()
  (outcome, @elapsed - taken_up_at)
}

test "a limit only changes a verdict that comes after it" (case: Case, seed: u16, steps: u8) {
  limit = 1s + 20ms * Int(steps)
  var unlimited = Bench.new([case.kind], Conditions { noise: 1.0, surprise: 10s }, seed)
  var limited = unlimited.with_limit(limit)
  (usual, needed) = unlimited.timed_outcome()
  (outcome, taken) = limited.timed_outcome()
  if outcome.verdict is :failed(_, :too_slow) {
    expect limit <= taken <= needed
  } else {
    expect (outcome, taken) == (usual, needed)
  }
}

test "a unit that's cut off anywhere in its work gets just that one verdict" {
  var bench = Bench.new([each(Kind.forgets, :hangs(:serial_write))]).with_limit(200ms * each(5..18))
  bench.run(20s)
  expect bench.outcomes() is [Outcome { verdict: :failed(_, :too_slow), .. }]
}

test "no number of missed countdowns makes a unit too slow" {
  var bench = Bench.new([:deaf(40)]).with_limit(3s)
  expect bench.first_outcome() is Outcome { verdict: :passed(_), missed_countdowns: 40, .. }
}

test "a station that keeps freezing doesn't make a unit too slow" (pauses: List<(u8, u8)>) {
  var bench = Bench.new([:healthy]).with_limit(3s)
  for (running, frozen) in pauses.first_items(12) {
    bench.run(20ms + 2ms * Int(running))
    bench.freeze(160ms + 10ms * Int(frozen))
  }

  expect bench.first_outcome().verdict == :passed("LE-1")
}

test "an hour's limit doesn't drift, though the station always wakes a little late" {
  start = MonotonicTime.distant_past()
  var watch = Watch.new(1h), now = start
  _ = watch.hear(Banner.memory.text)
  while watch.check_time_limit() is none {
    _ = watch.message_due(now)
    now = watch.wake_at() + 3ms
    watch.look_at_clock(now)
  }

  expect 1h <= now - start < 1h + 100ms
}

test "a console is only woken between its messages while a unit is being timed" {
  (limit, output) = (each(some(8s), none), each(Banner.memory.text, ""))
  var watch = Watch.new(limit)
  _ = watch.hear(output)
  _ = watch.message_due(MonotonicTime.distant_past())
  wait = watch.wake_at() - MonotonicTime.distant_past()
  expect wait == if limit is none or output.is_empty() { 250ms } else { 50ms }
}

test "a missed countdown that can't be read costs no time, unless that's up before any answer" {
  (limit, verdict) =
    each<(Duration, Verdict)>((3s, :passed("LE-1")), (1s, :failed(:loader, :too_slow)))
  var bench = Bench.new([:deaf(7)]).with_limit(limit)
  bench.unreadable = [:countdown, :application]
  expect bench.first_outcome().verdict == verdict
}
