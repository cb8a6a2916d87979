// Takes a slot through any mix of restarts, misses, lost or wrong writes, failed tests, delays and
// hangs, and compares it with a model of the rules in README.md and NOTES.md. The model shares no
// code or constant with the slot.
import ./outcome { Outcome, Stage, Verdict }
import ./protocol { Address, Answer, Banner, Chip, Reply, SelfTest, Serial }
import ./slot { Notice, Slot }

const chip: Chip = "0000000a"
const serial: Serial = "LE-1"

// What becomes of one boot. The last four reach the menu.
type Fate =
  | ends_in_rom
  | ends_in_memory
  | ends_in_loader
  | ends_in_countdown
  | ends_in_application
  | ends_in_laser_test  // If the tests are over, it ends at once.
  | ends_in_write       // The number is stored, but that isn't said.
  | fails_laser_test
  | obeys

type Seconds = Int where 0 <= it <= 9

// The unit loses its number before a boot that's `blank`, and a `quiet` one's banners are all lost
// if it reaches the menu. It `lingers` at the place where it ends. One that `miswrites` stores
// another number than it's sent, and says so.
data Life {
  fate: Fate,
  is_blank: Bool = false,
  is_quiet: Bool = false,
  lingers: Seconds = 0,
  miswrites: Bool = false,
}

type Model {
  time_limit: Duration?,
  seconds_used: Int = 0,
  is_tested: Bool = false,
  is_written: Bool = false,
  has_number: Bool = false,
  lost_writes: Int = 0,
  missed: Int = 0,
  run: List<Stage> = [],
  cut_countdowns: Int = 0,
  warned_at: List<Int> = [],  // how many countdowns had been missed at each warning
}

// Where a boot was when it ended.
type End = judged(Verdict) | missed | cut_off(Stage) | asked_to_restart

fn Model.boot(edit self, life: Life) -> End {
  if life.is_blank { @has_number = false }
  if Int(life.fate) >= Int(Fate.ends_in_application) { @cut_countdowns = 0 }
  match life.fate {
    :ends_in_rom => return :cut_off(:rom)
    :ends_in_memory => return :cut_off(:memory)
    :ends_in_loader => return :cut_off(:loader)
    :ends_in_countdown | :ends_in_application => return :missed
    else => {}
  }

  if @is_written {
    if @has_number { return :judged(:passed(serial)) }
    @lost_writes += 1
    if @lost_writes == 3 { return :judged(:failed(:serial_check, :number_lost)) }
    (@is_written, @run) = (false, [])
  }

  if not @is_tested {
    if life.fate is :ends_in_laser_test { return :cut_off(:self_test) }
    if life.fate is :fails_laser_test { return :judged(:failed(:self_test, :failed_test(:laser))) }
    (@is_tested, @run) = (true, [])
  }

  if life.fate is :ends_in_laser_test { return :cut_off(:serial_write) }
  @has_number = not life.miswrites
  if life.fate is :ends_in_write { return :cut_off(:serial_write) }
  (@is_written, @run) = (true, [])
  :asked_to_restart
}

// Time that's lost to a missed countdown isn't the unit's.
fn Model.timed_boot(edit self, life: Life) -> End {
  end = @boot(life)
  stage: Stage = match end {
    :judged(_) | :missed => return end
    :cut_off(reached) => reached
    :asked_to_restart => :serial_check
  }

  @seconds_used += life.lingers
  is_late = @time_limit is some(limit) and 1s * @seconds_used >= limit
  if is_late { :judged(:failed(stage, :too_slow)) } else { end }
}

// The unit lives these boots, and goes silent in the last.
fn Model.live(edit self, lives: [Life]) -> Outcome? {
  for index, life in lives {
    is_last = index == lives.size - 1
    verdict: Verdict = match @timed_boot(life) {
      :judged(reached) => reached
      :missed => {
        (@missed, @run) = (@missed + 1, [])
        if life.fate is :ends_in_countdown and not is_last {
          @cut_countdowns += 1
          if @cut_countdowns == 10 { @warned_at.push(@missed) }
        }

        continue
      }
      :asked_to_restart if is_last => :failed(:serial_check, :hang)
      :asked_to_restart => continue
      :cut_off(stage) if is_last => :failed(stage, :hang)
      :cut_off(stage) => {
        @run.push(stage)
        if @run.size < 5 { continue }
        :failed(@run.sorted_by(reached => Int(reached))[4], :restart_loop)
      }
    }

    return Outcome { chip, verdict, missed_countdowns: @missed }
  }

  none
}

// A unit that does as the slot says, for as long as each boot lasts.
type Unit {
  slot: Slot = Slot.new(),
  time_limit: Duration? = none,
  holds: Serial? = none,
  given: Serial? = none,
  notices: List<Notice> = [],
}

fn Unit.print(edit self, banner: Banner) { @notices.append(@slot.hear(:banner(banner))) }

fn Unit.say(edit self, from: Address, says: Answer) {
  @notices.append(@slot.hear(:reply(Reply { from, says })))
}

fn Unit.boot(edit self, from: Address, life: Life) {
  if life.is_blank { @holds = none }
  reaches_menu = Int(life.fate) > Int(Fate.ends_in_application)
  if not (reaches_menu and life.is_quiet) {
    @print(:rom)
    @say(from, :in_rom)
    last = if reaches_menu { Int(Banner.countdown) } else { Int(life.fate) }
    for banner in Banner.all[1..last + 1] { @print(banner) }
  }

  if reaches_menu { @serve_menu(from, life.fate, life.miswrites) }
  @slot.spend(1s * life.lingers)
  if @time_limit is some(limit) and @slot.check_time_limit(limit) is some(late) {
    @notices.push(late)
  }
}

fn Unit.serve_menu(edit self, from: Address, fate: Fate, miswrites: Bool) {
  @say(from, :in_menu(@holds))
  while not @slot.is_done() {
    if @slot.wants_number() is some(asking) {
      expect asking == (chip, @given)
      @given = serial
      @slot.give_number(serial)
    }

    :order(to, order) = @slot.command() else panic("a unit at the menu is always given an order")
    expect to == from
    match order {
      :test(:laser) | :write(_) if fate is :ends_in_laser_test => return
      :test(:laser) if fate is :fails_laser_test => @say(from, :failed(:laser))
      :test(which) => @say(from, :passed(which))
      :write(sent) => {
        stored: Serial = if miswrites { "LE-3" } else { sent }
        @holds = stored
        if fate is :ends_in_write { return }
        @say(from, :written(stored))
        expect @slot.command() == :order(from, :reboot)
      }
      :reboot => return
    }
  }
}

// Returns the outcome that both give.
fn expect_agreement(lives: [Life], take found: Unit = Unit {}) -> ignorable Outcome? {
  var model = Model { time_limit: found.time_limit }, unit = found
  for index, life in lives { unit.boot(Address { chip, boot: u32(index) }, life) }
  unit.notices.append(unit.slot.fall_silent())
  outcomes = unit.notices.filter_map(notice => if notice is :finished(it) { it } else { none })
  expect outcomes.size <= 1 and outcomes.first() == model.live(lives)

  var missed = 0, warned_at = List<Int>()
  for notice in unit.notices {
    if notice is :missed_countdown(count) { missed = count }
    if notice is :loops_in_countdown { warned_at.push(missed) }
  }

  expect warned_at == model.warned_at
  copy outcomes.first()
}

// Boots come in streaks of up to four, so that many runs end just short of a loop.
test "any mix of boots gets the model's verdict" (streaks: List<(Life, u8)>) {
  lives = streaks.flat_map(((life, count)) => List.filled(1 + Int(count) % 4, life))
  for size in 0..=min(lives.size, 30) { expect_agreement(lives[..size]) }
}

test "with a time limit, any mix of boots gets the model's verdict" (lives: List<Life>) {
  for time_limit in [1s, 8s, 20s, 60s] { expect_agreement(lives, Unit { time_limit }) }
}

// The model never hears of the boot in which the unit was found, since its end counts for nothing.
test "a retested unit gets the verdict of one that has just arrived" (streaks: List<(Life, u8)>) {
  lives = streaks.flat_map(((life, count)) => List.filled(1 + Int(count) % 4, life))
  for says in [Answer.in_menu(none), :in_application] {
    var found = Unit { slot: Slot.for_retest() }
    found.say(Address { chip, boot: u32.max_value() }, says)
    for size in 1..=min(lives.size, 30) { expect_agreement(lives[..size], found) }
  }
}

test "any two boots between two runs of restarts get the model's verdict" {
  start = each(0..3)  // The unit is untested, tested, or has had its number written.
  setup = [List<Life>(), [Life { fate: :ends_in_write }], [Life { fate: :obeys }]]
  before = setup[start] + List.filled(each(1, 3), Life { fate: :ends_in_loader })
  after = List.filled(6, Life { fate: :ends_in_memory })
  for first in Fate.all {
    for second in Fate.all {
      for is_blank in [false, true] {
        between = [Life { fate: first, is_blank }, Life { fate: second, is_blank, is_quiet: true }]
        expect_agreement(before + between[..] + after)
      }
    }
  }
}

test "restarts and misses between lost writes don't change how many writes a unit gets" {
  write = Life { fate: :obeys, is_blank: true }
  lives = [write, write, write].flat_map(life => [life, Life { fate: each(Fate.all[..5]) }][..])
  expect expect_agreement(lives + [write][..])?.verdict == :failed(:serial_check, :number_lost)
}

test "any two boots between two runs of restarts in the countdown get the model's warnings" {
  cut = Life { fate: :ends_in_countdown }
  before = List.filled(each(0, 1, 9, 10, 11), cut)
  for first in Fate.all {
    for second in Fate.all {
      between = [Life { fate: first, is_quiet: true }, Life { fate: second }]
      for after in [1, 2, 10, 11, 21] {
        expect_agreement(before + between[..] + List.filled(after, cut))
      }
    }
  }
}
