// A simulated engraver controller. Its times are measured from when the rack was switched on.
import ../outcome { Stage }
import ../protocol { Address, Answer, Banner, Chip, Command, FrameReader, Reply, SelfTest, Serial }

const reset_time = 100ms
const stage_time = 200ms
const countdown_step = 250ms
const countdown_steps = 4
const test_time = 150ms
const write_time = 100ms

pub type Kind =
  | healthy
  | hangs(Stage)
  | loops(Stage)
  | loops_in_countdown
  | fails_test(SelfTest)
  | forgets        // Its number is gone after a restart.
  | deaf(Size)     // The key doesn't reach it in that many countdowns.
  | holds(Serial)  // It arrives with a number.

// Reads a kind as it's written on the command line, such as "healthy" or "loops:loader".
pub fn Kind.parse(text: Str) -> Kind? {
  match text.cut(':') {
    ("healthy", none) => :healthy
    ("hangs", some(stage)) => :hangs(try Stage.from_name(stage))
    ("loops", some("serial_check")) => none  // That restart is the one that the station asks for.
    ("loops", some("countdown")) => :loops_in_countdown
    ("loops", some(stage)) => :loops(try Stage.from_name(stage))
    ("fails", some(which)) => :fails_test(try SelfTest.from_name(which))
    ("forgets", none) => :forgets
    ("deaf", some(count)) => :deaf(try Size.of(try count.to_int()))
    ("holds", some(serial)) => :holds(try Serial.of(serial))
    else => none
  }
}

type Phase =
  | resetting
  | rom
  | memory
  | loader
  | countdown(steps_left: Int)
  | application
  | menu
  | testing(SelfTest)
  | writing(Serial)
  | crashing
  | hung

// `due` is when the phase ends, if it's one that does.
pub type Controller {
  pub readonly address: Address,
  pub readonly serial: Serial?,
  kind: Kind,
  phase: Phase = :resetting,
  due: Duration?,
  countdowns: Int = 0,
  frames: FrameReader = FrameReader.new(),
  output: Text = "",
}

pub fn Controller.new(chip: Chip, kind: Kind, now: Duration) -> Controller {
  serial: Serial? = if kind is :holds(held) { held } else { none }
  Controller { address: Address { chip, boot: 0 }, serial, kind, due: now + reset_time }
}

pub fn Controller.restart(edit self, now: Duration) {
  @address.boot = @address.boot +% 1
  @frames = FrameReader.new()
  if @kind is :forgets { @serial = none }
  @enter(:resetting, now + reset_time)
}

// Lets time pass, and returns what the controller has printed since the last call. A phase lasts
// from the call that begins it, so a busy machine never shortens a countdown.
pub fn Controller.run_until(edit self, now: Duration) -> Text {
  if @due is some(due) and due <= now { @end_phase(now) }
  replace(edit @output, "")
}

pub fn Controller.receive(edit self, bytes: [u8], now: Duration) {
  for byte in bytes {
    if @phase is :countdown(_) and byte == protocol.menu_key and not @is_deaf() {
      @output.add("\r\nService menu\r\n")
      @enter(:menu, none)
      @say_status()
    } else if @phase is :menu | :application {
      if @frames.push(byte) is some(body) and Command.parse(body) is some(command) {
        @obey(command, now)
      } else if byte == '\n' {
        @output.add("> ")
      }
    }
  }
}

fn Controller.is_deaf(self) -> Bool { @kind is :deaf(count) and @countdowns <= count }

fn Controller.end_phase(edit self, now: Duration) {
  match copy @phase {
    :resetting => {
      @print(:rom, " 2.4\r\n")
      for _ in 0..3 { @say(:in_rom) }  // A unit that hangs has no later chance to give its ID.
      @begin(:rom, :rom, now + stage_time)
    }
    :rom => {
      @print(:memory, ": 64 MB\r\n")
      @begin(:memory, :memory, now + stage_time)
    }
    :memory => {
      @print(:loader, " from flash\r\n")
      @begin(:loader, :loader, now + stage_time)
    }
    :loader => {
      @countdowns += 1
      @count_down(countdown_steps, now)
      if @kind is :loops_in_countdown { @restart(now) }
    }
    :countdown(steps_left) => @count_down(steps_left - 1, now)
    :testing(which) => {
      @say(if @kind == :fails_test(which) { :failed(which) } else { :passed(which) })
      @enter(:menu, none)
    }
    :writing(serial) => {
      @say(:written(serial))
      @enter(:menu, none)
    }
    :crashing => @restart(now)
    :application | :menu | :hung => panic("this phase has no end")
  }
}

fn Controller.count_down(edit self, steps_left: Int, now: Duration) {
  if steps_left > 0 {
    @print(:countdown, "... {steps_left}\r")
    @enter(:countdown(steps_left), now + countdown_step)
  } else {
    @output.add("\n")
    @print(:application, "\r\n")
    @enter(:application, none)
  }
}

fn Controller.obey(edit self, command: Command, now: Duration) {
  :order(to, order) = command else return @say_status()
  if to != @address { return @say_status() }
  match order {
    :reboot if @kind == :hangs(:serial_check) and @phase is :menu => @enter(:hung, none)
    :reboot => @restart(now)
    _ if @phase is :application => @say_status()
    :test(which) => @begin(:self_test, :testing(which), now + test_time)
    :write(serial) => {
      @serial = serial  // It's stored before the reply, so a restart can leave the station unsure.
      @begin(:serial_write, :writing(serial), now + write_time)
    }
  }
}

// Enters the phase, unless this is the stage where the unit goes wrong.
fn Controller.begin(edit self, stage: Stage, phase: Phase, due: Duration) {
  if @kind == :hangs(stage) { return @enter(:hung, none) }
  @enter(if @kind == :loops(stage) { :crashing } else { phase }, due)
}

fn Controller.enter(edit self, phase: Phase, due: Duration?) { (@phase, @due) = (phase, due) }

fn Controller.print(edit self, banner: Banner, rest: Str) { @output.add("{banner.text}{rest}") }

fn Controller.say(edit self, says: Answer) { @output.add(Reply { from: @address, says }.frame()) }

fn Controller.say_status(edit self) {
  @say(if @phase is :menu { :in_menu(@serial) } else { :in_application })
}
