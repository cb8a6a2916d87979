// Watches the consoles, each in a task of its own, so that none waits on another's countdown.
import semaphore
import tasks
import ./board { Acknowledgment, Board, Instruction, Rows, State }
import ./entries { Entry }
import ./ledger { Book }
import ./numbers { Refusal }
import ./outcome { Outcome }
import ./protocol { Chip, Serial }
import ./report
import ./requests { Request, Response, TopUps }
import ./slot { Notice, Slot }
import ./watch { Watch }

// The consoles are numbered in the order of `Station.consoles`.
pub port Consoles {
  // Returns what has arrived so far, without waiting.
  backlog(console: Size) -> List<u8>

  read(console: Size) within forever -> received(List<u8>) | closed

  // What the line has no room for is dropped, since every message is repeated.
  write(console: Size, bytes: [u8])
}

// With `once`, each console is left for good at its first verdict, when it's paused, or when its
// unit keeps restarting during the countdown. `time_limit` is how long each unit has to get its
// verdict.
pub data Station { ledger: Path, consoles: List<Text>, once: Bool, time_limit: Duration? = none }

// `verdicts` has each ID's latest on each console, sorted by console.
pub data Summary { verdicts: List<Entry> = [], unfinished: List<Text> = [] }

// A console is unfinished if it's left partway through a unit, or with `once`, before one, or if a
// unit there was dropped with no verdict.
type Progress {
  verdict: Outcome? = none,  // the latest, unless there's been a retest since
  is_unfinished: Bool = false,
  loops_in_countdown: Bool = false,
  paused_units: List<Chip?> = [],  // These were partway, and have had no verdict here since.
}

pub fn Summary.is_all_passed(self) -> Bool {
  @unfinished.is_empty()
    and @verdicts.all(entry => entry.fact is :finished(Outcome { verdict: :passed(_), .. }))
}

// Runs until every console has finished or closed, or until it's canceled. If the ledger can't be
// written, it stops them all and fails. `operator` runs meanwhile, with a function that answers
// requests, and the station stops if it returns.
pub fn Station.run_attended(
  self,
  take list: List<Serial>,
  operator: fn(concurrent fn(take Request) -> Response),
) -> Summary {
  claim before ledger.open(opened, _) { opened == @ledger and ledger.lock(@ledger) returned _ }

  _lock = ledger.lock(@ledger)
  with Book = ledger.open(@ledger, list),
      Board = Rows.new(@consoles.size),
      TopUps = semaphore.Semaphore.new(1) {
    (_, ends) = tasks.all(
      () => {
        operator(request => requests.answer(@consoles, request))
        tasks.cancel_siblings()
      },
      () => {
        minded = tasks.map_index(@consoles.size, index => {
          _duty = board.Duty.new(index)
          @mind(index)
        })

        tasks.cancel_siblings()
        minded
      },
    )

    added = Book.added()
    var summary = Summary {}
    for index, name in @consoles {
      summary.verdicts.append(report.latest_verdicts(added.filter(entry => entry.console == name)))
      if ends[index].is_unfinished { summary.unfinished.push(name) }
    }

    summary
  }
}

spec fn was_saved_for(books: Path, chip: Chip, serial: Serial) -> Bool {
  any ledger.reserve(folder, _, unit, _) returned reserved {
    folder == books and unit == chip and reserved == serial
  }
}

spec fn was_found_unshared(slot: Slot) -> Bool {
  if slot.given_number() is some((chip, serial)) {
    last Book.is_on_another(unit, number) returned false and unit == chip and number == serial
  } else {
    true
  }
}

spec fn was_noted(notice: Notice) -> Bool {
  any Station.note(_, _, noted, _) returned _ { noted == notice }
}

spec fn has_no_unit_if_paused(watch: Watch) -> Bool {
  not watch.is_paused or identical(watch.slot, Slot.new())
}

spec fn was_retested_since_any_pause() -> Bool {
  after Station.obey(_, _, _, _, _) returned :paused { Station.obey returned :retesting }
}

// This is one console's task, which takes in what the console has said and responds, in turn.
fn Station.mind(self, index: Size) -> Progress {
  // Once a pause has been carried out, nothing is sent and there's no verdict until a retest.
  claim before Consoles.write(_, _) { was_retested_since_any_pause() }
  claim before ledger.record(_, _, fact) { fact is :seen(_, _) or was_retested_since_any_pause() }

  // A slot only gets a number that has just been saved for the unit that's asking.
  claim before Slot.give_number(asking, serial) {
    last ledger.reserve(_, _, chip, own) returned reserved
      and reserved == serial
      and asking.wants_number() == (chip, own)
  }

  // All that's sent is the watch's message, to its own console.
  claim before Consoles.write(console, bytes) {
    console == index and last Watch.message_due returned some(message) and bytes == message.bytes
  }

  // If that's an order to write a number, the number has been saved for the unit that it names.
  claim before Watch.message_due(sender, _) {
    if sender.slot.command() is :order(to, :write(serial)) {
      was_saved_for(@ledger, to.chip, serial)
    }
  }

  // Nothing is sent, and no unit can pass, until its number has been looked up again.
  claim before Watch.message_due(sender, _) { was_found_unshared(sender.slot) }
  claim before Station.take_in(_, _, _, hearer, _) { was_found_unshared(hearer.slot) }

  // That look is newer than the last wait for the console or the ledger.
  claim before Station.take_in(_, _, _, _, _) {
    after receive(_, _) returned _ { withdraw_shared_number called }
  }

  claim before Watch.message_due(_, _) {
    (after ledger.reserve(_, _, _, _) returned _ { withdraw_shared_number called })
      and (after Station.take_in(_, _, _, _, _) returned _ { withdraw_shared_number called })
  }

  // All that's received is taken in, even if the station is being stopped.
  claim if succeeds {
    after receive(_, _) returned some(bytes) {
      any Station.take_in(_, _, given, _, _) returned _ { given == bytes }
    }
  }

  // What came before the station started is taken in too.
  claim if succeeds {
    last Watch.catch_up returned earlier and every notice in earlier { was_noted(notice) }
  }

  claim before Watch.catch_up(_, given, _) {
    last Consoles.backlog(console) returned backlog and console == index and given == backlog
  }

  // A console that's left partway through a unit is unfinished. With `once`, so is any that has had
  // no verdict.
  claim if succeeds and not @once {
    last Slot.is_busy returned is_busy and (not is_busy or result.is_unfinished)
  }

  claim if succeeds and @once { result.verdict is not none or result.is_unfinished }

  name = @consoles[index]
  var watch = Watch.new(@time_limit), progress = Progress {}, received = List<u8>()
  @note_all(name, watch.catch_up(Consoles.backlog(index), Clock.monotonic()), edit progress)
  loop {
    invariant watch.is_paused or was_retested_since_any_pause()
    invariant has_no_unit_if_paused(watch)
    invariant if watch.slot.number_to_write() is some((chip, serial)) {
      was_saved_for(@ledger, chip, serial)
    }

    invariant after receive(_, _) returned some(bytes) {
      bytes == received or any Station.take_in(_, _, given, _, _) returned _ { given == bytes }
    }

    withdraw_shared_number(name, edit watch.slot)
    @take_in(name, received, edit watch, edit progress)
    @show(index, watch, progress)
    if @is_leaving(watch, progress) or not tasks.yield_now() { break }
    received = @respond(index, edit watch, edit progress) else {
      Console.print("{name}: the console has closed")
      Board.show(index, :closed)
      break
    }
  }

  if @ends_partway(watch, progress) { progress.is_unfinished = true }
  progress
}

// These are all the reasons for which `once` leaves a console.
fn Station.is_leaving(self, watch: Watch, progress: Progress) -> Bool {
  (@once and progress.verdict is not none) or @gives_up(watch, progress)
}

fn Station.gives_up(self, watch: Watch, progress: Progress) -> Bool {
  @once and (watch.is_paused or progress.loops_in_countdown)
}

fn Station.ends_partway(self, watch: Watch, progress: Progress) -> Bool {
  if @once {
    return progress.verdict is none or @gives_up(watch, progress)
  }

  watch.slot.is_busy() or not progress.paused_units.is_empty()
}

fn Station.show(self, index: Size, watch: Watch, progress: Progress) {
  state: State = if @gives_up(watch, progress) { :unfinished } else { state_of(watch, progress) }
  Board.show(index, state)
}

// Acts on what has been taken in, and returns the next bytes, or none if the console has closed.
fn Station.respond(self, index: Size, edit watch: Watch, edit progress: Progress) -> List<u8>? {
  name = @consoles[index]
  @number_unit(name, edit watch.slot) catch Refusal(refusal) {
    // A refusal is a verdict. This returns at once, with no bytes, so that `mind` shows it, and
    // perhaps leaves, before anything more is sent.
    @note(name, watch.slot.refuse_number(refusal), edit progress)
    return []
  }

  @obey_instructions(index, edit watch, edit progress)
  if @is_leaving(watch, progress) { return [] }

  withdraw_shared_number(name, edit watch.slot)
  if watch.message_due(Clock.monotonic()) is some(message) { Consoles.write(index, message) }
  receive(index, until: watch.wake_at())
}

// Gives the unit a number, if it's waiting for one.
fn Station.number_unit(self, console: Str, edit slot: Slot) {
  (chip, own) = slot.wants_number() else return
  serial = ledger.reserve(@ledger, console, chip, own)
  slot.give_number(serial)
  Console.print("{console}: passed its self-tests, and is given {serial}")
  if own is none and not Book.is_first_given(chip, serial) {
    Console.print("{console}: chip ID {chip} has had a number before; two units may share it")
  }
}

// Call this with no other wait before `receive`, which only a later instruction interrupts.
fn Station.obey_instructions(self, index: Size, edit watch: Watch, edit progress: Progress) {
  // An instruction is only acknowledged once it has been carried out.
  claim before Board.acknowledge(acknowledged, given) {
    last Board.next_instruction(console) returned some((posted, asked))
      and last Station.obey(_, _, obeyed, _, _) returned outcome
      and (console, posted, asked, outcome) == (index, acknowledged, obeyed, given)
  }

  claim watch.slot.number_to_write() is none
    or watch.slot.number_to_write() == (old watch.slot).number_to_write()

  claim if succeeds and has_no_unit_if_paused(old watch) { has_no_unit_if_paused(watch) }

  claim if succeeds and not watch.is_paused {
    was_retested_since_any_pause() and (not old watch.is_paused or Station.obey returned :retesting)
  }

  while not (@once and watch.is_paused)
      and Board.next_instruction(index) is some((ticket, instruction)) {
    acknowledgment = @obey(index, instruction, edit watch, edit progress)
    @show(index, watch, progress)
    Board.acknowledge(ticket, acknowledgment)
  }
}

fn Station.obey(
  self,
  index: Size,
  instruction: Instruction,
  edit watch: Watch,
  edit progress: Progress,
) -> Acknowledgment {
  // A pause is never declined, and a retest only while a unit is being worked on.
  claim if succeeds { (result is :paused) == (instruction is :pause) }
  claim if succeeds and instruction is :retest {
    (result is :declined) == (old watch.slot).is_busy()
  }

  // A top-up retests just a hold that isn't silent, so it can't end a pause.
  claim if succeeds and instruction is :retest_if_held {
    (result is :retesting)
      == (old progress.verdict is some(Outcome { verdict: :unnumbered, .. })
        and not (old watch.is_paused or old watch.is_silent or (old watch.slot).is_busy()))
  }

  claim if succeeds {
    match result {
      :paused => watch.is_paused and identical(watch.slot, Slot.new())
      :retesting => not watch.is_paused and identical(watch.slot, Slot.for_retest())
      :declined => identical(watch, old watch) and identical(progress, old progress)
      :left => false
    }
  }

  name = @consoles[index]
  match instruction {
    :pause => {
      if watch.slot.is_busy() { _ = progress.paused_units.push_unique(watch.slot.chip()) }
      watch.pause()
      Console.print("{name}: paused")
      :paused
    }
    :retest if watch.slot.is_busy() => :declined
    :retest_if_held if not state_of(watch, progress).is_held() => :declined
    :retest | :retest_if_held => {
      // What hasn't been read yet may be an earlier unit's, so it's heard as in a pause.
      watch.pause()
      @take_in(name, Consoles.backlog(index), edit watch, edit progress)
      watch.retest()
      progress.verdict = none
      Console.print("{name}: retesting")
      :retesting
    }
  }
}

fn state_of(watch: Watch, progress: Progress) -> State {
  if watch.is_paused { return :paused }
  if watch.slot.is_busy() { return :working(watch.slot.chip(), watch.is_silent) }
  if progress.verdict is some(outcome) { :judged(outcome, watch.is_silent) } else { :empty }
}

// Another console may see the slot's number on its own unit during any wait. So call this after the
// last wait before the number is sent or passed.
fn withdraw_shared_number(console: Str, edit slot: Slot) {
  claim was_found_unshared(slot)
  claim if (old slot).given_number() is none { identical(slot, old slot) }
  claim slot.number_to_write() is none or slot.number_to_write() == (old slot).number_to_write()

  (chip, serial) = slot.given_number() else return
  if not Book.is_on_another(chip, serial) { return }
  slot.withdraw_number()
  Console.print("{console}: {serial} has turned up on another unit, so this one needs a new number")
}

fn Station.take_in(self, console: Str, bytes: [u8], edit watch: Watch, edit progress: Progress) {
  // No notice is passed over, so each number that's seen and each verdict goes to the ledger.
  claim if succeeds {
    last Watch.hear(_, given) returned heard
      and given == bytes
      and every notice in heard { was_noted(notice) }
  }

  claim if succeeds {
    last Watch.check_for_hang returned timed and every notice in timed { was_noted(notice) }
  }

  claim if succeeds {
    last Watch.check_time_limit returned late
      and if late is some(notice) { was_noted(notice) } else { true }
  }

  claim watch.slot.number_to_write() is none
    or watch.slot.number_to_write() == (old watch.slot).number_to_write()

  claim if watch.is_paused { identical(watch.slot, old watch.slot) }

  // A silence is timed from a look at the clock that's no older than the bytes.
  claim before Watch.hear(_, _) {
    last Clock.monotonic returned now and last Watch.look_at_clock(_, at) returned _ and at == now
  }

  claim before Watch.check_for_hang(_, at) { last Clock.monotonic returned now and at == now }

  notices = watch.take_in(bytes, () => Clock.monotonic())
  if not watch.is_paused and watch.slot.chip() is some(chip) and Book.was_too_slow(chip) {
    watch.slot.restart_if_found_running()
  }

  @note_all(console, notices, edit progress)
}

fn Station.note_all(self, console: Str, notices: [Notice], edit progress: Progress) {
  claim if succeeds {
    every notice in notices { was_noted(notice) }
  }

  for notice in notices { @note(console, notice, edit progress) }
}

// Returns no bytes if the time runs out or an instruction comes, and none if the console has
// closed.
fn receive(console: Size, until: MonotonicTime) -> List<u8>? {
  outcome = tasks.limit_waits(until - Clock.monotonic(), () => {
    board.until_instruction(console, () => Consoles.read(console))
  })

  match outcome {
    :received(bytes) => bytes
    :timed_out | :canceled => []
    :closed | :malformed => none
  }
}

// Saves what has to be saved, and then tells the operator.
fn Station.note(self, console: Str, notice: Notice, edit progress: Progress) {
  claim if succeeds and notice is :holds(chip, serial) {
    ledger.note_seen(folder: @ledger, chip: chip, serial: serial) returned _
  }

  claim if succeeds and notice is :finished(outcome) {
    any ledger.record(folder, _, fact) returned _ {
      folder == @ledger and fact == :finished(outcome)
    }
  }

  if notice is :holds(chip, serial) { ledger.note_seen(@ledger, console, chip, serial) }
  if notice is :taken_out(_) | :lost_track(_) { progress.is_unfinished = true }
  if notice is :loops_in_countdown { progress.loops_in_countdown = true }
  if notice is :finished(outcome) {
    ledger.record(@ledger, console, :finished(outcome))
    progress.verdict = outcome
    progress.paused_units.retain(unit => unit is not none and unit != outcome.chip)
  }

  if describe(notice) is some(text) { Console.print("{console}: {text}") }
}

fn describe(notice: Notice) -> Text? {
  match notice {
    :arrived(chip) => "found unit {chip}"
    :taken_out(chip) => "unit {chip} was taken out before it had a verdict"
    :lost_track(chip) => "unit {chip} has no verdict, but may be the one that went silent"
    :holds(_, _) => none
    :restarted(:self_test) => "restarted during the self-test, which is void"
    :restarted(stage) => "restarted during the {stage.title}"
    :missed_countdown(count) => "the station missed the countdown ({count} so far); trying again"
    :loops_in_countdown => "keeps restarting during its countdown; check its power and the cable"
    :out_of_reach => "no answer since a missed countdown; check the cable, or cycle the power"
    :stalled => "the unit is talking but making no progress; check the cable and its speed"
    :finished(outcome) => outcome.description()
  }
}
