// The rules for one slot of the rack: what to send next, and what to make of what comes back.
import ./boot { Boot, Place }
import ./numbers { Refusal }
import ./outcome { Fault, Outcome, Stage, Verdict }
import ./protocol { Address, Chip, Command, Reply, SelfTest, Serial }
import ./recognizer { Heard }

part slot/hearing, slot/numbering, slot/restarts, slot/time_limit

type Step = testing | numbering | writing(Serial) | checking(Serial, written_in: Address) | done

// The work on one unit, which outlasts its boots. `restarts` counts the unit's own since the last
// finished step or missed countdown, and `furthest` is how far those boots got. For proofs,
// `cut_off_at` has the stage that each of them reached. `shown` is the last number that the unit
// showed at its menu, and `given` the last that this job was given, since its ID doesn't tell.
type Job {
  chip: Chip? = none,
  step: Step = :testing,
  shown: Serial? = none,
  given: Serial? = none,
  withdrawn: Serial? = none,  // Its write may still be answered, which is no answer to the next.
  restarts: Int = 0,
  furthest: Stage = :rom,
  cut_off_at: ProofOnly<List<Stage>> = proof_only([]),
  lost_writes: Int = 0,
  missed_countdowns: Int = 0,
  cut_countdowns: Int = 0,  // boots that ended there, since one reached the menu or the application
  earlier_time: Duration = 0s,  // what the boots that have ended used of the unit's time
}
  claim @chip is not none or @step is :testing | :done
  claim if @step is :writing(serial) | :checking(serial, _) { @given == serial }
  claim if @chip is none { @shown is none and @given is none }
  claim @restarts == @cut_off_at.size
  claim if @cut_off_at.is_empty() { @furthest is :rom } else { is_furthest(@furthest, @cut_off_at) }

pub type Notice =
  | arrived(Chip)
  | taken_out(Chip)   // Another unit has its place, and it never got a verdict.
  | lost_track(Chip)  // It never got a verdict, and a boot that hung may or may not be its own.
  | holds(Chip, Serial)
  | restarted(Stage)
  | missed_countdown(count: Int)
  | loops_in_countdown  // Those are still missed countdowns, so this is no verdict.
  | out_of_reach        // It's silent after a missed countdown, so it can't be restarted.
  | stalled             // It's talking, but the work isn't moving.
  | finished(Outcome)

type Standing =
  | ordinary
  | old       // It was running before the unit was taken up, so it's restarted, and nothing counts.
  | too_slow  // The unit failed as too slow in it.

// What the slot has made of the boot that's running. It's dropped when that boot ends.
type Attempt {
  standing: Standing = :ordinary,
  time: Duration = 0s,
  was_found_running: Bool = false,  // The ID was first heard in this boot, and not from its ROM.
}

pub type Slot {
  pub readonly boot: Boot = Boot.new(),
  attempt: Attempt = Attempt {},
  job: Job = Job {},
}
  claim if @boot.address is some(address) { @job.chip == address.chip }
  claim @job.restarts < 5 or @job.step is :done
  claim if @attempt.standing is :too_slow { @job.step is :done }
  claim if @attempt.standing is :old {
    @job.step is :testing | :done and @boot.place is :unknown | :menu | :application
  }

pub fn Slot.new() -> Slot { Slot {} }

pub fn Slot.for_retest() -> Slot {
  // No test, no number and no time is carried over.
  claim result.is_old_boot() and result.job.step is :testing and result.boot.tests_passed == 0
  claim result.job.given is none and result.job.shown is none and result.time_used() == 0s

  Slot { attempt: Attempt { standing: :old } }
}

// The stage that this boot has reached. After a missed countdown there's none to blame.
spec fn Slot.stage_reached(self) -> Stage? {
  match (@boot.place, @job.step) {
    (:rom, _) => :rom
    (:memory, _) => :memory
    (:loader, _) => :loader
    (:menu, :testing) => :self_test
    (:menu, :numbering | :writing(_)) => :serial_write
    (:menu, :checking(_, _)) => :serial_check
    else => none
  }
}

// This tells the operator what became of the unit.
spec fn closes(notice: Notice, chip: Chip) -> Bool {
  notice == :lost_track(chip) or (notice is :finished(outcome) and outcome.chip == chip)
}

spec fn Slot.is_old_boot(self) -> Bool { @attempt.standing is :old }

pub fn Slot.is_done(self) -> Bool { @job.step is :done }

pub fn Slot.chip(self) -> Chip? { @job.chip }

pub fn Slot.is_busy(self) -> Bool {
  not @is_done() and (@job.chip is not none or @boot.place is not :unknown)
}

// The key is pressed from the loader on, in case the countdown's prompt is too garbled to read.
pub fn Slot.presses_key(self) -> Bool {
  claim if not @is_done() and @boot.place is :loader | :countdown { result }
  claim if @is_done() or @boot.place is :menu | :application { not result }

  @job.step is not :done and @boot.place is :loader | :countdown
}

// Returns what to send, now and until it's answered. Any command is safe to repeat.
pub fn Slot.command(self) -> Command {
  // A number is only written to the unit that it was set aside for.
  claim if result is :order(to, :write(serial)) {
    @job.step == :writing(serial) and @job.chip == to.chip
  }

  // A missed countdown is retried, however many came before it.
  claim if @boot.place is :application and @job.step is not :done and @boot.address is some(to) {
    result == :order(to, :reboot)
  }

  // A retested unit that's found at its menu is restarted too, before any other order.
  claim if @is_old_boot() and @boot.place is :menu and not @is_done() {
    @boot.address is some(to) and result == :order(to, :reboot)
  }

  // No order follows a verdict.
  claim if @is_done() { result is :hello }

  address = copy @boot.address else return :hello
  match (@boot.place, @job.step) {
    (_, :done) => :hello
    (:application, _) => :order(address, :reboot)
    (:menu, _) if @attempt.standing is :old => :order(address, :reboot)
    (:menu, :testing) if @boot.next_test() is some(which) => :order(address, :test(which))
    (:menu, :writing(serial)) => :order(address, :write(serial))
    (:menu, :checking(_, _)) => :order(address, :reboot)
    else => :hello
  }
}

// Call this when the console has long been silent, in spite of the commands sent to it.
pub fn Slot.fall_silent(edit self) -> List<Notice> {
  // Silence after a missed countdown may be the station's cable, so the unit isn't blamed.
  claim if old @boot.place is :countdown | :application {
    result.all(notice => notice is not :finished(_))
  }

  // Any verdict is a hang at the stage that the boot reached, under the ID that it gave.
  claim every notice in result {
    if notice is :finished(outcome) {
      outcome.verdict is :failed(stage, :hang)
        and (old self).stage_reached() == stage
        and outcome.chip == (old @boot.address)?.chip
    }
  }

  // A unit that's being worked on gets that verdict.
  claim if not (old self).is_done() and (old self).stage_reached() is not none {
    result.any(notice => notice is :finished(_))
  }

  claim if old @boot.place is :unknown { result.is_empty() }

  // A unit that's had its verdict doesn't get another for being taken out.
  claim if (old self).is_done() and old @boot.address is not none { result.is_empty() }

  // No silence ends the wait of one that has failed as too slow, since its boot may go on.
  claim if (old self).is_slow_boot() { result.is_empty() and identical(self, old self) }

  // No unit is dropped without a word.
  claim if not (old self).is_done() and old @job.chip is some(earlier) and @job.chip != earlier {
    result.any(notice => closes(notice, earlier))
  }

  // Silence never moves the work on, and no test outlasts a hang.
  claim identical(self, old self) or identical(self, Slot {})
  claim if result.any(notice => notice is :finished(_)) { identical(self, Slot {}) }

  // Nothing is forgotten after a missed countdown, so it's still retried if the unit speaks again.
  claim if not (old self).is_done() and old @boot.place is :countdown | :application {
    result == [:out_of_reach] and identical(self, old self)
  }

  if @leaves_slow_unit_alone(:silence) { return [] }
  stage = @job.stage_at(@boot.place)
  if stage is none and @job.step is not :done {
    return if @boot.place is :unknown { [] } else { [:out_of_reach] }
  }

  // A boot that didn't give its ID may be another unit's, so it isn't put down to the job's chip.
  chip = copy @boot.address?.chip
  was_taken_out = @job.step is :done and chip is not none
  missed_countdowns = if @job.step is :done { 0 } else { @job.missed_countdowns }
  var notices = List<Notice>()
  if stage is some(reached) and not was_taken_out {
    notices.push(:finished(Outcome { chip, verdict: :failed(reached, :hang), missed_countdowns }))
  }

  if chip is none and @job.step is not :done and @job.chip is some(earlier) {
    notices.push(:lost_track(earlier))
  }

  // Whatever speaks next is tested afresh, even if it's the same unit, back from repair.
  self = Slot {}
  notices
}

// Returns none where nothing that happens can be the unit's fault.
fn Job.stage_at(self, place: Place) -> Stage? {
  match place {
    :unknown | :countdown | :application => none
    :rom => :rom
    :memory => :memory
    :loader => :loader
    :menu => match @step {
      :testing => :self_test
      :numbering | :writing(_) => :serial_write
      :checking(_, _) | :done => :serial_check
    }
  }
}

fn Job.advance(edit self, step: Step) {
  proved require @chip is not none and @step is not :done
  proved require if step is :writing(serial) | :checking(serial, _) { @given == serial }

  (@step, @restarts, @furthest, @cut_off_at) = (step, 0, :rom, proof_only([]))
}

fn Job.blame(edit self, stage: Stage, fault: Fault) -> Notice { @finish(:failed(stage, fault)) }

fn Job.finish(edit self, verdict: Verdict) -> Notice {
  @step = :done
  :finished(Outcome { chip: @chip, verdict, missed_countdowns: @missed_countdowns })
}
