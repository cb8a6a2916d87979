// What a slot makes of each banner and reply.
part of slot

const max_lost_writes = 3

spec fn Slot.is_at_menu_of(self, address: Address) -> Bool {
  not @is_done() and not @is_old_boot() and @boot.place is :menu and @boot.address == address
}

spec fn is_verdict(notice: Notice, verdict: Verdict) -> Bool {
  notice is :finished(outcome) and outcome.verdict == verdict
}

spec fn is_loop(notice: Notice) -> Bool {
  notice is :finished(outcome) and outcome.verdict is :failed(_, :restart_loop)
}

// Any number that this names is among the notices. There's no `else`, so that an answer can't be
// added without deciding whether it names one.
pub spec fn reports_number(notices: [Notice], heard: Heard) -> Bool {
  :reply(reply) = heard else return true
  match reply.says {
    :in_menu(some(serial)) | :written(serial) => notices.has(:holds(reply.from.chip, serial))
    :in_menu(none) | :in_rom | :in_application | :passed(_) | :failed(_) => true
  }
}

// This may end a boot, then bring another unit, and then move the work on, in that order.
pub fn Slot.hear(edit self, heard: Heard) -> List<Notice> {
  // --- Self-tests

  // The slot is at the stage that was last heard, and any sign of a restart voids its tests.
  claim @boot.is_at(heard)
  claim if heard is :banner(_) or @boot.address != old @boot.address { @boot.tests_passed == 0 }
  claim if heard is :reply(reply) { @boot.address == reply.from }

  // A test counts only when this boot says that it passed, in its turn.
  claim if @boot.tests_passed > old @boot.tests_passed {
    @boot.tests_passed == old @boot.tests_passed + 1
      and heard is :reply(Reply { says: :passed(which), .. })
      and Int(which) == old @boot.tests_passed
  }

  // A unit only gets past testing when one of its own boots has passed every test.
  claim if @job.step is not :testing | :done {
    (old @job.step is not :testing | :done and @job.chip == old @job.chip)
      or (@job.step is :numbering and @boot.tests_passed >= SelfTest.all.size)
  }

  // After a retest, that has to be a boot that was heard to begin, or to be short of its menu.
  claim @is_old_boot()
    == ((old self).is_old_boot()
      and not (old @boot).is_ended_by(heard)
      and @boot.place is :unknown | :menu | :application)

  // Nothing that's said before that boot gives a verdict.
  claim if @is_old_boot() { result.all(notice => notice is not :finished(_)) }

  // --- Missed countdowns

  // Whatever follows a missed countdown, it's no step toward a restart loop, and no failure.
  claim if old @boot.place is :countdown | :application and @boot.place is not :menu {
    @job.restarts <= max(old @job.restarts, 0) and result.all(notice => notice is not :finished(_))
  }

  // Each miss is reported as one.
  claim result.any(notice => notice is :missed_countdown(_)) == (old self).is_miss(heard)

  // Boots that end during the countdown add up, until the menu, the application or another unit.
  claim if not (old self).is_done() and result.all(notice => notice is not :finished(_)) {
    if @boot.place is :menu | :application
        or (old @job.chip is not none and @job.chip != old @job.chip) {
      @job.cut_countdowns == 0
    } else {
      @job.cut_countdowns
        == old @job.cut_countdowns + if (old self).is_cut_countdown(heard) { 1 } else { 0 }
    }
  }

  // The tenth gets a warning, and nothing else does.
  claim result.has(:loops_in_countdown)
    == ((old self).is_cut_countdown(heard) and old @job.cut_countdowns == 9)

  // --- Restart loops

  // The unit's own restarts add up, until a miss, a finished step or another unit.
  claim if not (old self).is_done() and result.all(notice => notice is not :finished(_)) {
    if (old self).is_miss(heard)
        or @job.step != old @job.step
        or (old @job.chip is not none and @job.chip != old @job.chip) {
      @job.cut_off_at.is_empty()
    } else if (old self).own_restart(heard) is some(stage) {
      @job.cut_off_at == old @job.cut_off_at + [stage]
    } else {
      @job.cut_off_at == old @job.cut_off_at
    }
  }

  // The fifth is a restart loop, and nothing else is.
  claim result.any(notice => is_loop(notice))
    == ((old self).own_restart(heard) is not none and (old @job.cut_off_at).size == 4)

  // --- The unit's time

  // The unit gets back the time of the boot that was missed.
  claim if (old self).is_miss(heard) {
    @time_used() == if @job.chip == old @job.chip { old @job.earlier_time } else { 0s }
  }

  // Its time runs on through any other boot.
  claim if @job.chip == old @job.chip
      and not ((old @boot).is_ended_by(heard) and old @boot.place is :countdown | :application) {
    @time_used() == (old self).time_used()
  }

  // Each boot's own time starts from nothing.
  claim if (old @boot).is_ended_by(heard) { @attempt.time == 0s }

  // Another ID starts from nothing, and a first ID from the boot that gave it.
  claim if @job.chip != old @job.chip {
    @time_used() == 0s or (old @job.chip is none and @time_used() == old @attempt.time)
  }

  // A unit that has failed as too slow stays failed, whatever else that boot says.
  claim if (old self).is_slow_boot()
      and not (old @boot).is_ended_by(heard)
      and (old @job.chip is none or @job.chip == old @job.chip) {
    @is_slow_boot() and result.all(notice => notice is not :finished(_))
  }

  // --- Numbers

  // Every number that a unit names is reported.
  claim reports_number(result, heard)

  // Nothing that a unit says gives it a number.
  claim if @job.step is :writing(_) { @job.step == old @job.step }

  // A number that's been given stays with its unit, and isn't handed on to the next.
  claim @job.given == if @job.chip == old @job.chip { old @job.given } else { none }

  // So does the last one that it showed, even if it has shown none since.
  claim if heard is :reply(Reply { says: :in_menu(some(serial)), .. }) {
    @job.shown == serial
  } else {
    @job.shown == if @job.chip == old @job.chip { old @job.shown } else { none }
  }

  // The number that's checked is the one that was given, and `written_in` is who was to store it.
  claim if @job.step is :checking(serial, written_in) and @job.step != old @job.step {
    old @job.step == :writing(serial)
      and heard is :reply(reply)
      and reply.from == written_in
      and reply.says is :written(_)
  }

  // --- Verdicts

  // A unit passes only by showing its number in another boot than the one that stored it.
  claim every notice in result {
    if notice is :finished(outcome) and outcome.verdict is :passed(serial) {
      old @job.step is :checking(given, written_in)
        and heard is :reply(reply)
        and reply.says == :in_menu(given)
        and serial == given
        and reply.from != written_in
        and reply.from.chip == old @job.chip
        and outcome.chip == old @job.chip
    }
  }

  // And one that shows it does pass, unless the restart before it was the fifth of a loop.
  claim if old @job.step is :checking(given, written_in)
      and heard is :reply(reply)
      and reply.says == :in_menu(given)
      and reply.from != written_in
      and reply.from.chip == old @job.chip {
    result.any(notice => is_verdict(notice, :passed(given)) or is_loop(notice))
  }

  // One failed test fails the unit.
  claim if heard is :reply(Reply { from, says: :failed(which) })
      and (old self).is_at_menu_of(from) {
    result.any(notice => is_verdict(notice, :failed(:self_test, :failed_test(which))))
  }

  // Each failure has its cause, and is filed under the stage that the unit reached.
  claim every notice in result {
    if notice is :finished(outcome) and outcome.verdict is :failed(stage, fault) {
      match fault {
        :restart_loop => (old self).own_restart(heard) is some(fifth)
          and is_furthest(stage, old @job.cut_off_at + [fifth])
          and outcome.chip == old @job.chip
        :failed_test(which) => stage is :self_test
          and heard is :reply(reply)
          and reply.says == :failed(which)
          and outcome.chip == reply.from.chip
        :number_lost => stage is :serial_check
          and old @job.lost_writes >= 2
          and old @job.step is :checking(given, written_in)
          and heard is :reply(reply)
          and reply.says is :in_menu(holds)
          and holds != given
          and reply.from != written_in
          and outcome.chip == reply.from.chip
        :hang | :foreign_number | :too_slow => false
      }
    }
  }

  // No unit is dropped without a word.
  claim if not (old self).is_done() and old @job.chip is some(earlier) and @job.chip != earlier {
    result.has(:taken_out(earlier)) or result.any(notice => is_loop(notice))
  }

  var notices = List<Notice>()
  if @boot.is_ended_by(heard) { notices = @end_boot() }
  if heard is :reply(reply) and @job.chip != reply.from.chip { notices.append(@meet(reply)) }
  @follow_boot(heard)
  if number_held(heard) is some(notice) { notices.push(notice) }
  if heard is :reply(reply) and @hear_in_menu(reply) is some(notice) { notices.push(notice) }
  notices
}

// A unit that had been nameless keeps its job, but not the time of the boots before, which may have
// been another's. Any other change of chip is a new unit.
fn Slot.meet(edit self, reply: Reply) -> List<Notice> {
  proved require @boot.address is none

  var notices = List<Notice>()
  if @job.chip is some(earlier) and not @is_done() { notices.push(:taken_out(earlier)) }
  is_same_unit = if @is_done() { @leaves_slow_unit_alone(:new_id) } else { @job.chip is none }
  if not is_same_unit {
    standing: Standing = if @attempt.standing is :old { :old } else { :ordinary }
    (@attempt, @job) = (Attempt { standing }, Job {})
  }

  (@job.chip, @job.earlier_time) = (reply.from.chip, 0s)
  @attempt.was_found_running = reply.says is not :in_rom
  notices.push(:arrived(reply.from.chip))
  notices
}

fn Slot.follow_boot(edit self, heard: Heard) {
  proved require if heard is :reply(reply) { @job.chip == reply.from.chip }

  @boot.hear(heard)
  match @boot.place {
    :unknown => {}
    // A boot that's found short of its menu needn't be restarted.
    :rom | :memory | :loader | :countdown => if @attempt.standing is :old {
      @attempt.standing = :ordinary
    }
    :menu | :application => @job.cut_countdowns = 0
  }
}

fn Slot.hear_in_menu(edit self, reply: Reply) -> Notice? {
  proved require @job.chip is not none

  if reply.says is :in_menu(some(serial)) { @job.shown = serial }
  if @boot.place is not :menu or @attempt.standing is :old { return none }
  match (copy @job.step, reply.says) {
    (:done, _) => {}
    (_, :failed(which)) => return @job.blame(:self_test, :failed_test(which))
    (:testing, _) => if @boot.next_test() is none { @job.advance(:numbering) }
    (step, :written(stored)) => {
      is_late = @job.withdrawn.take() == stored
      if step is :writing(serial) and not is_late { @job.advance(:checking(serial, reply.from)) }
    }
    (:checking(serial, written_in), :in_menu(holds)) if reply.from != written_in => {
      if holds == serial { return @job.finish(:passed(serial)) }
      @job.lost_writes += 1
      if @job.lost_writes >= max_lost_writes { return @job.blame(:serial_check, :number_lost) }
      @job.advance(:numbering)
    }
    else => {}
  }

  none
}

pub fn number_held(heard: Heard) -> Notice? {
  :reply(Reply { from, says: :in_menu(some(serial)) | :written(serial) }) = heard else return none
  :holds(from.chip, serial)
}
