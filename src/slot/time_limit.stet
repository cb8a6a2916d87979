// A unit's time limit, and the rule that one which runs over it can't pass in that boot.
//
// While the slot follows that boot, `leaves_slow_unit_alone` keeps it from being taken for a new
// unit. If the boot is found anew, as on another console, `restart_if_found_running` ends it.
part of slot

// How much of its time limit the unit has used.
pub spec fn Slot.time_used(self) -> Duration { @job.earlier_time + @attempt.time }

pub spec fn Slot.is_slow_boot(self) -> Bool { @attempt.standing is :too_slow }

// A unit's time only runs while it's being worked on.
pub fn Slot.spend(edit self, time: Duration) {
  claim identical(self, Slot {
    ..old self,
    attempt: Attempt { ..old @attempt, time: @attempt.time },
  })

  claim @attempt.time == old @attempt.time + if @is_busy() { time } else { 0s }

  if @is_busy() { @attempt.time += time }
}

// Fails the unit if its time is up. That waits in a boot whose countdown has been missed, or still
// may be, since such a boot costs no time.
pub fn Slot.check_time_limit(edit self, limit: Duration) -> Notice? {
  // No unit fails before it has had its full time, or for a missed countdown. Any other does.
  claim (result is not none)
    == ((old self).is_busy()
      and (old self).time_used() >= limit
      and old @boot.place is not :countdown | :application)

  // Until then, the limit changes nothing.
  claim if result is none { identical(self, old self) } else { @is_done() and @is_slow_boot() }

  claim if result is not none {
    result is some(:finished(outcome))
      and outcome.chip == old @job.chip
      and outcome.verdict is :failed(stage, :too_slow)
      and (old @boot.place is :unknown or (old self).stage_reached() == stage)
  }

  if not @is_busy() or @job.earlier_time + @attempt.time < limit { return none }

  // A busy unit's place is only unknown if all that it's said is a result, which comes from a menu.
  stage = try @job.stage_at(if @boot.place is :unknown { :menu } else { @boot.place })
  notice = @job.blame(stage, :too_slow)
  @attempt.standing = :too_slow
  notice
}

// These are the signs that a unit has left its console.
type Sign = silence | heard_after_silence(Heard) | new_id

// After any other verdict, a silence or a new ID ends the wait for the next unit. But a slow unit
// may be in a long, silent test, or may only now be giving its ID. Once it has restarted, it's like
// any other unit that has failed.
fn Slot.leaves_slow_unit_alone(self, sign: Sign) -> Bool {
  @attempt.standing is :too_slow and match sign {
    :silence => true
    // Its place is only unknown if all that it has given is results, so it's past every banner.
    :heard_after_silence(:banner(_)) if @boot.place is :unknown => false
    :heard_after_silence(heard) => not @boot.is_ended_by(heard)
    :new_id => @job.chip is none
  }
}

// Call this before `hear`, with the first thing that's recognized after a long silence.
pub fn Slot.end_silence(edit self, heard: Heard) {
  claim identical(self, old self) or ((old self).is_slow_boot() and identical(self, Slot {}))
  claim if heard is :reply(_) and not (old @boot).is_ended_by(heard) { identical(self, old self) }
  claim if old @boot.place is not :unknown and (old self).is_slow_boot() {
    @is_slow_boot() != (old @boot).is_ended_by(heard)
  }

  if @attempt.standing is not :too_slow { return }
  if not @leaves_slow_unit_alone(:heard_after_silence(heard)) { self = Slot {} }
}

// Call this if the unit's ID has ever failed as too slow. The ledger doesn't say in which boot, so
// it may be the one that the unit was already running when it was found.
pub fn Slot.restart_if_found_running(edit self) {
  is_testing = @job.step is :testing and @boot.place is :menu
  if is_testing and @attempt.was_found_running { @attempt.standing = :old }
}
