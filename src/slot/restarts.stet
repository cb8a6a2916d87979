// What a restart counts as: a step toward a loop, a missed countdown, or nothing at all.
part of slot

const restarts_in_a_loop = 5
const cut_countdowns_to_warn = 10

spec fn is_furthest(stage: Stage, reached: [Stage]) -> Bool {
  reached.has(stage) and every other in reached { Int(other) <= Int(stage) }
}

// If this shows a restart that's the unit's own, returns the stage that it cut off. The restarts
// that begin a retest and check a number are the station's.
spec fn Slot.own_restart(self, heard: Heard) -> Stage? {
  is_own = @boot.is_ended_by(heard) and not @is_done() and @stage_reached() != :serial_check
  if is_own and not @is_old_boot() { @stage_reached() } else { none }
}

spec fn Slot.is_miss(self, heard: Heard) -> Bool {
  @boot.is_ended_by(heard)
    and not @is_done()
    and not @is_old_boot()
    and @boot.place is :countdown | :application
}

spec fn Slot.is_cut_countdown(self, heard: Heard) -> Bool {
  @is_miss(heard) and @boot.place is :countdown
}

fn Slot.end_boot(edit self) -> List<Notice> {
  place = @boot.place
  is_counted = @attempt.standing is :ordinary and not @is_done()

  // A boot whose countdown was missed has to be done again, through no fault of the unit's.
  if place is not :countdown | :application { @job.earlier_time += @attempt.time }
  (@boot, @attempt) = (Boot.new(), Attempt {})
  if is_counted { @job.count_restart(place) } else { [] }
}

// Accounts for a boot that ended at this place.
fn Job.count_restart(edit self, place: Place) -> List<Notice> {
  was_asked_for = place is :menu and @step is :checking(_, _)
  if was_asked_for { return [] }
  if place is :countdown | :application { return @count_miss(place) }
  stage = @stage_at(place) else return []
  @restarts += 1
  @cut_off_at = proof_only(@cut_off_at + [stage])
  if Int(stage) > Int(@furthest) { @furthest = stage }
  if @restarts < restarts_in_a_loop { return [:restarted(stage)] }
  [@blame(@furthest, :restart_loop)]
}

fn Job.count_miss(edit self, place: Place) -> List<Notice> {
  (@restarts, @furthest, @cut_off_at) = (0, :rom, proof_only([]))
  @missed_countdowns += 1
  var notices: List<Notice> = [:missed_countdown(@missed_countdowns)]
  if place is :countdown {
    @cut_countdowns += 1
    if @cut_countdowns == cut_countdowns_to_warn { notices.push(:loops_in_countdown) }
  }

  notices
}
