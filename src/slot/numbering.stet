// How a slot asks the station for a number, and is given it, refused it or has it withdrawn.
part of slot

// The number that the slot may order to be written, and the unit that it's for.
pub spec fn Slot.number_to_write(self) -> (Chip, Serial)? {
  if @job.step is :writing(serial) and @job.chip is some(chip) { (chip, serial) } else { none }
}

// Returns the unit that's waiting for a number, if one is, and the number that it has: the one that
// it's been given, or else the one that it came with. It only waits at the menu.
pub fn Slot.wants_number(self) -> (Chip, Serial?)? {
  claim if result is some((chip, _)) { @job.step is :numbering and @job.chip == chip }
  claim if result is some((_, own)) {
    own == if @job.given is none { @job.shown } else { @job.given }
  }

  if @job.step is not :numbering or @boot.place is not :menu { return none }
  (copy try @job.chip, copy (@job.given else @job.shown))
}

// The number has to be in the ledger by now, since the next command writes it.
pub fn Slot.give_number(edit self, serial: Serial) {
  require @job.step is :numbering
  claim identical(self, Slot {
    ..old self,
    job: Job { ..old @job, step: :writing(serial), given: serial },
  })

  (@job.step, @job.given) = (:writing(serial), serial)
}

// Returns the unit and the number that it's been given, until its verdict.
pub fn Slot.given_number(self) -> (Chip, Serial)? {
  claim if @job.step is :writing(serial) | :checking(serial, _) and @job.chip is some(chip) {
    result == (chip, serial)
  }

  :writing(serial) | :checking(serial, _) = @job.step else return none
  (copy try @job.chip, copy serial)
}

// The unit goes back to wanting a number, and its tests stand.
pub fn Slot.withdraw_number(edit self) {
  require @job.step is :writing(_) | :checking(_, _)
  claim identical(self, Slot {
    ..old self,
    job: Job { ..old @job, step: :numbering, withdrawn: @job.withdrawn },
  })

  if @job.step is :writing(serial) { @job.withdrawn = serial }
  @job.step = :numbering
}

pub fn Slot.refuse_number(edit self, refusal: Refusal) -> Notice {
  claim @is_done() and result is :finished(outcome) and outcome.chip == old @job.chip

  // It's no fault of the unit's that the list ran out.
  claim result is :finished(outcome) and match refusal {
    :foreign_number => outcome.verdict is :failed(:serial_write, :foreign_number)
    :list_used_up => outcome.verdict is :unnumbered
  }

  @job.finish(match refusal {
    :foreign_number => :failed(:serial_write, :foreign_number)
    :list_used_up => :unnumbered
  })
}
