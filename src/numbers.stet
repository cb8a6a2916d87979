// Which serial numbers are spent, and on which units.
import ./protocol { Chip, Serial }

pub type Numbers {
  // The IDs that each number may be on. There are several if a unit turns up with another's number.
  holders: Map<Serial, List<Chip>> = Map(),
  given: Set<(Chip, Serial)> = Set(),
  first_given: Map<Chip, Serial> = Map(),
}
  // A number is never freed.
  claim every method {
    every serial: Serial, chip: Chip {
      if (old self).may_be_on(chip, serial) { @may_be_on(chip, serial) }
    }
  }

pub spec fn Numbers.may_be_on(self, chip: Chip, serial: Serial) -> Bool {
  @holders.get(serial) is some(chips) and chips.has(chip)
}

pub spec fn Numbers.was_given(self, chip: Chip, serial: Serial) -> Bool {
  @given.has((chip, serial))
}

spec fn Numbers.adds_at_most(self, before: Numbers, chip: Chip, serial: Serial) -> Bool {
  every spent: Serial, holder: Chip {
    if @may_be_on(holder, spent) {
      before.may_be_on(holder, spent) or (spent == serial and holder == chip)
    }
  }
}

pub type Refusal = foreign_number | list_used_up

pub fn Numbers.new() -> Numbers { Numbers {} }

// Notes that the number may be on this unit. Returns false if that was already known.
pub fn Numbers.note_seen(edit self, chip: Chip, serial: Serial) -> Bool {
  claim @may_be_on(chip, serial)
  claim result == not (old self).may_be_on(chip, serial)
  claim @adds_at_most(old self, chip, serial)

  edit chips = @holders.get_or_insert(serial, [])
  if chips.has(chip) { return false }
  chips.push(chip)
  true
}

// Notes that the station set the number aside for this unit, and so may have written it.
pub fn Numbers.note_given(edit self, chip: Chip, serial: Serial) {
  claim @may_be_on(chip, serial)
  claim @adds_at_most(old self, chip, serial)

  _ = @note_seen(chip, serial)
  @given.add((chip, serial))
  if not @first_given.has(chip) { @first_given[chip] = serial }
}

// Chooses a unit's number: the one that it has, or else the list's first free one. `own` is the
// number that it came with or has been given since, and is none for a blank unit.
pub fn Numbers.give(edit self, chip: Chip, own: Serial?, list: [Serial]) -> Serial fails Refusal {
  // IDs can repeat, so no unit gets a spent number unless it already has that one.
  claim if succeeds and own != result {
    every any_chip: Chip { not (old self).may_be_on(any_chip, result) }
  }

  // No other ID has ever been given this number or been seen with it.
  claim if succeeds {
    every other: Chip { other == chip or not (old self).may_be_on(other, result) }
  }

  claim if succeeds { @may_be_on(chip, result) }
  claim if succeeds {
    list.has(result) or (own == result and (old self).was_given(chip, result))
  }

  // A unit keeps any number that was given to its ID, unless that's been seen under another.
  claim if own is some(kept)
      and (old self).was_given(chip, kept)
      and not (old self).is_on_another(chip, kept) {
    succeeds and result == kept
  }

  // Any other number is from elsewhere, and nothing is chosen to go over it.
  claim (fails Refusal.foreign_number)
    == (own is some(held) and not (old self).was_given(chip, held))

  // A blank unit is refused only if the whole list is spent.
  claim if fails and own is none {
    every serial in list { (old @holders).has(serial) }
  }

  if own is some(held) and not @given.has((chip, held)) { fail Refusal.foreign_number }
  serial = if own is some(kept) and not @is_on_another(chip, kept) {
    copy kept
  } else {
    copy list.first_where(listed => not @holders.has(listed)) else fail Refusal.list_used_up
  }

  @note_given(chip, serial)
  serial
}

pub fn Numbers.is_spent(self, serial: Serial) -> Bool { @holders.has(serial) }

pub fn Numbers.is_on_another(self, chip: Chip, serial: Serial) -> Bool {
  claim result == any other: Chip { other != chip and @may_be_on(other, serial) }

  @holders.get(serial) is some(chips) and chips.any(holder => holder != chip)
}

// This stays true of just one number, whatever is given later.
pub fn Numbers.is_first_given(self, chip: Chip, serial: Serial) -> Bool {
  @first_given.get(chip) == serial
}

pub type BadLine { pub readonly line_number: Int }

// Reads the day's list, which has a number on each line. A repeated number is only given once.
pub fn parse_list(text: Str) -> List<Serial> fails BadLine {
  var list = List<Serial>()
  for index, line in text.trim_prefix("\u{feff}").lines() {
    if line.is_blank() { continue }
    list.push(Serial.of(line.trim()) else fail BadLine { line_number: index + 1 })
  }

  list
}
