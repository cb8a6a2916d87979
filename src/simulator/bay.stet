// One place in the simulated rack: a controller on a noisy line, with power that dips, and an
// operator who swaps units by the clock, whether or not the station has finished with them.
import random
import ../protocol { Chip, Serial }
import ./controller { Controller, Kind }

pub type Percent = F64 where 0.0 <= it <= 100.0
pub type Interval = Duration where it >= 1ms

// `noise` is the share of bytes that are garbled, and `surprise` the mean time between restarts.
pub data Conditions { noise: Percent = 0.0, surprise: Interval? = none, swap: Interval? = none }

// What really happened, to check the station against.
pub type Event = inserted(Chip, Kind) | restarted(Chip) | stored(Chip, Serial)

pub type Plan = List<Kind> where it.size > 0

pub type Bay {
  pub readonly unit: Controller,
  plan: Plan,
  inserted: Size = 1,
  conditions: Conditions,
  rng: random.Rng,
  next_surprise: Duration? = none,
  events: List<Event>,
}

pub fn Bay.new(plan: Plan, conditions: Conditions, take rng: random.Rng) -> Bay {
  chip = new_chip(edit rng)
  unit = Controller.new(chip, plan[0], 0s)
  var bay = Bay { unit, plan, conditions, rng, events: [:inserted(chip, plan[0])] }
  bay.plan_surprise(0s)
  bay
}

// Lets time pass, and returns what comes down the line.
pub fn Bay.run_until(edit self, now: Duration) -> List<u8> {
  if @conditions.swap is some(interval) and now >= interval * @inserted and @inserted < @plan.size {
    (chip, kind) = (new_chip(edit @rng), copy @plan[@inserted])
    @unit = Controller.new(chip, kind, now)
    @inserted += 1
    @events.push(:inserted(chip, kind))
  }

  if @next_surprise is some(due) and due <= now {
    @unit.restart(now)
    @events.push(:restarted(@unit.address.chip))
    @plan_surprise(now)
  }

  printed = @unit.run_until(now)
  @garble(printed)
}

pub fn Bay.receive(edit self, bytes: [u8], now: Duration) {
  before = copy @unit.serial
  arriving = @garble(bytes)
  @unit.receive(arriving, now)
  if @unit.serial is some(serial) and before != serial {
    @events.push(:stored(@unit.address.chip, serial))
  }
}

pub fn Bay.take_events(edit self) -> List<Event> { replace(edit @events, []) }

fn Bay.plan_surprise(edit self, now: Duration) {
  mean = @conditions.surprise else return
  @next_surprise = now + 1ms * @rng.between(1, 2 * mean.ms())
}

// A garbled byte is changed, dropped or followed by a stray one.
fn Bay.garble(edit self, bytes: [u8]) -> List<u8> {
  var garbled = List<u8>()
  for byte in bytes {
    if not @rng.chance(@conditions.noise / 100.0) {
      garbled.push(byte)
      continue
    }

    stray = u8(@rng.below(256))
    match @rng.below(3) {
      0 => garbled.push(stray)
      1 => garbled.extend([byte, stray])
      else => {}
    }
  }

  garbled
}

fn new_chip(edit rng: random.Rng) -> Chip {
  Chip.of(rng.below(1 << 32).hex(8)) else panic("32 bits are eight hex digits")
}
