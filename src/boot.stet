// Follows one boot of one unit, and tells when another has begun.
import ./protocol { Address, Reply, SelfTest }
import ./recognizer { Heard }

// A boot goes through these in order, and ends in either the application or the menu.
pub type Place = unknown | rom | memory | loader | countdown | application | menu

// The passed tests are counted here, so that they're lost with the boot.
pub type Boot {
  pub readonly place: Place = :unknown,
  pub readonly address: Address? = none,
  pub readonly tests_passed: Size = 0,
}
  claim if @place is :menu { @address is not none } else { @tests_passed == 0 }

pub fn Boot.new() -> Boot { Boot {} }

// Returns the test that has to pass next, or none once all have.
pub fn Boot.next_test(self) -> SelfTest? { copy SelfTest.all.get(@tests_passed) }

// Any part of a boot's output may be lost, so anything that this boot can't have said is a restart.
pub fn Boot.is_ended_by(self, heard: Heard) -> Bool {
  // A restart is seen in a reply from another boot, or a banner that this one is past.
  claim if heard is :reply(reply) and @address is some(known) and known != reply.from { result }
  claim if heard is :banner(banner) {
    result == match @place {
      :unknown => false
      :rom => banner is :rom
      :memory => banner is :rom | :memory
      :loader | :countdown => banner is :rom | :memory | :loader
      :application | :menu => true
    }
  }

  // A boot that carries on isn't taken for a restart, which would count against the unit.
  claim if heard is :reply(reply) and (@address is none or @address == reply.from) {
    result == match reply.says {
      :in_rom => @place is not :unknown | :rom
      :in_application => @place is :menu
      :in_menu(_) => @place is :application
      :passed(_) | :failed(_) | :written(_) => false
    }
  }

  match heard {
    :banner(:countdown) if @place is :countdown => false  // It's repeated as the time runs down.
    :banner(_) => place_shown_by(heard) is some(next) and not leads_to(@place, next)
    :reply(reply) if @address is some(known) and known != reply.from => true
    :reply(_) =>
      place_shown_by(heard) is some(next) and next != @place and not leads_to(@place, next)
  }
}

// The boot is where this says that it is.
pub spec fn Boot.is_at(self, heard: Heard) -> Bool {
  match heard {
    :banner(:rom) | :reply(Reply { says: :in_rom, .. }) => @place is :rom
    :banner(:memory) => @place is :memory
    :banner(:loader) => @place is :loader
    :banner(:countdown) => @place is :countdown
    :banner(:application) | :reply(Reply { says: :in_application, .. }) => @place is :application
    :reply(Reply { says: :in_menu(_), .. }) => @place is :menu
    :reply(_) => true
  }
}

// After a restart, this follows the new boot.
pub fn Boot.hear(edit self, heard: Heard) {
  // Any sign of a restart voids the tests: a banner, or a reply from another boot or unit.
  claim if heard is :banner(_) or @address != old @address { @tests_passed == 0 }

  // A test counts only when the boot that's being followed says that it passed, in its turn.
  claim if @tests_passed > old @tests_passed {
    @tests_passed == old @tests_passed + 1
      and heard is :reply(reply)
      and reply.from == old @address
      and reply.says is :passed(which)
      and Int(which) == old @tests_passed
  }

  claim if heard is :reply(reply) { @address == reply.from }
  claim @is_at(heard)

  if @is_ended_by(heard) { self = Boot {} }
  if place_shown_by(heard) is some(next) { @place = next }
  :reply(reply) = heard else return
  @address = reply.from
  if reply.says is :passed(which) and @place is :menu and Int(which) == @tests_passed {
    @tests_passed += 1
  }
}

fn leads_to(place: Place, next: Place) -> Bool {
  place is not :application and Int(place) < Int(next)
}

fn place_shown_by(heard: Heard) -> Place? {
  match heard {
    :banner(:rom) => :rom
    :banner(:memory) => :memory
    :banner(:loader) => :loader
    :banner(:countdown) => :countdown
    :banner(:application) => :application
    :reply(reply) => match reply.says {
      :in_rom => :rom
      :in_application => :application
      :in_menu(_) => :menu
      :passed(_) | :failed(_) | :written(_) => none
    }
  }
}
