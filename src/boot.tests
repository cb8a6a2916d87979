import ./protocol { Answer, Reply }

fn from_boot(boot: u32, says: Answer) -> Heard {
  :reply(Reply { from: Address { chip: "0000000a", boot }, says })
}

fn after(heard: [Heard]) -> Boot {
  var boot = Boot.new()
  for next in heard { boot.hear(next) }
  boot
}

test "a boot with any of its output lost isn't taken for two" {
  output = [
    Heard.banner(:rom),
    from_boot(1, :in_rom),
    from_boot(1, :in_rom),
    :banner(:memory),
    :banner(:loader),
    :banner(:countdown),
    :banner(:countdown),
  ]

  ending: List<Heard> = if each(true, false) {
    [:banner(:application), from_boot(1, :in_application)]
  } else {
    [from_boot(1, :in_menu(none)), from_boot(1, :passed(:interlock)), from_boot(1, :in_menu(none))]
  }

  for lost in 0..1024 {
    var boot = Boot.new()
    for at, heard in output[..] + ending {
      if ((lost >> at) & 1) == 1 { continue }
      expect not boot.is_ended_by(heard)
      boot.hear(heard)
    }
  }
}

test "going back a stage, or repeating one, is a restart" {
  expect after([:banner(:rom)]).is_ended_by(:banner(:rom))
  expect after([:banner(:loader)]).is_ended_by(:banner(:memory))
  expect after([:banner(:loader)]).is_ended_by(from_boot(1, :in_rom))
  expect after([:banner(:application)]).is_ended_by(:banner(:countdown))
  expect after([:banner(:application)]).is_ended_by(from_boot(1, :in_menu(none)))
}

test "tests count once each, and in order" {
  boot = after([
    from_boot(1, :in_menu(none)),
    from_boot(1, :passed(:interlock)),
    from_boot(1, :passed(:interlock)),
    from_boot(1, :passed(:laser)),
  ])

  expect boot.next_test() == :fan
}

test "a restart voids the tests, even if all of its banners were lost" {
  sign = each(Heard.banner(:loader), from_boot(2, :in_menu(none)), from_boot(2, :passed(:fan)))
  boot = after([from_boot(1, :in_menu(none)), from_boot(1, :passed(:interlock)), sign])
  expect boot.next_test() == :interlock
}
