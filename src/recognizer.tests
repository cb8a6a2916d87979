import random
import ./protocol { Address }

fn heard_in(bytes: [u8]) -> List<Heard> {
  var recognizer = Recognizer.new()
  recognizer.read(bytes)
}

const unit = Address { chip: "00c0ffee", boot: 7 }

test "a garbled boot is followed however it's cut into pieces" {
  reply = Reply { from: unit, says: :in_rom }
  output = concat([
    [0xff, 0, '$'],
    "Las#r engraver bot ROM {reply.frame()}",
    "Che~king mem\r\nory ba.ks... ok",
    "oading firmw@re imagePress ESC f0r the serv1ce m",
  ])

  cut = each(0..output.size)
  var recognizer = Recognizer.new()
  expect recognizer.read(output[..cut]) + recognizer.read(output[cut..])
    == [:banner(:rom), :reply(reply), :banner(:memory), :banner(:loader), :banner(:countdown)]
}

type Damage = change(at: u8, to: u8) | add(at: u8, byte: u8) | drop(at: u8)

test "a banner with a quarter of it garbled is heard once" (banner: Banner, damage: List<Damage>) {
  var bytes = copy banner.text.bytes
  for step in damage.first_items(banner.text.size / 4) {
    match step {
      :change(at, to) => bytes[Int(at) % bytes.size] = to
      :add(at, byte) => bytes.insert(Int(at) % bytes.size, byte)
      :drop(at) => _ = bytes.remove(Int(at) % bytes.size)
    }
  }

  expect heard_in(concat(["ok\r\n", bytes, "\r\n"])) == [:banner(banner)]
}

test "half of a banner, or the halves of two, isn't heard" {
  first = each(Banner.all).text
  second = each(Banner.all).text
  expect heard_in(first[..first.size / 2]).is_empty()
  if first != second {
    expect heard_in(concat([first[..first.size / 2], second[second.size / 2..]])).is_empty()
  }
}

test "noise isn't heard" {
  var rng = random.new(1)
  expect heard_in(rng.bytes(20_000)).is_empty()
}

test "a serial number can't pass for a banner" {
  reply = Reply { from: unit, says: :in_menu("LASER-ENGRAVER-BOOT-ROM") }
  expect heard_in(reply.frame()) == [:reply(reply)]
}
