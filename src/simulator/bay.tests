fn Bay.run_for(edit self, time: Duration) -> List<u8> {
  var output = List<u8>()
  for ms in 0..time.ms() by 10 { output.append(@run_until(1ms * ms)) }
  output
}

test "noise garbles the output, in the same way for the same seed" {
  var clean = Bay.new([:healthy], Conditions {}, random.new(1))
  var noisy = Bay.new([:healthy], Conditions { noise: 5.0 }, random.new(1))
  var again = Bay.new([:healthy], Conditions { noise: 5.0 }, random.new(1))
  (plain, garbled) = (clean.run_for(2s), noisy.run_for(2s))
  expect plain.starts_with("Laser engraver boot ROM 2.4\r\n")
  expect garbled != plain and garbled == again.run_for(2s)
}

test "units are swapped in turn, and the last one stays" {
  var bay = Bay.new([:healthy, :forgets], Conditions { swap: 1s }, random.new(1))
  _ = bay.run_for(5s)
  expect bay.take_events() is [:inserted(first, :healthy), :inserted(second, :forgets)]
    and first != second
}

test "surprise restarts come about as often as they're asked to" {
  var bay = Bay.new([:healthy], Conditions { surprise: 1s }, random.new(1))
  _ = bay.run_for(100s)
  expect 80 <= bay.take_events().count(event => event is :restarted(_)) <= 120
}
