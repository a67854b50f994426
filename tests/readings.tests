import oddest { Match, NotFinite, Profile }
import ./signals { Signal }

test "batches give the same matches as single readings" (signal: Signal, seed: Int, cut: u8) {
  readings = signals.generate(signal, 255, seed)
  var single = Profile.new(4, 40), expected = List<Match>()
  for reading in readings {
    if single.add(reading) is some(found) { expected.push(found) }
  }

  var batched = Profile.new(4, 40)
  first = batched.add_all(readings[..cut])
  expect first + batched.add_all(readings[cut..]) == expected
  expect batched.count == 255 and batched.matches() == single.matches()
}

test "a batch with a bad reading adds nothing" {
  var profile = Profile.new(2, 4)
  _ = profile.add(1.0)
  expect profile.add_all([2.0, 3.0, 4.0, F64.nan(), 5.0]) fails NotFinite { position: 4 }
  expect profile.count == 1 and profile.matches().is_empty()
}

test "a stretch can be read back while all of it is in the history" {
  var profile = Profile.new(3, 7)
  for count in 0..30 {
    for start in -2..33 {
      is_kept = start >= 0 and start >= count - 7 and start + 3 <= count
      expected = List.filled_by(3, i => F64(start + i))
      expect profile.stretch(start) == if is_kept { some(expected) } else { none }
    }

    _ = profile.add(F64(count))
  }

  expect profile.stretch(each(Int.min_value(), Int.max_value())) is none
}

test "failures say what's wrong" {
  expect "{NotFinite { position: 4 }}" == "the reading at position 4 isn't finite"
  expect "{oddest.NoSuchIncident { start: 4 }}" == "no listed incident starts at position 4"
  expect "{oddest.BadSetting.history_too_short}" == "history must be at least twice the length"
}

test "batches raise and accept the same incidents as single readings" (
  signal: Signal,
  seed: Int,
  cut: u8,
) {
  readings = signals.generate(signal, 255, seed)
  var single = Profile.new(4, 40, alarm_level: 1.0), batched = Profile.new(4, 40, alarm_level: 1.0)
  for batch in [readings[..cut], readings[cut..]] {
    var expected = List<Match>()
    for reading in batch {
      if single.add(reading) is some(found) { expected.push(found) }
    }

    expect batched.add_all(batch) == expected
    expect batched.incidents() == single.incidents()
  }
}
