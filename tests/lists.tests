import math { tau }
import oddest { Match, Profile }
import random
import ./helpers { fed }
import ./signals { Signal }

// A noisy cycle of 20 readings, which runs at double speed from 300 to 320 and stays in range.
fn cycle_with_fault(size: Size) -> List<F64> {
  var rng = random.new(1)
  List.filled_by(size, i => {
    speed = if 300 <= i < 320 { 2.0 } else { 1.0 }
    (speed * tau * F64(i) / 20.0).sin() + 0.02 * rng.normal()
  })
}

test "a misshapen cycle tops the list, until it leaves the history" {
  worst = fed(Profile.new(20, 200), cycle_with_fault(450)).oddest(3)
  expect worst.size == 3 and 280 < worst[0].start < 320 and worst[0].score > 4.0
  expect fed(Profile.new(20, 200), cycle_with_fault(520)).oddest(1)[0].score < 0.5
}

test "an exact repeat tops the other list, and an idle spell doesn't" {
  noise = signals.generate(:noise, 100, 1)
  profile = fed(Profile.new(10, 500), noise + noise[30..40] + List.filled(50, 2.0))
  expect profile.most_repeated(1)
    == [Match { start: 100, precedent: 30, score: 0.0, is_flat: false }]
}

test "a stream that's all flat has no repeats, and only oddities that score 0" {
  profile = fed(Profile.new(2, 8), [5.0; 12])
  expect profile.most_repeated(9).is_empty()
  expect profile.oddest(9).map(found => (found.start, found.score))
    == [(10, 0.0), (8, 0.0), (6, 0.0)]
}

test "a bad fault is listed above a later, milder one, with or without an idle spell" {
  var readings = List.filled_by(400, i => (tau * F64(i) / 20.0).sin())
  for i in 200..220 {
    readings[i] = if i % 2 == 0 { 1.0 } else { -1.0 }
  }

  for i in 300..320 {
    readings[i] = 0.3 * readings[i] + if i % 4 < 2 { 0.5 } else { -0.5 }
  }

  expect fed(Profile.new(20, 400), readings).oddest(2).map(found => found.start < 250)
    == [true, false]

  for i in 0..20 { readings[i] = 0.0 }
  worst = fed(Profile.new(20, 400), readings).oddest(2)
  expect worst.map(found => (found.start, found.precedent)) == [(202, 2), (300, 19)]
  expect worst.map(found => found.score.to_fixed(4)) == ["6.0965", "4.9253"]
}

test "a blip is only a repeat the second time" {
  var readings = List.filled(60, 0.0)
  readings[40] = 1.0
  once = fed(Profile.new(4, 100), readings)
  expect once.oddest(1) == [Match { start: 40, precedent: 36, score: 2.0, is_flat: false }]
  expect once.most_repeated(5).is_empty()

  readings[50] = 1.0
  expect fed(Profile.new(4, 100), readings).most_repeated(5)
    == [Match { start: 50, precedent: 40, score: 0.0, is_flat: false }]
}

test "a repeat has to score below the square root of the length" {
  near = fed(Profile.new(4, 8), [1.0, 2.0, 3.0, 4.0, 2.0, 1.0, 4.0, 3.0])
  expect near.matches().map(found => (found.start, found.score.to_fixed(4))) == [(4, "1.7889")]
  expect near.most_repeated(1) == near.matches()

  far = fed(Profile.new(4, 8), [1.0, 2.0, 3.0, 4.0, 1.0, 3.0, 4.0, 2.0])
  expect far.matches().map(found => (found.start, found.score.to_fixed(4))) == [(4, "2.1909")]
  expect far.most_repeated(1).is_empty() and far.oddest(1) == far.matches()
}

test "the lists are empty until the warm-up is over" {
  readings = signals.generate(:noise, 25, 1)
  early = fed(Profile.new(5, 100), readings[..each(0..25)])
  expect early.matches().is_empty()
    and early.oddest(3).is_empty()
    and early.most_repeated(3).is_empty()

  ready = fed(Profile.new(5, 100), readings)
  expect ready.oddest(3).map(found => found.start) == [20]
  expect ready.most_repeated(3).map(found => found.start) == [20]
}

// Goes down a sorted list, and keeps each stretch that shares no reading with one that it has kept.
fn first_apart(sorted: [Match], length: Int, count: Int) -> List<Match> {
  var kept = List<Match>(), used = Set<Int>()
  for found in sorted {
    positions = List.filled_by(length, i => found.start + i)
    if kept.size == count or positions.any(position => used.has(position)) { continue }
    kept.push(found)
    used.extend(positions)
  }

  kept
}

type Length = Int where 2 <= it <= 6
type Count = Int where 0 <= it <= 20

test "after every reading, the lists agree with a plain sort of what add returned" (
  signal: Signal,
  seed: Int,
  length: Length,
  count: Count,
) {
  history = 30
  var profile = Profile.new(length, history), model = List<Match>()
  for position, reading in signals.generate(signal, 100, seed) {
    if profile.add(reading) is some(found) { model.push(found) }
    model.retain(found => found.start > position - history)
    expect profile.matches() == model

    falling = model.sorted_by(found => (-found.score, -found.start))
    repeats = model.filter(found => not found.is_flat and found.score < F64(length).sqrt())
    rising = repeats.sorted_by(found => (found.score, -found.start))
    expect profile.oddest(count) == first_apart(falling, length, count)
    expect profile.most_repeated(count) == first_apart(rising, length, count)
  }
}
