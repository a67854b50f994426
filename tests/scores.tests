import oddest { Match, NotFinite, Profile }
import ./model { check_scores }
import ./signals { Signal }

fn last_match(length: Int, history: Int, readings: [F64]) -> Match? {
  var profile = Profile.new(length, history, length), last: Match? = none
  for reading in readings { last = profile.add(reading) }
  last
}

test "a shape is found again at another level and scale" {
  found = last_match(3, 20, [9.0, 1.0, 2.0, 4.0, 0.0, 110.0, 120.0, 140.0]) else panic("no match")
  expect found.start == 5 and found.precedent == 1 and found.score < 1e-14
}

test "a stretch isn't matched with one that overlaps it" {
  // The rise from 1 to 3 is the same shape as the last stretch, but shares readings with it.
  found = last_match(3, 20, [3.0, 2.0, 1.0, 2.0, 3.0, 4.0]) else panic("no match")
  expect found.precedent == 0 and found.score.is_near(2.0 * F64(3).sqrt(), 1e-14)
}

test "a precedent is forgotten once its first reading leaves the history" {
  readings = [0.0, 5.0, 1.0, 2.0, 3.0, 4.0, 0.0, 5.0, 1.0]
  expect last_match(3, 9, readings) == Match { start: 6, precedent: 0, score: 0.0, is_flat: false }
  expect last_match(3, 8, readings) is some(found) and found.precedent > 0 and found.score > 1.0
}

test "flat stretches follow the stated rule" {
  flat = List.filled(4, 7.0)
  wave: List<F64> = [1.0, 3.0, 2.0, 5.0]
  expect last_match(4, 20, flat + wave)
    == Match { start: 4, precedent: 0, score: 2.0, is_flat: false }
  expect last_match(4, 20, wave + flat)
    == Match { start: 4, precedent: 0, score: 2.0, is_flat: true }
  expect last_match(4, 20, List.filled(4, 0.1) + wave + flat)
    == Match { start: 8, precedent: 0, score: 0.0, is_flat: true }
}

test "nothing is scored until the warm-up is over" {
  warm_up = each(3, 4, 17)
  var profile = Profile.new(3, 20, warm_up)
  for _ in 0..warm_up + 2 { expect profile.add(1.0) is none }
  expect profile.add(1.0)?.start == warm_up
}

test "the default warm-up is four lengths, if the history has room" {
  expect Profile.new(10, 1000).warm_up == 40
  expect Profile.new(10, 49).warm_up == 39
  expect Profile.new(10, 20).warm_up == 10
  expect Profile.new(Int.max_value() / 2, Int.max_value()).warm_up == Int.max_value() / 2 + 1
}

test "settings that could never give a score are refused" {
  expect Profile.new(each(1, 0, Int.min_value()), 100) fails :length_too_short
  expect Profile.new(10, each(19, Int.min_value())) fails :history_too_short
  expect Profile.new(Int.max_value(), Int.max_value()) fails :history_too_short
  expect Profile.new(10, 100, each(9, 91)) fails :warm_up_out_of_range
}

test "a reading that isn't finite is refused, and changes nothing" {
  var profile = Profile.new(2, 4)
  for reading in [1.0, 2.0, 5.0] { _ = profile.add(reading) }
  expect profile.add(each(F64.nan(), F64.infinity(), -F64.infinity())) fails NotFinite {
    position: 3,
  }

  expect profile.add(6.0) == Match { start: 2, precedent: 0, score: 0.0, is_flat: false }
}

type Length = Int where 2 <= it <= 6
type Spare = Int where 0 <= it <= 20

test "scores agree with the model on few values, with many ties and flat stretches" (
  values: [u8; 60],
  length: Length,
  spare: Spare,
) {
  check_scores(values.map(value => F64(value % 3)), length, 2 * length + spare)
}

test "scores agree with the model on any finite floats" (
  values: [F64; 60],
  length: Length,
  spare: Spare,
) {
  check_scores(values.filter(value => value.is_finite()), length, 2 * length + spare)
}

test "scores agree with the model on hard streams" (signal: Signal, seed: Int, length: Length) {
  check_scores(signals.generate(signal, 150, seed), length, 60)
}

test "scores agree with the model over several blocks of candidates" {
  set_time_limit(120s)
  check_scores(signals.generate(each(Signal.all), 1400, 1), 19, 600, from: 1300)
}

test "scores agree with the model when a few stretches stand out from a crowd of ties" {
  var readings = signals.bumped_hum(600, each(1e-3, 0.3))
  readings[200] += each(0.0, 2e-9, 5e-9, 2e-8)
  check_scores(readings, 40, 400, from: 495)
}

test "scores haven't drifted after a long stream" {
  set_time_limit(120s)
  check_scores(signals.generate(each(Signal.all), 70_000, 2), 5, 24, from: 69_800)
}
