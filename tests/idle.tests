// How flat and shaped stretches are matched when a stream has both.

import oddest { Match, Profile }
import ./helpers { briefly, fed }
import ./model { check_scores }
import ./signals

test "a shaped precedent is taken over a flat one, even if it's farther" {
  profile = fed(Profile.new(4, 100, 4), [5.0, 5.0, 5.0, 5.0, 6.0, 7.0, 8.0, 9.0, 8.0, 7.0, 6.0])
  expect profile.matches()[0] == Match { start: 4, precedent: 0, score: 2.0, is_flat: false }
  expect profile.matches()[1..].map(briefly)
    == ["5 is 2.8284 from 1", "6 is 3.8121 from 1", "7 is 3.7679 from 1"]
  expect profile.oddest(2).map(briefly) == ["6 is 3.8121 from 1"]
  expect profile.most_repeated(2).is_empty()
}

test "the latest flat stretch is the precedent once the last shaped one has left the history" {
  kept = fed(Profile.new(2, 6, 2), [0.0, 1.0, 1.0, 1.0, 1.0, 0.0])
  expect kept.matches().last_items(1).map(briefly) == ["4 is 2.8284 from 0"]

  gone = fed(Profile.new(2, 6, 2), [0.0, 1.0, 1.0, 1.0, 1.0, 1.0, 0.0])
  expect gone.matches().last()
    == Match { start: 5, precedent: 3, score: F64(2).sqrt(), is_flat: false }
}

test "a tie between far shapes goes to the later one, and not to a flat stretch after both" {
  profile = fed(Profile.new(2, 100, 2), [0.0, 1.0, 1.0, 2.0, 2.0, 2.0, 2.0, 1.0])
  expect profile.matches()[3] == Match { start: 5, precedent: 3, score: 0.0, is_flat: true }
  expect profile.matches()[4..].map(briefly) == ["6 is 2.8284 from 2"]
}

test "the first flat stretch is matched with the latest shaped one" {
  expect fed(Profile.new(3, 100, 3), [1.0, 2.0, 4.0, 3.0, 7.0, 7.0, 7.0]).matches().last()
    == Match { start: 4, precedent: 1, score: F64(3).sqrt(), is_flat: true }
}

test "0 and -0 by turns are flat, and raise no alert at a level of 0" {
  readings = List.filled_by(8, i => if i % 2 == 0 { 0.0 } else { -0.0 })
  expect fed(Profile.new(4, 100, 4, 0.0), readings).matches()
    == [Match { start: 4, precedent: 0, score: 0.0, is_flat: true, is_alert: false }]
}

type Length = Int where 2 <= it <= 20

// The shorter wait is one reading too short to make a flat stretch.
test "how long a machine stood idle makes no difference to its later scores" (
  seed: Int,
  length: Length,
  extra: u8,
) {
  work = signals.generate(:noise, 80, seed)
  brief = fed(Profile.new(length, 500, length), List.filled(length - 1, 0.0) + work)
  long = fed(Profile.new(length, 500, length + extra), List.filled(length - 1 + extra, 0.0) + work)
  expect long.matches().map(found => found.score) == brief.matches().map(found => found.score)
}

test "scores agree with the model on streams that are mostly idle" (
  events: [(u8, i8); 6],
  length: Length,
  spare: u8,
) {
  var readings = List<F64>()
  for (wait, height) in events {
    readings.grow_by(wait % 40, 0.0)
    readings.push(F64(height))
  }

  check_scores(readings, length, 2 * length + spare % 40)
}
