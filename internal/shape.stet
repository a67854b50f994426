// Removes level and scale from a stretch of readings, and compares two stretches directly.
//
// A stretch's shape is its readings less their mean, scaled so that their squares add up to 1.

import math

// Turns the readings of one stretch into its shape.
pub type Scaling {
  // A power of two that brings the largest reading near 1, so that no sum or square overflows or
  // vanishes. The other fields apply to readings that have been multiplied by it.
  prescale: F64,
  // The mean is center + residue. One float would lose small movements around a high level.
  center: F64,
  residue: F64,
  // This is 0 for a flat stretch, whose shape is all zeros.
  gain: F64,
  pub readonly is_flat: Bool,
}

pub spec fn are_all_equal(readings: [F64]) -> Bool {
  every a in readings {
    every b in readings { a == b }
  }
}

// The readings have to be finite.
pub simd fn Scaling.of(readings: [F64]) -> Scaling {
  require readings.size > 0

  claim result.is_flat == are_all_equal(readings)

  if readings.all(x => x == readings[0]) {
    return Scaling { prescale: 1.0, center: readings[0], residue: 0.0, gain: 0.0, is_flat: true }
  }

  var largest = 0.0
  for x in readings { largest = max(largest, x.abs()) }

  // At the very ends of the floats' range, the exact power of two isn't a normal float itself.
  (_, exponent) = largest.frexp()
  prescale = F64(1).ldexp(-exponent.clamp(-1000, 1000))

  size = F64(readings.size)
  first = readings[0] * prescale
  center = first + math.sum_of(readings, x => x * prescale - first) / size
  residue = math.sum_of(readings, x => x * prescale - center) / size
  centered = Scaling { prescale, center, residue, gain: 1.0, is_flat: false }
  squares = math.sum_of(readings, x => square(centered.apply(x)))
  Scaling { ..centered, gain: 1.0 / squares.sqrt() }
}

pub inline fn Scaling.apply(self, reading: F64) -> F64 {
  (reading * @prescale - @center - @residue) * @gain
}

// How many times more this magnifies the readings than `other` does, or 0 if either is flat.
pub fn Scaling.gain_over(self, other: Scaling) -> F64 {
  if @is_flat or other.is_flat { return 0.0 }
  (@gain / other.gain) * (@prescale / other.prescale)
}

pub data Stretch { readings: [F64], scaling: Scaling }

// The Euclidean distance between two shapes, from 0 if they're the same to 2 if they're opposite.
pub simd fn distance(a: Stretch, b: Stretch) -> F64 {
  require a.readings.size == b.readings.size

  // The sum below would give these too, but only to within rounding.
  if a.scaling.is_flat and b.scaling.is_flat { return 0.0 }
  if a.scaling.is_flat or b.scaling.is_flat { return 1.0 }

  squares = math.sum_of_pairs(a.readings, b.readings, (x, y) => {
    square(a.scaling.apply(x) - b.scaling.apply(y))
  })

  // Rounding can put opposite shapes just over 2 apart.
  min(squares.sqrt(), 2.0)
}

// Direct comparison, which uses nothing but the two stretches' readings. Claims about scores are
// stated in terms of it.
pub fn between(a: [F64], b: [F64]) -> F64 {
  require a.size == b.size, a.size > 0

  claim if are_all_equal(a) and are_all_equal(b) { result == 0.0 }
  claim if are_all_equal(a) != are_all_equal(b) { result == 1.0 }
  claim result.is_nan() or 0.0 <= result <= 2.0

  distance(
    Stretch { readings: a, scaling: Scaling.of(a) },
    Stretch { readings: b, scaling: Scaling.of(b) },
  )
}

inline fn square(x: F64) -> F64 { x * x }
