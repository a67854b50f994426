// Removes level and scale from a stretch of readings, and compares two stretches directly.
//
// A stretch's shape is its readings less their mean, scaled so that their squares add up to 1.
//
// A processor can take 100 times as long to multiply a subnormal number, which is one under about
// 2e-308. So a stretch that has such a reading is scaled in a way that never multiplies one.

import math
import cpu/simd512

// Turns the readings of one stretch into its shape.
pub type Scaling {
  // A power of two that brings the largest reading near 1, so that no sum or square overflows or
  // vanishes. The other fields apply to readings that have been multiplied by it.
  prescale: F64,
  // The mean is center + residue. One float would lose small movements around a high level.
  center: F64,
  residue: F64,
  // This is 0 for a flat stretch, whose shape is all zeros.
  gain: F64,
  has_subnormal: Bool = false,
  pub readonly is_flat: Bool,
}

pub spec fn are_all_equal(readings: [F64]) -> Bool {
  every a in readings {
    every b in readings { a == b }
  }
}

// The readings have to be finite.
pub simd fn Scaling.of(readings: [F64]) -> Scaling {
  require readings.size > 0

  claim result.is_flat == are_all_equal(readings)

  simd512.enable()
  if readings.all(x => x == readings[0]) {
    return Scaling { prescale: 1.0, center: readings[0], residue: 0.0, gain: 0.0, is_flat: true }
  }

  var largest = 0.0, subnormals = 0
  for x in readings {
    largest = max(largest, x.abs())
    subnormals += Int(0.0 < x.abs() < F64.smallest_normal())
  }

  // At the very ends of the floats' range, the exact power of two isn't a normal float itself.
  (_, exponent) = largest.frexp()
  prescale = F64(1).ldexp(-exponent.clamp(-1000, 1000))

  if subnormals > 0 {
    Scaling.measure(readings, prescale, has_subnormal: true)
  } else {
    Scaling.measure(readings, prescale, has_subnormal: false)
  }
}

// It's inlined, so that each call gets loops with no test of `has_subnormal` in them.
inline fn Scaling.measure(readings: [F64], prescale: F64, has_subnormal: Bool) -> Scaling {
  require readings.size > 0

  size = F64(readings.size)
  first = times(readings[0], prescale, has_subnormal)
  center = first + math.sum_of(readings, x => times(x, prescale, has_subnormal) - first) / size
  residue = math.sum_of(readings, x => times(x, prescale, has_subnormal) - center) / size
  centered = Scaling { prescale, center, residue, gain: 1.0, has_subnormal, is_flat: false }
  squares = math.sum_of(readings, x => square(centered.apply(x)))
  Scaling { ..centered, gain: 1.0 / squares.sqrt() }
}

// A reading times a power of two. It gives exactly the same number either way.
inline fn times(reading: F64, power: F64, may_be_subnormal: Bool) -> F64 {
  if not may_be_subnormal { return reading * power }

  // Adding the smallest normal number to a subnormal one makes it normal, and is exact. `units` is
  // the product in terms of that number. It's only used if it's under 1, so it may overflow.
  unit = F64.smallest_normal()
  padding = if reading.abs() < unit { unit } else { 0.0 }
  padded = reading.abs() + padding
  units = (padded / unit - padding / unit) * power

  // A product of under one unit is subnormal too. Adding 1 rounds it to the digits that it can
  // keep. At most one of these two parts isn't 0.
  fraction = if units < 1.0 { units } else { 0.0 }
  subnormal_part = F64.from_bits((1.0 + fraction).bits() -% F64(1).bits())
  factor = if units < 1.0 { 0.0 } else { power }
  size = subnormal_part + (padded * factor - padding * factor)
  if reading < 0.0 { -size } else { size }  // `copysign` would multiply.
}

pub inline fn Scaling.apply(self, reading: F64) -> F64 {
  centered = times(reading, @prescale, @has_subnormal) - @center - @residue

  // An item this small can't affect a distance. Taking another from it leaves just that other, or
  // else something whose square is 0.
  is_negligible = @has_subnormal and centered.abs() < 1e-290
  (if is_negligible { 0.0 } else { centered }) * @gain
}

// How many times more this magnifies the readings than `other` does, or 0 if either is flat.
pub fn Scaling.gain_over(self, other: Scaling) -> F64 {
  if @is_flat or other.is_flat { return 0.0 }
  (@gain / other.gain) * (@prescale / other.prescale)
}

pub data Stretch { readings: [F64], scaling: Scaling }

// A stretch's shape, written out so that it can be compared with many others. A flat one's is
// empty.
pub data Shape { items: List<F64> = [] }

pub fn Shape.is_flat(self) -> Bool { @items.is_empty() }

pub simd fn Stretch.shape(self) -> Shape {
  claim result.items.size == if @scaling.is_flat { 0 } else { @readings.size }

  simd512.enable()
  if @scaling.is_flat { return Shape {} }
  Shape { items: @readings.map(x => @scaling.apply(x)) }
}

// The Euclidean distance between two shapes, from 0 if they're the same to 2 if they're opposite.
pub simd fn distance(a: Shape, b: Stretch) -> F64 {
  require a.is_flat() or a.items.size == b.readings.size

  // The sum below would give these too, but only to within rounding.
  if a.is_flat() and b.scaling.is_flat { return 0.0 }
  if a.is_flat() or b.scaling.is_flat { return 1.0 }

  squares = math.sum_of_pairs(a.items, b.readings, (x, y) => square(x - b.scaling.apply(y)))

  // Rounding can put opposite shapes just over 2 apart.
  min(squares.sqrt(), 2.0)
}

// Direct comparison, which uses nothing but the two stretches' readings. Claims about scores are
// stated in terms of it.
pub fn between(a: [F64], b: [F64]) -> F64 {
  require a.size == b.size, a.size > 0

  claim if are_all_equal(a) and are_all_equal(b) { result == 0.0 }
  claim if are_all_equal(a) != are_all_equal(b) { result == 1.0 }
  claim result.is_nan() or 0.0 <= result <= 2.0

  distance(Stretch { readings: a, scaling: Scaling.of(a) }.shape(), Stretch {
    readings: b,
    scaling: Scaling.of(b),
  })
}

inline fn square(x: F64) -> F64 { x * x }
