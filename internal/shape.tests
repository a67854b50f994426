test "distances that were worked out by hand" {
  expect between([1.0, 2.0, 4.0], [1.0, 2.0, 4.0]) == 0.0
  expect between([1.0, 2.0, 4.0], [-1.0, -2.0, -4.0]).is_near(2.0, 1e-15)

  // The correlations are 0 and 0.5.
  expect between([1.0, 2.0, 3.0], [0.0, 1.0, 0.0]).is_near(F64(2).sqrt(), 1e-15)
  expect between([1.0, 2.0, 3.0], [1.0, 3.0, 2.0]).is_near(1.0, 1e-15)
}

test "a flat stretch is 0 from another, and 1 from any shape" {
  level = each(0.0, 0.1, -7.0, 5e-324, F64.max_value())
  expect between([level; 3], [3.0; 3]) == 0.0
  expect between([level; 3], [1.0, 5.0, 2.0]) == 1.0
  expect between([1.0, 5.0, 2.0], [level; 3]) == 1.0
}

test "the smallest movement is a shape" {
  level = each(0.0, 0.1, -1e15, 1e300)
  bump = [level, level.nextafter(F64.infinity()), level]
  expect between(bump, [0.0, 1.0, 0.0]) < 1e-15
}

test "level and scale make no difference" (steps: [i8; 7]) {
  readings = steps.map(step => F64(step))
  level = each(0.0, -1000.0, 4e15)
  exponent = each(-1074, -600, 0, 600, 970)
  expect between(readings, readings.map(x => (x + level).ldexp(exponent))) < 1e-15
}

test "readings may span the whole range of floats" {
  expect between([F64.max_value(), -F64.max_value(), 5e-324], [1.0, -1.0, 0.0]) < 1e-15
}

test "rounding never takes opposite shapes more than 2 apart" (steps: [i8; 7]) {
  readings = steps[..each(2..=7)].map(step => F64(step))
  expect between(readings, readings.map(x => -x)) <= 2.0
}

// Rounding builds up fastest when many equal, tiny terms are added to a large one.
test "two blips in a million readings are the distance apart that algebra gives" {
  set_time_limit(120s)
  size = 1_000_000
  (level, height) = each((0.1, 0.7), (0.9, 0.0), (1e12, 1e12 + 1.0), (5e-324, F64.max_value()))
  other = each(1, size / 2, size - 1)
  a = List.filled_by(size, i => if i == 0 { height } else { level })
  b = List.filled_by(size, i => if i == other { height } else { level })
  expect between(a, b).is_near((2.0 + 2.0 / F64(size - 1)).sqrt(), 1e-11)
}

test "avoiding subnormals gives the very same product, for every prescale" (
  any_float: F64,
  digits: u64,
) {
  set_time_limit(120s)
  tiny = F64.from_bits(digits % (1 << 54))
  for reading in [tiny, -tiny, F64.smallest_normal() - tiny, any_float].filter(x => x.is_finite()) {
    for exponent in -1000..=1000 {
      power = F64(1).ldexp(exponent)
      expect times(reading, power, may_be_subnormal: true) == reading * power
    }
  }
}

fn scaled_plainly(readings: [F64]) -> Stretch {
  scaling = Scaling.of(readings)
  if scaling.is_flat { return Stretch { readings, scaling } }
  Stretch { readings, scaling: Scaling.measure(readings, scaling.prescale, has_subnormal: false) }
}

// With so few sizes of reading, the large ones often cancel, which leaves the tiny ones to matter.
test "avoiding subnormals changes no bit of a distance" (choices: [(i8, u8); 6]) {
  sizes = [5e-324, 3e-310, 1e-295, 1e-280, 1e-160, 1.0, 1.0, 1e20]
  readings = choices.map(((step, size)) => F64(step % 3) * sizes[size % 8])
  a = readings[..5]
  b = readings[..4] + [readings[5]]
  expect between(a, b).bits() == distance(scaled_plainly(a).shape(), scaled_plainly(b)).bits()
}
