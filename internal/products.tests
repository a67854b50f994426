import /tests/patterns { Pattern }
import /tests/signals { Signal }
import ./pair { direct_likeness }
import ./shape { Scaling, Stretch }

fn Products.is_fine(self) -> Bool { @grain is :fine(_) }

// Advances with nothing set aside.
fn Products.advance_freely(edit self, stretches: Stretches) {
  @advance(stretches, List.filled(stretches.earlier_count(), false))
}

// The search is only right if this holds, and its own tests would notice only in a near tie.
fn Products.check(self, likeness: F64, error: F64, newest: Stretch, earlier: Stretch) {
  if @is_fine() { return @check_fine(likeness, error, newest, earlier) }

  expect error <= coarse.tolerance(@length)
  if newest.scaling.is_flat != earlier.scaling.is_flat {
    expect likeness == mixed_likeness
    return
  }

  distance = shape.distance(newest.shape(), earlier)
  expect likeness.is_near(-distance * distance / 2.0, error)

  // The search must never rule out a candidate at its own distance.
  expect likeness >= @bar_for(distance)
}

fn Products.check_fine(self, likeness: F64, error: F64, newest: Stretch, earlier: Stretch) {
  expect fine.is_trusted(likeness, error)
  if newest.scaling.is_flat != earlier.scaling.is_flat {
    expect likeness <= mixed_likeness
    return
  }

  distance = shape.distance(newest.shape(), earlier)
  expect likeness.is_near(-distance * distance / 2.0, error)
  expect likeness >= @bar_for(distance)
}

type Schedule = coarse | fine | by_turns

// Checks every product after every reading, in a history that has room for that many pairs.
fn check_products(readings: [F64], length: Int, pairs: Int) {
  var stretches = Stretches.new(length, 2 * length + pairs - 1)
  var products = Products.new(length, length + pairs)
  schedule = each(Schedule.all)
  for position, reading in readings {
    stretches.push(reading)
    if stretches.newest() < 0 { continue }
    products.advance_freely(stretches)

    wants_fine = schedule is :fine or (schedule is :by_turns and position / 17 % 2 == 1)
    if wants_fine != products.is_fine() { products.change_grain(stretches) }

    expect products.likeness.size == max(0, stretches.newest() - length + 1)
    newest = stretches.at(stretches.newest())
    for index, likeness in products.likeness {
      products.check(likeness, products.errors[index], newest, stretches.at(index))
    }
  }
}

test "each product is within its estimated error of a direct comparison" {
  set_time_limit(120s)
  length = each(2, 3, 16, 400, 2000)
  check_products(signals.generate(each(Signal.all), 2 * length + 600, 3), length, 5)
}

type Length = Int where 2 <= it <= 6

test "the estimate holds for any finite floats" (values: [F64; 60], length: Length) {
  check_products(values.filter(value => value.is_finite()), length, 20)
}

test "the estimate holds in every block of candidates" {
  set_time_limit(120s)
  check_products(signals.generate(each(Signal.all), 700, 3), 5, 2 * block_size + 3)
}

test "the estimate holds while events pass through long stretches" {
  set_time_limit(120s)
  length = each(50, 2000)
  check_products(patterns.generate(each(Pattern.all), 4 * length + 20, length), length, 5)
}

const pair_steps = patterns.first_event + 5

// Filling a history takes time in proportion to the square of the length, so this follows one pair,
// from a fresh product, while one event leaves it and the next one enters.
fn check_pair(pattern: Pattern, length: Int, lag: Int) {
  readings = patterns.generate(pattern, lag + length + pair_steps, length)
  products = Products.new(length, length + 1)

  var earlier = stretch_of(readings[..length]), newest = stretch_of(readings[lag..lag + length])
  var likeness = [direct_likeness(newest.shape(), earlier)], errors = [coarse.fresh_error(length)]
  var slides = Slides.new(length, 2)
  for start in 1..=pair_steps {
    next_earlier = stretch_of(readings[start..start + length])
    next_newest = stretch_of(readings[lag + start..lag + start + length])
    slides.push(earlier, next_earlier)
    slides.push(newest, next_newest)
    is_kept = slides.slide(edit likeness, edit errors, 0)

    earlier = next_earlier
    newest = next_newest
    if not is_kept {
      likeness = [direct_likeness(newest.shape(), earlier)]
      errors = [coarse.fresh_error(length)]
    }

    // At these lengths, direct comparison can round by more than the product has.
    products.check(likeness[0], errors[0] + coarse.fresh_error(length), newest, earlier)
  }
}

fn stretch_of(readings: [F64]) -> Stretch { Stretch { readings, scaling: Scaling.of(readings) } }

// The lags move one stretch's events past the other's, a reading at a time.
test "the estimate holds for a pair of up to a million readings" {
  set_time_limit(120s)
  length = each(30_000, 1_000_000)
  check_pair(each(Pattern.all), length, lag: length + each(0..=pair_steps))
}

// The product restarts from a flat stretch with almost no error, while direct comparison adds a
// million tiny terms to a large one.
test "the estimate holds when one long stretch starts with a blip and the other ends with one" {
  set_time_limit(120s)
  check_pair(:blip, 1_000_000, lag: 1_000_005)
}

test "an ordinary stream needs no direct comparisons once its pairs have started" {
  var stretches = Stretches.new(16, 55), products = Products.new(16, 40)
  signal = each(Signal.noise, :walk, :high_level, :idle_spells, :ramp)
  for position, reading in signals.generate(signal, 500, 4) {
    stretches.push(reading)
    if stretches.newest() < 0 { continue }
    products.advance_freely(stretches)

    is_new_pair = 31 <= position < 55
    expect products.errors.count(error => error == coarse.fresh_error(16)) == Int(is_new_pair)
  }

  expect products.likeness.size == 24
}

test "the estimate holds when a crowd of ties has made the products fine" {
  var stretches = Stretches.new(40, 400), products = Products.new(40, 361), crowded = 0
  for reading in signals.bumped_hum(600, each(1e-3, 0.01, 0.3), level: each(0.0, 1e9)) {
    stretches.push(reading)
    if stretches.newest() < 0 { continue }
    products.advance_freely(stretches)
    products.choose_grain(stretches, 1e-9)
    crowded += Int(products.is_crowded(stretches, 1e-9) and products.is_fine())

    newest = stretches.at(stretches.newest())
    for index, likeness in products.likeness {
      products.check(likeness, products.errors[index], newest, stretches.at(index))
    }
  }

  // There's a crowd for each stretch that holds the bump, and no other.
  expect crowded == 40
}

test "the products are fine from the start of a crowd until a few lengths later, and no longer" {
  var stretches = Stretches.new(40, 400), products = Products.new(40, 361)
  for position in 0..1000 {
    stretches.push(F64(position % 2) + if position == 500 { 0.01 } else { 0.0 })
    if stretches.newest() < 0 { continue }
    products.advance_freely(stretches)
    products.choose_grain(stretches, 1e-9)
    expect products.is_fine() == (500 <= position <= 788)
  }
}
