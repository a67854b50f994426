import /tests/signals { Signal }

// The search is only right if this holds, and its own tests would notice only in a near tie.
test "each product is within its estimated error of a direct comparison" {
  set_time_limit(120s)
  length = each(2, 3, 16, 400)
  var stretches = Stretches.new(length, 2 * length + 4), products = Products.new(length, length + 5)
  for reading in signals.generate(each(Signal.all), 2 * length + 600, 3) {
    stretches.push(reading)
    if stretches.newest() < 0 { continue }
    products.advance(stretches)

    expect products.likeness.size == max(0, stretches.newest() - length + 1)
    for index, likeness in products.likeness {
      distance = stretches.distance_to(index)
      allowed = products.tolerance() * products.errors[index] / error_limit
      expect allowed <= products.tolerance()
      expect likeness.is_near(1.0 - distance * distance / 2.0, allowed)

      // This is `are_sound`, which the search's proof takes as given.
      expect likeness >= products.bar_for(distance)
    }
  }
}

test "an ordinary stream needs no direct comparisons once its pairs have started" {
  var stretches = Stretches.new(16, 55), products = Products.new(16, 40)
  signal = each(Signal.noise, :walk, :high_level, :idle_spells, :ramp)
  for position, reading in signals.generate(signal, 500, 4) {
    stretches.push(reading)
    if stretches.newest() < 0 { continue }
    products.advance(stretches)

    // A fresh product's error is exactly the square root of the length.
    is_new_pair = 31 <= position < 55
    expect products.errors.count(error => error == 4.0) == Int(is_new_pair)
  }

  expect products.likeness.size == 24
}
