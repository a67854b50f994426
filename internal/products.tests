import ./shape { Scaling }
import /tests/signals { Signal }

fn stretch_at(readings: [F64], start: Int, length: Int) -> Stretch {
  items = readings[start..start + length]
  Stretch { readings: items, scaling: Scaling.of(items) }
}

// The search is only right if this holds, and its own tests would notice only in a near tie.
test "each product is within its estimated error of a direct comparison" {
  set_time_limit(120s)
  length = each(2, 3, 16, 400)
  readings = signals.generate(each(Signal.all), 2 * length + 600, 3)
  capacity = length + 5

  var products = Products.new(length, capacity)
  for start in 0..=readings.size - length {
    newest = stretch_at(readings, start, length)
    oldest = max(0, start + 1 - capacity)
    distances = List.filled_by(max(0, start - length + 1 - oldest), index => {
      shape.distance(newest, stretch_at(readings, oldest + index, length))
    })

    earlier = stretch_at(readings, max(0, start - 1), length)
    products.advance(Slide.between(earlier, newest), index => distances[index])
    expect products.likeness.size == distances.size
    for index, distance in distances {
      allowed = products.tolerance() * products.errors[index] / error_limit
      expect allowed <= products.tolerance()
      expect products.likeness[index].is_near(1.0 - distance * distance / 2.0, allowed)
    }
  }
}

test "an ordinary stream needs no direct comparisons once its pairs have started" {
  readings = signals.generate(each(Signal.noise, :walk, :high_level, :idle_spells, :ramp), 500, 4)
  var products = Products.new(16, 40)
  for start in 0..=readings.size - 16 {
    newest = stretch_at(readings, start, 16)
    slide = Slide.between(stretch_at(readings, max(0, start - 1), 16), newest)
    products.advance(slide, index => {
      if start >= 40 or index > 0 { panic("a product was worked out afresh") }
      shape.distance(newest, stretch_at(readings, 0, 16))
    })
  }

  expect products.likeness.size == 24
}
