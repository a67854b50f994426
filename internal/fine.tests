import /tests/patterns { Pattern }
import /tests/signals

const steps = patterns.first_event + 5

fn stretch_at(readings: [F64], start: Int) -> Stretch {
  stretch = readings[start..readings.size - steps + start]
  Stretch { readings: stretch, scaling: Scaling.of(stretch) }
}

// Follows one pair of stretches along two streams, from a fresh product, and never refreshes it.
fn check_pair(earlier: [F64], newest: [F64]) {
  length = earlier.size - steps
  var likeness = [likeness_at(shape.between(earlier[..length], newest[..length]))]
  var errors = [fresh_error(likeness[0], length)], tilts = Tilts.new(2)
  var a = stretch_at(earlier, 0), b = stretch_at(newest, 0)
  for start in 1..=steps {
    next_a = stretch_at(earlier, start)
    next_b = stretch_at(newest, start)
    tilts.push(a, next_a)
    tilts.push(b, next_b)
    is_kept = tilts.slide(edit likeness, edit errors, 0)

    a = next_a
    b = next_b
    if a.scaling.is_flat != b.scaling.is_flat {
      expect likeness[0] < -3.0
      continue
    }

    distance = shape.distance(a.shape(), b)
    allowed = errors[0] + fresh_error(likeness[0], length)
    expect likeness[0].is_near(-distance * distance / 2.0, allowed)
    expect not is_kept or likeness[0] >= bar_for(distance, length)
  }
}

// The lags move one stretch's events past the other's, and the last puts them side by side.
test "the estimate holds for a pair at any distance, while one event leaves and the next enters" {
  set_time_limit(120s)
  length = each(2, 3, 40, 30_000, 1_000_000)
  lag = length + each(1, 3, 2)
  readings = patterns.generate(each(Pattern.all), lag + length + steps, length)
  jitter = signals.generate(:noise, length + steps, 1)
  for noise in [0.0, 1e-9, 1e-4] {
    check_pair(
      readings[..length + steps],
      List.filled_by(jitter.size, i => readings[lag + i] * (1.0 + noise * jitter[i])),
    )
  }
}
