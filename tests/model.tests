// A slow, plain matrix profile, written from the spec's words. It shares no code with the package.

import math
import oddest { Profile }

fn is_flat(stretch: [F64]) -> Bool { stretch.min() == stretch.max() }

// Gives a stretch mean 0 and standard deviation 1, or makes a flat one all zeros.
fn normalized(stretch: [F64]) -> List<F64> {
  if is_flat(stretch) { return List.filled(stretch.size, 0.0) }

  // The first two steps only keep the sums in range and accurate.
  (_, exponent) = (stretch.map(x => x.abs()).max() else panic("it isn't empty")).frexp()
  shifted = stretch.map(x => x.ldexp(-exponent) - stretch[0].ldexp(-exponent))

  size = F64(stretch.size)
  mean = math.exact_sum(shifted) / size
  deviation = (shifted.sum(x => (x - mean) * (x - mean)) / size).sqrt()
  shifted.map(x => (x - mean) / deviation)
}

fn euclidean(a: [F64], b: [F64]) -> F64 {
  var total = 0.0
  for i in 0..a.size { total += (a[i] - b[i]) * (a[i] - b[i]) }
  total.sqrt()
}

// Feeds the readings to a profile, and compares each answer with a search of every earlier stretch.
// To save time on a long stream, the answers before position `from` can be left out.
pub fn check_scores(readings: [F64], length: Int, history: Int, from: Int = 0) {
  rounding = 1e-13 * F64(length).sqrt()
  tie = 1e-9 * F64(length).sqrt()

  var profile = Profile.new(length, history, length), shapes = Map<Int, List<F64>>()
  for position, reading in readings {
    answer = profile.add(reading)
    start = position + 1 - length
    if start < max(0, from - history) { continue }
    shapes[start] = normalized(readings[start..start + length])
    if position < from { continue }

    expect (answer is none) == (start < length)
    found = answer else continue
    oldest = max(0, position + 1 - history)
    expect found.start == start
    expect found.is_flat == is_flat(readings[start..start + length])
    expect oldest <= found.precedent <= start - length

    // A shaped stretch can have a flat precedent only if no candidate is shaped.
    are_flat = List.filled_by(start - length + 1 - oldest, i => is_flat(shapes[oldest + i]))
    needs_shape = not found.is_flat and are_flat.has(false)
    distances = List.filled_by(are_flat.size, i => {
      if needs_shape and are_flat[i] { return F64.infinity() }
      euclidean(shapes[start], shapes[oldest + i])
    })

    closest = distances.min() else panic("there's a candidate")
    expect found.score.is_near(distances[found.precedent - oldest], rounding)
    expect found.score <= closest + tie + rounding

    // A tie goes to the latest.
    expect distances[found.precedent - oldest + 1..].all(later => later > closest + tie - rounding)
  }
}
