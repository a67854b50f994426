// A finer way to slide the running products, for streams with crowds of nearly equal candidates.
//
// The dot product of two close shapes is near 1, with too few digits left to give their distance.
// So here a pair's likeness is never turned into a dot product, and it's only ever changed by terms
// that are as small as the distance is. That tells distances apart to well within a tie, however
// small they are, but takes up to half as long again.

import cpu/simd512
import ./pair { carry_between, likeness_at }
import ./recent { Recent, are_in_step }
import ./shape { Scaling, Stretch }

// The most that a product's error may move its distance. It's under half a tie, so that a search
// can see that no tied candidate is closer, without comparing each one directly.
const drift_limit = 4e-10

// A shape is made of two parts at right angles: how far the reading at one end stands out from the
// rest, and the shape of the rest. Its tilt is the angle by which it leans toward the first. These
// are for half of that angle, and the sine is multiplied by the square root of 2.
type Tilt { sine: F64, cosine: F64 }

// This is no real angle. It puts a flat stretch farther from any shape than its opposite is.
const flat_tilt = Tilt { sine: 2.5, cosine: 0.0 }

fn Tilt.of(end: F64, rest: [F64], scaling: Scaling) -> Tilt {
  require rest.size > 0

  if scaling.is_flat { return flat_tilt }

  // The squares of the two parts add up to 1, but subtracting would lose a small one to rounding.
  end_part = scaling.apply(end) * (1.0 + 1.0 / F64(rest.size)).sqrt()
  rest_part = if end_part.abs() < 0.8 {
    (1.0 - end_part * end_part).sqrt()
  } else {
    scaling.gain_over(Scaling.of(rest))
  }

  Tilt { sine: end_part / (1.0 + rest_part).sqrt(), cosine: ((1.0 + rest_part) / 2.0).sqrt() }
}

// The likeness that two shapes lose by having different tilts: 1 - cos(the angle between them).
inline fn Tilt.loss_to(self, sine: F64, cosine: F64) -> F64 {
  gap = @sine * cosine - @cosine * sine
  gap * gap
}

// Two tilts for every stretch, oldest first, as columns for the vector loop. One is that of the
// stretch before it toward the reading that left, and one is its own toward the one that entered.
pub type Tilts {
  leaving_sine: Recent<F64>,
  leaving_cosine: Recent<F64>,
  entering_sine: Recent<F64>,
  entering_cosine: Recent<F64>,
  carry: Recent<F64>,
  // What a slide onto the newest stretch adds to a product's error, for each unit of distance.
  rounding: F64 = 0.0,
}
  claim are_in_step(@leaving_cosine, @leaving_sine) and are_in_step(@carry, @leaving_sine)
  claim are_in_step(@entering_sine, @leaving_sine) and are_in_step(@entering_cosine, @leaving_sine)

pub spec fn Tilts.capacity(self) -> Int { @leaving_sine.capacity }
pub spec fn Tilts.stretch_count(self) -> Int { @leaving_sine.items().size }

pub fn Tilts.new(capacity: Int) -> Tilts {
  require capacity > 0

  claim result.capacity() == capacity and result.stretch_count() == 0

  Tilts {
    leaving_sine: Recent.new(capacity),
    leaving_cosine: Recent.new(capacity),
    entering_sine: Recent.new(capacity),
    entering_cosine: Recent.new(capacity),
    carry: Recent.new(capacity),
  }
}

// Adds a stretch, given the one that starts a reading before it.
pub fn Tilts.push(edit self, earlier: Stretch, later: Stretch) {
  require earlier.readings.size == later.readings.size, later.readings.size >= 2

  claim @capacity() == (old self).capacity()
  claim @stretch_count() == min((old self).stretch_count() + 1, @capacity())

  Stretch { readings, scaling } = later
  last = readings.size - 1
  leaving = Tilt.of(earlier.readings[0], earlier.readings[1..], earlier.scaling)
  entering = Tilt.of(readings[last], readings[..last], scaling)
  @leaving_sine.push(leaving.sine)
  @leaving_cosine.push(leaving.cosine)
  @entering_sine.push(entering.sine)
  @entering_cosine.push(entering.cosine)
  @carry.push(carry_between(earlier, later))

  ends = scaling.apply(readings[0]).abs() + scaling.apply(readings[last]).abs()
  @rounding = rounding_at(readings.size, ends) / 2.0
}

// Slides the pairs in the block that starts at `from` along by one reading. Returns whether all of
// their products can still be trusted.
pub simd fn Tilts.slide(self, edit likeness: [F64], edit errors: [F64], from: Size) -> Bool {
  require errors.size == likeness.size

  proved require from + likeness.size < @stretch_count()

  simd512.enable()
  carries = @carry.items()
  newest = carries.size - 1
  leaving = Tilt { sine: @leaving_sine.items()[newest], cosine: @leaving_cosine.items()[newest] }
  entering = Tilt { sine: @entering_sine.items()[newest], cosine: @entering_cosine.items()[newest] }

  to = from + likeness.size
  leaving_sine = @leaving_sine.items()[from..to]
  leaving_cosine = @leaving_cosine.items()[from..to]
  entering_sine = @entering_sine.items()[from..to]
  entering_cosine = @entering_cosine.items()[from..to]

  var trusted = 0
  for i, earlier_carry in carries[from..to] {
    carry = carries[newest] * earlier_carry
    shared_part = (likeness[i] + leaving.loss_to(leaving_sine[i], leaving_cosine[i])) * carry
    slid = shared_part - entering.loss_to(entering_sine[i], entering_cosine[i])
    error = errors[i] * carry + @rounding * rough_distance(slid)
    likeness[i] = slid
    errors[i] = error
    trusted += Int(is_trusted(slid, error))
  }

  trusted == likeness.size
}

// An error moves the distance by at most 2 * error / distance, and by at most the square root of
// twice itself. This is false for a NaN or an infinite error.
pub inline fn is_trusted(likeness: F64, error: F64) -> Bool {
  error < drift_limit / 2.0 * rough_distance(likeness)
}

// The error of a product that has just come from a direct comparison.
pub fn fresh_error(likeness: F64, length: Int) -> F64 {
  direct_rounding(length) / 2.0 * rough_distance(likeness)
}

// A pair that's nearer than this by direct comparison, which has its own error, has at least this
// likeness.
pub fn bar_for(distance: F64, length: Int) -> F64 {
  likeness_at(distance + (drift_limit + direct_rounding(length)))
}

pub proof fn bar_falls_with_distance(near: F64, far: F64, length: Int) {
  require length >= 2

  claim if 0.0 <= near <= far <= 3.0 { bar_for(near, length) >= bar_for(far, length) }

  if 0.0 <= near <= far <= 3.0 {
    slack = drift_limit + direct_rounding(length)
    prove 0.0 <= near + slack <= far + slack <= 1004.0
  }
}

// A product's distance, to a few digits, and never under the limit.
inline fn rough_distance(likeness: F64) -> F64 {
  squared = -2.0 * likeness
  least = drift_limit * drift_limit
  F64(F32(if squared < least { least } else { squared }).sqrt())
}

// How far a distance may be moved by rounding in the terms for a shape's first and last items,
// whose sizes add up to `ends`. One has just entered a product, and the other is the next to leave.
// The three parts are for the slide's own arithmetic, the shape's mean and its scale, whose sums
// are split 32 ways.
fn rounding_at(length: Int, ends: F64) -> F64 {
  F64.epsilon() * (32.0 + F64(length).sqrt() / 8.0 + ends * F64(length) / 16.0)
}

// The rounding in a direct comparison, which is also the most that any slide has.
fn direct_rounding(length: Int) -> F64 { rounding_at(length, ends: 2.0) }
