// The quick way to slide the running products, which is good enough for most streams.
//
// When a pair of stretches slides along by one reading, its dot product loses a term, is rescaled
// and gains a term. Each of those rounds by about as much whether the two are near or far.

import ./pair { carry_between, likeness_at, mixed_likeness, unless_tiny }
import ./recent { Recent, are_in_step }
import ./shape { Stretch }

// A product is trusted until its error is that of this many slides.
const trusted_slides = 65536.0

// How each stretch differs from the one that starts a reading before it, oldest first, as columns
// for the vector loop.
pub type Slides {
  // The first item of the earlier shape and the last of this one, weighted to allow for the change
  // of mean. Each is from -1 to 1.
  leaving: Recent<F64>,
  entering: Recent<F64>,
  carry: Recent<F64>,
  // This is 1 for a flat stretch, and 0 for a shaped one.
  flatness: Recent<F64>,
  slide_error: F64,
}
  claim are_in_step(@leaving, @carry) and are_in_step(@entering, @carry)
  claim are_in_step(@flatness, @carry)

pub spec fn Slides.capacity(self) -> Int { @carry.capacity }
pub spec fn Slides.stretch_count(self) -> Int { @carry.items().size }

pub fn Slides.new(length: Int, capacity: Int) -> Slides {
  require capacity > 0

  claim result.capacity() == capacity and result.stretch_count() == 0

  Slides {
    leaving: Recent.new(capacity),
    entering: Recent.new(capacity),
    carry: Recent.new(capacity),
    flatness: Recent.new(capacity),
    slide_error: slide_error(length),
  }
}

// Adds a stretch, given the one that starts a reading before it.
pub fn Slides.push(edit self, earlier: Stretch, later: Stretch) {
  require earlier.readings.size == later.readings.size, later.readings.size >= 2

  claim @capacity() == (old self).capacity()
  claim @stretch_count() == min((old self).stretch_count() + 1, @capacity())

  length = later.readings.size
  weight = (F64(length) / F64(length - 1)).sqrt()
  @leaving.push(unless_tiny(weight * earlier.scaling.apply(earlier.readings[0])))
  @entering.push(unless_tiny(weight * later.scaling.apply(later.readings[length - 1])))
  @carry.push(carry_between(earlier, later))
  @flatness.push(if later.scaling.is_flat { 1.0 } else { 0.0 })
}

// Slides the pairs in the block that starts at `from` along by one reading. Returns whether all of
// their products can still be trusted.
pub simd fn Slides.slide(self, edit likeness: [F64], edit errors: [F64], from: Size) -> Bool {
  require errors.size == likeness.size

  proved require from + likeness.size < @stretch_count()

  newest = @carry.items().size - 1
  newest_leaving = @leaving.items()[newest]
  newest_entering = @entering.items()[newest]
  newest_carry = @carry.items()[newest]
  newest_flatness = @flatness.items()[newest]

  to = from + likeness.size
  leaving = @leaving.items()[from..to]
  entering = @entering.items()[from..to]
  flatness = @flatness.items()[from..to]

  var untrusted = 0
  for i, earlier_carry in @carry.items()[from..to] {
    // A flat stretch's items are all 0, so the offset alone is the likeness of a pair that has one.
    // The carry after it is 0, which clears that again.
    carry = newest_carry * earlier_carry
    shared_part = (likeness[i] + 1.0 - newest_leaving * leaving[i]) * carry
    offset = if flatness[i] == newest_flatness { newest_flatness - 1.0 } else { mixed_likeness }
    likeness[i] = shared_part + newest_entering * entering[i] + offset

    error = (errors[i] + @slide_error) * carry + @slide_error
    errors[i] = error
    untrusted |= Int(not @is_trusted(error))
  }

  untrusted == 0
}

// This is false for a NaN.
pub inline fn Slides.is_trusted(self, error: F64) -> Bool { error <= trusted_slides * @slide_error }

// The error of a product that has just come from a direct comparison.
pub fn fresh_error(length: Int) -> F64 { F64(length).sqrt() * slide_error(length) }

// A pair that's nearer than this by direct comparison has at least this likeness.
pub fn bar_for(distance: F64, length: Int) -> F64 { likeness_at(distance) - tolerance(length) }

// How far a trusted likeness may be from that of a direct comparison, which has its own error.
pub fn tolerance(length: Int) -> F64 { trusted_slides * slide_error(length) + fresh_error(length) }

// The most that one slide adds to a product's error, apart from rescaling.
fn slide_error(length: Int) -> F64 { F64.epsilon() * (8.0 + F64(length).sqrt()) }
