// The quick way to slide the running products, which is good enough for most streams.
//
// When a pair of stretches slides along by one reading, its dot product loses a term, is rescaled
// and gains a term. Each of those rounds by about as much whether the two are near or far.

import ./pair { carry_between, likeness_at, mixed_likeness, unless_tiny }
import ./recent { Recent, are_in_step }
import ./shape { Stretch }

// A product is trusted until its error is that of this many slides.
const trusted_slides = 65536.0

// How each stretch differs from the one that starts a reading before it, oldest first, as columns
// for the vector loop.
pub type Slides {
  // The first item of the earlier shape and the last of this one, weighted to allow for the change
  // of mean. Each is from -1 to 1.
  leaving: Recent<F64>,
  entering: Recent<F64>,
  carry: Recent<F64>,
  // A slide works with the dot product, and then adds one of these to get the likeness. The first
  // is for when the newest stretch is shaped, and the second for when it's flat.
  offset_to_shaped: Recent<F64>,
  offset_to_flat: Recent<F64>,
  is_newest_flat: Bool = false,
  // These depend only on the length.
  weight: F64,
  slide_error: F64,
}
  claim are_in_step(@leaving, @carry) and are_in_step(@entering, @carry)
  claim are_in_step(@offset_to_shaped, @carry) and are_in_step(@offset_to_flat, @carry)

pub spec fn Slides.capacity(self) -> Int { @carry.capacity }
pub spec fn Slides.stretch_count(self) -> Int { @carry.items().size }

pub fn Slides.new(length: Int, capacity: Int) -> Slides {
  require length >= 2, capacity > 0

  claim result.capacity() == capacity and result.stretch_count() == 0

  Slides {
    leaving: Recent.new(capacity),
    entering: Recent.new(capacity),
    carry: Recent.new(capacity),
    offset_to_shaped: Recent.new(capacity),
    offset_to_flat: Recent.new(capacity),
    weight: (F64(length) / F64(length - 1)).sqrt(),
    slide_error: slide_error(length),
  }
}

// Adds a stretch, given the one that starts a reading before it.
pub fn Slides.push(edit self, earlier: Stretch, later: Stretch) {
  require earlier.readings.size == later.readings.size, later.readings.size >= 2

  claim @capacity() == (old self).capacity()
  claim @stretch_count() == min((old self).stretch_count() + 1, @capacity())

  length = later.readings.size
  @leaving.push(unless_tiny(@weight * earlier.scaling.apply(earlier.readings[0])))
  @entering.push(unless_tiny(@weight * later.scaling.apply(later.readings[length - 1])))
  @carry.push(carry_between(earlier, later))

  // A flat stretch's items are all 0, so the offset alone is the likeness of a pair that has one.
  // The carry after it is 0, which clears that again.
  @is_newest_flat = later.scaling.is_flat
  @offset_to_shaped.push(if @is_newest_flat { mixed_likeness } else { -1.0 })
  @offset_to_flat.push(if @is_newest_flat { 0.0 } else { mixed_likeness })
}

// Slides the pairs in the block that starts at `from` along by one reading. Returns whether all of
// their products can still be trusted.
pub simd fn Slides.slide(self, edit likeness: [F64], edit errors: [F64], from: Size) -> Bool {
  require errors.size == likeness.size

  proved require from + likeness.size < @stretch_count()

  newest = @carry.items().size - 1
  newest_leaving = @leaving.items()[newest]
  newest_entering = @entering.items()[newest]
  newest_carry = @carry.items()[newest]

  to = from + likeness.size
  leaving = @leaving.items()[from..to]
  entering = @entering.items()[from..to]
  offsets =
    (if @is_newest_flat { @offset_to_flat.items() } else { @offset_to_shaped.items() })[from..to]

  var trusted = 0
  for i, earlier_carry in @carry.items()[from..to] {
    carry = newest_carry * earlier_carry
    shared_part = (likeness[i] + 1.0 - newest_leaving * leaving[i]) * carry
    likeness[i] = shared_part + newest_entering * entering[i] + offsets[i]

    error = (errors[i] + @slide_error) * carry + @slide_error
    errors[i] = error
    trusted += Int(@is_trusted(error))
  }

  trusted == likeness.size
}

// This is false for a NaN.
pub inline fn Slides.is_trusted(self, error: F64) -> Bool { error <= trusted_slides * @slide_error }

// The error of a product that has just come from a direct comparison.
pub fn fresh_error(length: Int) -> F64 { F64(length).sqrt() * slide_error(length) }

// A pair that's nearer than this by direct comparison has at least this likeness.
pub fn bar_for(distance: F64, length: Int) -> F64 { likeness_at(distance) - tolerance(length) }

pub proof fn bar_falls_with_distance(near: F64, far: F64, length: Int) {
  require length >= 2

  claim if 0.0 <= near <= far <= 3.0 { bar_for(near, length) >= bar_for(far, length) }
}

// How far a trusted likeness may be from that of a direct comparison, which has its own error.
pub fn tolerance(length: Int) -> F64 { trusted_slides * slide_error(length) + fresh_error(length) }

// The most that one slide adds to a product's error, apart from rescaling.
fn slide_error(length: Int) -> F64 { F64.epsilon() * (8.0 + F64(length).sqrt()) }
