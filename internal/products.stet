// Running dot products between the newest stretch's shape and that of each earlier stretch. The
// earlier stretches that aren't set aside are the candidates.
//
// When a reading arrives, each pair of stretches slides along by one, which takes the same time
// whatever the length. That would carry rounding errors forward forever, and magnify them when a
// spike leaves a stretch. So each product has an estimate of its error beside it, and is worked out
// afresh when that gets too large. pair.stet says what the two numbers mean.
//
// The products are usually coarse. While that would leave a crowd of candidates too near one
// another to tell apart, they're fine instead. blocks.stet searches them.

part blocks

import ./coarse { Slides }
import ./fine { Tilts }
import ./grain { Grain }
import ./pair { mixed_likeness }
import ./stretches { Stretches }

// Starting a direct comparison costs about as much as comparing this many readings.
const comparison_overhead = 32

pub type Products {
  pub readonly length: Int,
  // The number of stretches in a full history.
  pub readonly capacity: Int,
  grain: Grain,
  // These have an item for each earlier stretch, oldest first.
  likeness: List<F64> = [],
  errors: List<F64> = [],
  // Whether each one is set aside. Its product still slides, since the same pair moves on to other
  // stretches.
  pub readonly aside: List<Bool> = [],
  // The highest likeness of the candidates in each block.
  peaks: List<F64> = [],
  // How many readings are left before `choose_grain` looks again.
  wait: Int = 0,
}
  claim 2 <= @length < @capacity
  claim @grain.capacity() == @capacity
  claim @likeness.size == max(0, @stretch_count() - @length) and @errors.size == @likeness.size
  claim @aside.size == @likeness.size
  claim @peaks.size == @likeness.size.ceil_div(block_size)
  claim every peak in @peaks { not peak.is_nan() }
  claim every index, likeness in @likeness {
    @aside[index] or not (likeness > @peaks[index / block_size])
  }

pub spec fn Products.stretch_count(self) -> Int { @grain.stretch_count() }

pub spec fn Products.reaches(self, index: Int, bar: F64) -> Bool {
  0 <= index < @likeness.size and @likeness[index] >= bar and not @aside[index]
}

// For candidates of the newest stretch's kind, no likeness is more than the tolerance below what
// direct comparison gives, and neither is a NaN. This is all that the search needs of the products.
// It's tested, and not proved.
pub spec fn Products.are_sound(self, stretches: Stretches) -> Bool {
  require stretches.earlier_count() == @likeness.size

  every index in 0..stretches.earlier_count() {
    if stretches.is_same_kind(index) and not @aside[index] {
      @reaches(index, @bar_for(stretches.distance_to(index)))
    }
  }
}

pub fn Products.new(length: Int, capacity: Int) -> Products {
  require 2 <= length < capacity

  claim result.length == length and result.capacity == capacity and result.stretch_count() == 0

  Products { length, capacity, grain: :coarse(Slides.new(length, capacity)) }
}

// Moves on to the newest stretch. It has to be called once for each stretch.
pub fn Products.advance(edit self, stretches: Stretches, aside: [Bool]) {
  require aside.size == stretches.earlier_count()

  proved require stretches.newest() == min(@stretch_count(), @capacity - 1)
  proved require stretches.length == @length

  claim @length == old @length and @capacity == old @capacity
  claim @stretch_count() == stretches.newest() + 1 and identical(@aside, aside)

  @grain.push(stretches, stretches.newest())

  // Until the history is full, the oldest stretch makes a new pair, with no product to slide.
  count = stretches.earlier_count()
  if @likeness.size < count {
    @likeness.insert(0, 0.0)
    @errors.insert(0, F64.nan())
  }

  @aside.clear()
  @aside.extend(aside)
  @peaks.clear()
  for from in 0..count by block_size {
    to = min(from + block_size, count)
    if not @grain.slide(edit @likeness[from..to], edit @errors[from..to], from) {
      @grain.refresh(edit @likeness[from..to], edit @errors[from..to], stretches, from)
    }

    @peaks.push(peak_of(@likeness[from..to], @aside[from..to]))
  }
}

// A search has to compare directly all of the candidates that the products can't tell from the
// closest. There can be thousands, such as every cycle of a clean hum, or every stretch that holds
// one blip. So this makes the products fine for as long as there's such a crowd, and coarse again
// afterward.
pub fn Products.choose_grain(edit self, stretches: Stretches, tie: F64) {
  proved require @stretch_count() == stretches.newest() + 1, stretches.newest() >= 0

  claim @length == old @length and @capacity == old @capacity
  claim @stretch_count() == (old self).stretch_count() and identical(@aside, old @aside)

  if @wait > 0 {
    @wait -= 1
  } else if @is_crowded(stretches, tie) {
    if @grain is :coarse(_) { @change_grain(stretches) }

    // A change can cost a direct comparison of every pair, so it mustn't come often.
    @wait = 4 * (comparison_overhead + @length)
  } else if @grain is :fine(_) {
    @change_grain(stretches)
  }
}

// Whether coarse products would leave more to compare directly than fine ones would cost.
fn Products.is_crowded(self, stretches: Stretches, tie: F64) -> Bool {
  require @likeness.size <= stretches.newest()

  top = highest(@peaks)
  if not (top > mixed_likeness) { return false }

  tolerance = coarse.tolerance(@length)

  // At a distance, a tie is worth distance * tie of likeness. Half of that is left for rounding.
  if (-2.0 * top).sqrt() * tie / 2.0 >= tolerance { return false }

  // A search stops at the first exact repeat, however many there are.
  bar = top - tolerance
  if top >= -tolerance
      and @contender_before(@likeness.size, bar) is some(latest)
      and stretches.distance_to(latest) <= tie {
    return false
  }

  // A search may make two comparisons anyway. For each pair, a fine product costs about as much
  // extra as comparing two readings does.
  comparing = F64(@count_contenders(bar) - 2) * (F64(comparison_overhead) + F64(@length))
  comparing > 2.0 * F64(@likeness.size)
}

// Makes coarse products fine, or fine ones coarse.
fn Products.change_grain(edit self, stretches: Stretches) {
  proved require @stretch_count() == stretches.newest() + 1, stretches.newest() >= 0

  var grain: Grain = match @grain {
    :coarse(_) => :fine(Tilts.new(@capacity))
    :fine(_) => :coarse(Slides.new(@length, @capacity))
  }

  for index in 0..stretches.newest() + 1 {
    invariant grain.capacity() == @capacity and grain.stretch_count() == index

    grain.push(stretches, index)
  }

  @grain = grain

  // The products are kept, and each error grows by the rounding of a direct comparison. A coarse
  // error may leave that out, since the coarse tolerance adds it. A fine error has only the small
  // share that a near pair needs, where coarse slides count on starting with all of it.
  margin = coarse.fresh_error(@length)
  for i in 0..@likeness.size {
    @errors[i] += margin

    // A fine slide can take a flat and a shaped stretch below the likeness that a coarse one gives.
    @likeness[i] = max(@likeness[i], mixed_likeness)
  }

  @grain.refresh(edit @likeness, edit @errors, stretches, 0)
  @peaks = peaks_of(@likeness, @aside)
}

// A candidate that's nearer than this distance has at least this likeness.
pub fn Products.bar_for(self, distance: F64) -> F64 { @grain.bar_for(distance, @length) }

pub proof fn bar_falls_with_distance(products: Products, near: F64, far: F64) {
  claim if 0.0 <= near <= far <= 3.0 { products.bar_for(near) >= products.bar_for(far) }

  coarse.bar_falls_with_distance(near, far, products.length)
  fine.bar_falls_with_distance(near, far, products.length)
}
