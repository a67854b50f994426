// Running dot products between the newest stretch's shape and that of each candidate, which is any
// stretch in the history that ends before the newest one starts.
//
// When a reading arrives, each pair of stretches slides along by one. So its dot product loses a
// term, is rescaled and gains a term, whatever the length. That would carry rounding errors forward
// forever, and magnify them when a spike leaves a stretch. So each product has an estimate of its
// error beside it, and is worked out afresh when that gets too large.
//
// Such products are coarse. While they'd leave a crowd of candidates too near one another to tell
// apart, they're replaced by fine ones, which fine.stet describes.

import ./fine { Tilts }
import ./pair { direct_likeness, likeness_at, mixed_likeness }
import ./recent { Recent, are_in_step }
import ./shape { Stretch }
import ./stretches { Stretches }

// A product is trusted until its error is that of this many slides.
const trusted_slides = 65536.0

// Starting a direct comparison costs about as much as comparing this many readings.
const comparison_overhead = 32

// Candidates are handled in blocks, so that a search can skip those with no good candidate.
const block_size = 256
const lanes = 8

// How a stretch differs from the one that starts a reading before it.
type Slide {
  // The first item of the earlier shape and the last of this one, weighted to allow for the change
  // of mean. Each is from -1 to 1.
  leaving: F64,
  entering: F64,
  // This rescales the readings that the two share. It can overflow, which forces a fresh product.
  carry: F64,
  // This is 1 for a flat stretch, and 0 for a shaped one.
  flatness: F64,
}

fn Slide.between(earlier: Stretch, later: Stretch) -> Slide {
  require earlier.readings.size == later.readings.size, later.readings.size >= 2

  length = later.readings.size
  weight = (F64(length) / F64(length - 1)).sqrt()
  Slide {
    leaving: unless_tiny(weight * earlier.scaling.apply(earlier.readings[0])),
    entering: unless_tiny(weight * later.scaling.apply(later.readings[length - 1])),
    carry: unless_tiny(later.scaling.gain_over(earlier.scaling)),
    flatness: if later.scaling.is_flat { 1.0 } else { 0.0 },
  }
}

// A factor this small leaves far less in a product than rounding does, and multiplying by it can be
// very slow.
fn unless_tiny(factor: F64) -> F64 {
  if factor.abs() < 1e-100 { 0.0 } else { factor }
}

pub type Products {
  pub readonly length: Int,
  // Every stretch's Slide, oldest first, as columns for the vector loop.
  leaving: Recent<F64>,
  entering: Recent<F64>,
  carry: Recent<F64>,
  flatness: Recent<F64>,
  // These have an item for each candidate, oldest first.
  likeness: List<F64> = [],
  errors: List<F64> = [],
  // Whether each candidate is set aside, or empty if none is. Its product still slides, since the
  // same pair moves on to other stretches.
  pub readonly aside: List<Bool> = [],
  // The highest likeness in each block, of the candidates that aren't set aside.
  peaks: List<F64> = [],
  // These are only kept while the products are fine.
  tilts: Tilts? = none,
  // How many readings are left before `sharpen` looks again.
  wait: Int = 0,
}
  claim 2 <= @length < @capacity()
  claim are_in_step(@leaving, @carry) and are_in_step(@entering, @carry)
  claim are_in_step(@flatness, @carry)
  claim if @tilts is some(tilts) {
    tilts.capacity() == @capacity() and tilts.stretch_count() == @stretch_count()
  }

  claim @likeness.size == max(0, @stretch_count() - @length) and @errors.size == @likeness.size
  claim @aside.is_empty() or @aside.size == @likeness.size
  claim @peaks.size == @likeness.size.ceil_div(block_size)
  claim every peak in @peaks { not peak.is_nan() }
  claim every index, likeness in @likeness {
    @is_set_aside(index) or not (likeness > @peaks[index / block_size])
  }

pub spec fn Products.capacity(self) -> Int { @carry.capacity }
pub spec fn Products.stretch_count(self) -> Int { @carry.items().size }

pub fn Products.is_set_aside(self, index: Int) -> Bool { @aside.get(index) == true }

pub spec fn Products.reaches(self, index: Int, bar: F64) -> Bool {
  0 <= index < @likeness.size and @likeness[index] >= bar and not @is_set_aside(index)
}

// For candidates of the newest stretch's kind, no likeness is more than the tolerance below what
// direct comparison gives, and neither is a NaN. This is all that the search needs of the products.
// It's tested, and not proved.
pub spec fn Products.are_sound(self, stretches: Stretches) -> Bool {
  every index in 0..=stretches.newest() - @length {
    if stretches.is_same_kind(index) and not @is_set_aside(index) {
      @reaches(index, @bar_for(stretches.distance_to(index)))
    }
  }
}

// The capacity is the number of stretches in a full history.
pub fn Products.new(length: Int, capacity: Int) -> Products {
  require 2 <= length < capacity

  claim result.length == length and result.capacity() == capacity and result.stretch_count() == 0

  Products {
    length,
    leaving: Recent.new(capacity),
    entering: Recent.new(capacity),
    carry: Recent.new(capacity),
    flatness: Recent.new(capacity),
  }
}

// Moves on to the newest stretch. It has to be called once for each stretch.
pub fn Products.advance(edit self, stretches: Stretches, aside: [Bool] = []) {
  require stretches.newest() == min(@carry.items().size, @carry.capacity - 1)
  require aside.is_empty() or aside.size == stretches.newest() - @length + 1

  claim @length == old @length and @capacity() == (old self).capacity()
  claim @stretch_count() == stretches.newest() + 1 and identical(@aside, aside)

  // The very first stretch has none before it, but no product is ever slid onto it.
  previous = stretches.at(max(0, stretches.newest() - 1))
  newest = Slide.between(previous, stretches.at(stretches.newest()))
  @leaving.push(newest.leaving)
  @entering.push(newest.entering)
  @carry.push(newest.carry)
  @flatness.push(newest.flatness)
  if edit @tilts is some(tilts) { tilts.push(previous, stretches.at(stretches.newest())) }

  // Until the history is full, the oldest stretch makes a new pair, with no product to slide.
  candidates = max(0, @carry.items().size - @length)
  if @likeness.size < candidates {
    @likeness.insert(0, 0.0)
    @errors.insert(0, F64.nan())
  }

  @aside.clear()
  @aside.extend(aside)
  @peaks.clear()
  for from in 0..candidates by block_size {
    to = min(from + block_size, candidates)
    earlier = Slides {
      leaving: @leaving.items()[from..to],
      entering: @entering.items()[from..to],
      carry: @carry.items()[from..to],
      flatness: @flatness.items()[from..to],
    }

    are_trusted = if @tilts is some(tilts) {
      tilts.slide(edit @likeness[from..to], edit @errors[from..to], @carry.items(), from)
    } else {
      slide(edit @likeness[from..to], edit @errors[from..to], newest, earlier, error_unit(@length))
    }

    if not are_trusted {
      refresh(edit @likeness[from..to], edit @errors[from..to], stretches, from, @tilts is not none)
    }

    @peaks.push(peak_of(@likeness, @aside, from, to))
  }
}

// A search has to compare directly all of the candidates that the products can't tell from the
// closest. There can be thousands, such as every cycle of a clean hum, or every stretch that holds
// one blip. So this makes the products fine for as long as there's such a crowd.
pub fn Products.sharpen(edit self, stretches: Stretches, tie: F64) {
  require @carry.items().size == stretches.newest() + 1, stretches.newest() >= 0

  claim @length == old @length and @capacity() == (old self).capacity()
  claim @stretch_count() == (old self).stretch_count() and identical(@aside, old @aside)

  if @wait > 0 {
    @wait -= 1
  } else if @is_crowded(stretches, tie) {
    if @tilts is none { @make_fine(stretches) }

    // A change can cost a direct comparison of every candidate, so it mustn't come often.
    @wait = 4 * (comparison_overhead + @length)
  } else if @tilts is not none {
    @make_coarse(stretches)
  }
}

// Whether coarse products would leave more to compare directly than fine ones would cost.
fn Products.is_crowded(self, stretches: Stretches, tie: F64) -> Bool {
  require @likeness.size <= stretches.newest()

  top = highest(@peaks)
  loss = -top
  if not (top > mixed_likeness) { return false }

  // At a distance, a tie is worth distance * tie of likeness. Half of that is left for rounding.
  if (2.0 * loss).sqrt() * tie / 2.0 >= @tolerance() { return false }

  // A search stops at the first exact repeat, however many there are.
  bar = top - @tolerance()
  if loss <= @tolerance()
      and @contender_before(@likeness.size, bar) is some(latest)
      and stretches.distance_to(latest) <= tie {
    return false
  }

  // A search may make two comparisons anyway. For each candidate, a fine product costs about as
  // much extra as comparing two readings does.
  comparing = F64(@count_contenders(bar) - 2) * (F64(comparison_overhead) + F64(@length))
  comparing > 2.0 * F64(@likeness.size)
}

fn Products.make_fine(edit self, stretches: Stretches) {
  require @carry.items().size == stretches.newest() + 1, stretches.newest() >= 0

  var tilts = Tilts.new(@carry.capacity)
  for index in 0..@carry.items().size {
    tilts.push(stretches.at(max(0, index - 1)), stretches.at(index))
  }

  @tilts = tilts
  for edit error in @errors { error += fresh_error(@length) }
  refresh(edit @likeness, edit @errors, stretches, 0, is_fine: true)
  @peaks = peaks_of(@likeness, @aside)
}

fn Products.make_coarse(edit self, stretches: Stretches) {
  require @likeness.size <= stretches.newest()

  @tilts = none
  for i in 0..@likeness.size {
    @likeness[i] = max(@likeness[i], mixed_likeness)
    @errors[i] += fresh_error(@length)
  }

  refresh(edit @likeness, edit @errors, stretches, 0, is_fine: false)
  @peaks = peaks_of(@likeness, @aside)
}

simd fn Products.count_contenders(self, bar: F64) -> Int {
  var total = 0
  for block, peak in @peaks {
    invariant 0 <= total <= block * block_size

    if peak < bar { continue }
    from = block * block_size
    to = min(from + block_size, @likeness.size)
    total += if @aside.is_empty() {
      @likeness[from..to].count(likeness => likeness >= bar)
    } else {
      remaining(@likeness[from..to], @aside[from..to]).count(likeness => likeness >= bar)
    }
  }

  total
}

// Returns the latest candidate before `end` whose likeness reaches the bar.
pub fn Products.contender_before(self, end: Int, bar: F64) -> Int? {
  require 0 <= end <= @likeness.size

  claim if result is some(index) { 0 <= index < end }
  claim if result is some(index) { @reaches(index, bar) }
  claim every index in (result else -1) + 1..end { not @reaches(index, bar) }

  // In the worst case, every candidate is a contender.
  if end > 0 and @likeness[end - 1] >= bar and not @is_set_aside(end - 1) { return end - 1 }

  for block in reverse 0..end.ceil_div(block_size) {
    if @peaks[block] < bar { continue }
    for index in reverse block * block_size..min((block + 1) * block_size, end) {
      if @likeness[index] >= bar and not @is_set_aside(index) { return index }
    }
  }

  none
}

// The candidate with the highest likeness. A search that starts there has the least left to
// compare.
pub fn Products.likeliest(self) -> Int {
  proved require any index in 0..@likeness.size { not @is_set_aside(index) }

  claim 0 <= result < @likeness.size and not @is_set_aside(result)
  claim every index, likeness in @likeness {
    @is_set_aside(index) or not (likeness > @likeness[result])
  }

  @contender_before(@likeness.size, highest(@peaks))
    else panic("each peak is a candidate's likeness")
}

// A candidate that's nearer than this distance has at least this likeness.
pub fn Products.bar_for(self, distance: F64) -> F64 {
  if @tilts is none { return likeness_at(distance) - @tolerance() }
  fine.bar_for(distance, @length)
}

pub proof fn bar_falls_with_distance(products: Products, near: F64, far: F64) {
  claim if 0.0 <= near <= far <= 3.0 { products.bar_for(near) >= products.bar_for(far) }

  fine.bar_falls_with_distance(near, far, products.length)
}

// How far a coarse likeness may be from that of a direct comparison, which has its own error.
fn Products.tolerance(self) -> F64 { trusted_slides * error_unit(@length) + fresh_error(@length) }

// The most that one slide adds to a product's error, apart from rescaling.
fn error_unit(length: Int) -> F64 { F64.epsilon() * (8.0 + F64(length).sqrt()) }

// Works out afresh each product that can't be trusted, in the block that starts at `from`.
fn refresh(
  edit likeness: [F64],
  edit errors: [F64],
  stretches: Stretches,
  from: Size,
  is_fine: Bool,
) {
  require errors.size == likeness.size, from + likeness.size <= stretches.newest()

  length = stretches.length
  unit = error_unit(length)
  for i in 0..likeness.size {
    if if is_fine { fine.is_trusted(likeness[i], errors[i]) } else { is_trusted(errors[i], unit) } {
      continue
    }

    likeness[i] = direct_likeness(stretches.newest_shape, stretches.at(from + i))
    errors[i] = if is_fine { fine.fresh_error(likeness[i], length) } else { fresh_error(length) }
  }
}

// The error of a product that has just come from a direct comparison.
fn fresh_error(length: Int) -> F64 { F64(length).sqrt() * error_unit(length) }

// This is false for a NaN.
inline fn is_trusted(error: F64, unit: F64) -> Bool { error <= trusted_slides * unit }

data Slides { leaving: [F64], entering: [F64], carry: [F64], flatness: [F64] }

// Slides each pair along by one reading. Returns whether all of their products can still be
// trusted.
simd fn slide(
  edit likeness: [F64],
  edit errors: [F64],
  newest: Slide,
  earlier: Slides,
  unit: F64,
) -> Bool {
  require errors.size == likeness.size
  require earlier.leaving.size == likeness.size, earlier.entering.size == likeness.size
  require earlier.carry.size == likeness.size, earlier.flatness.size == likeness.size

  var untrusted = 0
  for i in 0..likeness.size {
    // After a flat stretch the carry is 0, which also clears that pair's offset.
    carry = newest.carry * earlier.carry[i]
    shared_part = (likeness[i] + 1.0 - newest.leaving * earlier.leaving[i]) * carry
    offset = if earlier.flatness[i] == newest.flatness {
      newest.flatness - 1.0
    } else {
      mixed_likeness
    }

    likeness[i] = shared_part + newest.entering * earlier.entering[i] + offset

    error = (errors[i] + unit) * carry + unit
    errors[i] = error
    untrusted |= Int(not is_trusted(error, unit))
  }

  untrusted == 0
}

fn peaks_of(likeness: [F64], aside: [Bool]) -> List<F64> {
  require aside.is_empty() or aside.size == likeness.size

  claim result.size == likeness.size.ceil_div(block_size)
  claim every peak in result { not peak.is_nan() }
  claim every i, value in likeness { aside.get(i) == true or not (value > result[i / block_size]) }

  var peaks = List<F64>()
  for from in 0..likeness.size by block_size {
    peaks.push(peak_of(likeness, aside, from, min(from + block_size, likeness.size)))
  }

  peaks
}

fn peak_of(likeness: [F64], aside: [Bool], from: Size, to: Size) -> F64 {
  require from <= to <= likeness.size, to - from <= block_size
  require aside.is_empty() or aside.size == likeness.size

  claim not result.is_nan()
  claim every i in from..to { aside.get(i) == true or not (likeness[i] > result) }

  if aside.is_empty() { return highest(likeness[from..to]) }
  highest(remaining(likeness[from..to], aside[from..to]))
}

// A whole block, with minus infinity wherever it has no candidate or one that's set aside.
simd fn remaining(likeness: [F64], aside: [Bool]) -> [F64; block_size] {
  require aside.size == likeness.size, likeness.size <= block_size

  var block = [-F64.infinity(); block_size]
  for i, value in likeness {
    block[i] = if aside[i] { -F64.infinity() } else { value }
  }

  block
}

simd fn highest(values: [F64]) -> F64 {
  claim not result.is_nan() and every value in values { not (value > result) }

  var tops = [-F64.infinity(); lanes], at: Size = 0
  while at + lanes <= values.size {
    invariant at % lanes == 0 and at <= values.size

    for k in 0..lanes {
      invariant every top in tops { not top.is_nan() }
      invariant every i in 0..at + k { not (values[i] > tops[i % lanes]) }

      tops[k] = if values[at + k] > tops[k] { values[at + k] } else { tops[k] }
    }

    at += lanes
  }

  var top = -F64.infinity()
  for value in tops {
    top = if value > top { value } else { top }
  }

  for value in values[at..] {
    top = if value > top { value } else { top }
  }

  top
}
