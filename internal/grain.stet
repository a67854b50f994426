// The two ways to slide the running products. A likeness and an error mean the same in both, but
// each way rounds differently, so each has its own idea of when a product can be trusted.

import ./coarse { Slides }
import ./fine { Tilts }
import ./pair { direct_likeness }
import ./stretches { Stretches }

// Each case holds what it needs to know about every stretch in the history.
pub type Grain = coarse(Slides) | fine(Tilts)

pub spec fn Grain.capacity(self) -> Int {
  match self {
    :coarse(slides) => slides.capacity()
    :fine(tilts) => tilts.capacity()
  }
}

pub spec fn Grain.stretch_count(self) -> Int {
  match self {
    :coarse(slides) => slides.stretch_count()
    :fine(tilts) => tilts.stretch_count()
  }
}

// Adds the stretch at an index of the history.
pub fn Grain.push(edit self, stretches: Stretches, index: Int) {
  require 0 <= index <= stretches.newest()

  claim @capacity() == (old self).capacity()
  claim @stretch_count() == min((old self).stretch_count() + 1, @capacity())

  // The oldest stretch has none before it, but no product is ever slid onto it.
  previous = stretches.at(max(0, index - 1))
  match edit self {
    :coarse(slides) => slides.push(previous, stretches.at(index))
    :fine(tilts) => tilts.push(previous, stretches.at(index))
  }
}

// Slides the pairs in the block that starts at `from` along by one reading. Returns whether all of
// their products can still be trusted.
pub fn Grain.slide(self, edit likeness: [F64], edit errors: [F64], from: Size) -> Bool {
  require errors.size == likeness.size

  proved require from + likeness.size < @stretch_count()

  match self {
    :coarse(slides) => slides.slide(edit likeness, edit errors, from)
    :fine(tilts) => tilts.slide(edit likeness, edit errors, from)
  }
}

// Works out afresh each product that can't be trusted, in the block that starts at `from`.
pub simd fn Grain.refresh(
  self,
  edit likeness: [F64],
  edit errors: [F64],
  stretches: Stretches,
  from: Size,
) {
  require errors.size == likeness.size, from + likeness.size <= stretches.newest()

  // Choosing here, and not for each pair, keeps the loop tight.
  length = stretches.length
  match self {
    :coarse(slides) => {
      fresh = coarse.fresh_error(length)
      refresh_by(
        edit likeness,
        edit errors,
        stretches,
        from,
        (_, error) => slides.is_trusted(error),
        _ => fresh,
      )
    }
    :fine(_) => refresh_by(
      edit likeness,
      edit errors,
      stretches,
      from,
      fine.is_trusted,
      value => fine.fresh_error(value, length),
    )
  }
}

inline fn refresh_by(
  edit likeness: [F64],
  edit errors: [F64],
  stretches: Stretches,
  from: Size,
  is_trusted: fn(F64, F64) -> Bool,
  fresh_error: fn(F64) -> F64,
) {
  require errors.size == likeness.size, from + likeness.size <= stretches.newest()

  for i in 0..likeness.size {
    if is_trusted(likeness[i], errors[i]) { continue }
    likeness[i] = direct_likeness(stretches.newest_shape, stretches.at(from + i))
    errors[i] = fresh_error(likeness[i])
  }
}

// A pair that's nearer than this by direct comparison has at least this likeness.
pub fn Grain.bar_for(self, distance: F64, length: Int) -> F64 {
  match self {
    :coarse(_) => coarse.bar_for(distance, length)
    :fine(_) => fine.bar_for(distance, length)
  }
}
