// The history, seen as overlapping stretches. A stretch's index is that of its first reading.

import ./recent { Recent }
import ./shape { Scaling, Shape, Stretch }

pub type Stretches {
  pub readonly length: Int,
  pub readonly readings: Recent<F64>,
  scalings: Recent<Scaling>,
  pub readonly newest_shape: Shape = Shape {},
}
  claim @length >= 2 and @scalings.capacity == @readings.capacity - @length + 1
  claim @scalings.items().size == max(0, @readings.items().size - @length + 1)

  // A saved scaling is never stale, and never another stretch's.
  claim every index, scaling in @scalings.items() {
    identical(scaling, Scaling.of(@readings.items()[index..index + @length]))
  }

  claim if @newest() >= 0 { identical(@newest_shape, @at(@newest()).shape()) }

pub fn Stretches.new(length: Int, history: Int) -> Stretches {
  require 2 <= length <= history

  Stretches { length, readings: Recent.new(history), scalings: Recent.new(history - length + 1) }
}

// The reading has to be finite.
pub fn Stretches.push(edit self, reading: F64) {
  @readings.push(reading)
  latest = @readings.items().last_items(@length)
  if latest.size < @length { return }

  scaling = Scaling.of(latest)
  @scalings.push(scaling)
  @newest_shape = Stretch { readings: latest, scaling }.shape()
}

// The newest stretch's index, which is negative until there's a whole one.
pub fn Stretches.newest(self) -> Int { @readings.items().size - @length }

// The earlier stretches are those that end before the newest one starts. Their indexes run from 0
// to just below this.
pub fn Stretches.earlier_count(self) -> Int {
  if @newest() < @length { 0 } else { @newest() - @length + 1 }
}

pub fn Stretches.at(self, index: Int) -> Stretch {
  require 0 <= index <= @newest()

  Stretch { readings: @readings.items()[index..index + @length], scaling: @scalings.items()[index] }
}

// Whether a stretch and the newest are both flat, or both shaped.
pub fn Stretches.is_same_kind(self, index: Int) -> Bool {
  require 0 <= index <= @newest()

  @at(index).scaling.is_flat == @at(@newest()).scaling.is_flat
}

// Compares the newest stretch directly with another.
pub fn Stretches.distance_to(self, index: Int) -> F64 {
  require 0 <= index <= @newest()

  spec kept = @readings.items()

  claim identical(result, shape.between(kept[@newest()..], kept[index..index + @length]))

  shape.distance(@newest_shape, @at(index))
}
