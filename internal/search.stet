// Keeps the history, and finds the earlier stretch that's closest to the newest one.

import ./recent { Recent }
import ./shape { Scaling, Stretch }

// Distances that differ by less than this count as a tie.
const tie = 1e-9

// A stretch's index is that of its first reading in `readings`.
pub type Search { length: Int, readings: Recent<F64>, scalings: Recent<Scaling> }

// The lag is how many readings before the newest stretch this one starts.
pub data Nearest { lag: Int, distance: F64 }

pub fn Search.new(length: Int, history: Int) -> Search {
  require 2 <= length <= history / 2

  Search { length, readings: Recent.new(history), scalings: Recent.new(history - length + 1) }
}

// The reading has to be finite.
pub fn Search.push(edit self, reading: F64) {
  @readings.push(reading)
  if @readings.items().size < @length { return }
  @scalings.push(Scaling.of(@readings.items().last_items(@length)))
}

// Looks among the stretches that end before the newest one starts, and gives a tie to the latest.
pub fn Search.nearest(self) -> Nearest {
  require @readings.items().size >= 2 * @length

  newest = @newest_index()
  var best = Nearest { lag: @length, distance: F64.infinity() }
  for index in reverse 0..newest - @length + 1 {
    distance = shape.distance(@stretch(newest), @stretch(index))
    if distance < best.distance - tie { best = Nearest { lag: newest - index, distance } }
  }

  best
}

pub fn Search.is_newest_flat(self) -> Bool { @stretch(@newest_index()).scaling.is_flat() }

fn Search.newest_index(self) -> Int { @readings.items().size - @length }

fn Search.stretch(self, index: Int) -> Stretch {
  Stretch { readings: @readings.items()[index..index + @length], scaling: @scalings.items()[index] }
}
