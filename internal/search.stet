// Keeps the history, and finds the earlier stretch that's closest to the newest one.

import ./products { Products }
import ./stretches { Stretches }

// Distances that differ by less than this count as a tie.
const tie = 1e-9

pub type Search { stretches: Stretches, products: Products }
  claim 2 <= @length() <= @history() / 2
  claim @products.length == @length() and @products.capacity() == @history() - @length() + 1
  claim @products.stretch_count() == max(0, @stretches.newest() + 1)

// The lag is how many readings before the newest stretch this one starts.
pub data Nearest { lag: Int, distance: F64 }

pub fn Search.new(length: Int, history: Int) -> Search {
  require 2 <= length <= history / 2

  claim result.length() == length and result.history() == history and result.readings().is_empty()

  Search {
    stretches: Stretches.new(length, history),
    products: Products.new(length, history - length + 1),
  }
}

// The reading has to be finite.
pub fn Search.push(edit self, reading: F64) {
  claim @length() == (old self).length() and @history() == (old self).history()
  claim @readings().size == min((old self).readings().size + 1, @history())

  @stretches.push(reading)
  if @stretches.newest() >= 0 { @products.advance(@stretches) }
}

// Looks among the stretches that end before the newest one starts, and gives a tie to the latest.
//
// The running products only rule candidates out. Those that they can't tell apart are compared
// directly, since a product near 1 has too few digits left to give a small distance.
pub fn Search.nearest(self) -> Nearest {
  require @stretches.newest() >= @stretches.length

  claim @length() <= result.lag <= @readings().size - @length()

  newest = @stretches.newest()
  var best = Nearest { lag: @stretches.length, distance: F64.infinity() }
  var end = newest - @stretches.length + 1, bar = @products.bar_for_closest()
  while best.distance > tie {
    decreases end

    index = @products.contender_before(end, bar) else break
    distance = @stretches.distance_to(index)
    if distance < best.distance - tie {
      best = Nearest { lag: newest - index, distance }
      bar = max(bar, @products.bar_for(distance - tie))
    }

    end = index
  }

  best
}

// The history, oldest first.
pub fn Search.readings(self) -> [F64] { @stretches.readings.items() }

pub fn Search.is_newest_flat(self) -> Bool {
  require @stretches.newest() >= 0

  @stretches.at(@stretches.newest()).scaling.is_flat()
}

pub spec fn Search.length(self) -> Int { @stretches.length }
pub spec fn Search.history(self) -> Int { @stretches.readings.capacity }
