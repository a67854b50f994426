// Keeps the history, and finds the earlier stretch that's closest to the newest one.

import ./products { Products }
import ./recent { latest }
import ./shape
import ./stretches { Stretches }

// A candidate is tied with the closest if it's no more than this farther.
const tie = 1e-9

pub type Search { stretches: Stretches, products: Products }
  claim 2 <= @length() <= @history() / 2
  claim @products.length == @length() and @products.capacity() == @history() - @length() + 1
  claim @products.stretch_count() == max(0, @stretches.newest() + 1)

// An earlier stretch's index in the history, and its distance from the newest.
pub data Candidate { index: Int, distance: F64 }

pub fn Search.new(length: Int, history: Int) -> Search {
  require 2 <= length <= history / 2

  claim result.length() == length and result.history() == history and result.readings().is_empty()

  Search {
    stretches: Stretches.new(length, history),
    products: Products.new(length, history - length + 1),
  }
}

// The reading has to be finite.
pub fn Search.push(edit self, reading: F64) {
  claim @length() == (old self).length() and @history() == (old self).history()
  claim identical(@readings(), latest((old self).readings() + [reading], @history()))

  @stretches.push(reading)
  if @stretches.newest() >= 0 { @products.advance(@stretches) }
}

// Looks among the stretches that end before the newest one starts, and returns the latest that's
// tied with the closest.
//
// The running products only rule candidates out. Those that they can't tell apart are compared
// directly, since a product near 1 has too few digits left to give a small distance.
pub fn Search.nearest(self) -> Candidate {
  require @stretches.newest() >= @stretches.length

  claim 0 <= result.index <= @stretches.newest() - @length()
  claim identical(result.distance, @distance_to(result.index))

  candidates = @stretches.newest() - @stretches.length + 1
  var best = @latest_tied_with(@compare(@products.likeliest()), candidates)

  // Every later candidate has lost, so `best` wins unless an earlier one beats it by over a tie.
  var end = best.index
  while best.distance > tie {
    decreases end

    end = @products.contender_before(end, @products.bar_for(best.distance - tie)) else break
    rival = @compare(end)
    if rival.distance + 3.0 * tie < best.distance {
      // None of those in between beat `best`, so they're all too far to be tied with this one.
      best = rival
    } else if rival.distance + tie < best.distance {
      best = @latest_tied_with(rival, best.index)
    }
  }

  best
}

// The latest candidate before `end` that `rival` doesn't beat by over a tie, which may be `rival`.
fn Search.latest_tied_with(self, rival: Candidate, end: Int) -> Candidate {
  require 0 <= rival.index < end <= @stretches.newest() - @stretches.length + 1

  var before = end
  while @products.contender_before(before, @products.bar_for(rival.distance + tie)) is some(index)
      and index > rival.index {
    decreases before

    later = @compare(index)
    if later.distance <= rival.distance + tie { return later }
    before = index
  }

  rival
}

fn Search.compare(self, index: Int) -> Candidate {
  require 0 <= index <= @stretches.newest()

  Candidate { index, distance: @stretches.distance_to(index) }
}

// The history, oldest first.
pub fn Search.readings(self) -> [F64] { @stretches.readings.items() }

pub fn Search.is_newest_flat(self) -> Bool {
  require @stretches.newest() >= 0

  claim result == shape.are_all_equal(latest(@readings(), @length()))

  @stretches.at(@stretches.newest()).scaling.is_flat
}

pub spec fn Search.length(self) -> Int { @stretches.length }
pub spec fn Search.history(self) -> Int { @stretches.readings.capacity }

pub spec fn Search.distance_to(self, index: Int) -> F64 {
  require 0 <= index <= @readings().size - @length()

  shape.between(latest(@readings(), @length()), @readings()[index..index + @length()])
}
