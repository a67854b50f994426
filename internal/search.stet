// Keeps the history, and finds the candidate that's closest to the newest stretch.
//
// A candidate is an earlier stretch that isn't set aside. Only those of the newest one's kind, flat
// or shaped, compete.

import ./products { Products }
import ./recent { latest }
import ./shape
import ./stretches { Stretches }

// A candidate is tied with the closest if it's no more than this farther.
const tie = 1e-9

pub type Search { stretches: Stretches, products: Products }
  claim 2 <= @length() <= @history() / 2
  claim @products.length == @length() and @products.capacity == @history() - @length() + 1
  claim @products.stretch_count() == max(0, @stretches.newest() + 1)

// A candidate's index in the history, and its distance from the newest stretch.
pub data Candidate { index: Int, distance: F64 }

pub fn Search.new(length: Int, history: Int) -> Search {
  require 2 <= length <= history / 2

  claim result.length() == length and result.history() == history and result.readings().is_empty()

  Search {
    stretches: Stretches.new(length, history),
    products: Products.new(length, history - length + 1),
  }
}

// The reading has to be finite. `aside` says which of the earlier stretches will then be set aside.
pub fn Search.push(edit self, reading: F64, aside: [Bool]) {
  proved require aside.size == max(0, min(@readings().size + 1, @history()) - 2 * @length() + 1)

  claim identical(@aside(), aside)
  claim @length() == (old self).length() and @history() == (old self).history()
  claim identical(@readings(), latest((old self).readings() + [reading], @history()))

  @stretches.push(reading)
  if @stretches.newest() < 0 { return }
  @products.advance(@stretches, aside)
  @products.choose_grain(@stretches, tie)
}

// Returns the latest candidate that's tied with the closest. If none is of the newest stretch's
// kind, they're all equally far, and it returns the latest.
//
// The running products only rule candidates out. Those that they can't tell apart are compared
// directly, so a score never has a product's rounding in it.
pub fn Search.nearest(self) -> Candidate {
  require @earlier_count() > 0

  proved require @has_candidate()

  claim 0 <= result.index < @earlier_count()
  claim identical(result.distance, @distance_to(result.index))
  claim @keeps_to_its_kind(result)
  claim if @is_sound() { @is_nearest(result) }

  likeliest = @likeliest() else return @compare(@latest_candidate())
  var best = @latest_tied_with(likeliest, @earlier_count())
  spec var strongest = likeliest.index

  // Every later candidate has lost, so `best` wins unless an earlier one beats it by over a tie.
  var end = best.index
  while best.distance > tie {
    invariant 0 <= end <= best.index < @earlier_count() and 0 <= strongest < @earlier_count()
    invariant identical(best.distance, @distance_to(best.index))
    invariant @competes(best.index) and @competes(strongest)
    invariant if @is_sound() { @is_unbeaten_from(end, best) }
    invariant if @is_sound() { @beats_all_from(best.index + 1, strongest) }
    invariant if @is_sound() { best.distance <= @distance_to(strongest) + tie }
    decreases end

    rival = @rival_before(end, best) else break
    end = rival.index
    if rival.distance + 3.0 * tie < best.distance {
      // None of those in between beat `best`, so they're all too far to be tied with this one.
      prove every other in end + 1..@earlier_count() {
        if @is_sound() and @competes(other) { rival.distance + tie < @distance_to(other) }
      } by {
        wide_win_has_no_ties(rival.distance, best.distance, @distance_to(other))
      }

      best = rival
    } else {
      best = @latest_tied_with(rival, best.index)
    }

    spec strongest = rival.index
    proof tied_with_itself(rival.distance)
  }

  best
}

fn Search.latest_candidate(self) -> Int {
  proved require @has_candidate()

  claim 0 <= result < @earlier_count() and not @aside()[result]
  claim every later in result + 1..@earlier_count() { @aside()[later] }

  var index = @earlier_count() - 1
  while @products.aside[index] {
    decreases index

    index -= 1
  }

  index
}

// A candidate to start from, or none if none competes. That's settled by the stretches
// themselves, so it doesn't depend on the products' error estimate.
fn Search.likeliest(self) -> Candidate? {
  require @earlier_count() > 0

  proved require @has_candidate()

  claim if result is some(first) {
    0 <= first.index < @earlier_count()
      and identical(first.distance, @distance_to(first.index))
      and @competes(first.index)
  } else {
    every index in 0..@earlier_count() { not @competes(index) }
  }

  likeliest = @products.likeliest()
  if @is_eligible(likeliest) { return @compare(likeliest) }

  for index in 0..@earlier_count() {
    if @is_eligible(index) { return @compare(index) }
  }

  none
}

// The latest candidate before `end` that beats `best` by over a tie.
fn Search.rival_before(self, end: Int, best: Candidate) -> Candidate? {
  require 0 <= end <= @earlier_count()

  claim if result is some(rival) {
    0 <= rival.index < end
      and identical(rival.distance, @distance_to(rival.index))
      and @competes(rival.index)
      and rival.distance + tie < best.distance
  }

  claim if @is_sound() and 0.0 <= best.distance <= 2.0 {
    every other in (result?.index else -1) + 1..end { @withstands(best, other) }
  }

  prove every other in 0..end {
    if @is_sound() and 0.0 <= best.distance <= 2.0 and best.distance - tie < @distance_to(other) {
      @withstands(best, other)
    }
  } by {
    tie_changes_sides(best.distance, @distance_to(other))
  }

  var before = end
  while @contender_before(before, best.distance - tie) is some(index) {
    invariant 0 <= before <= end
    invariant if @is_sound() and 0.0 <= best.distance <= 2.0 {
      every other in before..end { @withstands(best, other) }
    }

    decreases before

    rival = @compare(index)
    if rival.distance + tie < best.distance { return rival }
    before = index
  }

  none
}

// The latest candidate before `end` that `rival` doesn't beat by over a tie, which may be `rival`.
fn Search.latest_tied_with(self, rival: Candidate, end: Int) -> Candidate {
  require 0 <= rival.index < end <= @earlier_count()

  proved require identical(rival.distance, @distance_to(rival.index)), @competes(rival.index)

  claim rival.index <= result.index < end and identical(result.distance, @distance_to(result.index))
  claim @competes(result.index)
  claim if @is_sound() { result.distance <= rival.distance + tie }
  claim if @is_sound() {
    every later in result.index + 1..end { @is_out_of_reach(later, rival.distance + tie) }
  }

  var before = end
  while @contender_before(before, rival.distance + tie) is some(index) and index > rival.index {
    invariant rival.index < before <= end
    invariant if @is_sound() {
      every later in before..end { @is_out_of_reach(later, rival.distance + tie) }
    }

    decreases before

    later = @compare(index)
    if later.distance <= rival.distance + tie { return later }
    before = index
  }

  rival
}

// The latest candidate before `end` that competes, and that the products can't show to be
// farther than `reach`.
fn Search.contender_before(self, end: Int, reach: F64) -> Int? {
  require 0 <= end <= @earlier_count()

  claim if result is some(index) { 0 <= index < end }
  claim if result is some(index) { @competes(index) }
  claim if @is_sound() and reach <= 3.0 {
    every skipped in (result else -1) + 1..end { @is_out_of_reach(skipped, reach) }
  }

  prove every index in 0..end {
    if @is_sound() and @competes(index) and @distance_to(index) <= reach <= 3.0 {
      @products.reaches(index, @products.bar_for(reach))
    }
  } by {
    products.bar_falls_with_distance(@products, @stretches.distance_to(index), reach)
  }

  var before = end
  while @products.contender_before(before, @products.bar_for(reach)) is some(index) {
    invariant 0 <= before <= end
    invariant if @is_sound() and reach <= 3.0 {
      every skipped in before..end { @is_out_of_reach(skipped, reach) }
    }

    decreases before

    if @stretches.is_same_kind(index) { return index }
    before = index
  }

  none
}

fn Search.is_eligible(self, index: Int) -> Bool {
  require 0 <= index < @earlier_count()

  not @products.aside[index] and @stretches.is_same_kind(index)
}

fn Search.compare(self, index: Int) -> Candidate {
  require 0 <= index <= @stretches.newest()

  claim result.index == index and identical(result.distance, @distance_to(index))

  Candidate { index, distance: @stretches.distance_to(index) }
}

pub fn Search.length(self) -> Int { @stretches.length }

// The history, oldest first.
pub fn Search.readings(self) -> [F64] { @stretches.readings.items() }

pub fn Search.earlier_count(self) -> Int { @stretches.earlier_count() }

pub fn Search.is_newest_flat(self) -> Bool {
  require @stretches.newest() >= 0

  claim result == shape.are_all_equal(latest(@readings(), @length()))

  @stretches.at(@stretches.newest()).scaling.is_flat
}

pub spec fn Search.history(self) -> Int { @stretches.readings.capacity }

pub spec fn Search.aside(self) -> [Bool] { @products.aside }

pub spec fn Search.has_candidate(self) -> Bool {
  any index in 0..@earlier_count() { not @aside()[index] }
}

pub spec fn Search.distance_to(self, index: Int) -> F64 {
  opaque

  require 0 <= index <= @readings().size - @length()

  shape.between(latest(@readings(), @length()), @readings()[index..index + @length()])
}

pub spec fn Search.competes(self, index: Int) -> Bool {
  opaque

  require 0 <= index < @earlier_count()

  claim result == @is_eligible(index)

  not @aside()[index]
    and shape.are_all_equal(latest(@readings(), @length()))
      == shape.are_all_equal(@readings()[index..index + @length()])
}

pub spec fn Search.is_sound(self) -> Bool {
  opaque

  claim if result {
    every index in 0..@earlier_count() {
      if @competes(index) { 0.0 <= @distance_to(index) <= 2.0 }
    }
  }

  @products.are_sound(@stretches)
}

pub spec fn Search.keeps_to_its_kind(self, best: Candidate) -> Bool {
  require 0 <= best.index < @earlier_count()

  @competes(best.index)
    or (not @aside()[best.index]
      and (every later in best.index + 1..@earlier_count() { @aside()[later] })
      and every index in 0..@earlier_count() { not @competes(index) })
}

// Of the candidates that compete, none beats this one by over a tie, and one does beat all of the
// later ones.
pub spec fn Search.is_nearest(self, best: Candidate) -> Bool {
  require best.index >= 0

  @is_unbeaten_from(0, best)
    and any rival in 0..@earlier_count() { @beats_all_from(best.index + 1, rival) }
}

spec fn Search.is_unbeaten_from(self, from: Int, best: Candidate) -> Bool {
  require from >= 0

  every other in from..@earlier_count() { @withstands(best, other) }
}

spec fn Search.beats_all_from(self, from: Int, rival: Int) -> Bool {
  require from >= 0, 0 <= rival < @earlier_count()

  every other in from..@earlier_count() {
    if @competes(other) {
      @competes(rival) and @distance_to(rival) + tie < @distance_to(other)
    }
  }
}

spec fn Search.withstands(self, best: Candidate, other: Int) -> Bool {
  require 0 <= other < @earlier_count()

  not @competes(other) or best.distance <= @distance_to(other) + tie
}

spec fn Search.is_out_of_reach(self, index: Int, reach: F64) -> Bool {
  require 0 <= index < @earlier_count()

  not @competes(index) or reach < @distance_to(index)
}

// These three are plain for real numbers. They say that rounding doesn't spoil them.
proof fn wide_win_has_no_ties(rival: F64, best: F64, other: F64) {
  claim if 0.0 <= rival <= 2.0 and 0.0 <= other <= 2.0 and rival + 3.0 * tie < best <= other + tie {
    rival + tie < other
  }
}

proof fn tie_changes_sides(a: F64, b: F64) {
  claim if 0.0 <= a <= 2.0 and 0.0 <= b <= 2.0 and a - tie < b { a <= b + tie }
}

proof fn tied_with_itself(a: F64) {
  claim if 0.0 <= a <= 2.0 { a <= a + tie }
}
