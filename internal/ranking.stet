// Makes short lists of stretches that don't overlap.

import ../oddest { Match }

pub type Order = highest_first | lowest_first

// Takes the best stretch, drops those that overlap it, and goes on until it has `count` or none are
// left. A tie goes to the latest.
pub fn best_apart(take open: List<Match>, length: Int, order: Order, count: Size) -> List<Match> {
  require length > 0

  var listed = List<Match>()
  while listed.size < count {
    best = open.max_by(found => (merit(found, order), found.start)) else break
    listed.push(best)
    open.retain(found => (found.start - best.start).abs() >= length)
  }

  listed
}

fn merit(found: Match, order: Order) -> F64 {
  match order {
    :highest_first => found.score
    :lowest_first => -found.score
  }
}
