// Makes short lists of stretches that don't overlap.

import ../oddest { Match }

pub type Order = highest_first | lowest_first

// Takes the best stretch, drops those that overlap it, and goes on until it has `count` or none are
// left. A tie goes to the latest.
pub fn best_apart(take open: List<Match>, length: Int, order: Order, count: Size) -> List<Match> {
  require length > 0

  claim is_short_list(result, old open, length, count)
  claim passes_none_over(result, old open, length, order)

  var listed = List<Match>()
  while listed.size < count {
    invariant every found in open {
      every chosen in listed { not overlap(found, chosen, length) }
    }

    invariant every found in old open {
      is_among(found, open) or any chosen in listed { overlap(found, chosen, length) }
    }

    decreases count - listed.size

    best = open.max_by(found => (merit(found, order), found.start)) else break
    listed.push(best)
    open.retain(found => (i128(found.start) - best.start).abs() >= length)
  }

  listed
}

fn merit(found: Match, order: Order) -> F64 {
  match order {
    :highest_first => found.score
    :lowest_first => -found.score
  }
}

// The list has only these matches, no two of them overlap, and it's short of `count` only if
// nothing more would fit.
pub spec fn is_short_list(listed: [Match], matches: [Match], length: Int, count: Int) -> Bool {
  listed.size <= count
    and are_apart(listed, length)
    and (every found in listed { is_among(found, matches) })
    and (listed.size == count or every found in matches {
      any chosen in listed { overlap(found, chosen, length) }
    })
}

// A match that beats a listed one overlaps one that's listed before it.
pub spec fn passes_none_over(listed: [Match], matches: [Match], length: Int, order: Order) -> Bool {
  every rank, chosen in listed {
    every found in matches {
      if beats(found, chosen, order) {
        any i in 0..rank { overlap(found, listed[i], length) }
      }
    }
  }
}

spec fn beats(a: Match, b: Match, order: Order) -> Bool {
  if a.score == b.score { return a.start > b.start }

  match order {
    :highest_first => a.score > b.score
    :lowest_first => a.score < b.score
  }
}

spec fn are_apart(listed: [Match], length: Int) -> Bool {
  every i in 0..listed.size {
    every j in 0..i { not overlap(listed[i], listed[j], length) }
  }
}

spec fn overlap(a: Match, b: Match, length: Int) -> Bool {
  a.start < b.start + length and b.start < a.start + length
}

spec fn is_among(found: Match, matches: [Match]) -> Bool {
  any other in matches { identical(other, found) }
}
