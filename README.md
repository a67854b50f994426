# oddest
A streaming matrix profile. You choose a stretch length and feed in numbers, and each new stretch gets its distance from the closest earlier one, with differences in level and scale removed. A high score is a new shape, even if every reading is in range, and a low score is a repeat.

Add the package with `stet add DIR lab/oddest`, where DIR is this folder.

```stet
import lab/oddest { Profile }

fn main() {
  // Compare stretches of 8 readings, within the latest 500.
  var profile = Profile.new(length: 8, history: 500)
  for position in 0..200 {
    // A sawtooth, with one tooth that falls where it should rise.
    reading = if position / 8 == 15 { 7 - position % 8 } else { position % 8 }
    if profile.add(F64(reading)) is some(found) and found.score > 2.5 {
      Console.print("new shape at {found.start}, most like the one at {found.precedent}")
    }
  }

  for found in profile.oddest(1) { Console.print("oddest at {found.start}: {found.score.to_fixed(2)}") }
}
```

demo/main.stet watches a press, and draws its two bad strokes. Build and run it with `stet build demo/main.stet -o tmp/demo && tmp/demo`.

| Call | What it does |
|-|-|
| `Profile.new(length, history, warm_up)` | Makes a profile. `length` is at least 2, and `history` is at least twice that. `warm_up` is optional. |
| `add(reading)` | Returns a `Match { start, precedent, score, is_flat }` for the stretch that ends with this reading, or none during the warm-up. It fails on a NaN or an infinity. |
| `add_all(readings)` | Adds a batch and returns its matches, or fails and adds nothing. |
| `oddest(count)` | Lists the highest-scoring stretches in the history that don't overlap. |
| `most_repeated(count)` | Lists the lowest-scoring repeats that don't overlap. |
| `matches()` | Returns the match of every scored stretch in the history. |
| `stretch(start)` | Returns a stretch's readings, or none if they aren't all in the history. |

Other languages get the same calls. For Python, `stet build --lib python oddest.stet -o dist/python` writes a wheel, whose module is `stet_oddest`.

## Reading the answers
- **Positions** count readings from 0, from the start of the stream.
- **A score** is the Euclidean distance once both stretches have mean 0 and standard deviation 1. It runs from 0 to 2√length.
- **A stretch is flat** if all of its readings are equal, and otherwise it's **shaped**. Two flat stretches are 0 apart, and a flat one is √length from any other. Any movement at all is a shape, so if an idle sensor jitters, replace its readings with a constant.
- **The precedent** is the closest stretch of the same kind, flat or shaped, among those in the history that end before this one starts. So an idle spell doesn't cap the scores. Only if there's none of the same kind is it the latest of the other kind, with a score of exactly √length.
- **Ties go to the latest.** Every stretch of the same kind whose distance is within 1e-9 × √length of the smallest is tied for closest. So a score can be that much over the smallest distance.
- **The warm-up** is how many readings must come before a stretch for it to be scored, from `length` to `history - length`. The default is four lengths, or as many as fit. Make it at least one whole cycle plus a length, or parts of the first cycle will look new.
- **A fault is only new once.** If it happens again within the history, the first time is its precedent.
- **`oddest` is a ranking.** If nothing odd has happened, it still lists the least ordinary stretches, so look at their scores.
- **A repeat** is a shaped stretch whose score is below √length. Exactly √length isn't one. `most_repeated` lists nothing else, so it may be short or empty.

## Cost
A reading takes time in proportion to the history, since running dot products rule out nearly every candidate and only the rest are compared directly. With a length of 100 and a history of 10,000, that was about 10 µs on one core of a Xeon server. Idle spells, and new shapes that are far from everything earlier, cost about the same. The worst case is history × length, for a stream whose stretches are all nearly but not exactly one shape, such as a ramp with very slight jitter, or a very slow wave with no noise. At the same sizes that took about 300 µs. bench/main.stet times both.

Memory is roughly 300 bytes for each reading of history. A list takes time in proportion to the history for each stretch in it.

## What's proved
- The precedent that's reported ends before its stretch starts, and was in the history when that stretch ended.
- A score is exactly what the package's direct comparison gives for the readings at the match's two positions, however long the stream has run. It's never negative, infinite or over 2√length, where it's capped against rounding.
- A shaped stretch is never matched with a flat one while a shaped one could be its precedent, nor a flat one with a shaped one while a flat one could be. If none of its own kind could be, the precedent is the latest stretch that ends before it starts.
- `is_flat` is true exactly when the stretch's readings are all equal. The score is exactly 0 if the stretch and its precedent are both flat, and exactly √length if just one is.
- `add` returns a match exactly when the warm-up is over. `add_all` returns one for each stretch that ends in the batch and starts after the warm-up, in order. No stretch that started during the warm-up is ever returned or listed.
- `matches` holds exactly what those calls returned, unchanged, for as long as each stretch is in the history. The lists are drawn from those matches.
- Listed stretches never overlap. A stretch with a better score, or a later one with the same score, is only passed over if it overlaps one that's higher in the list, or if it isn't a repeat and the list is `most_repeated`. A list is only short if nothing more would fit.
- Everything in `most_repeated` is shaped, scored below √length, and has a shaped precedent.
- `stretch` returns the readings that were added at those positions, and none exactly when they aren't all in the history.
- A reading or a batch is refused exactly when it has a NaN or an infinity. Then nothing changes, and the failure gives the first such reading's position.
- The number of items that a profile stores is bounded by its history, and no index goes out of range.

**One proof has a condition.** Among the stretches of its own kind, the precedent is the latest that's tied for closest, *provided that the running products have stayed within their error estimate.* The proof takes the estimate's size from the code. If they strayed beyond it, a score could be too high, though it would still be the distance to the precedent that's reported.

## What's only tested
- **That the error estimate holds.** Every product is compared with a direct comparison after every reading, at lengths from 2 to 2,000. Single pairs are followed for a few readings at lengths of 30,000 and 1,000,000. The proof's own condition is also tried on a real search, at short lengths. Nothing checks the estimate at run time.
- **That direct comparison is right,** when neither stretch is flat: that it gives the Euclidean distance within rounding, and never a NaN. The claims share that arithmetic, in internal/shape.stet, with the code. Its rounding grows with the length, and is tested to 1e-11 × √length at a length of 1,000,000.
- **That the products save work.** On noisy streams, they rule out every candidate but the closest. They also rule out flat stretches for a shaped one, and crowds of equally distant stretches, which are timed at a length of 10,000.

The whole package is also compared with a plain search, which checks ties to within 1e-13 × √length, and from Python with exact arithmetic, at lengths up to 10,000. The streams have huge spikes, high levels, extreme scales, near ties and long runs.

One limit is checked at run time: `add` panics if the count of readings would pass 2^56. It would also panic if the search found no highest product to start from, which only a bug in the package could cause.
