# oddest
A streaming matrix profile. You choose a stretch length and feed in numbers, and each new stretch gets its distance from the closest earlier one, with differences in level and scale removed. A high score is a new shape, even if every reading is in range, and a low score is a repeat.

Add the package with `stet add DIR lab/oddest`, where DIR is this folder.

```stet
import lab/oddest { Profile }

fn main() {
  // Compare stretches of 8 readings, within the latest 500.
  var profile = Profile.new(length: 8, history: 500)
  for position in 0..200 {
    // A sawtooth, with one tooth that falls where it should rise.
    reading = if position / 8 == 15 { 7 - position % 8 } else { position % 8 }
    if profile.add(F64(reading)) is some(found) and found.score > 2.5 {
      Console.print("new shape at {found.start}, most like the one at {found.precedent}")
    }
  }

  for found in profile.oddest(1) { Console.print("oddest at {found.start}: {found.score.to_fixed(2)}") }
}
```

demo/main.stet watches a press, and draws its two bad strokes. Build and run it with `stet build demo/main.stet -o tmp/demo && tmp/demo`.

| Call | What it does |
|-|-|
| `Profile.new(length, history, warm_up)` | Makes a profile. `length` is at least 2, and `history` is at least twice that. `warm_up` is optional. |
| `add(reading)` | Returns a `Match { start, precedent, score, is_flat }` for the stretch that ends with this reading, or none during the warm-up. It fails on a NaN or an infinity. |
| `add_all(readings)` | Adds a batch and returns its matches, or fails and adds nothing. |
| `oddest(count)` | Lists the highest-scoring stretches in the history that don't overlap. |
| `most_repeated(count)` | Lists the lowest-scoring ones that don't overlap, apart from flat ones. |
| `matches()` | Returns the match of every scored stretch in the history. |
| `stretch(start)` | Returns a stretch's readings, or none if they aren't all in the history. |

Other languages get the same calls. For Python, `stet build --lib python oddest.stet -o dist/python` writes a wheel, whose module is `stet_oddest`.

## Reading the answers
- **Positions** count readings from 0, from the start of the stream.
- **A score** is the Euclidean distance once both stretches have mean 0 and standard deviation 1. It runs from 0 to 2√length. Every stretch whose distance is within 1e-9 × √length of the smallest is tied for closest, and the latest of them is the precedent.
- **A stretch is flat** if all of its readings are equal. Two flat stretches are 0 apart, and a flat one is √length from any other. Any movement at all is a shape, so if an idle sensor jitters, replace its readings with a constant.
- **The warm-up** is how many readings must come before a stretch for it to be scored, from `length` to `history - length`. The default is four lengths, or as many as fit. Make it at least one whole cycle plus a length, or parts of the first cycle will look new.
- **A fault is only new once.** If it happens again within the history, the first time is its precedent.
- **The lists are rankings.** If nothing odd has happened, `oddest` still lists the least ordinary stretches, so look at their scores.

## Cost
A reading takes time in proportion to the history, since running dot products rule out nearly every candidate and only the rest are compared directly. With a length of 100 and a history of 10,000, that was about 10 µs on one core of a Xeon server. The worst case is history × length, for a stream whose stretches are all nearly but not exactly one shape, such as a ramp with very slight jitter. At the same sizes that took about 300 µs. bench/main.stet times both.

Memory is roughly 200 bytes for each reading of history. A list takes time in proportion to the history for each stretch in it.

## What's proved
- The precedent that's reported ends before its stretch starts, and was in the history when that stretch ended.
- `add` returns a match exactly when the warm-up is over, and no stretch that started during the warm-up is ever returned or listed.
- Listed stretches are in the history and never overlap. A stretch with a better score is only passed over if it overlaps one that's higher in the list, and a list is only short if nothing more would fit.
- A reading or a batch is refused exactly when it has a NaN or an infinity, and then nothing changes.
- The number of items that a profile stores is bounded by its history, and no index goes out of range.

**The scores themselves are only tested:** that each is the distance to its precedent, that the precedent is the closest, the rule for flat stretches, and the rules for ties. The tests compare them with a plain search, and from Python with exact arithmetic, on streams with huge spikes, high levels, extreme scales, near ties and long runs. It's also only tested that `add_all` and `matches` give the same matches as `add`, and that `stretch` gives the right readings.
