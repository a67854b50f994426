# oddest
A streaming matrix profile. You choose a stretch length and feed in numbers, and each new stretch gets its distance from the closest earlier one, with differences in level and scale removed. A high score is a new shape, even if every reading is in range, and a low score is a repeat.

Add the package with `stet add DIR lab/oddest`, where DIR is this folder.

```stet
import lab/oddest { Profile }

fn main() {
  // Compare stretches of 8 readings, within the latest 500.
  var profile = Profile.new(length: 8, history: 500)
  for position in 0..200 {
    // A sawtooth, with one tooth that falls where it should rise.
    reading = if position / 8 == 15 { 7 - position % 8 } else { position % 8 }
    if profile.add(F64(reading)) is some(found) and found.score > 2.5 {
      Console.print("new shape at {found.start}, most like the one at {found.precedent}")
    }
  }

  for found in profile.oddest(1) { Console.print("oddest at {found.start}: {found.score.to_fixed(2)}") }
}
```

demo/main.stet watches a press, and raises an alert for each of its three bad strokes. Build and run it with `stet build demo/main.stet -o tmp/demo && tmp/demo`.

| Call | What it does |
|-|-|
| `Profile.new(length, history, warm_up, alarm_level)` | Makes a profile. `length` is at least 2, and `history` is at least twice that. `warm_up` and `alarm_level` are optional. |
| `set_alarm_level(level)` | Sets the level from the next reading on, whether or not there was one. It fails as `new` does, and changes nothing, if the level is out of range. |
| `add(reading)` | Returns a `Match { start, precedent, score, is_flat, incident, is_alert }` for the stretch that ends with this reading, or none during the warm-up. It fails on a NaN or an infinity. |
| `add_all(readings)` | Adds a batch and returns its matches, or fails and adds nothing. |
| `incidents()` | Lists each `Incident { start, end, peak, is_open, is_accepted }` whose end is in the history, oldest first. |
| `accept(start)` | Says that a listed incident is no fault. It fails with `NoSuchIncident`, and changes nothing, if none starts there. |
| `oddest(count)` | Lists the highest-scoring stretches in the history that don't overlap. |
| `most_repeated(count)` | Lists the lowest-scoring repeats that don't overlap. |
| `matches()` | Returns the match of every scored stretch in the history. |
| `stretch(start)` | Returns a stretch's readings, or none if they aren't all in the history. |

Other languages get the same calls. For Python, `stet build --lib python oddest.stet -o dist/python` writes a wheel, whose module is `stet_oddest`.

## Reading the answers
- **Positions** count readings from 0, from the start of the stream.
- **A score** is the Euclidean distance once both stretches have mean 0 and standard deviation 1. It runs from 0 to 2√length.
- **A stretch is flat** if all of its readings are equal, and otherwise it's **shaped**. Two flat stretches are 0 apart, and a flat one is √length from any other. Any movement at all is a shape, so if an idle sensor jitters, replace its readings with a constant. That makes each rest flat, so to hear about a stop, the length must then exceed the longest normal run of equal readings.
- **The precedent** is the closest stretch of the same kind, flat or shaped, among those in the history that end before this one starts and aren't set aside. So an idle spell doesn't cap the scores. Only if there's none of the same kind is it the latest of the other kind, with a score of exactly √length.
- **Ties go to the latest.** Every stretch of the same kind whose distance is within 1e-9 × √length of the smallest is tied for closest. So a score can be that much over the smallest distance.
- **The warm-up** is how many readings must come before a stretch for it to be scored, from `length` to `history - length`. Stretches from the warm-up can be precedents, though they have no scores. The default is four lengths, or as many as fit. That may be too short. Make it at least one whole cycle plus a length, or parts of the first cycle will look new, and with an alarm level [so can every later one](#false-alerts-in-every-cycle).
- **With no alarm level, a fault is only new once.** If it happens again within the history, the first time is its precedent.
- **`oddest` is a ranking.** If nothing odd has happened, it still lists the least ordinary stretches, so look at their scores.
- **A repeat** is a shaped stretch whose score is below √length. Exactly √length isn't one. `most_repeated` lists nothing else, so it may be short or empty.

## Incidents
Give a profile an alarm level, when you make it or at any time after, to get one report for each fault, every time, until you say that it's normal.

```stet
import lab/oddest { Profile }

fn main() {
  var profile = Profile.new(length: 4, history: 100, alarm_level: 1.0)
  for position in 0..60 {
    // A sawtooth, with the same fault twice.
    reading = if position == 21 or position == 41 { 9 } else { position % 5 }
    if profile.add(F64(reading)) is some(found) and found.is_alert {
      Console.print("alert at {found.start}")
    }
  }
}
```

- **The alarm level** is a score, at least 0 and below 2√length. A stretch is **alarming** if it scores above the level that's in force when it's scored. Exactly equal isn't.
- **An incident** runs from the first reading of its alarming stretches to the last. An alarming stretch joins the latest incident if they overlap, and otherwise starts a new one. Its match's `incident` is that incident's start, and any other match's is none. The **peak** is the highest-scoring of its alarming matches, and the latest if several are equal. An incident is **open** while a stretch that's yet to be scored could join it. It keeps its start and its peak after they've left the history.
- **An alert** is a match whose `is_alert` is true, and it's the time to tell someone. A match is one exactly when its stretch starts an incident, or is the first alarming stretch since the level changed.
- **A stretch is set aside** while it shares any reading with an unaccepted incident, even if it wasn't alarming. It can't be a precedent, though it can be in either list. If every shaped stretch is set aside, a shaped one takes the latest flat one that remains, and scores exactly √length.
- **Accept** a new product or a planned stop. From the next reading on, that incident sets nothing aside. It stays listed and accepted, even if more stretches join it, and no match changes. Accepting twice is harmless.
- **Accept a false alarm only once it has closed,** when its `is_open` is false. Whatever joins an accepted incident becomes normal, so if a real fault joined it, you wouldn't hear of that fault's repeats.
- **A change that fills the history becomes normal.** If a stretch would have nothing left to be matched with, every listed incident is first accepted, whether or not the machine is healthy. So act on the first alert, or watch `is_accepted`. Faults that keep coming less than about three lengths apart can fill the history too, and a single bad reading can fill one of under five lengths. Make the history much longer than any fault that you want to keep hearing about.

**To choose a level,** start a profile with none, and feed it a healthy run. Make that long enough to show all that the machine normally does, and take its highest score. Then call `set_alarm_level` and carry on. You don't need a second profile. Set the level well above that score, and below the score of any fault that you have a record of. If ordinary cycles score about 0.16 and a bad one 4.46, then 1 will do. Even an exact cycle needs a level a little over 0, to allow for rounding. A fault during the warm-up, or before there's a level, raises no incident, so it counts as normal.

```stet
import lab/oddest { Profile }

fn main() {
  readings = List.filled_by(60, i => if i == 41 { 9.0 } else { F64(i % 5) })
  var profile = Profile.new(length: 4, history: 100)
  healthy = profile.add_all(readings[..30])
  highest = healthy.map(found => found.score).max() else panic("the warm-up is over")

  profile.set_alarm_level(highest + 1.0)
  for found in profile.add_all(readings[30..]) {
    if found.is_alert { Console.print("alert at {found.start}") }
  }
}
```

**To hear about a stop,** keep the level below √length, and make the length exceed the longest normal run of equal readings. A stop scores √length only if no candidate is flat. A stretch can't tell it from a rest that's as long, so once a flat stretch is a candidate, from a normal rest or an accepted stop, its flat stretches score 0 and no level reports them. Movement in an idle stream likewise scores √length if no candidate is shaped.

**If the level proves too low or too high,** set another. It can't be taken away, and setting the same one changes nothing.
- **Nothing earlier is judged again.** The new level starts with the stretch that ends with the next reading. Listed incidents stay listed, accepted or not as they were. The unaccepted ones go on setting stretches aside, even if their peaks are below the new level, so accept any that were false alarms, once they have closed. A fault that the old level missed is still a precedent, and each repeat is the next one's precedent. So a lower level won't report them for as long as each comes while the last is still in the history.
- **The next alarming stretch is an alert.** It starts a new incident, unless it overlaps an open one. Incidents never overlap, so it then joins that one, even if it's accepted, and its `incident` isn't its own `start`. A refused level, or the one in force, is no change. Changing the level and changing it back is one.

### False alerts in every cycle
If incidents set aside every healthy copy of one part of the cycle, that part is alarming the next time around. Its incident sets that copy aside too, so a healthy machine goes on alarming, cycle after cycle. The readings can't tell this from a recurring fault, and a real fault that joins one of these incidents gets no alert of its own. So with a level:
- **The warm-up needs a cycle plus a length.** The default of four lengths is too short for any cycle of over three. A cycle here is however many readings the machine takes to show all that it normally does.
- **The history needs two cycles plus five lengths.** That's enough to get over one bad reading. For a longer fault, or a run of them, add the time from its first bad reading to its last.
- **A fault in every cycle, for about a whole history, leaves alerts that outlast its repair.** The incidents usually grow until they fill the history and are all accepted, so the alerts stop in the end even if it's never repaired. Either way, they don't show whether a repair worked.

**To end the false ones,** first make sure by other means that the machine is healthy. Don't wait for them to stop, since on some cycles, such as a long sawtooth, they never do.
1. Accept each false incident once it has closed, until a whole cycle passes with no alarming stretch. The first is often enough, but a cycle can have several. Leave the real faults unaccepted.
2. If an incident stays open for over a cycle plus two lengths, start a new profile, with the warm-up and history above. That happens when the alarms have run together, as they soon do if a cycle is only a few lengths. Such an incident may hold the real fault too, which accepting would make normal.

## Cost
A reading takes time in proportion to the history, since running dot products rule out nearly every candidate and only the rest are compared directly. With a length of 100 and a history of 10,000, that was about 10 µs on one core of a Xeon server. Idle spells, and new shapes that are far from everything earlier, cost about the same. bench/main.stet times several kinds of stream.

**A cycle can be as clean as you like.** When many candidates are nearly but not exactly as close as one another, the profile changes to finer products, which take up to about half as long again. That covers a hum from a good sensor, a ramp with very slight jitter, and a very slight fault in a stream with no noise.

**Tiny readings** cost what the same shapes do at an ordinary scale, down to about 2e-308. Below that, the work that depends on the length takes a few times as long, which can double the time if the history is ten lengths, and matters less in a longer one.

Many incidents, or one long one, usually add a fifth to a half to the time. A stop or a start, which leaves no stretch of the right kind, takes up to about four times as long.

**The worst case** is history × length, when every candidate is compared directly. At the sizes above that's about 300 to 500 µs. A single reading can cost that, as when a huge spike leaves the stretch. It can last while a crowd of candidates differs from the closest, or from the precedent, by almost exactly a tie. That takes a stream with next to no noise, such as a smoothed sensor in the last few thousand readings of its decay to 0.

Memory is roughly 300 bytes for each reading of history, and up to 100 more while the finer products are in use. A list takes time in proportion to the history for each stretch in it.

## What's proved
A stretch's **candidates** are the stretches in the history that end before it starts and aren't set aside. Its **kind** is flat or shaped.

**Precedents**
- The precedent is always a candidate. So it never overlaps its stretch, comes later, or shares a reading with an unaccepted incident.
- It's of the stretch's own kind if any candidate is. Otherwise it's the latest candidate.
- It's the closest candidate of that kind, and the latest if several are tied. **This one proof has a condition:** the running products, which rule candidates out, must have stayed within the code's own estimate of their rounding error. That's only tested. If they ever strayed, a closer candidate could be missed, so a score could be too high and raise a false alarm.

**Scores**
- A score is exactly what the package gets by comparing the stretch directly with its precedent, however long the stream has run. That this gives the true distance is only tested.
- A score is never negative or over 2√length.
- `is_flat` is true exactly when the stretch's readings are all equal. The score is exactly 0 if the stretch and its precedent are both flat, and exactly √length if just one is.

**Readings**
- `add` and `add_all` return one match for each new stretch that starts after the warm-up, in order. No earlier stretch gets a match or is listed.
- A reading or a batch is refused exactly when it has a NaN or an infinity. Then nothing changes, and the failure gives the first such reading's position.
- `matches` holds just the matches that were returned, unchanged, for as long as their stretches are in the history.
- `stretch` returns the readings that were added at those positions, and none exactly when they aren't all in the history.
- The number of items that a profile stores is bounded by its history, and no index goes out of range.

**The two lists**
- `oddest` draws on all of `matches`. `most_repeated` draws only on the repeats, and each of those has a shaped precedent.
- A list takes the best score first, and the latest of equal ones. It skips a stretch only if that overlaps one that's already listed, so listed stretches never overlap.
- A list is only short if nothing more would fit.

**Incidents and levels**
- A match gives an incident exactly when its score was above the level in force when it was scored. That incident covers the stretch, and is listed while the stretch is in the history. With no level there are no incidents.
- A match is an alert exactly when its stretch starts an incident, or is the first alarming one since the level changed. So if anything has been alarming since then, there has been an alert since then.
- An incident starts with an alarming stretch and ends with one. Its peak is its highest-scoring match, and the latest of equals, even if that has left the history.
- Incidents never overlap. They're listed oldest first, for exactly as long as their ends are in the history.
- An incident is open exactly while the next stretch would overlap it. Once it's closed, nothing about it changes but being accepted. Once it's accepted, it stays so.
- `accept` succeeds exactly for a listed incident's start, and changes no other incident and no match.
- `add` accepts every listed incident if the new stretch would have no candidate, and otherwise accepts none. For `add_all`, that's only tested.
- `set_alarm_level` allows the same levels as `new`, and a level stays in force until another is set. Setting one changes no match and no incident. A refused level changes nothing at all, and nor does the one that's already in force.

## What's only tested
- **That the error estimate holds.** Every product, coarse or fine, is compared with a direct comparison after every reading, at lengths from 2 to 2,000. Single pairs are followed for a few readings at lengths of 30,000 and 1,000,000. The proof's own condition is also tried on a real search, at short lengths. Nothing checks the estimate at run time.
- **That direct comparison is right,** when neither stretch is flat: that it gives the Euclidean distance within rounding, and never a NaN. The claims share that arithmetic, in internal/shape.stet, with the code. Its rounding grows with the length, and is tested to 1e-11 × √length at a length of 1,000,000. Its quicker way of scaling tiny readings is tested to give the same distances as the plain way, bit for bit.
- **That the products save work.** Nothing about speed is proved. On noisy streams, they rule out every candidate but the closest, and on cycles they leave only a few, with noise of any size down to the last bit. They also rule out flat stretches for a shaped one, and crowds of equally distant stretches, which are timed at a length of 10,000. Clean hums and streams with incidents are timed at a length of 2,000, and tiny readings at 1,000.
- **That a batch gives the very same matches and incidents** as its readings would one at a time.
- **Calls from other languages.** The proofs cover the Stet code. Of the wrappers around it, only Python's has tests.

The whole package is also compared with a plain search, which checks ties to within 1e-13 × √length, and from Python with exact arithmetic, at lengths up to 10,000. The streams have huge spikes, high levels, extreme scales, near ties and long runs. The plain search keeps its own incidents and alerts too, and along the way some are accepted and the level is changed.

One limit is checked at run time: `add` panics if the count of readings would pass 2^56. It would also panic if the search found no highest product to start from, which only a bug in the package could cause.
