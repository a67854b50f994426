# oddest
This package watches a machine through one sensor, and alerts you when its cycle goes wrong in shape, even if every reading stays in range. It compares each new stretch of readings with the earlier ones, ignoring differences in level and scale, and scores it by its distance from the closest. A high score is a new shape, and a low one is a repeat. The method is known as a streaming matrix profile.

## Watch a machine
Make a program and add the package to it. DIR is this folder.

```sh
stet new watch tool empty
cd watch
stet add DIR lab/oddest
```

Put this in src/main.stet.

```stet
import lab/oddest { Profile }

// A piston rises for 10 readings and falls for 10. Twice it jams halfway up, for five readings.
fn sensor(position: Int) -> F64 {
  if 305 <= position < 310 or 705 <= position < 710 { return 5.0 }
  F64(10 - (position % 20 - 10).abs())
}

fn main() {
  var profile = Profile.new(length: 20, history: 500, warm_up: 40, alarm_level: 0.5)
  for position in 0..1000 {
    if profile.add(sensor(position)) is some(found) and found.is_alert {
      Console.print("Alert at reading {position}, with a score of {found.score.to_fixed(2)}.")
    }
  }
}
```

`stet run` then prints one alert for each jam.

```text
Alert at reading 307, with a score of 0.73.
Alert at reading 707, with a score of 0.73.
```

To watch your own machine, replace `sensor` and [choose the settings](#choose-the-settings). For a larger example with noise and drift, run `stet run demo/main.stet` in this folder. Other languages get the same calls. For Python, `stet build --lib python oddest.stet -o dist/python` writes a wheel, whose module is `stet_oddest`.

## What the answers mean
A **stretch** is `length` readings in a row, and the **history** is the latest `history` readings. Positions count readings from 0, from the start of the stream.

A stretch's **score** is its Euclidean distance from its precedent, once both have mean 0 and standard deviation 1. It runs from 0 to 2√length. A stretch is **flat** if all of its readings are equal, and any movement at all makes it **shaped**. Those are the two **kinds**. Two flat stretches are 0 apart, and a flat one is √length from any other.

A stretch's **candidates** are the stretches in the history that end before it starts and aren't set aside. Its **precedent** is the closest candidate of its own kind, or the latest of the other kind if there's none. Distances within 1e-9 × √length of the smallest are tied, and the latest wins, so a score can be that much over the smallest.

A stretch is **alarming** if it scores above the alarm level, and not if it only equals it. Alarming stretches that overlap make one **incident**, which is **open** while another could still join it. A match is an **alert** if its stretch starts an incident, or is the first alarming one since the level changed. That's the time to tell someone.

Any stretch that shares a reading with an incident is **set aside** until you accept that incident, so a fault is reported every time it happens. With no level there are no incidents, and a fault is only new once.

## Choose the settings
A **cycle** here is however many readings the machine takes to show all that it normally does.

**The length** must be at least 2. To hear about a stop, make it exceed the longest normal run of equal readings. Otherwise a normal rest is a flat candidate, so a stop's flat stretches score 0 and no level reports them. An accepted stop has the same effect. If an idle sensor jitters, replace its readings with a constant, and count those rests as runs of equal readings.

**The history** must be at least twice the length. With a level, make it at least two cycles plus five lengths, which is enough to get over one bad reading. For a longer fault, or a run of them, add the time from its first bad reading to its last. Make it much longer than any fault that you want to keep hearing about, since [a change that fills the history becomes normal](#after-an-alert).

**The warm-up** is how many readings must come before a stretch for it to be scored, from `length` to `history - length`. Its stretches can still be precedents. Make it at least a cycle plus a length, or parts of the first cycle will look new, and with a level so can every later one. The default is four lengths, or as many as fit, which is too short for a cycle of over three lengths.

**The alarm level** is a score, at least 0 and below 2√length. To choose one, start a profile with none, feed it a healthy run that shows all that the machine normally does, and take its highest score. Then call `set_alarm_level` and carry on with the same profile.
- Set it well above that score, and below the score of any fault that you have a record of. If ordinary cycles score about 0.16 and a bad one 4.46, then 1 will do. Even an exact cycle needs a little over 0, to allow for rounding.
- Keep it below √length to hear about a stop, or about movement in an idle stream. Each scores exactly that, provided that no candidate is of its kind.
- A fault during the warm-up, or before there's a level, raises no incident, so it counts as normal.

## After an alert
**Accept an incident that's no fault,** such as a new product or a planned stop. From the next reading on, it sets nothing aside. Accept a false alarm only once it has closed. Whatever joins an accepted incident becomes normal, so if a real fault joined it, you wouldn't hear of that fault's repeats.

**A change that fills the history becomes normal.** If a stretch would have no candidate, every listed incident is first accepted, whether or not the machine is healthy. So act on the first alert, or watch `is_accepted`. Faults that keep coming less than about three lengths apart can fill the history too, and a single bad reading can fill one of under five lengths.

**If the level proves too low or too high, set another.** It starts with the next reading, and can't be taken away. Changing it and changing it back counts as a change.
- Nothing earlier is judged again. Unaccepted incidents go on setting stretches aside, even if their peaks are below the new level, so accept any false ones once they have closed.
- The next alarming stretch is an alert. If it overlaps an open incident, it still joins that one, even if it's accepted.
- A fault that the old level missed is still a precedent, and each of its repeats is the next one's precedent. So a lower level won't report them for as long as each comes while the last is still in the history, which may be forever.

### False alerts in every cycle
If incidents set aside every healthy copy of one part of the cycle, that part is alarming the next time around, and is set aside in its turn. A healthy machine then alarms cycle after cycle. The readings can't tell this from a recurring fault, and a real fault that joins one of these incidents gets no alert of its own.

Too short a warm-up or history can cause this. So can a fault in every cycle for about a whole history, whose alerts outlast its repair. Those incidents usually grow until they fill the history, so the alerts stop in the end even with no repair. Either way, they don't show whether a repair worked.

Don't wait for false alerts to stop, since on some cycles, such as a long sawtooth, they never do. Make sure by other means that the machine is healthy, and then take these steps.
1. Accept each false incident once it has closed, until a whole cycle passes with no alarming stretch. The first is often enough, but a cycle can have several. Leave the real faults unaccepted.
2. If an incident stays open for over a cycle plus two lengths, start a new profile, with the warm-up and history above. The alarms have run together, as they soon do in a cycle of only a few lengths. That incident may hold the real fault too, which accepting would make normal.

## The calls
| Call | What it does |
|-|-|
| `Profile.new(length, history, warm_up, alarm_level)` | Makes a profile, or fails if a setting is out of range. The last two are optional. |
| `add(reading)` | Returns a `Match { start, precedent, score, is_flat, incident, is_alert }` for the stretch that ends with this reading, or none during the warm-up. `incident` is the start of its incident, if it's alarming. It fails on a NaN or an infinity. |
| `add_all(readings)` | Adds a batch and returns its matches, or fails and adds nothing. |
| `set_alarm_level(level)` | Sets the level, or fails if it's out of range. |
| `incidents()` | Lists each `Incident { start, end, peak, is_open, is_accepted }` whose end is in the history. It runs from the first reading of its alarming stretches to the last. |
| `accept(start)` | Accepts the listed incident that starts there, or fails if there's none. It stays listed, and accepting it twice is harmless. |
| `oddest(count)` | Lists the highest-scoring stretches in the history that don't overlap. It lists some even if nothing odd has happened, so look at their scores. |
| `most_repeated(count)` | Lists the lowest-scoring repeats that don't overlap. A repeat is a shaped stretch that scores below √length, so the list may be short or empty. |
| `matches()` | Returns the match of every scored stretch in the history. |
| `stretch(start)` | Returns a stretch's readings, or none if they aren't all in the history. |

## Cost
A reading takes time in proportion to the history, since running dot products rule out nearly every candidate, and only the rest are compared directly. With a length of 100 and a history of 10,000, that was under 10 µs on one core of a Xeon server. bench/main.stet times several kinds of stream.
- Idle spells, and new shapes that are far from everything earlier, cost about the same.
- A very clean cycle, a ramp with very slight jitter, or a very slight fault with no noise needs finer products, which take up to about half as long again.
- Many incidents, or one long one, usually add a fifth to a half. A stop or a start, which leaves no candidate of the right kind, takes up to about four times as long.
- Tiny readings cost no more, down to about 2e-308. Below that, the work that depends on the length takes a few times as long. That can double the time if the history is ten lengths, and matters less in a longer one.
- The worst case is history × length, or about 300 to 500 µs at those sizes. A single reading can cost that, as when a huge spike leaves the stretch. It can last while a crowd of candidates differs from the closest, or from the precedent, by almost exactly a tie. That takes a stream with next to no noise, such as a smoothed sensor in the last few thousand readings of its decay to 0.

Memory is roughly 300 bytes for each reading of history, and up to 100 more while the finer products are in use. A list takes time in proportion to the history for each stretch in it.

## What's proved
**Precedents and scores**
- The precedent is always a candidate, so it never overlaps its stretch, comes later, or shares a reading with an unaccepted incident. It's of the stretch's own kind if any candidate is, and otherwise it's the latest.
- It's the closest candidate of that kind, and the latest if several are tied. **This one proof has a condition, which is only tested:** the running products must have stayed within the code's estimate of their rounding error. If they ever strayed, a score could be too high and raise a false alarm.
- A score is exactly what the package gets by comparing the stretch directly with its precedent, however long the stream has run. It's never negative or over 2√length. `is_flat` and the scores of flat stretches follow the rule above exactly.

**Readings and lists**
- `add` and `add_all` return one match for each new stretch that starts after the warm-up, in order. `matches` holds just those, unchanged, while their stretches are in the history. `stretch` returns the readings that were added, exactly when they're all in the history.
- A reading or a batch is refused exactly when it has a NaN or an infinity. Then nothing changes, and the failure gives the first such reading's position in the stream.
- `oddest` draws on all of `matches`, even those that are set aside. `most_repeated` draws on just the repeats, whose precedents are all shaped. A list takes the best score first, and the latest of equals. It skips a stretch exactly if that overlaps one that's already listed, and is only short if nothing more would fit.
- The number of items that a profile stores is bounded by its history, and no index goes out of range.

**Incidents and alerts**
- A match gives an incident exactly when it's alarming, and is an alert exactly as described above. So if anything has been alarming since the level changed, there has been an alert since then.
- An incident starts and ends with an alarming stretch, and covers each one that names it. Its peak is its highest-scoring match, and the latest of equals. It keeps its start and its peak after they leave the history.
- Incidents never overlap, and are listed oldest first for exactly as long as their ends are in the history. One is open exactly while the next stretch would overlap it. Once it's closed, nothing about it changes but being accepted, and once it's accepted, it stays so.
- `accept` succeeds exactly for a listed incident's start, and changes no other incident and no match. `add` accepts every listed incident if the new stretch would have no candidate, and otherwise accepts none.
- `set_alarm_level` allows the same levels as `new`, and changes no match and no incident. A level stays in force until another is set. A refused level changes nothing at all, and nor does the one in force.

## What's only tested
- **The error estimate holds.** Every product, coarse or fine, is checked against a direct comparison after every reading, at lengths from 2 to 2,000. Single pairs are followed for a few readings at lengths up to 1,000,000. Nothing checks the estimate at run time.
- **Direct comparison of two shaped stretches is right,** within rounding, and never gives a NaN. The claims share that arithmetic with the code. Its rounding grows with the length, and is tested to 1e-11 × √length at a length of 1,000,000. Its quicker way of scaling tiny readings gives the same distances as the plain way.
- **The products save work.** Nothing about speed is proved. Idle streams are timed at a length of 10,000, clean hums and incidents at 2,000, and tiny readings at 1,000.
- **A batch gives the same matches and incidents** as its readings would one at a time, and accepts the same ones.
- **The advice on settings and false alerts works,** on several forms of cycle.
- **Calls from Python work.** The proofs cover only the Stet code, and the other languages' wrappers have no tests.

On hard streams, the whole package is also compared with a plain search that keeps its own incidents and alerts, to within 1e-13 × √length. From Python, scores are compared with exact arithmetic, at lengths up to 10,000.

One limit is checked at run time: `add` panics if the count of readings would pass 2^56. It would also panic if the search found no highest product to start from, which only a bug in the package could cause.
