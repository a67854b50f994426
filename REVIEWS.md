# Reviews

## 2027-01-08, at 70c1b02
I found no wrong answer, panic or lost data. I found two bugs in speed, and three cases for the owner. Settings are written (length, history, warm-up, level), and times are from the Python build.

### What I tried
- 1,713 random streams, at lengths 2 to 13, against a separate model in exact arithmetic. They mixed cycles, idle spells, ramps, decays, near ties, and scales from 5e-324 to about 1e306. Along the way I changed levels, accepted incidents and gave bad batches. Every match, incident and list agreed.
- The largest and smallest settings, odd Python arguments, and four threads on one profile. Memory stayed at about 320 bytes for each reading of history.
- The times of 38 kinds of stream, at lengths 100 and 2,000, with and without a level.
- The demo, the benchmark, and README.md's three examples through `stet add`. I didn't call the C, Rust or JavaScript libraries.

### Bugs
**1. A smoothed sensor that settles to 0 stalls the profile for minutes.**
- Input: length 1,000, history 50,000, no level, and 200,000 readings of one blip through a smoothing filter. Start with x = 0, and for each i take x = 0.99 × x, plus 1 if i is 1,000. Nearly two thirds of the stretches are flat.
- Right: about 20 s in all. The same stream takes 22 s if readings under 1e-300 are replaced by 0. NOTES.md says that mostly idle streams must not fall to the worst-case time. The owner's exception is for a slight fault, and even then README.md's worst case is history × length, which scales to about 15 ms a reading here.
- Seen: near reading 73,900, each reading took 390 ms. I stopped it after 470 s, at reading 75,200. At README.md's own sizes, length 100 and history 10,000, readings there took 9,200 µs each, where it gives about 300 µs as the worst case.

**2. A slight fault in an exact cycle is far slower than README.md says, unless it raises an incident.**
- Input: length 10,000, history 60,000, no level, and 80,000 readings. Reading i is i mod 2, plus 0.4 at 60,000. The fault scores 0.8.
- Right: under 40 s. The owner lets such a fault be slow if users are told of the limit, and README.md tells them that with identical cycles it's "up to about 12 times as long as usual". The stream takes 2.9 s without the fault, and 5.4 s with the fault and a level of 0.01.
- Seen: up to 62 ms a reading, about 800 times the usual. I stopped it after 600 s, at reading 70,000.
- A quicker case is length 2,000, history 40,000 and 44,000 readings, with 0.01 added at 40,000. That takes 1.4 s without the fault and 2.0 s with a level of 0.001. It takes 32 s with no level, and 18 s with a level of 1, which is above the fault's score.

### For the owner to decide
README.md or NOTES.md names each of these gaps, and the program follows its written rules in all three.

**1. A real fault just after a change of level can give no alert, and become normal.** This is the open question in NOTES.md, and it can cost more than one alert.
- Input: (4, 100, 8, 0.1), with 60 readings. Reading i is i mod 5, apart from 1.5 at 21, and 9 at 23 and at 43. After 23 readings, incident 18 is a false alarm, with a peak of 0.29. Do as README.md advises: accept it, and set the level to 1.
- Seen: the fault at 23 scores 1.90, joins incident 18 and so is already accepted. Its repeat at 43 then scores at most 0.13. Neither gives an alert, where a level of 1 from the start gives one for each. README.md's extra alert would catch the first, but not the repeat.
- The ticket asks for a new incident here. The case is likely in practice, since a level that's too low keeps an incident open all the time.

**2. A short fault in every cycle makes a repaired machine go on alarming, and an unrepaired one fall silent.**
- Input: (4, 400, 44, 0.1), with 4,800 readings. Reading i is (i mod 40)² mod 41. From 400 to 799, add 100 wherever i mod 40 is 20. That's ten faults, ten lengths apart.
- Seen: 63 alerts, of which 53 come after the repair, on cycles that are identical to the first healthy ones. Each false incident sets aside the stretches that the next cycle needs, so the incidents grow until they fill the history, and all are accepted at reading 2,920. Eight faults give just eight alerts. A noisy cycle at length 100 gave 36 false alerts after nine faults.
- If the fault is never repaired, the alerts are the very same, and stop at the same reading. So they don't show whether a repair worked.
- README.md only warns of faults "less than about three lengths apart", and not of false alerts after a repair.

**3. Lowering the level never reports a missed fault that keeps coming.**
- Input: (4, 100, 8, 3), with 2,000 readings. Reading i is i mod 5, apart from a 9 at 21, 41, 61 and so on. Set the level to 1 after 30 readings.
- Seen: no alert for any of the 98 later faults, though the first scored 2.03. README.md says that repeats go unreported while the missed fault is in the history. But each repeat is the next one's precedent, so that never ends, and there's no call to mark a stretch as a fault.

## 2027-01-08, second review, at d1b202a
I found no wrong score, panic or lost data. I found one bug in speed, one promise in README.md that the program doesn't keep, and two cases for the owner. The code hasn't changed since the review above, so its findings are still open. Settings and times are given in the same way.

### What I tried
- 8,677 random streams through the C library, at lengths 14 to 400, against a separate plain search that scales each stretch in quadruple precision. They had ring-downs, spikes, near ties and extreme scales, with levels changed and incidents accepted along the way. Every match and incident agreed, and scores were within 3e-15 × √length.
- The same 300 runs of every call but `add` from Python, Rust and Go, with bad batches, levels and positions. The answers were identical, bit for bit. C's answers didn't change when the host flushed tiny numbers to zero or rounded another way.
- Ctrl-C during a Python call, which left the profile usable, and batches given as arrays, strided views and generators.
- A Stet program that uses the package, under `stet test`, `stet run` and `stet build`. Its memory was about the same after 10 million readings as after 100,000.
- The times of 32 kinds of stream at lengths 100 and 2,000, of cycles with less and less noise, and of very long lists.
- The JavaScript, Wasm, Swift and Kotlin libraries build, but I didn't call them.

### Bugs
**1. A machine that stops where it normally rests gives no alert, though README.md says it will.**
- Input: (4, 400, 44, 0.01), with 2,000 readings. Before 200, reading i is the larger of 0 and (i mod 20) − 10, which is a rest and then a stroke. From 200 on it's 0, so the machine has stopped for 90 cycles.
- Right: an alert, or a warning in README.md that there won't be one. It says to keep the level below √length "to hear about a stop", since a stop scores exactly that. It gives no exception.
- Seen: every score is 0, so no level gives an alert, not even 0. With i mod 20 before the stop, there's an alert at 198. At length 100, a noisy stroke with rests of 150 readings likewise scored no higher after its stop than before.
- The scores follow rules 2 and 3 in NOTES.md, so it's the promise that conflicts with them. It fails for a machine that stops in a rest which is normally flat for at least a length. README.md's advice to replace an idle sensor's jitter with a constant makes such rests.

**2. A healthy cycle from a good sensor takes minutes, where a noisier one takes seconds.**
- Input: length 2,000, history 40,000, no level, and 100,000 readings. Reading i is 30,000 × sin(2πi / 20) plus normal noise with a standard deviation of 1, rounded to a whole number. That's a steady hum on a 16-bit converter.
- Right: about 6 s, which is what it takes with noise of 10 or 300. README.md says that on noisy streams the products "rule out every candidate but the closest". Its worst case is for stretches that are all nearly one shape, and these have 20 distinct ones. The owner's exception is for a fault in a stream with no noise, and this has noise and no fault.
- Seen: 118 s. At length 10,000 and history 60,000, with noise of 3, it took 387 s, against 6 s with noise of 300. It doesn't pass: the last readings still took 10 ms each, over 100 times the usual. At length 100 there was no slowdown to speak of.

### For the owner to decide
The program follows its written rules in both. They're like the second case in the review above, but need no run of faults.

**1. With a level, the default warm-up can make a healthy machine alarm for hundreds of cycles, and hide real faults.**
- Input: length 4, history 4,000, the default warm-up and a level of 0.1, with 20,000 readings. Reading i is (i mod 40)² mod 41, plus 100 at 2,020, 9,020, 13,020 and 15,020.
- Seen: 199 false alerts, about one a cycle until 7,930, and then one incident that lasts until all are accepted at reading 11,926. The faults at 2,020 and 9,020 get no alert of their own. With a warm-up of 44, there are just four alerts, one for each fault.
- README.md does say to make the warm-up a cycle plus a length. But the only cost that it gives is that "parts of the first cycle will look new". Here the first cycle's incident sets aside what each later cycle needs.

**2. If the history is under about two cycles, one bad reading sets off a false alert in each cycle that follows.**
- Input: (4, 83, 44, 0.1), with 2,000 readings. Reading i is (i mod 40)² mod 41, plus 100 at 420.
- Seen: the true alert at 417, then six false ones, until all are accepted at reading 721. With a history of 84 there's just the true one. A noisy daily cycle, read each minute with a length of an hour and a history of 36 hours, gave 11 false alerts over 12 days.
- README.md only says that a single bad reading can fill a history "of under five lengths", and these are 20 and 36 lengths. It never says that the history should hold two cycles and a length.
