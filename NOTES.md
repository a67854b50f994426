# Notes

## Open questions about the spec
- **How much history is "enough"?** The spec doesn't say, and it depends on the machine's cycle. So it's a setting, `warm_up`, and by default a stretch needs four stretch lengths of readings before it. If a cycle is longer than that, part of a healthy first cycle is listed as odd. The alternative is to make callers choose.
- **Should a flat stretch be the precedent of one that has a shape?** Here it can be. So one idle spell caps scores at the square root of the length until it leaves the history, and a mild fault can be listed above a worse, earlier one. The alternative is to use a flat precedent only when there's no other.
- **Should `most_repeated` list a stretch that never repeated?** Here it does, if there's nothing better, so a lone blip in an idle stream tops both lists. The alternative is a highest score for a repeat.
- **Is a tie "within rounding"?** Here a score can be up to 1e-9 times the square root of the length over the smallest distance, so an exact repeat may not score exactly 0. With no tie, rounding would pick the precedent, and a steady ramp would take the worst-case time.
- **Is a nearly flat stretch flat?** Here it isn't: only equal readings are flat. Removing scale makes an idle sensor's noise look like a shape, so an owner may want a noise floor as a setting.
- **Should a score change when its precedent leaves the history?** Here it doesn't. A score says how new a stretch was when it arrived.
- **What about a missing reading?** A NaN or an infinity is refused, and takes no position. The readings on either side of it become neighbors.

## Rules that must always hold
1. A stretch is never matched with one that overlaps it or comes later.
2. A score is the distance that direct comparison gives to the closest earlier stretch in the history, within a tie, whatever the readings' level and scale, and however long the stream has run.
3. Two flat stretches are 0 apart, and a flat one is the square root of the length from any other.
4. The listed oddities never overlap, and no odder stretch is left out unless it overlaps a listed one.
5. Nothing is scored or listed before enough history exists.
6. Memory is bounded by the history, however many readings go in.
7. A reading that's refused changes nothing.
8. A match is kept exactly as it was returned, for as long as its stretch is in the history.
9. The precedent is the latest of the stretches that are tied for closest.

## Other rules
- In both lists, stretches with equal scores are taken latest first.
- A stretch leaves the lists as soon as its first reading leaves the history.
- A listed stretch may overlap another listed stretch's precedent.
- Stretches from the warm-up can be precedents, though they have no scores of their own.
- The position in a `NotFinite` failure counts from the start of the stream, even in a batch.
