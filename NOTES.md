# Notes

## Open questions about the spec
- Is README.md's advice on false alerts as you want it? Checked on other cycles, it needed three additions. A history of two cycles plus five lengths covers a brief fault, and a longer one needs its own span added. On some cycles, such as a long sawtooth, the alerts never stop by themselves. And a false incident may not close until it fills the history, so for that README.md advises a new profile.

## Rules that must always hold
1. A stretch is never matched with one that overlaps it or comes later.
2. A score is the distance that direct comparison gives to the closest candidate of the stretch's own kind, within a tie, whatever the readings' level and scale, and however long the stream has run. A candidate is a stretch in the history that ends before this one starts and isn't set aside. A stretch is set aside while it shares a reading with an unaccepted incident. The two kinds are flat and shaped.
3. A stretch is flat only if all of its readings are equal, and otherwise it's shaped. Two flat stretches are 0 apart, and a flat one is the square root of the length from any other.
4. The listed oddities never overlap, and no odder stretch is left out unless it overlaps a listed one.
5. Nothing is scored or listed before enough history exists. That's a setting, `warm_up`, whose default is four lengths, or as many readings as fit.
6. Memory is bounded by the history, however many readings go in.
7. A NaN or an infinity is refused. It changes nothing and takes no position, so the readings on either side of it become neighbors.
8. A score is fixed on arrival. A match is kept exactly as it was returned, for as long as its stretch is in the history, even if its precedent leaves.
9. The precedent is the latest of the candidates of the stretch's own kind that are tied for closest. Only if there's none of its kind is it the latest candidate of the other kind. So a shaped stretch is never matched with a flat one while a shaped one could be its precedent.
10. A tie is 1e-9 times the square root of the length, and counts as within rounding. So an exact repeat may not score exactly 0.
11. A repeat is a shaped stretch whose score, as returned, is below the square root of the length. Nothing else is listed as repeated, and no better repeat is left out unless it overlaps a listed one.
12. No stretch is ever given a precedent that shares a reading with an unaccepted incident.
13. A stretch is alarming if its score, as returned, is above the alarm level that was in force when it was scored, and a match gives an incident exactly when its stretch is alarming. Every alarming stretch belongs to exactly one incident, and incidents never overlap. Until there's a level there are none.
14. An incident's peak is its highest-scoring match, and the latest if several are equal. Once an incident is closed, nothing about it changes but being accepted.
15. An incident is only accepted by the user, or when a stretch would have no candidate of either kind, which accepts every listed one. It then stays accepted.
16. Setting a level changes no match that has been returned, and a refused level changes nothing at all.
17. A match is an alert exactly when its stretch starts an incident, or is the first alarming one since the level changed. A refused level, or the one in force, is no change. Changing it and changing back is one.
18. No score or precedent changes for the sake of speed, however tiny or clean the readings.

## Other rules
- In both lists, stretches with equal scores are taken latest first.
- A stretch leaves the lists as soon as its first reading leaves the history.
- A listed stretch may overlap another listed stretch's precedent.
- Stretches from the warm-up can be precedents, though they have no scores of their own.
- The position in a `NotFinite` failure counts from the start of the stream, even in a batch.
- Streams that are mostly idle, or whose new shapes are far from everything earlier, must not fall to the worst-case time. Nor may many incidents, or one long one, bring it on. The owner allows one exception: a very slight fault in a stream with no noise may be slow. The tie isn't to be widened for it, and if it is slow, README.md has to tell users.
- A healthy cycle from a clean sensor takes no more than about three times as long as a noisier one.
- Tiny readings cost about what the same shapes cost at an ordinary scale.
- A bad alarm level is only reported if the other settings are good.
- When a stretch has no candidate and the listed incidents are accepted, a new incident that this stretch then starts is unaccepted.
- Setting the level that a profile already has changes nothing, and 0 and -0 are the same level.
