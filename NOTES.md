# Notes

## Rules that must always hold
The claims in oddest.stet name these by number.

1. **Precedents.** A stretch's candidates are the stretches in the history that end before it starts and aren't set aside. A stretch is set aside while it shares a reading with an unaccepted incident. The precedent is the latest candidate of the stretch's own kind, flat or shaped, that's tied for closest. A tie is 1e-9 times the square root of the length. Only if no candidate is of its kind is the precedent the latest of the other kind.
2. **Scores.** A score is the distance that direct comparison gives to the precedent, whatever the readings' level, scale and noise, and however long the stream has run. A stretch is flat only if all of its readings are equal. Two flat stretches are 0 apart, and a flat one is the square root of the length from any other.
3. **The warm-up.** Each stretch that starts after the warm-up is scored when it ends, and no other is scored or listed.
4. **Matches.** A match is kept exactly as it was returned, for as long as its stretch is in the history, even if its precedent leaves or the level changes.
5. **Refusals.** A NaN, an infinity or a level that's out of range is refused, and changes nothing. A refused reading takes no position, so the readings on either side of it become neighbors.
6. **Memory** is bounded by the history, however many readings go in.
7. **The two lists.** The stretches in a list never overlap, and no better one is left out for a worse unless it overlaps a listed one. Only repeats are listed as repeated. A repeat is a shaped stretch whose score, as returned, is below the square root of the length.
8. **Alarms.** A stretch is alarming if its score, as returned, is above the level that was in force when it was scored. A match gives an incident exactly when its stretch is alarming, so until there's a level there are none.
9. **Incidents.** Every alarming stretch belongs to exactly one incident, and incidents never overlap. An incident's peak is its highest-scoring match, and the latest if several are equal. Once it's closed, nothing about it changes but being accepted.
10. **Accepting.** An incident is only accepted by the user, or when a stretch would have no candidate of either kind, which accepts every listed one. It then stays accepted.
11. **Alerts.** A match is an alert exactly when its stretch starts an incident, or is the first alarming one since the level changed. Setting the level in force is no change. Changing it and changing it back is one.

## Other rules
- A stretch leaves the lists as soon as its first reading leaves the history.
- A listed stretch may overlap another listed stretch's precedent.
- A bad alarm level is only reported if the other settings are good.
- The levels 0 and -0 are the same level.
- When a stretch has no candidate and the listed incidents are accepted, a new incident that this stretch then starts is unaccepted.
- Streams that are mostly idle, or whose new shapes are far from everything earlier, must not fall to the worst-case time. Nor may many incidents, or one long one, bring it on. The owner allows one exception: a very slight fault in a stream with no noise may be slow. The tie isn't to be widened for it, and if it is slow, README.md has to tell users.
- A healthy cycle from a clean sensor takes no more than about three times as long as a noisier one.
