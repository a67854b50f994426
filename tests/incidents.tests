// How alarming stretches make incidents, and what those set aside.

import oddest { Match, NoSuchIncident, Profile }
import ./helpers { alerts, briefly, fed, level_at, match_at, peaks, spans, watching }
import ./model { check_scores }
import ./signals { Signal, blips, faulty, reversal, two_faults }

test "a fault's alarming stretches make one incident" {
  profile = fed(watching(1.0), two_faults()[..30])
  expect spans(profile) == ["18 to 23, closed"]
  expect profile.incidents()[0].peak == match_at(profile, 18)
  expect briefly(match_at(profile, 18)) == "18 is 2.0336 from 11"
  expect match_at(profile, 21).score.to_fixed(4) == "0.4645"
  for found in profile.matches() {
    expect found.incident == if 18 <= found.start <= 20 { some(18) } else { none }
  }
}

test "an incident is open until no stretch could join it" {
  expect spans(fed(watching(1.0), two_faults()[..26])) == ["18 to 23, open"]
  expect spans(fed(watching(1.0), two_faults()[..27])) == ["18 to 23, closed"]
}

test "with no level there are no incidents, and a fault is its own repeat's precedent" {
  profile = fed(watching(none), two_faults())
  expect profile.incidents().is_empty() and profile.matches().all(found => found.incident is none)
  expect match_at(profile, 22).precedent == 17
  expect briefly(match_at(profile, 38)) == "38 is 0.0000 from 18"
}

test "a score that equals the level isn't alarming" {
  profile = fed(watching(2.0), blips(40, [21, 27]))
  expect match_at(profile, 18).score == 2.0 and profile.incidents().is_empty()
  expect briefly(match_at(profile, 27)) == "27 is 0.0000 from 21"
}

test "an incident keeps its start and its peak until its end leaves the history" {
  early = fed(watching(1.9, history: 30), blips(30, [21]))
  expect spans(early) == ["18 to 24, closed"]
  expect fed(watching(1.9, history: 30), blips(54, [21])).incidents() == early.incidents()
  expect fed(watching(1.9, history: 30), blips(55, [21])).incidents().is_empty()
}

test "the same fault is reported the second time too" {
  profile = fed(watching(1.0), two_faults())
  expect spans(profile) == ["18 to 23, closed", "38 to 43, closed"]
  expect peaks(profile) == ["18 is 2.0336 from 11", "38 is 2.0336 from 31"]

  // The stretch at 17 wasn't alarming, but it shares readings with the incident.
  expect match_at(profile, 22).precedent == 12
}

test "faults are reported in the same way among the smallest floats" {
  profile = fed(watching(1.0), two_faults().map(reading => reading * 5e-324))
  expect profile.matches().filter(found => found.is_alert).map(briefly)
    == ["18 is 2.0336 from 11", "38 is 2.0336 from 31"]
  expect spans(profile) == ["18 to 23, closed", "38 to 43, closed"]
}

test "if every shaped stretch is set aside, a shaped stretch takes the latest flat one left" {
  profile = fed(watching(1.9), blips(40, [21, 27]))
  expect spans(profile) == ["18 to 30, closed"]
  expect profile.incidents()[0].peak
    == Match { start: 27, precedent: 14, score: 2.0, is_flat: false, incident: 18 }
  start = each(22, 23)
  expect match_at(profile, start) == Match { start, precedent: 14, score: 0.0, is_flat: true }
  expect profile.most_repeated(9).is_empty()
}

test "incidents that meet without overlapping stay apart" {
  var profile = fed(watching(1.9), blips(32, [21, 28]))
  expect spans(profile) == ["18 to 24, closed", "25 to 31, open"]
  expect profile.add(0.0)?.precedent == 14
}

// A sawtooth that stops for good at 20.
fn stoppage() -> List<F64> {
  List.filled_by(50, i => F64(if i < 20 { i % 4 } else { 5 }))
}

test "a change that fills the history becomes normal" {
  var profile = fed(watching(1.0, history: 16), stoppage()[..31])
  expect spans(profile) == ["19 to 30, open"]
  peak = Match { start: 27, precedent: 15, score: 2.0, is_flat: true, incident: 19 }
  expect profile.incidents()[0].peak == peak

  expect profile.add(5.0) == Match { start: 28, precedent: 24, score: 0.0, is_flat: true }
  expect spans(profile) == ["19 to 30, open, accepted"]

  _ = profile.add_all(stoppage()[32..46])
  expect spans(profile) == ["19 to 30, closed, accepted"] and profile.incidents()[0].peak == peak
  _ = profile.add(5.0)
  expect profile.incidents().is_empty()
  expect profile.accept(19) fails NoSuchIncident { start: 19 }
}

test "an incident that starts as the earlier ones are accepted is unaccepted" {
  profile = fed(Profile.new(2, 5, 2, 1.0), [0.0, 0.0, 0.0, 1.0, 1.0, 0.0])
  expect briefly(match_at(profile, 4)) == "4 is 2.8284 from 2"
  expect alerts(profile.matches()) == [2, 4]
  expect spans(profile) == ["2 to 3, closed, accepted", "4 to 5, open"]
}

test "an accepted fault is normal the next time" {
  var profile = fed(watching(1.0), two_faults()[..30])
  first = match_at(profile, 18)
  start = each(19, -1, Int.min_value(), Int.max_value())
  expect profile.accept(start) fails NoSuchIncident { .. }
  expect spans(profile) == ["18 to 23, closed"]

  profile.accept(18)
  profile.accept(18)
  _ = profile.add_all(two_faults()[30..])
  expect briefly(match_at(profile, 38)) == "38 is 0.0000 from 18"
  expect spans(profile) == ["18 to 23, closed, accepted"] and match_at(profile, 18) == first
}

test "a second stop is an alert too, unless the first was accepted" {
  readings = List.filled_by(80, i => if 20 <= i < 30 or 50 <= i < 60 { 7.0 } else { F64(i % 5) })
  unaccepted = fed(watching(1.0), readings)
  expect alerts(unaccepted.matches()) == [19, 49]
  expect match_at(unaccepted, 50).score == 2.0 and match_at(unaccepted, 50).precedent == 45

  var accepted = fed(watching(1.0), readings[..40])
  accepted.accept(19)
  _ = accepted.add_all(readings[40..])
  expect alerts(accepted.matches()) == [19]
  expect match_at(accepted, 50).score == 0.0 and match_at(accepted, 50).precedent == 26
}

fn precedent_after_accepting(starts: [Int]) -> Int? {
  var profile = fed(watching(1.9), blips(32, [21, 28]))
  for start in starts { profile.accept(start) }
  profile.add(0.0)?.precedent
}

test "a stretch that touches two incidents stays aside until both are accepted" {
  expect precedent_after_accepting([25]) == 14
  expect precedent_after_accepting([18]) == 17
  expect precedent_after_accepting([18, 25]) == 24
}

test "alarming stretches still join an open incident that's accepted" {
  expect spans(fed(watching(1.0), reversal())) == ["19 to 43, open"]

  var profile = fed(watching(1.0), reversal()[..25])
  profile.accept(19)
  _ = profile.add_all(reversal()[25..])
  expect briefly(match_at(profile, 22)) == "22 is 1.6144 from 17"
  expect match_at(profile, 22).incident == 19
  expect briefly(match_at(profile, 24)) == "24 is 0.0000 from 20"
  expect spans(profile) == ["19 to 25, closed, accepted"]
}

test "the lists still draw on stretches that are set aside" {
  expect fed(watching(1.0), two_faults()).oddest(2).map(found => found.start) == [38, 18]

  profile = fed(watching(1.0), two_faults()[..27])
  expect spans(profile) == ["18 to 23, closed"]
  expect profile.most_repeated(1).map(briefly) == ["23 is 0.0000 from 13"]
}

type Length = Int where 2 <= it <= 6
type Spare = Int where 0 <= it <= 50

test "incidents agree with the model on hard streams" (
  signal: Signal,
  seed: Int,
  length: Length,
  spare: Spare,
  step: u8,
) {
  check_scores(
    signals.generate(signal, 150, seed),
    length,
    2 * length + spare,
    level: level_at(step, length),
  )
}

test "incidents agree with the model when faults come at any spacing" (
  faults: [(u8, i8); 12],
  period: u8,
  length: Length,
  spare: Spare,
  step: u8,
) {
  check_scores(
    faulty(1 + period % 4, faults),
    length,
    2 * length + spare,
    level: level_at(step % 9, length),
  )
}

test "incidents agree with the model when some are accepted along the way" (
  faults: [(u8, i8); 16],
  accepts: [(u8, u8); 12],
  period: u8,
  length: Length,
  spare: Spare,
) {
  check_scores(
    faulty(1 + period % 4, faults),
    length,
    2 * length + spare,
    level: 0.5,
    accepts: accepts,
  )
}

test "incidents agree with the model over several blocks of candidates" {
  set_time_limit(120s)
  var readings = signals.generate(each(Signal.exact_cycle, :almost_exact_cycle, :near_ties), 900, 1)
  for position in 200..900 by 91 { readings[position] = 40.0 }
  check_scores(readings, 8, 600, level: 1.0)
}

test "scores agree with the model when a few stretches stand out from a crowd of copies" {
  var readings =
    List.filled_by(300, i => F64(i % 2) + if i >= 200 and i % 7 == 0 { 1e-5 } else { 0.0 })
  readings[each(60, 61, 170)] += each(0.0, 5e-9, 2e-8, 1e-7)
  check_scores(readings, 12, 280, level: 1e-6)
}
