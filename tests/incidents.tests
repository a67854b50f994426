import oddest { Match, NoSuchIncident, Profile }
import ./helpers { briefly, fed, match_at, peaks, spans, watching }
import ./model { check_scores }
import ./signals { Signal }

// A sawtooth with the same fault at 21 and at 41.
fn two_faults() -> List<F64> {
  List.filled_by(60, i => if i == 21 or i == 41 { 9.0 } else { F64(i % 5) })
}

fn blips(size: Size, positions: [Int]) -> List<F64> {
  List.filled_by(size, i => if positions.has(i) { 1.0 } else { 0.0 })
}

test "an alarm level is from 0 to below twice the square root of the length" {
  level = each(0.0, 3.99)
  expect Profile.new(4, 100, alarm_level: level).alarm_level == level
  expect Profile.new(4, 100).alarm_level is none

  bad = each(-0.1, 4.0, F64.nan(), F64.infinity())
  expect Profile.new(4, 100, alarm_level: bad) fails :alarm_level_out_of_range
}

test "the alarm level is checked after the other settings" {
  expect Profile.new(1, 100, alarm_level: -1.0) fails :length_too_short
  expect Profile.new(4, 7, alarm_level: -1.0) fails :history_too_short
  expect Profile.new(4, 100, 3, -1.0) fails :warm_up_out_of_range
}

test "a fault's alarming stretches make one incident" {
  profile = fed(watching(1.0), two_faults()[..30])
  expect spans(profile) == ["18 to 23, closed"]
  expect profile.incidents()[0].peak == match_at(profile, 18)
  expect briefly(match_at(profile, 18)) == "18 is 2.0336 from 11"
  expect match_at(profile, 21).score.to_fixed(4) == "0.4645"
  for found in profile.matches() {
    expect found.incident == if 18 <= found.start <= 20 { some(18) } else { none }
  }
}

test "an incident is open until no stretch could join it" {
  expect spans(fed(watching(1.0), two_faults()[..26])) == ["18 to 23, open"]
  expect spans(fed(watching(1.0), two_faults()[..27])) == ["18 to 23, closed"]
}

test "with no level there are no incidents, and a fault is its own repeat's precedent" {
  profile = fed(watching(none), two_faults())
  expect profile.incidents().is_empty() and profile.matches().all(found => found.incident is none)
  expect match_at(profile, 22).precedent == 17
  expect briefly(match_at(profile, 38)) == "38 is 0.0000 from 18"
}

test "a score that equals the level isn't alarming" {
  profile = fed(watching(2.0), blips(40, [21, 27]))
  expect match_at(profile, 18).score == 2.0 and profile.incidents().is_empty()
  expect briefly(match_at(profile, 27)) == "27 is 0.0000 from 21"
}

test "an incident keeps its start and its peak until its end leaves the history" {
  early = fed(watching(1.9, history: 30), blips(30, [21]))
  expect spans(early) == ["18 to 24, closed"]
  expect fed(watching(1.9, history: 30), blips(54, [21])).incidents() == early.incidents()
  expect fed(watching(1.9, history: 30), blips(55, [21])).incidents().is_empty()
}

test "the same fault is reported the second time too" {
  profile = fed(watching(1.0), two_faults())
  expect spans(profile) == ["18 to 23, closed", "38 to 43, closed"]
  expect peaks(profile) == ["18 is 2.0336 from 11", "38 is 2.0336 from 31"]

  // The stretch at 17 wasn't alarming, but it shares readings with the incident.
  expect match_at(profile, 22).precedent == 12
}

test "if every shaped candidate is set aside, a shaped stretch takes the latest flat one left" {
  profile = fed(watching(1.9), blips(40, [21, 27]))
  expect spans(profile) == ["18 to 30, closed"]
  expect profile.incidents()[0].peak
    == Match { start: 27, precedent: 14, score: 2.0, is_flat: false, incident: 18 }
  start = each(22, 23)
  expect match_at(profile, start) == Match { start, precedent: 14, score: 0.0, is_flat: true }
  expect profile.most_repeated(9).is_empty()
}

test "incidents that meet without overlapping stay apart" {
  var profile = fed(watching(1.9), blips(32, [21, 28]))
  expect spans(profile) == ["18 to 24, closed", "25 to 31, open"]
  expect profile.add(0.0)?.precedent == 14
}

// A sawtooth that stops for good at 20.
fn stoppage() -> List<F64> {
  List.filled_by(50, i => F64(if i < 20 { i % 4 } else { 5 }))
}

test "a change that fills the history becomes normal" {
  var profile = fed(watching(1.0, history: 16), stoppage()[..31])
  expect spans(profile) == ["19 to 30, open"]
  peak = Match { start: 27, precedent: 15, score: 2.0, is_flat: true, incident: 19 }
  expect profile.incidents()[0].peak == peak

  expect profile.add(5.0) == Match { start: 28, precedent: 24, score: 0.0, is_flat: true }
  expect spans(profile) == ["19 to 30, open, accepted"]

  _ = profile.add_all(stoppage()[32..46])
  expect spans(profile) == ["19 to 30, closed, accepted"] and profile.incidents()[0].peak == peak
  _ = profile.add(5.0)
  expect profile.incidents().is_empty()
  expect profile.accept(19) fails NoSuchIncident { start: 19 }
}

test "an accepted fault is normal the next time" {
  var profile = fed(watching(1.0), two_faults()[..30])
  first = match_at(profile, 18)
  start = each(19, -1, Int.min_value(), Int.max_value())
  expect profile.accept(start) fails NoSuchIncident { .. }
  expect spans(profile) == ["18 to 23, closed"]

  profile.accept(18)
  profile.accept(18)
  _ = profile.add_all(two_faults()[30..])
  expect briefly(match_at(profile, 38)) == "38 is 0.0000 from 18"
  expect spans(profile) == ["18 to 23, closed, accepted"] and match_at(profile, 18) == first
}

fn precedent_after_accepting(starts: [Int]) -> Int? {
  var profile = fed(watching(1.9), blips(32, [21, 28]))
  for start in starts { profile.accept(start) }
  profile.add(0.0)?.precedent
}

test "a stretch that touches two incidents stays aside until both are accepted" {
  expect precedent_after_accepting([25]) == 14
  expect precedent_after_accepting([18]) == 17
  expect precedent_after_accepting([18, 25]) == 24
}

test "alarming stretches still join an open incident that's accepted" {
  reversal = List.filled_by(44, i => F64(if i < 20 { i % 4 } else { 3 - i % 4 }))
  expect spans(fed(watching(1.0), reversal)) == ["19 to 43, open"]

  var profile = fed(watching(1.0), reversal[..25])
  profile.accept(19)
  _ = profile.add_all(reversal[25..])
  expect briefly(match_at(profile, 22)) == "22 is 1.6144 from 17"
  expect match_at(profile, 22).incident == 19
  expect briefly(match_at(profile, 24)) == "24 is 0.0000 from 20"
  expect spans(profile) == ["19 to 25, closed, accepted"]
}

test "the lists still draw on stretches that are set aside" {
  expect fed(watching(1.0), two_faults()).oddest(2).map(found => found.start) == [38, 18]

  profile = fed(watching(1.0), two_faults()[..27])
  expect spans(profile) == ["18 to 23, closed"]
  expect profile.most_repeated(1).map(briefly) == ["23 is 0.0000 from 13"]
}

// Starts with one level, and sets another after `count` of the readings.
fn releveled(first: F64?, count: Size, second: F64, readings: [F64]) -> Profile {
  var profile = fed(watching(first), readings[..count])
  profile.set_alarm_level(second)
  _ = profile.add_all(readings[count..])
  profile
}

fn expect_same_answers(a: Profile, b: Profile) {
  expect a.alarm_level == b.alarm_level
  expect a.matches() == b.matches()
  expect a.incidents() == b.incidents()
}

test "a level that's set before the first fault is as good as one from the start" {
  profile = releveled(none, each(0, 5, 20), 1.0, two_faults())
  expect_same_answers(profile, fed(watching(1.0), two_faults()))
  expect spans(profile) == ["18 to 23, closed", "38 to 43, closed"]
}

test "a fault from before there was a level counts as normal" {
  profile = releveled(none, 30, 1.0, two_faults())
  expect profile.incidents().is_empty()
  expect briefly(match_at(profile, 18)) == "18 is 2.0336 from 11"
  expect match_at(profile, 18).incident is none
  expect briefly(match_at(profile, 38)) == "38 is 0.0000 from 18"
}

test "an incident still sets stretches aside once the level is above its peak" {
  profile = releveled(1.0, 30, 2.5, two_faults())
  expect spans(profile) == ["18 to 23, closed"] and match_at(profile, 18).incident == 18
  expect briefly(match_at(profile, 38)) == "38 is 2.0336 from 31"
  expect match_at(profile, 38).incident is none
}

test "a lower level judges nothing again" {
  profile = releveled(1.0, 30, 0.4, two_faults())
  expect spans(profile) == ["18 to 23, closed", "38 to 44, closed"]
  expect match_at(profile, each(21, 41)).score.to_fixed(4) == "0.4645"
  expect match_at(profile, 21).incident is none and match_at(profile, 41).incident == 38
}

test "a new level starts with the stretch that ends with the next reading" {
  expect spans(releveled(3.0, 21, 1.0, two_faults()))[0] == "18 to 23, closed"

  late = releveled(3.0, 22, 1.0, two_faults())
  expect briefly(match_at(late, 18)) == "18 is 2.0336 from 11"
  expect match_at(late, 18).incident is none
  expect spans(late)[0] == "19 to 23, closed" and peaks(late)[0] == "19 is 1.9637 from 12"
}

test "a score that equals the new level isn't alarming" {
  readings = blips(60, [21, 41])
  profile = releveled(1.9, 30, 2.0, readings)
  expect spans(profile) == ["18 to 24, closed"]
  expect match_at(profile, 38).score == 2.0 and match_at(profile, 38).incident is none
  expect spans(releveled(1.9, 30, 1.99, readings)) == ["18 to 24, closed", "38 to 44, closed"]
}

test "a level that's refused changes nothing" {
  level = each(some(1.0), none)
  var profile = fed(watching(level), two_faults()[..30])
  for bad in [-0.1, 4.0, F64.nan(), F64.infinity()] {
    expect profile.set_alarm_level(bad) fails :alarm_level_out_of_range
  }

  _ = profile.add_all(two_faults()[30..])
  expect_same_answers(profile, fed(watching(level), two_faults()))
}

test "levels at either end of the range can be set before any reading" {
  var profile = Profile.new(4, 100, 8)
  for level in [0.0, 3.99] {
    profile.set_alarm_level(level)
    expect profile.alarm_level == level
  }
}

test "setting the level that a profile already has changes nothing" {
  expect_same_answers(
    releveled(1.0, each(20..30), 1.0, two_faults()),
    fed(watching(1.0), two_faults()),
  )
  expect releveled(0.0, 0, -0.0, []).alarm_level?.bits() == 0
}

test "an accepted fault stays normal under a new level" {
  var profile = fed(watching(1.0), two_faults()[..30])
  profile.accept(18)
  profile.set_alarm_level(0.4)
  _ = profile.add_all(two_faults()[30..])
  expect spans(profile) == ["18 to 23, closed, accepted"]
}

test "the first alarm after a change of level starts an incident, if it overlaps none" {
  readings = blips(32, [21, 28])
  expect spans(fed(watching(1.9), readings[..25])) == ["18 to 24, open"]

  profile = releveled(1.9, 25, 1.5, readings)
  expect spans(profile) == ["18 to 24, closed", "25 to 31, open"]
  expect match_at(profile, 25).incident == 25
}

test "the first alarm after a change of level joins an incident that it overlaps" {
  var profile = fed(watching(1.0), two_faults()[..24])
  is_accepted = each(false, true)
  if is_accepted { profile.accept(18) }
  profile.set_alarm_level(0.4)
  expect profile.add(two_faults()[24])?.incident == 18
  expect profile.incidents().map(incident => (incident.start, incident.end, incident.is_accepted))
    == [(18, 24, is_accepted)]
}

type Length = Int where 2 <= it <= 6
type Spare = Int where 0 <= it <= 50

// From 0 to just under twice the square root of the length, with exactly half of that among them.
fn level_at(step: u8, length: Int) -> F64 { F64(step % 16) / 8.0 * F64(length).sqrt() }

test "incidents agree with the model on hard streams" (
  signal: Signal,
  seed: Int,
  length: Length,
  spare: Spare,
  step: u8,
) {
  check_scores(
    signals.generate(signal, 150, seed),
    length,
    2 * length + spare,
    level: level_at(step, length),
  )
}

// A sawtooth, or an idle stream if the period is 1, with a bad reading after each wait.
fn faulty(period: Int, faults: [(u8, i8)]) -> List<F64> {
  var readings = List<F64>()
  for (wait, height) in faults {
    for _ in 0..wait % 30 { readings.push(F64(readings.size % period)) }
    readings.push(F64(height % 4))
  }

  readings
}

test "incidents agree with the model when faults come at any spacing" (
  faults: [(u8, i8); 12],
  period: u8,
  length: Length,
  spare: Spare,
  step: u8,
) {
  check_scores(
    faulty(1 + period % 4, faults),
    length,
    2 * length + spare,
    level: level_at(step % 9, length),
  )
}

test "incidents agree with the model when some are accepted along the way" (
  faults: [(u8, i8); 16],
  accepts: [(u8, u8); 12],
  period: u8,
  length: Length,
  spare: Spare,
) {
  check_scores(
    faulty(1 + period % 4, faults),
    length,
    2 * length + spare,
    level: 0.5,
    accepts: accepts,
  )
}

test "incidents agree with the model when the level changes along the way" (
  faults: [(u8, i8); 16],
  changes: [(u8, u8); 24],
  accepts: [(u8, u8); 6],
  first_step: u8?,
  period: u8,
  length: Length,
  spare: Spare,
) {
  // The lowest and highest of these are out of range.
  levels = changes.map(((when, step)) => (when, (F64(step % 18) - 1.0) / 8.0 * F64(length).sqrt()))
  check_scores(
    faulty(1 + period % 4, faults),
    length,
    2 * length + spare,
    level: first_step.map(step => level_at(step, length)),
    accepts: accepts,
    levels: levels,
  )
}

test "incidents agree with the model when the level changes before every reading" {
  levels = List.filled_by(150, i => (u8(i), level_at(u8(i * 7 % 10), 4)))
  check_scores(signals.generate(each(Signal.all), 150, 1), 4, 40, levels: levels)
}

test "incidents agree with the model over several blocks of candidates" {
  set_time_limit(120s)
  var readings = signals.generate(each(Signal.exact_cycle, :almost_exact_cycle, :near_ties), 900, 1)
  for position in 200..900 by 91 { readings[position] = 40.0 }
  check_scores(readings, 8, 600, level: 1.0)
}

test "scores agree with the model when a few stretches stand out from a crowd of copies" {
  var readings =
    List.filled_by(300, i => F64(i % 2) + if i >= 200 and i % 7 == 0 { 1e-5 } else { 0.0 })
  readings[each(60, 61, 170)] += each(0.0, 5e-9, 2e-8, 1e-7)
  check_scores(readings, 12, 280, level: 1e-6)
}
