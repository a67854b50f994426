// Setting and changing the alarm level, and the alerts that follow a change.

import oddest { NotFinite, Profile }
import ./helpers { alerts, briefly, fed, level_at, match_at, peaks, spans, watching }
import ./model { check_scores }
import ./signals { Signal, blips, faulty, reversal, two_faults }

test "an alarm level is from 0 to below twice the square root of the length" {
  level = each(0.0, 3.99)
  expect Profile.new(4, 100, alarm_level: level).alarm_level == level
  expect Profile.new(4, 100).alarm_level is none

  bad = each(-0.1, 4.0, F64.nan(), F64.infinity())
  expect Profile.new(4, 100, alarm_level: bad) fails :alarm_level_out_of_range
}

test "the alarm level is checked after the other settings" {
  expect Profile.new(1, 100, alarm_level: -1.0) fails :length_too_short
  expect Profile.new(4, 7, alarm_level: -1.0) fails :history_too_short
  expect Profile.new(4, 100, 3, -1.0) fails :warm_up_out_of_range
}

// Starts with one level, and sets another after `count` of the readings.
fn releveled(first: F64?, count: Size, second: F64, readings: [F64]) -> Profile {
  var profile = fed(watching(first), readings[..count])
  profile.set_alarm_level(second)
  _ = profile.add_all(readings[count..])
  profile
}

fn expect_same_answers(a: Profile, b: Profile) {
  expect a.alarm_level == b.alarm_level
  expect a.matches() == b.matches()
  expect a.incidents() == b.incidents()
}

test "a level that's set before the first fault is as good as one from the start" {
  profile = releveled(none, each(0, 5, 20), 1.0, two_faults())
  expect_same_answers(profile, fed(watching(1.0), two_faults()))
  expect spans(profile) == ["18 to 23, closed", "38 to 43, closed"]
}

test "a fault from before there was a level counts as normal" {
  profile = releveled(none, 30, 1.0, two_faults())
  expect profile.incidents().is_empty()
  expect briefly(match_at(profile, 18)) == "18 is 2.0336 from 11"
  expect match_at(profile, 18).incident is none
  expect briefly(match_at(profile, 38)) == "38 is 0.0000 from 18"
}

test "an incident still sets stretches aside once the level is above its peak" {
  profile = releveled(1.0, 30, 2.5, two_faults())
  expect spans(profile) == ["18 to 23, closed"] and match_at(profile, 18).incident == 18
  expect briefly(match_at(profile, 38)) == "38 is 2.0336 from 31"
  expect match_at(profile, 38).incident is none
}

test "a lower level judges nothing again" {
  profile = releveled(1.0, 30, 0.4, two_faults())
  expect spans(profile) == ["18 to 23, closed", "38 to 44, closed"]
  expect match_at(profile, each(21, 41)).score.to_fixed(4) == "0.4645"
  expect match_at(profile, 21).incident is none and match_at(profile, 41).incident == 38
}

test "a missed fault goes unreported for as long as each repeat has the last in the history" {
  readings = List.filled_by(700, i => {
    if (21 <= i <= 401 and i % 20 == 1) or i == 601 { 9.0 } else { F64(i % 5) }
  })

  var profile = fed(watching(3.0), readings[..30])
  expect alerts(profile.matches()).is_empty()
  profile.set_alarm_level(1.0)
  later = profile.add_all(readings[30..])
  expect later.filter(found => found.start == 398).map(briefly) == ["398 is 0.0000 from 378"]
  expect later.filter(found => found.is_alert).map(briefly) == ["598 is 2.0336 from 591"]
}

test "a new level starts with the stretch that ends with the next reading" {
  expect spans(releveled(3.0, 21, 1.0, two_faults()))[0] == "18 to 23, closed"

  late = releveled(3.0, 22, 1.0, two_faults())
  expect briefly(match_at(late, 18)) == "18 is 2.0336 from 11"
  expect match_at(late, 18).incident is none
  expect spans(late)[0] == "19 to 23, closed" and peaks(late)[0] == "19 is 1.9637 from 12"
}

test "a score that equals the new level isn't alarming" {
  readings = blips(60, [21, 41])
  profile = releveled(1.9, 30, 2.0, readings)
  expect spans(profile) == ["18 to 24, closed"]
  expect match_at(profile, 38).score == 2.0 and match_at(profile, 38).incident is none
  expect spans(releveled(1.9, 30, 1.99, readings)) == ["18 to 24, closed", "38 to 44, closed"]
}

test "a level that's refused changes nothing" {
  level = each(some(1.0), none)
  var profile = fed(watching(level), two_faults()[..30])
  for bad in [-0.1, 4.0, F64.nan(), F64.infinity()] {
    expect profile.set_alarm_level(bad) fails :alarm_level_out_of_range
  }

  _ = profile.add_all(two_faults()[30..])
  expect_same_answers(profile, fed(watching(level), two_faults()))
}

test "levels at either end of the range can be set before any reading" {
  var profile = Profile.new(4, 100, 8)
  for level in [0.0, 3.99] {
    profile.set_alarm_level(level)
    expect profile.alarm_level == level
  }
}

test "setting the level that a profile already has changes nothing" {
  expect_same_answers(
    releveled(1.0, each(20..30), 1.0, two_faults()),
    fed(watching(1.0), two_faults()),
  )
  expect releveled(0.0, 0, -0.0, []).alarm_level?.bits() == 0
}

test "an accepted fault stays normal under a new level" {
  var profile = fed(watching(1.0), two_faults()[..30])
  profile.accept(18)
  profile.set_alarm_level(0.4)
  _ = profile.add_all(two_faults()[30..])
  expect spans(profile) == ["18 to 23, closed, accepted"]
}

test "the first alarm after a change of level starts an incident, if it overlaps none" {
  readings = blips(32, [21, 28])
  expect spans(fed(watching(1.9), readings[..25])) == ["18 to 24, open"]

  profile = releveled(1.9, 25, 1.5, readings)
  expect spans(profile) == ["18 to 24, closed", "25 to 31, open"]
  expect match_at(profile, 25).incident == 25
}

test "the first alarm after a change of level joins an incident that it overlaps" {
  var profile = fed(watching(1.0), two_faults()[..24])
  is_accepted = each(false, true)
  if is_accepted { profile.accept(18) }
  profile.set_alarm_level(0.4)
  expect profile.add(two_faults()[24])?.incident == 18
  expect profile.incidents().map(incident => (incident.start, incident.end, incident.is_accepted))
    == [(18, 24, is_accepted)]
}

// A sawtooth with a slight wobble at 21, and the same real fault at 23 and at 43.
const wobbly: List<F64> = List.filled_by(60, i => match i {
  21 => 1.5
  23 | 43 => 9.0
  else => F64(i % 5)
})

// The level is too low, so the wobble raises incident 18, which is open after 23 readings.
fn started(count: Size) -> Profile { fed(watching(0.1), wobbly[..count]) }

test "a fault just after a change of level is an alert, though it joins an accepted incident" {
  var profile = started(23)
  profile.accept(18)
  profile.set_alarm_level(1.0)
  later = profile.add_all(wobbly[23..])
  expect alerts(profile.matches()) == [18, 21]
  expect later[0].start == 20 and later[0].score.to_fixed(4) == "0.9557"
  expect later[1].score.to_fixed(4) == "1.9045" and later[1].incident == 18
  expect spans(profile) == ["18 to 26, closed, accepted"]
}

test "a change of level gives an extra alert only if the next alarm joins an incident" {
  (count, expected) = each((23, [18, 21, 41][..]), (35, [18, 41][..]))
  var profile = started(count)
  profile.set_alarm_level(1.0)
  _ = profile.add_all(wobbly[count..])
  expect alerts(profile.matches()) == expected
  expect spans(profile) == ["18 to 26, closed", "41 to 46, closed"]
}

test "a refused level, or the one in force, is no change" {
  var profile = started(23)
  profile.set_alarm_level(0.1)
  expect profile.set_alarm_level(4.0) fails :alarm_level_out_of_range
  _ = profile.add_all(wobbly[23..])
  expect alerts(profile.matches()) == [18, 40]
  expect profile.matches() == started(60).matches()
}

test "changing the level and changing it back is a change" {
  var profile = started(23)
  profile.set_alarm_level(1.0)
  profile.set_alarm_level(0.1)
  _ = profile.add_all(wobbly[23..])
  expect alerts(profile.matches()) == [18, 20, 40]
}

test "each change of level gives an alert, even within one incident" {
  var profile = releveled(1.0, 28, 0.9, reversal()[..36])
  profile.set_alarm_level(0.8)
  _ = profile.add_all(reversal()[36..])
  expect alerts(profile.matches()) == [19, 25, 33]
  expect match_at(profile, each(19, 25, 33)).incident == 19
  expect spans(profile) == ["19 to 43, open"]
}

test "a refused batch or an empty one doesn't use up the alert after a change of level" {
  var profile = fed(watching(1.0), reversal()[..28])
  profile.set_alarm_level(0.9)
  expect profile.add_all([9.0, F64.nan()]) fails NotFinite { position: 29 }
  expect profile.add_all([]).is_empty()
  _ = profile.add_all(reversal()[28..])
  expect alerts(profile.matches()) == [19, 25]
}

type Length = Int where 2 <= it <= 6
type Spare = Int where 0 <= it <= 50

test "incidents agree with the model when the level changes along the way" (
  faults: [(u8, i8); 16],
  changes: [(u8, u8); 24],
  accepts: [(u8, u8); 6],
  first_step: u8?,
  period: u8,
  length: Length,
  spare: Spare,
) {
  // The lowest and highest of these are out of range.
  levels = changes.map(((when, step)) => (when, (F64(step % 18) - 1.0) / 8.0 * F64(length).sqrt()))
  check_scores(
    faulty(1 + period % 4, faults),
    length,
    2 * length + spare,
    level: first_step.map(step => level_at(step, length)),
    accepts: accepts,
    levels: levels,
  )
}

test "incidents agree with the model when the level changes before every reading" {
  levels = List.filled_by(150, i => (u8(i), level_at(u8(i * 7 % 10), 4)))
  check_scores(signals.generate(each(Signal.all), 150, 1), 4, 40, levels: levels)
}
