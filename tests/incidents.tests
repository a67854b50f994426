import oddest { Match, Profile }

fn fed(level: F64?, readings: [F64], history: Int = 100) -> Profile {
  var profile = Profile.new(4, history, 8, level)
  _ = profile.add_all(readings)
  profile
}

fn briefly(found: Match) -> Text {
  "{found.start} is {found.score.to_fixed(4)} from {found.precedent}"
}

fn match_at(profile: Profile, start: Int) -> Match {
  profile.matches().first_where(found => found.start == start) else panic("it isn't listed")
}

fn spans(profile: Profile) -> List<Text> {
  profile.incidents().map(incident => {
    state = if incident.is_open { "open" } else { "closed" }
    verdict = if incident.is_accepted { ", accepted" } else { "" }
    "{incident.start} to {incident.end}, {state}{verdict}"
  })
}

// A sawtooth with the same fault at 21 and at 41.
fn two_faults() -> List<F64> {
  List.filled_by(60, i => if i == 21 or i == 41 { 9.0 } else { F64(i % 5) })
}

fn blips(size: Size, positions: [Int]) -> List<F64> {
  List.filled_by(size, i => if positions.has(i) { 1.0 } else { 0.0 })
}

test "an alarm level is from 0 to below twice the square root of the length" {
  level = each(0.0, 3.99)
  expect Profile.new(4, 100, alarm_level: level).alarm_level == level
  expect Profile.new(4, 100).alarm_level is none

  bad = each(-0.1, 4.0, F64.nan(), F64.infinity())
  expect Profile.new(4, 100, alarm_level: bad) fails :alarm_level_out_of_range
}

test "the alarm level is checked after the other settings" {
  expect Profile.new(1, 100, alarm_level: -1.0) fails :length_too_short
  expect Profile.new(4, 7, alarm_level: -1.0) fails :history_too_short
  expect Profile.new(4, 100, 3, -1.0) fails :warm_up_out_of_range
}

test "a fault's alarming stretches make one incident" {
  profile = fed(1.0, two_faults()[..30])
  expect spans(profile) == ["18 to 23, closed"]
  expect profile.incidents()[0].peak == match_at(profile, 18)
  expect briefly(match_at(profile, 18)) == "18 is 2.0336 from 11"
  expect match_at(profile, 21).score.to_fixed(4) == "0.4645"
  for found in profile.matches() {
    expect found.incident == if 18 <= found.start <= 20 { some(18) } else { none }
  }
}

test "an incident is open until no stretch could join it" {
  expect spans(fed(1.0, two_faults()[..26])) == ["18 to 23, open"]
  expect spans(fed(1.0, two_faults()[..27])) == ["18 to 23, closed"]
}

test "with no level there are no incidents, and a fault is its own repeat's precedent" {
  profile = fed(none, two_faults())
  expect profile.incidents().is_empty() and profile.matches().all(found => found.incident is none)
  expect match_at(profile, 22).precedent == 17
  expect briefly(match_at(profile, 38)) == "38 is 0.0000 from 18"
}

test "a score that equals the level isn't alarming" {
  profile = fed(2.0, blips(40, [21, 27]))
  expect match_at(profile, 18).score == 2.0 and profile.incidents().is_empty()
  expect briefly(match_at(profile, 27)) == "27 is 0.0000 from 21"
}

test "an incident keeps its start and its peak until its end leaves the history" {
  early = fed(1.9, blips(30, [21]), history: 30)
  expect spans(early) == ["18 to 24, closed"]
  expect fed(1.9, blips(54, [21]), history: 30).incidents() == early.incidents()
  expect fed(1.9, blips(55, [21]), history: 30).incidents().is_empty()
}
