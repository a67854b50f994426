// Sets up profiles and describes their answers, for the other tests in this folder.

import oddest { Match, Profile }

// A profile with the settings that most of the worked examples share.
pub fn watching(level: F64?, history: Int = 100) -> Profile { Profile.new(4, history, 8, level) }

// From 0 to just under twice the square root of the length, with exactly half of that among them.
pub fn level_at(step: u8, length: Int) -> F64 { F64(step % 16) / 8.0 * F64(length).sqrt() }

pub fn fed(take profile: Profile, readings: [F64]) -> Profile {
  _ = profile.add_all(readings)
  profile
}

pub fn match_at(profile: Profile, start: Int) -> Match {
  profile.matches().first_where(found => found.start == start) else panic("it isn't listed")
}

pub fn briefly(found: Match) -> Text {
  "{found.start} is {found.score.to_fixed(4)} from {found.precedent}"
}

pub fn alerts(matches: [Match]) -> List<Int> {
  matches.filter(found => found.is_alert).map(found => found.start)
}

pub fn spans(profile: Profile) -> List<Text> {
  profile.incidents().map(incident => {
    state = if incident.is_open { "open" } else { "closed" }
    verdict = if incident.is_accepted { ", accepted" } else { "" }
    "{incident.start} to {incident.end}, {state}{verdict}"
  })
}

pub fn peaks(profile: Profile) -> List<Text> {
  profile.incidents().map(incident => briefly(incident.peak))
}
