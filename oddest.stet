// A streaming matrix profile. It scores each new stretch of readings by its distance from the
// closest earlier one, so a high score is a new shape and a low one is a repeat.
//
// A position counts the readings that came before, from 0, and stays the same as history is
// dropped. The claims name the rules in NOTES.md by number, and rules.stet defines their terms.

pub module

part rules, proofs/closest

must only panic explicitly

import ./internal/aside { Aside }
import ./internal/incidents { Incidents }
import ./internal/ranking
import ./internal/recent { Recent, latest }
import ./internal/search { Candidate, Search }
import ./internal/shape { are_all_equal }

// A stretch, and the closest one of its own kind, flat or shaped, that came before it. Only if the
// history has no such stretch is the precedent the latest one of the other kind. A stretch that
// shares a reading with an unaccepted incident is set aside, and is never a precedent.
pub data Match {
  // The position of the stretch's first reading.
  start: Int,
  // The position of the precedent's first reading.
  precedent: Int,
  // The Euclidean distance between the two, once each has mean 0 and standard deviation 1. It runs
  // from 0 to twice the square root of the length. Two flat stretches are 0 apart, and a flat one
  // is the square root of the length from any other.
  score: F64,
  // Whether all of the stretch's readings are equal.
  is_flat: Bool,
  // The start of the stretch's incident, or none if it isn't alarming.
  incident: Int? = none,
  // Whether it's time to tell someone. That's when the stretch starts an incident, or is the first
  // alarming one since the level changed.
  is_alert: Bool = false,
}

// A run of alarming stretches, each of which overlaps the one before.
pub data Incident {
  // The positions of the first and last readings in its alarming stretches.
  start: Int,
  end: Int,
  // The highest-scoring of their matches, and the latest if several are equal.
  peak: Match,
  // Whether a stretch that's yet to be scored could join it.
  is_open: Bool,
  is_accepted: Bool,
}

pub type Profile {
  pub readonly length: Int,
  pub readonly history: Int,
  pub readonly warm_up: Int,
  // The level that the next stretch will be judged by.
  pub readonly alarm_level: F64?,
  // How many readings have been added, which is also the position of the next one.
  pub readonly count: Size,
  search: Search,
  scored: Recent<Match>,
  raised: Incidents,
  aside: Aside,
  // Whether any stretch has been alarming since the level last changed.
  has_alarmed: Bool = false,
  // What has happened so far. It's only for claims, and takes no memory.
  pub readonly past: ProofOnly<Past> = proof_only(Past {}),
}
  // The parts agree with the settings and with one another. Their capacities bound the memory
  // (rule 6).
  claim 2 <= @length <= @warm_up <= @history - @length
  claim @search.length() == @length and @search.history() == @history
  claim @scored.capacity == @history - @length + 1
  claim @raised.length == @length and @raised.history == @history
  claim @raised.next == max(@warm_up, @count - @length + 1)
  claim @raised.next > @warm_up or @raised.listed.is_empty()
  claim @aside.length == @length and @aside.history == @history and @aside.count == @count
  claim @aside.agrees_with(@raised)

  // The past is what really happened, so only products that really were unsound can excuse a match
  // from being the closest.
  claim @past.stream.size == @count and @past.level_since <= @count
  claim @past.incidents.size == @count and @past.levels.size == @count
  claim identical(@search.readings(), latest(@past.stream, @history))
  claim @past.estimate_has_held or (@past.witness is some(search) and not search.is_sound())

  // Rules 1 and 2: each match has the right precedent and score. No precedent touches an unaccepted
  // incident, even one that has grown since.
  claim every found in @scored.items() { has_fair_precedent(found, @length, @history) }
  claim every found in @scored.items() { @has_right_precedent(found) }
  claim every found in @scored.items() { is_true_to(found, @past.stream, @length) }
  claim every found in @scored.items() {
    not is_set_aside(found.precedent, @raised.listed, @length)
  }

  // Rule 3: there's a match for each stretch in the history after the warm-up, and no other.
  claim @scored.items().size == max(0, @count - @length + 1 - @first_scored())
  claim every index, found in @scored.items() { found.start == @first_scored() + index }

  // Rule 4: a match stays exactly as it was for as long as its stretch is in the history.
  claim every method {
    every found in (old self).scored.items() {
      if found.start >= @count - @history {
        identical(@scored.items().get(found.start - @first_scored()), some(found))
      }
    }
  }

  // Rule 8: a match is judged by the level that was in force when it was scored, and never again.
  claim @alarm_level is not none or @raised.alarms.is_empty()
  claim every found in @raised.alarms { is_alarming(found, @level_at(found)) }
  claim every found in @scored.items() {
    (found.incident is not none) == is_alarming(found, @level_at(found))
  }

  // Rules 9 and 10: an alarming stretch's incident is listed, and stays closed or accepted.
  claim every found in @scored.items() {
    found.incident is none
      or any incident in @raised.listed { belongs_to(found, incident, @length) }
  }

  claim every method {
    are_carried_over((old self).raised.listed, @raised.listed, @count - @history)
  }

  // Rule 11: no alarm at the level in force has gone unheard, whatever was open or accepted before.
  claim @has_alarmed == @has_alarmed_before(@count)
  claim if @has_alarmed_before(@count) {
    any found in @raised.alarms { found.is_alert and @past.level_since - @length < found.start }
  }

// Compares stretches of `length` readings, within the latest `history` readings. A stretch is
// scored only if at least `warm_up` readings came before it. By default that's four lengths, or as
// many as the history has room for. A stretch is alarming if it scores above `alarm_level`, which
// can also be set later.
export fn Profile.new(
  length: Int,
  history: Int,
  warm_up: Int? = none,
  alarm_level: F64? = none,
) -> Profile fails BadSetting {
  spec wanted = warm_up else min(4 * length, history - length)
  spec sizes_fit = 2 <= length <= wanted <= history - length
  spec is_level_bad = alarm_level is some(given) and not (0.0 <= given < 2.0 * F64(length).sqrt())

  claim succeeds == (sizes_fit and not is_level_bad)
  claim (fails :alarm_level_out_of_range) == (sizes_fit and is_level_bad)
  claim if succeeds { identical(result.alarm_level, alarm_level) }
  claim if succeeds { result.length == length and result.history == history }
  claim if succeeds { result.warm_up == wanted and result.count == 0 }
  claim if succeeds { result.past.estimate_has_held }

  if length < 2 { fail :length_too_short }
  if history / 2 < length { fail :history_too_short }

  room = history - length
  wait = warm_up else {
    if length <= room / 4 { 4 * length } else { room }
  }

  if not (length <= wait <= room) { fail :warm_up_out_of_range }
  if alarm_level is some(level) { check_level(level, length) }

  Profile {
    length,
    history,
    warm_up: wait,
    alarm_level,
    count: 0,
    search: Search.new(length, history),
    scored: Recent.new(room + 1),
    raised: Incidents.new(length, history, wait),
    aside: Aside.new(length, history),
  }
}

// Sets the alarm level from the next reading on, whether or not there was one. It allows the same
// levels as `new`. Nothing earlier is judged again, so every match and incident stays as it is.
// Incidents never overlap, so an alarming stretch that overlaps an open one still joins it. The
// first alarming stretch after a change is an alert either way.
export fn Profile.set_alarm_level(edit self, level: F64) fails BadSetting {
  // Rules 5 and 11: a refused level changes nothing, and nor does the one in force.
  claim succeeds == (0.0 <= level < 2.0 * F64(@length).sqrt())
  claim if fails { fails :alarm_level_out_of_range } else { @alarm_level == level }
  claim if fails or old @alarm_level == level { identical(self, old self) }
  claim if succeeds and old @alarm_level != level { @past.level_since == @count }
  claim identical(self, Profile {
    ..old self,
    alarm_level: @alarm_level,
    past: Past { ..old @past, level_since: @past.level_since },
    has_alarmed: @has_alarmed,
  })

  // Rules 4 and 10: no answer is taken back, and nothing has to be accepted again.
  claim identical(@matches(), (old self).matches())
  claim identical(@incidents(), (old self).incidents())

  check_level(level, @length)
  if @alarm_level == level { return }

  @alarm_level = level
  @has_alarmed = false
  @past = proof_only(Past { ..@past, level_since: @count })
}

// Adds a reading, and scores the stretch that ends with it. Returns none during the warm-up.
export fn Profile.add(edit self, reading: F64) -> Match? fails NotFinite {
  // Rule 5: a reading that isn't finite is refused, and changes nothing.
  claim fails == not reading.is_finite()
  claim if fails { fails NotFinite { position } and position == @count }
  claim if fails { identical(self, old self) } else { @count == old @count + 1 }

  // The settings stay as they are, and the past gains just what happened.
  claim has_same_settings(self, old self)
  claim if succeeds { identical(@past.stream, old @past.stream + [reading]) }
  claim if succeeds { identical(@past.levels, old @past.levels + [@alarm_level]) }
  claim if succeeds {
    identical(@past.incidents, old @past.incidents + [@raised.listed])
  }

  claim @past.estimate_has_held == (old @past.estimate_has_held and (fails or @search.is_sound()))

  // Rules 1 and 2: the match has the right precedent and score, and earlier matches still do.
  claim if succeeds and result is some(found) { has_fair_precedent(found, @length, @history) }
  claim if succeeds and result is some(found) { @has_right_precedent(found) }
  claim if succeeds and result is some(found) { is_true_to(found, @past.stream, @length) }
  claim if succeeds { stays_right(old @past, @past, @length, @history) }

  // Rules 3 and 4: after the warm-up, the newest stretch gets a match, which is kept.
  claim if succeeds { (result is none) == (@count - @length < @warm_up) }
  claim if succeeds and result is some(found) { found.start == @count - @length }
  claim if succeeds {
    @has_kept(if result is some(found) { [found] } else { [] }, old self)
  }

  // Rule 8: the match gives an incident exactly if it's alarming.
  claim if succeeds and result is some(found) {
    (found.incident is not none) == is_alarming(found, @alarm_level)
  }

  claim if succeeds {
    identical(
      @raised.alarms,
      old @raised.alarms
        + if result is some(found) and is_alarming(found, @alarm_level) { [found] } else { [] },
    )
  }

  // Rule 10: a fault never becomes normal by itself while there's anything else to compare with.
  claim if succeeds {
    every incident in @raised.listed {
      incident.is_accepted == any before in old @raised.listed {
        before.start == incident.start
          and (before.is_accepted or not (old self).raised.has_candidate())
      }
    }
  }

  // Rule 11: it's an alert exactly if it starts an incident, or is the first alarm at this level.
  claim if succeeds and result is some(found) { found.is_alert == @calls_for_alert(found) }

  if not reading.is_finite() { fail NotFinite { position: @count } }

  // If the new stretch would have no candidate, the change has filled the history, and is normal.
  @aside.advance(@raised)
  if @aside.leaves_no_candidate() {
    @raised.accept_all()
    @aside.rebuild(@raised)
  }

  prove @aside.flags().is_empty() or @aside.flags().has(false)
  @search.push(reading, @aside.flags())
  @count += 1

  var answer: Match? = none
  if @count - @length >= @warm_up {
    nearest = @search.nearest()
    found = judged(match_with(nearest, @search, @count), @alarm_level, @has_alarmed, @raised)
    prove is_true_to(found, @past.stream + [reading], @length)
    if found.incident is not none { @has_alarmed = true }
    @raised.record(found)
    @scored.push(found)
    answer = found
    proof nearest_is_closest(@search, nearest, found, @past.stream + [reading], @raised.listed)
  }

  spec now = @past.after(reading, @alarm_level, @search, @raised.listed)
  proof matches_stay_right(@past, now, @length, @history)
  @past = proof_only(now)
  answer
}

// Adds each reading in turn, and returns the matches. If any isn't finite, none is added.
export fn Profile.add_all(edit self, readings: [F64]) -> List<Match> fails NotFinite {
  spec first_start = max(old @warm_up, old @count - old @length + 1)

  // Rule 5: a batch with a reading that isn't finite is refused, and changes nothing.
  claim fails == readings.any(reading => not reading.is_finite())
  claim if fails {
    fails NotFinite { position }
      and readings.find_where(reading => not reading.is_finite()) == position - @count
  }

  claim if fails { identical(self, old self) } else { @count == old @count + readings.size }

  // The settings stay as they are, and the past gains just what happened.
  claim has_same_settings(self, old self)
  claim if succeeds { identical(@past.stream, old @past.stream + readings) }
  claim if succeeds {
    identical(@past.levels, old @past.levels + List.filled(readings.size, @alarm_level))
  }

  // Rules 1 and 2: each match has the right precedent and score.
  claim if succeeds {
    every found in result { has_fair_precedent(found, @length, @history) }
  }

  claim if succeeds {
    every found in result { @has_right_precedent(found) }
  }

  claim if succeeds {
    every found in result { is_true_to(found, @past.stream, @length) }
  }

  // Rules 3 and 4: each stretch that ends in the batch and starts after the warm-up gets a match,
  // in order, which is kept.
  claim if succeeds { result.size == max(0, @count - @length + 1 - first_start) }
  claim if succeeds {
    every index, found in result {
      found.start == first_start + index and found.start >= @warm_up
    }
  }

  claim if succeeds { @has_kept(result, old self) }

  // Rule 8: a match gives an incident exactly if it's alarming.
  claim if succeeds {
    every found in result {
      (found.incident is not none) == is_alarming(found, @alarm_level)
    }
  }

  claim if succeeds {
    identical(
      @raised.alarms,
      old @raised.alarms + result.filter(found => found.incident is not none),
    )
  }

  // Rule 11: it's an alert exactly if it starts an incident, or is the first alarm at this level.
  claim if succeeds {
    every found in result { found.is_alert == @calls_for_alert(found) }
  }

  if readings.find_where(reading => not reading.is_finite()) is some(index) {
    fail NotFinite { position: @count + index }
  }

  var matches = List<Match>()
  for reading in readings {
    invariant matches.size == max(0, @count - @length + 1 - first_start)

    // The prover can find this by itself, but only by a long search.
    invariant every at, found in matches { found.start == first_start + at }

    if @add(reading) is some(found) { matches.push(found) }
  }

  matches
}

// The readings of the stretch that starts at a position, or none if any isn't in the history.
export fn Profile.stretch(self, start: Int) -> List<F64>? {
  claim (result is not none) == (max(0, @count - @history) <= start <= @count - @length)
  claim if result is some(readings) { identical(readings, @past.stream[start..start + @length]) }

  kept = @search.readings()
  oldest = @count - kept.size
  if not (oldest <= start <= @count - @length) { return none }
  copy kept[start - oldest..start - oldest + @length]
}

// The matrix profile itself: what `add` returned for each stretch that's still wholly in the
// history, oldest first. A match never changes, so its precedent may have left the history since.
export fn Profile.matches(self) -> List<Match> {
  claim identical(result, @scored.items())
  claim every found in result { @is_reportable(found) }

  copy @scored.items()
}

// The incidents whose last reading is in the history, oldest first. Each keeps its start and its
// peak even after those have left.
export fn Profile.incidents(self) -> List<Incident> {
  // Rules 8 and 9: each incident sums up its alarming stretches, and they never overlap.
  claim identical(result, @raised.listed)
  claim if @alarm_level is none { result.is_empty() }
  claim every incident in result { sums_up(incident, @raised.alarms, @length) }
  claim every incident in result { @count - @history <= incident.end < @count }
  claim every incident in result { incident.is_open == (@count - @length < incident.end) }
  claim every later in 0..result.size {
    every earlier in 0..later { result[earlier].end < result[later].start }
  }

  @raised.listed
}

// Says that the listed incident with this start is no fault. From the next reading on it sets
// nothing aside, so its shapes can be precedents. It stays listed, and accepting it again is
// harmless.
export fn Profile.accept(edit self, start: Int) fails NoSuchIncident {
  // Rule 10: just that incident is accepted.
  claim succeeds == any incident in old @raised.listed { incident.start == start }
  claim if fails { identical(self, old self) }
  claim identical(self, Profile { ..old self, raised: @raised, aside: @aside })
  claim identical(@raised.alarms, old @raised.alarms)
  claim @raised.listed.size == old @raised.listed.size
  claim every index, before in old @raised.listed {
    identical(@raised.listed[index], Incident {
      ..before,
      is_accepted: before.is_accepted or before.start == start,
    })
  }

  if @raised.accept(start) { @aside.rebuild(@raised) }
}

// Up to `count` of the matches, highest score first. Each is the oddest that overlaps none before
// it in the list. If nothing odd has happened, they're just the least ordinary, so look at the
// scores.
export fn Profile.oddest(self, count: Size) -> List<Match> {
  // Rule 7: they don't overlap, and no odder one is passed over.
  claim ranking.is_short_list(result, @matches(), @length, count)
  claim ranking.passes_none_over(result, @matches(), @length, :highest_first)
  claim every found in result { @is_reportable(found) }

  ranking.best_apart(@matches(), @length, :highest_first, count)
}

// Up to `count` of the repeats, lowest score first. Each is the most faithful that overlaps none
// before it in the list. A repeat is a shaped stretch that scored below the square root of the
// length, so the list may be short or empty.
export fn Profile.most_repeated(self, count: Size) -> List<Match> {
  spec repeats = @matches().filter(found => not found.is_flat and found.score < F64(@length).sqrt())

  // Rule 7: they're repeats that don't overlap, and no better one is passed over.
  claim ranking.is_short_list(result, repeats, @length, count)
  claim ranking.passes_none_over(result, repeats, @length, :lowest_first)
  claim every found in result { @is_reportable(found) and not found.is_flat }
  claim every found in result { found.score < F64(@length).sqrt() }

  // Nothing is called a repeat of an idle spell.
  claim every found in result {
    not are_all_equal(@past.stream[found.precedent..found.precedent + @length])
  } by {
    flat_rule(
      @past.stream[found.start..found.start + @length],
      @past.stream[found.precedent..found.precedent + @length],
    )
  }

  ranking.best_apart(
    @scored.items().filter(found => not found.is_flat and found.score < F64(@length).sqrt()),
    @length,
    :lowest_first,
    count,
  )
}

pub type BadSetting =
  | length_too_short
  | history_too_short
  | warm_up_out_of_range
  | alarm_level_out_of_range

BadSetting is Shown {
  fn text(self) -> Text {
    match self {
      :length_too_short => "length must be at least 2"
      :history_too_short => "history must be at least twice the length"
      :warm_up_out_of_range => "warm_up must be from length to history minus length"
      :alarm_level_out_of_range =>
        "alarm_level must be at least 0 and below twice the square root of the length"
    }
  }
}

// A reading was a NaN or an infinity. This is the position that it would have had.
pub data NotFinite { position: Int }

NotFinite is Shown {
  fn text(self) -> Text { "the reading at position {@position} isn't finite" }
}

// No listed incident starts at this position.
pub data NoSuchIncident { start: Int }

NoSuchIncident is Shown {
  fn text(self) -> Text { "no listed incident starts at position {@start}" }
}

fn check_level(level: F64, length: Int) fails BadSetting {
  if not (0.0 <= level < 2.0 * F64(length).sqrt()) { fail :alarm_level_out_of_range }
}

// The newest stretch's match with a candidate, once `count` readings have been added.
fn match_with(nearest: Candidate, search: Search, count: Size) -> Match {
  require 0 <= nearest.index < search.earlier_count()

  Match {
    start: count - search.length(),
    precedent: count - search.readings().size + nearest.index,
    score: nearest.distance * F64(search.length()).sqrt(),
    is_flat: search.is_newest_flat(),
  }
}

// Gives a new match its incident and its alert, if it's alarming.
fn judged(found: Match, level: F64?, has_alarmed: Bool, raised: Incidents) -> Match {
  if not (level is some(limit) and found.score > limit) { return found }

  incident = raised.start_for_next()
  Match { ..found, incident, is_alert: incident == found.start or not has_alarmed }
}
