// Defines the terms that the claims in oddest.stet use. None of this is built, and it's kept apart
// from the code that it checks.

part of oddest

// What a profile has been through, most of which it doesn't store.
pub spec type Past {
  // Every reading that has been added.
  pub readonly stream: List<F64> = [],
  // The incidents that were listed just after each reading.
  pub readonly incidents: List<List<Incident>> = [],
  // The level that was in force at each reading.
  pub readonly levels: List<F64?> = [],
  // How many readings had been added when the level last changed.
  pub readonly level_since: Int = 0,
  // Whether the products' error estimate has held after every reading. That it's always true is
  // tested, and not proved.
  pub readonly estimate_has_held: Bool = true,
  // The search as it was after the first reading that broke the estimate, or else the latest.
  witness: Search? = none,
}

// The past once a reading has been added, which left this search and these incidents.
spec fn Past.after(self, reading: F64, level: F64?, search: Search, listed: [Incident]) -> Past {
  Past {
    stream: @stream + [reading],
    incidents: @incidents + [listed],
    levels: @levels + [level],
    level_since: @level_since,
    estimate_has_held: @estimate_has_held and search.is_sound(),
    witness: if @estimate_has_held { some(search) } else { @witness },
  }
}

// The incidents that were listed when a match was returned.
pub spec fn Past.incidents_at(self, found: Match, length: Int) -> [Incident] {
  @incidents.get(found.start + length - 1) else []
}

// The precedent is a candidate of the right kind. It's also the closest one, provided that the
// products' error estimate has held.
pub spec fn Past.has_right_precedent(self, found: Match, length: Int, history: Int) -> Bool {
  listed = @incidents_at(found, length)
  keeps_to_its_kind(found, @stream, listed, length, history)
    and (not @estimate_has_held or is_closest(found, @stream, listed, length, history))
}

pub spec fn Profile.has_right_precedent(self, found: Match) -> Bool {
  @past.has_right_precedent(found, @length, @history)
}

// Whatever precedent or score was right before is still right.
spec fn stays_right(before: Past, after: Past, length: Int, history: Int) -> Bool {
  (every found: Match {
    if before.has_right_precedent(found, length, history) {
      after.has_right_precedent(found, length, history)
    }
  })
    and every found: Match {
      if length <= Size.max_items() and is_true_to(found, before.stream, length) {
        is_true_to(found, after.stream, length)
      }
    }
}

spec fn Profile.first_scored(self) -> Int { max(@warm_up, @count - @history) }

// The level that was in force when a match was scored.
pub spec fn Profile.level_at(self, found: Match) -> F64? {
  try @past.levels.get(found.start + @length - 1)
}

// A stretch that starts before this position has been alarming since the level last changed.
pub spec fn Profile.has_alarmed_before(self, start: Int) -> Bool {
  any found in @raised.alarms { @past.level_since - @length < found.start < start }
}

// A new match starts an incident, or is the first alarming one since the level changed.
pub spec fn Profile.calls_for_alert(self, found: Match) -> Bool {
  found.incident == found.start
    or (is_alarming(found, @alarm_level) and not @has_alarmed_before(found.start))
}

// The stretch at this position shares a reading with an unaccepted incident.
pub spec fn is_set_aside(start: Int, listed: [Incident], length: Int) -> Bool {
  opaque

  any incident in listed {
    not incident.is_accepted and incident.start < start + length and start <= incident.end
  }
}

pub spec fn is_alarming(found: Match, level: F64?) -> Bool {
  level is some(limit) and found.score > limit
}

// The match names the incident, and its stretch lies within it.
pub spec fn belongs_to(found: Match, incident: Incident, length: Int) -> Bool {
  found.incident == incident.start and incident.start <= found.start <= incident.end - length + 1
}

// The incident starts with an alarming stretch and ends with one, and every one that overlaps it
// belongs to it. Its peak is the latest of those with the highest score.
pub spec fn sums_up(incident: Incident, alarms: [Match], length: Int) -> Bool {
  opaque

  peak = incident.peak
  (any found in alarms { found.start == incident.start })
    and (any found in alarms { found.start + length - 1 == incident.end })
    and (any found in alarms { identical(found, peak) })
    and belongs_to(peak, incident, length)
    and every found in alarms {
      if incident.start - length < found.start <= incident.end {
        belongs_to(found, incident, length)
          and (found.score < peak.score
            or (found.score == peak.score and found.start <= peak.start))
      }
    }
}

// Each incident is still listed, unless it ends before `oldest`. If it was accepted it still is,
// and if it was closed then nothing else about it has changed.
pub spec fn are_carried_over(earlier: [Incident], later: [Incident], oldest: Int) -> Bool {
  every before in earlier {
    before.end < oldest or any after in later {
      after.start == before.start
        and after.end >= before.end
        and (after.is_accepted or not before.is_accepted)
        and (before.is_open
          or identical(after, Incident { ..before, is_accepted: after.is_accepted }))
    }
  }
}

// The precedent ends before the stretch starts, and was in the history when the stretch ended.
pub spec fn has_fair_precedent(found: Match, length: Int, history: Int) -> Bool {
  found.precedent + length <= found.start
    and found.precedent >= max(0, found.start + length - history)
}

// The score is exactly what direct comparison gives for the readings at the match's two positions.
pub spec fn is_true_to(found: Match, stream: [F64], length: Int) -> Bool {
  if not (length > 0 and 0 <= found.precedent <= found.start <= stream.size - length) {
    return false
  }

  stretch = stream[found.start..found.start + length]
  precedent = stream[found.precedent..found.precedent + length]
  identical(found.score, direct_score(stretch, precedent))
    and found.is_flat == are_all_equal(stretch)
}

// A stretch's kind is flat or shaped. A candidate is a fair precedent that isn't set aside. The
// precedent is a candidate of the stretch's own kind, or the latest one if there's none of that
// kind.
pub spec fn keeps_to_its_kind(
  found: Match,
  stream: [F64],
  listed: [Incident],
  length: Int,
  history: Int,
) -> Bool {
  opaque

  first = max(0, found.start + length - history)
  last = found.start - length
  if not (0 < length and first <= found.precedent <= last and found.start + length <= stream.size) {
    return false
  }

  if is_set_aside(found.precedent, listed, length) { return false }

  competes(stream, listed, length, found.start, found.precedent)
    or ((every later in found.precedent + 1..=last { is_set_aside(later, listed, length) })
      and every other in first..=last { not competes(stream, listed, length, found.start, other) })
}

// Of the candidates of its own kind, none is closer by more than a tie, and the later ones aren't
// tied with the closest.
pub spec fn is_closest(
  found: Match,
  stream: [F64],
  listed: [Incident],
  length: Int,
  history: Int,
) -> Bool {
  opaque

  first = max(0, found.start + length - history)
  last = found.start - length
  if not (0 < length <= Size.max_items()
      and first <= found.precedent <= last
      and found.start + length <= stream.size) {
    return false
  }

  (every other in first..=last {
    if competes(stream, listed, length, found.start, other) {
      apart(stream, length, found.start, found.precedent)
        <= apart(stream, length, found.start, other) + 1e-9
    }
  })
    and any closest in first..=last {
      every later in found.precedent + 1..=last {
        if competes(stream, listed, length, found.start, later) {
          competes(stream, listed, length, found.start, closest)
            and apart(stream, length, found.start, closest) + 1e-9
              < apart(stream, length, found.start, later)
        }
      }
    }
}

// The stretches at two positions are both flat, or both shaped, and the earlier isn't set aside.
spec fn competes(stream: [F64], listed: [Incident], length: Int, a: Int, b: Int) -> Bool {
  opaque

  require 0 < length, 0 <= b <= a <= stream.size - length

  are_all_equal(stream[a..a + length]) == are_all_equal(stream[b..b + length])
    and not is_set_aside(b, listed, length)
}

// The distance between the shapes at two positions, on a scale from 0 to 2.
spec fn apart(stream: [F64], length: Int, a: Int, b: Int) -> F64 {
  opaque

  require 0 < length <= Size.max_items(), 0 <= b <= a <= stream.size - length

  shape.between(stream[a..a + length], stream[b..b + length])
}

pub spec fn direct_score(a: [F64], b: [F64]) -> F64 {
  require a.size == b.size, a.size > 0

  shape.between(a, b) * F64(a.size).sqrt()
}

pub proof fn flat_rule(a: [F64], b: [F64]) {
  require a.size == b.size, a.size > 0

  claim if are_all_equal(a) and are_all_equal(b) { direct_score(a, b) == 0.0 }
  claim if are_all_equal(a) != are_all_equal(b) { direct_score(a, b) == F64(a.size).sqrt() }
}

// That direct comparison never gives a NaN is only tested.
pub proof fn score_range(a: [F64], b: [F64]) {
  require a.size == b.size, a.size > 0

  claim direct_score(a, b).is_nan() or 0.0 <= direct_score(a, b) <= 2.0 * F64(a.size).sqrt()
}

// The stretch started after the warm-up, all of it is in the history, and its precedent is fair.
pub spec fn Profile.is_reportable(self, found: Match) -> Bool {
  found.start >= @warm_up
    and @count - @history <= found.start <= @count - @length
    and has_fair_precedent(found, @length, @history)
}

// The matches are those from before and then the new ones, less any that have left the history.
pub spec fn Profile.has_kept(self, added: [Match], before: Profile) -> Bool {
  identical(@scored.items(), latest(before.scored.items() + added, @history - @length + 1))
}

spec fn has_same_settings(a: Profile, b: Profile) -> Bool {
  a.length == b.length
    and a.history == b.history
    and a.warm_up == b.warm_up
    and identical(a.alarm_level, b.alarm_level)
    and a.past.level_since == b.past.level_since
}
