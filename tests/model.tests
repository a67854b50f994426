// A slow, plain matrix profile, written from the spec's words. It shares no code with the package.

import math
import oddest { Incident, Match, Profile }

fn is_flat(stretch: [F64]) -> Bool { stretch.min() == stretch.max() }

// Gives a stretch mean 0 and standard deviation 1, or makes a flat one all zeros.
fn normalized(stretch: [F64]) -> List<F64> {
  if is_flat(stretch) { return List.filled(stretch.size, 0.0) }

  // The first two steps only keep the sums in range and accurate.
  (_, exponent) = (stretch.map(x => x.abs()).max() else panic("it isn't empty")).frexp()
  shifted = stretch.map(x => x.ldexp(-exponent) - stretch[0].ldexp(-exponent))

  size = F64(stretch.size)
  mean = math.exact_sum(shifted) / size
  deviation = (shifted.sum(x => (x - mean) * (x - mean)) / size).sqrt()
  shifted.map(x => (x - mean) / deviation)
}

fn euclidean(a: [F64], b: [F64]) -> F64 {
  var total = 0.0
  for i in 0..a.size { total += (a[i] - b[i]) * (a[i] - b[i]) }
  total.sqrt()
}

// Every incident that there has ever been, and how many readings have been added.
type Record { length: Int, history: Int, count: Int = 0, incidents: List<Incident> = [] }

fn Record.overlaps(self, start: Int, incident: Incident) -> Bool {
  max(start, incident.start) <= min(start + @length - 1, incident.end)
}

fn Record.sets_aside(self, start: Int) -> Bool {
  @incidents.any(incident => not incident.is_accepted and @overlaps(start, incident))
}

fn Record.listed(self) -> List<Incident> {
  @incidents
    .filter(incident => incident.end >= @count - @history)
    .map(incident => Incident { ..incident, is_open: @overlaps(@count - @length + 1, incident) })
}

fn Record.accept(edit self, start: Int) {
  for edit incident in @incidents {
    if incident.start == start { incident.is_accepted = true }
  }
}

// Adds an alarming match, and returns its incident's start.
fn Record.raise(edit self, found: Match) -> Int {
  end = found.start + @length - 1
  if not (@incidents.last() is some(last) and @overlaps(found.start, last)) {
    @incidents.push(Incident {
      start: found.start,
      end,
      peak: found,
      is_open: true,
      is_accepted: false,
    })
  }

  edit latest = @incidents[@incidents.size - 1]
  latest.end = end
  if not (found.score < latest.peak.score) { latest.peak = found }
  latest.start
}

// Feeds the readings to a profile, and compares each answer with a search of every earlier stretch.
// To save time on a long stream, the answers before position `from` can be left out. Each item of
// `accepts` is a position, and which of the incidents listed after that reading to accept. Each
// item of `levels` is a position, and a level to set just before that reading.
pub fn check_scores(
  readings: [F64],
  length: Int,
  history: Int,
  from: Int = 0,
  level: F64? = none,
  accepts: [(u8, u8)] = [],
  levels: [(u8, F64)] = [],
) {
  rounding = 1e-13 * F64(length).sqrt()
  tie = 1e-9 * F64(length).sqrt()

  var profile = Profile.new(length, history, length, level), shapes = Map<Int, List<F64>>()
  var record = Record { length, history }, in_force = level
  var last_change = -1, last_alarm = -1
  for position, reading in readings {
    for (when, wanted) in levels {
      if when != position { continue }
      before = (profile.matches(), profile.incidents())
      if wanted >= 0.0 and wanted / 2.0 < F64(length).sqrt() {
        profile.set_alarm_level(wanted)
        if in_force != wanted { last_change = position }
        in_force = wanted
      } else {
        expect profile.set_alarm_level(wanted) fails :alarm_level_out_of_range
      }

      expect (profile.matches(), profile.incidents()) == before
      expect profile.alarm_level == in_force
    }

    answer = profile.add(reading)
    start = position + 1 - length
    if start < max(0, from - history) { continue }
    shapes[start] = normalized(readings[start..start + length])
    if position < from { continue }

    expect (answer is none) == (start < length)
    found = answer else continue
    oldest = max(0, position + 1 - history)
    expect found.start == start
    expect found.is_flat == is_flat(readings[start..start + length])
    expect oldest <= found.precedent <= start - length

    record.count = position + 1
    earlier = List.filled_by(start - length + 1 - oldest, i => oldest + i)
    if earlier.all(other => record.sets_aside(other)) {
      for incident in record.listed() { record.accept(incident.start) }
    }

    // A shaped stretch can have a flat precedent only if no candidate is shaped.
    needs_shape = not found.is_flat
      and earlier.any(other => not record.sets_aside(other) and not is_flat(shapes[other]))
    distances = earlier.map(other => {
      if record.sets_aside(other) or (needs_shape and is_flat(shapes[other])) {
        return F64.infinity()
      }

      euclidean(shapes[start], shapes[other])
    })

    closest = distances.min() else panic("there's a candidate")
    expect found.score.is_near(distances[found.precedent - oldest], rounding)
    expect found.score <= closest + tie + rounding

    // A tie goes to the latest.
    expect distances[found.precedent - oldest + 1..].all(later => later > closest + tie - rounding)

    is_alarming = in_force is some(limit) and found.score > limit
    incident = if is_alarming { some(record.raise(found)) } else { none }
    expect found.incident == incident
    expect found.is_alert == (incident == start or (is_alarming and last_alarm < last_change))
    if is_alarming { last_alarm = position }

    listed = record.listed()
    expect profile.incidents() == listed

    for (when, choice) in accepts {
      if when != position or listed.is_empty() { continue }
      chosen = listed[listed.size - 1 - choice % listed.size]
      profile.accept(chosen.start)
      record.accept(chosen.start)
      expect profile.incidents() == record.listed()
    }
  }
}
