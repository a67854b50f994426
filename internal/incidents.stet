// Groups alarming stretches into incidents.

import ../oddest { Incident, Match, NoSuchIncident, belongs_to, is_set_aside }

pub type Incidents {
  pub readonly length: Int,
  pub readonly history: Int,
  // The position of the next stretch to be scored.
  pub readonly next: Int,
  // The incidents that end in the history, oldest first.
  pub readonly listed: List<Incident> = [],
  // Every alarming match that has been returned. It's only for claims, and takes no memory.
  pub readonly alarms: ProofOnly<List<Match>> = proof_only([]),
}
  claim 2 <= @length <= @history / 2 and @length <= @next <= Int.max_value() - @length + 1
  claim every incident in @listed {
    0 <= incident.start <= incident.end - @length + 1 < @next
      and incident.end >= @next + @length - 1 - @history
      and incident.is_open == (@next <= incident.end)
  }

  claim every later in 0..@listed.size {
    every earlier in 0..later { @listed[earlier].end < @listed[later].start }
  }

  // Each ends at a different reading, which bounds the memory.
  claim every index, incident in @listed { incident.end + @listed.size - index < @next + @length }
  claim @listed.size <= @history

  claim every found in @alarms { found.start < @next and not found.score.is_nan() }

  claim every found in @alarms {
    found.start < @next - @history
      or any incident in @listed { belongs_to(found, incident, @length) }
  }

  claim every incident in @listed { oddest.sums_up(incident, @alarms, @length) }

// The first position that will be in the history when the next stretch is scored.
pub spec fn Incidents.oldest(self) -> Int { max(0, @next + @length - @history) }

pub spec fn Incidents.has_candidate(self) -> Bool {
  any start in @oldest()..=@next - @length { not is_set_aside(start, @listed, @length) }
}

pub fn Incidents.new(length: Int, history: Int, warm_up: Int) -> Incidents {
  require 2 <= length <= history / 2, length <= warm_up <= history - length

  Incidents { length, history, next: warm_up }
}

// Returns false if it was accepted already.
pub fn Incidents.accept(edit self, start: Int) -> Bool fails NoSuchIncident {
  claim succeeds == any incident in old @listed { incident.start == start }
  claim if fails or not result { identical(self, old self) }
  claim identical(self, Incidents { ..old self, listed: @listed })
  claim @listed.size == old @listed.size
  claim every index, before in old @listed {
    identical(@listed[index], Incident {
      ..before,
      is_accepted: before.is_accepted or before.start == start,
    })
  }

  index = @listed.find_where(incident => incident.start == start) else fail NoSuchIncident { start }
  if @listed[index].is_accepted { return false }

  @listed[index].is_accepted = true
  true
}

pub fn Incidents.accept_all(edit self) {
  claim identical(self, Incidents { ..old self, listed: @listed })
  claim @listed.size == old @listed.size
  claim every index, before in old @listed {
    identical(@listed[index], Incident { ..before, is_accepted: true })
  }

  for edit incident in @listed { incident.is_accepted = true }
}

// The start of the incident that the next stretch belongs to, if it's alarming. It joins the latest
// one if that's open, and otherwise starts its own.
pub fn Incidents.start_for_next(self) -> Int {
  if @listed.last() is some(latest) and latest.is_open { latest.start } else { @next }
}

// Takes the next stretch's match, which has already been judged.
pub fn Incidents.record(edit self, found: Match) {
  require found.start == @next, @next <= Int.max_value() - @length

  proved require found.incident is none
    or (found.incident == @start_for_next() and not found.score.is_nan())

  claim @length == old @length and @history == old @history and @next == old @next + 1
  claim identical(@alarms, if found.incident is none { old @alarms } else { old @alarms + [found] })
  claim found.incident is none or any incident in @listed { belongs_to(found, incident, @length) }
  claim oddest.are_carried_over(old @listed, @listed, @next + @length - 1 - @history)
  claim every incident in @listed {
    incident.is_accepted
      == any before in old @listed { before.start == incident.start and before.is_accepted }
  }

  // A match makes no difference to what's set aside before it.
  claim every start in (old self).oldest()..=old @next - @length {
    is_set_aside(start, @listed, @length) == is_set_aside(start, old @listed, @length)
  }

  claim every start in 0..=old @next - @length {
    if is_set_aside(start, @listed, @length) { is_set_aside(start, old @listed, @length) }
  }

  end = found.start + @length - 1
  if found.incident is not none {
    open_or_extend(edit @listed, found, end)
    @alarms = proof_only(@alarms + [found])
  } else {
    close_if_passed(edit @listed, found)
  }

  drop_if_ended_by(edit @listed, end - @history)
  @next += 1
}

// Adds an alarming stretch, whose last reading is at `end`, to the incident that its match names.
fn open_or_extend(edit listed: List<Incident>, found: Match, end: Int) {
  if edit listed.last() is some(latest) and found.incident == latest.start {
    latest.end = end
    if found.score >= latest.peak.score { latest.peak = found }
  } else {
    listed.push(Incident {
      start: found.start,
      end,
      peak: found,
      is_open: true,
      is_accepted: false,
    })
  }
}

// Closes the latest incident, once no stretch after this quiet one could overlap it.
fn close_if_passed(edit listed: List<Incident>, found: Match) {
  if edit listed.last() is some(latest) { latest.is_open = found.start < latest.end }
}

// Incidents end at different readings, so only the oldest can have just left the history.
fn drop_if_ended_by(edit listed: List<Incident>, position: Int) {
  if listed.first() is some(oldest) and oldest.end <= position { _ = listed.remove(0) }
}
