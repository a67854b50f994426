// Carries what the search proves about the history over to positions in the stream.

part of oddest

proof fn matches_stay_right(before: Past, after: Past, length: Int, history: Int) {
  require before.incidents.size == before.stream.size, after.stream.size > 0
  require before.estimate_has_held or not after.estimate_has_held

  spec reading = after.stream[after.stream.size - 1]

  require identical(after.stream, before.stream + [reading])
  require every at, listed in before.incidents { identical(after.incidents.get(at), some(listed)) }

  claim stays_right(before, after, length, history)

  prove every found: Match {
    if before.has_right_precedent(found, length, history) {
      after.has_right_precedent(found, length, history)
    }
  } by {
    listed = before.incidents_at(found, length)
    later_readings_change_nothing(found, before.stream, reading, listed, length, history)
  }
}

proof fn later_readings_change_nothing(
  found: Match,
  stream: [F64],
  reading: F64,
  listed: [Incident],
  length: Int,
  history: Int,
) {
  claim if keeps_to_its_kind(found, stream, listed, length, history) {
    keeps_to_its_kind(found, stream + [reading], listed, length, history)
  }

  claim if is_closest(found, stream, listed, length, history) {
    is_closest(found, stream + [reading], listed, length, history)
  }

  if 0 < length <= Size.max_items() and found.start + length <= stream.size {
    prove every other in 0..=found.start {
      identical(
        apart(stream + [reading], length, found.start, other),
        apart(stream, length, found.start, other),
      )
    }

    prove every other in 0..=found.start {
      competes(stream + [reading], listed, length, found.start, other)
        == competes(stream, listed, length, found.start, other)
    }
  }
}

proof fn nearest_is_closest(
  search: Search,
  nearest: Candidate,
  found: Match,
  stream: [F64],
  listed: [Incident],
) {
  spec length = search.length()
  spec oldest = stream.size - search.readings().size

  require identical(search.readings(), latest(stream, search.history()))
  require 0 <= nearest.index < search.earlier_count()
  require every index in 0..search.earlier_count() {
    search.aside()[index] == is_set_aside(oldest + index, listed, length)
  }

  require identical(nearest.distance, search.distance_to(nearest.index))
  require found.start == stream.size - length, found.precedent == oldest + nearest.index

  claim if search.keeps_to_its_kind(nearest) {
    keeps_to_its_kind(found, stream, listed, length, search.history())
  }

  claim if search.is_nearest(nearest) {
    is_closest(found, stream, listed, length, search.history())
  }

  prove every index in 0..search.earlier_count() {
    identical(search.distance_to(index), apart(stream, length, found.start, oldest + index))
      and search.competes(index) == competes(stream, listed, length, found.start, oldest + index)
  }

  prove every other in oldest..=found.start - length {
    identical(search.distance_to(other - oldest), apart(stream, length, found.start, other))
      and search.competes(other - oldest) == competes(stream, listed, length, found.start, other)
  }
}
