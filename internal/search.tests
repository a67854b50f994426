import /tests/signals { Signal }

// If `is_sound` were never true, the claims about the closest candidate would say nothing.
test "a real search meets the condition that its proof has" {
  length = each(2, 7)
  var search = Search.new(length, 30)
  for reading in signals.generate(each(Signal.all), 200, 6) {
    search.push(reading)
    claim search.is_sound()
  }
}

// Otherwise the answers would be the same, but every reading would cost history times length.
test "on an ordinary stream, the products rule out every candidate but the closest" {
  length = each(16, 400)
  var search = Search.new(length, 2 * length + 600)
  for reading in signals.generate(each(Signal.noise, :walk, :high_level), 2 * length + 700, 7) {
    search.push(reading)
    candidates = search.stretches.newest() - length + 1
    if candidates <= 0 { continue }

    best = search.nearest()
    expect search.contender_before(candidates, best.distance + tie) == best.index
    expect search.contender_before(best.index, best.distance + tie) is none
  }
}
