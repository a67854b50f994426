import /tests/signals { Signal }

// If `is_sound` were never true, the claims about the closest candidate would say nothing.
test "a real search meets the condition that its proof has" {
  length = each(2, 7)
  var search = Search.new(length, 30)
  for reading in signals.generate(each(Signal.all), 200, 6) {
    search.push(reading)
    claim search.is_sound()
  }
}
