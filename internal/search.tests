import /tests/signals { Signal }

// Sets aside the earlier stretches from index `first` on.
fn Search.push_setting_aside(edit self, reading: F64, first: Int) {
  kept = min(@readings().size + 1, @stretches.readings.capacity)
  @push(reading, List.filled_by(max(0, kept - 2 * @stretches.length + 1), index => index >= first))
}

// Sets nothing aside.
fn Search.push_freely(edit self, reading: F64) { @push_setting_aside(reading, Int.max_value()) }

// If `is_sound` were never true, the claims about the closest candidate would say nothing.
test "a real search meets the condition that its proof has" {
  length = each(2, 7)
  var search = Search.new(length, 30)
  for reading in signals.generate(each(Signal.all), 200, 6) {
    search.push_freely(reading)
    claim search.is_sound()
  }
}

// Otherwise the answers would be the same, but every reading would cost history times length.
test "on an ordinary stream, the products rule out every candidate but the closest" {
  length = each(16, 400)
  var search = Search.new(length, 2 * length + 600)
  for reading in signals.generate(each(Signal.noise, :walk, :high_level), 2 * length + 700, 7) {
    search.push_freely(reading)
    if search.earlier_count() == 0 { continue }

    best = search.nearest()
    expect search.contender_before(search.earlier_count(), best.distance + tie) == best.index
    expect search.contender_before(best.index, best.distance + tie) is none
  }
}

// How many candidates have to be compared directly, only to find that they don't beat `best`.
fn Search.count_losers(self, best: Candidate) -> Int {
  var total = 0, end = @earlier_count()
  while @contender_before(end, best.distance - tie) is some(index) and best.distance > tie {
    total += Int(index != best.index)
    end = index
  }

  total
}

test "however clean a cycle is, the products leave few of its repeats to compare" {
  set_time_limit(120s)
  period = each(2, 7, 20)
  noise = F64(10).powi(-each(1..=16))
  var search = Search.new(100, 1000), losers = 0
  for position, jitter in signals.generate(:noise, 1500, 8) {
    search.push_freely(F64(position % period) + noise * jitter)
    if position >= 1000 { losers += search.count_losers(search.nearest()) }
  }

  // Comparing 20 stretches for each reading would cost about as much as the products do.
  expect losers < 20 * 500
}

test "a clean cycle's repeats are ruled out in a short history too" {
  var search = Search.new(100, 400), losers = 0
  for position, jitter in signals.generate(:noise, 500, 8) {
    search.push_freely(F64(position % 2) + 1e-6 * jitter)
    if position >= 400 { losers += search.count_losers(search.nearest()) }
  }

  expect losers < 100
}

test "the products pass over flat stretches, even when the closest shape is farther than they are" {
  var search = Search.new(16, 1000)
  for position in 0..816 {
    search.push_freely(if position == 300 { 1.0 } else if position == 800 { -1.0 } else { 0.0 })
    if position < 800 { continue }

    best = search.nearest()
    expect best.distance > 1.0 and search.stretches.is_same_kind(search.products.likeliest())
    tied = search.products.bar_for(best.distance + tie)
    closer = search.products.bar_for(best.distance - tie)
    expect search.products.contender_before(position - 30, tied) == best.index
    expect search.products.contender_before(best.index, closer) is none
  }
}

test "a crowd of equally distant stretches isn't compared one by one" {
  var search = Search.new(100, 900)
  for position, reading in signals.bumped_hum(1100, each(0.01, 0.5, 50.0)) {
    search.push_freely(reading)
    if position < 1000 { continue }

    best = search.nearest()
    expect search.contender_before(best.index, best.distance - tie) is none
  }
}

test "the products pass over closer stretches that are set aside" {
  var search = Search.new(16, 2000)
  for position, reading in signals.generate(:noise, 400, 1)
      + signals.generate(:exact_cycle, 600, 1) {
    search.push_setting_aside(reading, 385)
    if position < 500 { continue }

    best = search.nearest()
    expect best.index < 385 and search.products.likeliest() == best.index
    bar = search.products.bar_for(best.distance + tie)
    expect search.products.contender_before(position - 30, bar) == best.index
    expect search.products.contender_before(best.index, bar) is none
  }
}

test "a crowd of ties isn't compared one by one when closer stretches are set aside" {
  // The shorter hum fits in one block of candidates.
  hum = each(350, 800)
  var search = Search.new(100, 2000)
  for position in 0..hum + 400 {
    bump = if position >= hum and position % 50 == 0 { 0.5 } else { 0.0 }
    search.push_setting_aside(F64(position % 2) + bump, hum - 99)
    if position < hum { continue }

    best = search.nearest()
    expect best.index < hum - 99
    expect search.contender_before(best.index, best.distance - tie) is none
  }
}

test "if all of its own kind are set aside, a stretch takes the latest that remains" {
  var search = Search.new(4, 100)
  for reading in List.filled(20, 0.0) + signals.generate(:noise, 30, 1) {
    search.push_setting_aside(reading, 14)
  }

  expect search.nearest() == Candidate { index: 13, distance: 1.0 }
}

test "a crowd of ties isn't compared one by one, even if stretches are short" {
  var search = Search.new(4, 2000)
  for position in 0..900 {
    bump = if position >= 800 and position % 4 == 0 { 0.01 } else { 0.0 }
    search.push_setting_aside(F64(position % 2) + bump, 797)
    if position < 800 { continue }

    best = search.nearest()
    expect search.contender_before(best.index, best.distance - tie) is none
  }
}

test "copies of a losing candidate are ruled out, back to a stretch that's very slightly closer" {
  var search = Search.new(20, 1000), readings = signals.bumped_hum(500, 1e-5)
  readings[100] += 1e-7
  for reading in readings[..410] { search.push_setting_aside(reading, 381) }

  best = search.nearest()
  expect best.index == 90 and search.contender_before(371, best.distance + tie) == 90
}
