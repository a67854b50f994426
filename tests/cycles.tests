// Checks README.md's advice on watching a machine that has a cycle.

import oddest { Match, Profile }
import ./helpers { alerts }

const squares: List<F64> = List.filled_by(40, i => F64(i * i % 41))

// Runs a machine for `count` more readings. Those at the positions in `faults` are 100 too high.
fn run(edit profile: Profile, cycle: [F64], count: Size, faults: [Int] = []) -> List<Match> {
  positions = List.filled_by(count, i => profile.count + i)
  profile.add_all(
    positions.map(i => cycle[i % cycle.size] + if faults.has(i) { 100.0 } else { 0.0 })
  )
}

fn spaced(first: Int, gap: Int, count: Size) -> List<Int> {
  List.filled_by(count, i => first + i * gap)
}

test "a fault in every cycle of the history leaves alerts that outlast its repair" {
  var profile = Profile.new(4, 400, 44, 0.1)
  heard = alerts(run(edit profile, squares, 4800, spaced(420, 40, 10)))
  expect heard.size == 63 and heard.last() == 2881

  // They stop at the same point if it's never repaired.
  var unrepaired = Profile.new(4, 400, 44, 0.1)
  expect alerts(run(edit unrepaired, squares, 4800, spaced(420, 40, 110))) == heard
}

test "accepting the first false incident can be enough to end them" {
  var profile = Profile.new(4, 400, 44, 0.1)
  heard = alerts(run(edit profile, squares, 840, spaced(420, 40, 10)))
  expect heard.size == 11 and heard.last() == 815
  profile.accept(815)
  expect alerts(run(edit profile, squares, 4800 - 840)).is_empty()
}

fn alerts_with(history: Int, warm_up: Int, faults: [Int]) -> List<Int> {
  var profile = Profile.new(4, history, warm_up, 0.1)
  alerts(run(edit profile, squares, 2000, faults))
}

test "a short warm-up or a short history gives false alerts" {
  expect alerts_with(400, 16, []).size == 19
  expect alerts_with(400, 44, []).is_empty()
  expect alerts_with(83, 44, [420]).size == 7
  expect alerts_with(100, 44, [420]) == [417]
}

test "false alerts don't stop by themselves if the rest of the cycle is all one shape" {
  var profile = Profile.new(4, 100, 16, 0.1)
  expect alerts(run(edit profile, List.filled_by(40, i => F64(i)), 8001)) == spaced(37, 40, 200)
}

type Length = Int where 2 <= it <= 8
type Period = Int where 2 <= it <= 30
type Form = rough | few_values | sawtooth | triangle | rest_and_stroke

fn cycle_of(form: Form, period: Period, values: [u8; 30]) -> List<F64> {
  List.filled_by(period, i => {
    phase = (i + values[0]) % period
    match form {
      :rough => F64(values[i])
      :few_values => F64(values[i] % 3)
      :sawtooth => F64(phase)
      :triangle => F64(min(phase, period - phase))
      :rest_and_stroke => F64(max(0, phase - period / 2))
    }
  })
}

test "with the advised warm-up and history, only stretches that hold the fault are alarming" (
  form: Form,
  period: Period,
  values: [u8; 30],
  length: Length,
  wait: u8,
  span: u8,
) {
  extra = each(0, Int(span % 60))
  history = 2 * period + 5 * length + extra
  first = period + length + wait % 100
  var profile = Profile.new(length, history, period + length, 1e-6)
  matches = run(
    edit profile,
    cycle_of(form, period, values),
    first + 2 * history,
    spaced(first, 1, 1 + extra),
  )
  expect matches.all(
    found => found.incident is none or first - length < found.start <= first + extra
  )
}

// Runs a healthy machine, and accepts each incident from after the repair once it has closed.
fn run_accepting(edit profile: Profile, cycle: [F64], count: Size, repair: Int) {
  for _ in 0..count {
    _ = run(edit profile, cycle, 1)
    for incident in profile.incidents() {
      if incident.start >= repair and not incident.is_open { profile.accept(incident.start) }
    }
  }
}

type Cause = short_warm_up | short_history | fault_in_every_cycle

test "the advised steps end false alerts, whatever set them off" (
  form: Form,
  period: Period,
  values: [u8; 30],
  length: Length,
  cause: Cause,
) {
  cycle = cycle_of(form, period, values)
  round = period + 2 * length
  (history, warm_up, faults) = match cause {
    :short_warm_up => (10 * round, Int(length), 0)
    :short_history => (round, period + length, 1)
    :fault_in_every_cycle => (10 * round, period + length, 10 * round / period)
  }

  var profile = Profile.new(length, history, warm_up, 1e-6)
  repair = 2 * round + faults * period
  _ = run(edit profile, cycle, repair, spaced(2 * round, period, faults))

  run_accepting(edit profile, cycle, 3 * round, repair)
  if profile.incidents()
      .any(incident => incident.is_open and incident.end - incident.start > round) {
    profile = Profile.new(length, 2 * period + 5 * length, period + length, 1e-6)
  }

  expect run(edit profile, cycle, 3 * round).all(found => found.incident is none)
}

// A machine that rests for `rest` readings in each cycle of 20, and stops there at 200.
fn stopped(length: Int, rest: Int) -> List<Match> {
  var profile = Profile.new(length, 400, 44, 0.01)
  profile.add_all(List.filled_by(400, i => if i < 200 {
    F64(max(0, i % 20 + 1 - rest))
  } else {
    0.0
  }))
}

test "a stop is an alert only if the length is over the longest normal rest" {
  expect alerts(stopped(12, rest: 11)) == [200]

  length = each(2..=20)
  rest = each(2, 11, 19)
  matches = stopped(length, rest)
  expect alerts(matches).size == Int(length > rest)
  expect matches.first_where(found => found.start == 200)?.score
    == if length > rest { F64(length).sqrt() } else { 0.0 }
}
