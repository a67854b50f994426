// Which matches the user is told to act on.

import oddest { Profile }
import ./helpers { alerts, fed, spans, watching }

// A sawtooth with a slight wobble at 21, and the same real fault at 23 and at 43.
const readings: List<F64> = List.filled_by(60, i => match i {
  21 => 1.5
  23 | 43 => 9.0
  else => F64(i % 5)
})

// The level is too low, so the wobble raises incident 18, which is open after 23 readings.
fn started(count: Size) -> Profile { fed(watching(0.1), readings[..count]) }

test "a fault just after a change of level is an alert, though it joins an accepted incident" {
  var profile = started(23)
  profile.accept(18)
  profile.set_alarm_level(1.0)
  later = profile.add_all(readings[23..])
  expect alerts(profile.matches()) == [18, 21]
  expect later[0].start == 20 and later[0].score.to_fixed(4) == "0.9557"
  expect later[1].score.to_fixed(4) == "1.9045" and later[1].incident == 18
  expect spans(profile) == ["18 to 26, closed, accepted"]
}

test "a change of level gives an extra alert only if the next alarm joins an incident" {
  (count, expected) = each((23, [18, 21, 41][..]), (35, [18, 41][..]))
  var profile = started(count)
  profile.set_alarm_level(1.0)
  _ = profile.add_all(readings[count..])
  expect alerts(profile.matches()) == expected
  expect spans(profile) == ["18 to 26, closed", "41 to 46, closed"]
}

test "a refused level, or the one in force, is no change" {
  var profile = started(23)
  profile.set_alarm_level(0.1)
  expect profile.set_alarm_level(4.0) fails :alarm_level_out_of_range
  _ = profile.add_all(readings[23..])
  expect alerts(profile.matches()) == [18, 40]
  expect profile.matches() == started(60).matches()
}

test "changing the level and changing it back is a change" {
  var profile = started(23)
  profile.set_alarm_level(1.0)
  profile.set_alarm_level(0.1)
  _ = profile.add_all(readings[23..])
  expect alerts(profile.matches()) == [18, 20, 40]
}
