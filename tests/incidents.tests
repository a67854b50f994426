import oddest { Profile }

test "an alarm level is from 0 to below twice the square root of the length" {
  level = each(0.0, 3.99)
  expect Profile.new(4, 100, alarm_level: level).alarm_level == level
  expect Profile.new(4, 100).alarm_level is none

  bad = each(-0.1, 4.0, F64.nan(), F64.infinity())
  expect Profile.new(4, 100, alarm_level: bad) fails :alarm_level_out_of_range
}

test "the alarm level is checked after the other settings" {
  expect Profile.new(1, 100, alarm_level: -1.0) fails :length_too_short
  expect Profile.new(4, 7, alarm_level: -1.0) fails :history_too_short
  expect Profile.new(4, 100, 3, -1.0) fails :warm_up_out_of_range
}
