// Watches a press whose stroke takes 40 readings. Its level and force drift all the time, which
// doesn't matter. Three strokes go wrong in shape, two of them in the same way, while every reading
// stays in range.

import math { pi }
import oddest { Match, Profile }
import random

const stroke_length = 40
const alarm_level = 1.5

// The pressure, from 0 to 1, at a point from 0 to 1 of the way through a stroke.
fn pressure(stroke: Int, phase: F64) -> F64 {
  match stroke {
    31 | 53 => (2.0 * pi * phase).sin().powi(2)  // It bounces.
    44 => min(phase * 1.2, (1.0 - phase) * 6.0)  // It sticks on the way down.
    else => (pi * phase).sin().powi(2)
  }
}

fn sparkline(readings: [F64]) -> Text {
  bars = "▁▂▃▄▅▆▇█".char_list()
  var line = ""
  for reading in readings {
    line.push_char(bars[((reading - 50.0) / 5.0).to_int_clamped(0, 7)])
  }

  line
}

fn print_list(title: Str, profile: Profile, matches: [Match]) {
  Console.print("\n{title}")
  for found in matches {
    readings = profile.stretch(found.start) else panic("a listed stretch is in the history")
    score = found.score.to_fixed(2)
    Console.print("  {sparkline(readings)}  at {found.start}, {score} from {found.precedent}")
  }
}

fn main() {
  var profile = Profile.new(length: stroke_length, history: 2000, alarm_level: alarm_level)
  var rng = random.new(7)
  for position in 0..60 * stroke_length {
    level = 50.0 + F64(position) / 500.0
    force = 32.0 + 3.0 * (F64(position) / 300.0).sin()
    phase = F64(position % stroke_length) / F64(stroke_length)
    reading = level + force * pressure(position / stroke_length, phase) + 0.3 * rng.normal()

    found = profile.add(reading) else continue
    if found.is_alert { Console.print("Reading {position} raises an alert.") }
  }

  print_list("Peaks of the incidents:", profile, profile.incidents().map(incident => incident.peak))
  print_list("Oddest:", profile, profile.oddest(3))
  print_list("Most faithfully repeated:", profile, profile.most_repeated(3))
}
