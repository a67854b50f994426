// Times a profile on several kinds of stream. Its arguments are the length, the history and the
// number of readings. Only the streams with incidents have an alarm level.

import oddest { Profile }
import random

type Stream =
  | noisy_cycle
  | clean_cycle
  | spikes
  | exact_cycle
  | flat
  | rare_blips
  | blips_and_dips
  | ramp
  | jittery_ramp
  | many_incidents
  | long_incident

fn generate(stream: Stream, size: Size, length: Int, history: Int) -> List<F64> {
  var rng = random.new(1), readings = List<F64>()
  for i in 0..size {
    noise = rng.normal()
    readings.push(match stream {
      :noisy_cycle => (F64(i) / 20.0).sin() + 0.1 * noise
      :clean_cycle => F64(i % 5) + 1e-6 * noise
      :spikes => if rng.chance(0.001) { 1e12 } else { noise }
      :exact_cycle => F64(i * i % 127)
      :flat => 3.0
      // A stretch with a blip is exactly as far from every flat one.
      :rare_blips => if i % 11_000 == 10_999 { 4.0 } else { 3.0 }
      // The only shaped stretches in the history are farther from a new one than the flat ones are.
      :blips_and_dips => match i % 14_000 {
        3000 => 4.0
        10_000 => 2.0
        else => 3.0
      }
      :ramp => 0.1 * F64(i)
      // Every stretch is nearly the same shape, and none is exactly.
      :jittery_ramp => F64(i) + 1e-5 * noise
      :many_incidents => F64(i % 2)
        + if i % length == 0 and i / length % 6 == 5 { 3.0 } else { 0.0 }
      :long_incident => F64(i % (2 + i / history % 2))
    })
  }

  readings
}

fn usage() -> u8 {
  Log.line("usage: bench LENGTH HISTORY READINGS")
  2
}

fn main() -> u8 {
  [some(length), some(history), some(size)] =
    Env.args().map(arg => arg.to_int()) else return usage()

  if size == 0 or Size.of(size) is none { return usage() }

  for stream in Stream.all {
    level = if stream is :many_incidents | :long_incident { some(0.5) } else { none }
    var profile = Profile.new(length, history, alarm_level: level), total = 0.0
    readings = generate(stream, size, length, history)
    start = Clock.monotonic()
    for reading in readings {
      if profile.add(reading) is some(found) { total += found.score }
    }

    micros = (Clock.monotonic() - start).float_seconds() * 1e6 / F64(size)
    Console.print(
      "{stream.name.pad_end(14)}{micros.to_fixed(2).pad_start(9)} us a reading, scores total {total.to_fixed(3)}"
    )
  }

  0
}
