// Times a profile on several kinds of stream. Its arguments are the length, the history and the
// number of readings.

import oddest { Profile }
import random

type Stream =
  | noisy_cycle
  | spikes
  | exact_cycle
  | flat
  | rare_blips
  | blips_and_dips
  | ramp
  | jittery_ramp

fn generate(stream: Stream, size: Size) -> List<F64> {
  var rng = random.new(1), readings = List<F64>()
  for i in 0..size {
    noise = rng.normal()
    readings.push(match stream {
      :noisy_cycle => (F64(i) / 20.0).sin() + 0.1 * noise
      :spikes => if rng.chance(0.001) { 1e12 } else { noise }
      :exact_cycle => F64(i * i % 127)
      :flat => 3.0
      // A stretch with a blip is exactly as far from every flat one.
      :rare_blips => if i % 11_000 == 10_999 { 4.0 } else { 3.0 }
      // The only shaped stretches in the history are farther from a new one than the flat ones are.
      :blips_and_dips => match i % 14_000 {
        3000 => 4.0
        10_000 => 2.0
        else => 3.0
      }
      :ramp => 0.1 * F64(i)
      // This is the worst case. Every stretch is nearly the same shape, and none is exactly.
      :jittery_ramp => F64(i) + 1e-5 * noise
    })
  }

  readings
}

fn usage() -> u8 {
  Log.line("usage: bench LENGTH HISTORY READINGS")
  2
}

fn main() -> u8 {
  [some(length), some(history), some(size)] =
    Env.args().map(arg => arg.to_int()) else return usage()

  if size == 0 or Size.of(size) is none { return usage() }

  for stream in Stream.all {
    readings = generate(stream, size)
    var profile = Profile.new(length, history), total = 0.0
    start = Clock.monotonic()
    for reading in readings {
      if profile.add(reading) is some(found) { total += found.score }
    }

    micros = (Clock.monotonic() - start).float_seconds() * 1e6 / F64(size)
    Console.print(
      "{stream.name.pad_end(13)}{micros.to_fixed(2).pad_start(9)} us a reading, scores total {total.to_fixed(3)}"
    )
  }

  0
}
