// Streams whose events are a little over a stretch apart, so that they stay hard at any length. In
// a long stretch, the streams in signals.tests always have a spike, and are never flat.

import math { tau }
import random

pub type Pattern =
  | high_wave
  | lone_spike
  | modest_spike
  | spike_in_hum
  | blip
  | square
  | stairs
  | idle_spells
  | fade
  | swell

// The first event is at this position, and they come every `length + 2` readings.
pub const first_event = 2

pub fn generate(pattern: Pattern, size: Size, length: Int) -> List<F64> {
  var rng = random.new(5)
  List.filled_by(size, i => {
    noise = rng.normal()
    time = F64(i) / F64(length)
    cycle = (i - first_event).floor_div(length + 2)
    phase = (i - first_event).floor_mod(length + 2)
    match pattern {
      :high_wave => 1e12 + (tau * time).sin()
      :lone_spike => if phase == 0 { 1e9 } else { noise }
      // When this one leaves, errors are magnified to a little under the limit.
      :modest_spike => if phase == 0 { 150.0 } else { noise }
      // A sum of many equal terms keeps rounding the same way.
      :spike_in_hum => if phase == 0 { 1e4 } else if i % 2 == 0 { 0.1 } else { 0.7 }
      :blip => if phase == 0 { 0.7 } else { 0.1 }
      :square => if phase < length / 3 { 0.7 } else { 0.1 }
      :stairs => 0.3 * F64(cycle)
      :idle_spells => if cycle % 2 == 0 { 0.1 } else { noise }
      :fade => (-20.0 * time).exp() * (1.0 + 0.01 * noise)
      :swell => (20.0 * time).exp()
    }
  })
}
