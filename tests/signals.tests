// Streams for the tests, most of which are hard on running dot products.

import random

pub type Signal =
  | noise
  | walk
  | high_level
  | spikes
  | changing_scale
  | idle_spells
  | exact_cycle
  | almost_exact_cycle
  | near_ties
  | ramp
  | decay
  | last_bit
  | settling

pub fn generate(signal: Signal, size: Size, seed: Int) -> List<F64> {
  var rng = random.new(seed), readings = List<F64>(), level = 0.0, scale = 1.0
  for i in 0..size {
    noise = rng.normal()
    level += noise
    if rng.chance(0.02) { scale = F64(10).powi(rng.between(-300, 300)) }
    readings.push(match signal {
      :noise => noise
      :walk => level
      :high_level => 1e12 + noise
      :spikes => if rng.chance(0.03) { F64(10).powi(rng.between(1, 18)) } else { noise }
      :changing_scale => scale * noise
      :idle_spells => if scale < 1.0 { 0.1 } else { noise }
      :exact_cycle => F64(i * i % 13)
      :almost_exact_cycle => F64(i * i % 13) + 1e-7 * noise
      // Earlier cycles differ by about a tie, whether they're close to the newest or a bump away.
      :near_ties => F64(i * i % 5)
        + 3e-9 * noise
        + if rng.chance(0.05) { rng.normal() } else { 0.0 }
      :ramp => 0.1 * F64(i)
      :decay => F64(0.3).powi(i % 50) * (1.0 + 0.01 * noise)
      :last_bit => if rng.chance(0.1) { F64(0.1).nextafter(1.0) } else { 0.1 }
      // Each blip is followed by a decay through the subnormal numbers, to 0.
      :settling => if i % 90 == 0 { noise } else { 1e-306 * F64(0.6).powi(i % 90) }
    })
  }

  readings
}

// An exact hum with one bump, 100 readings from the end. Every second stretch before the bump is
// equally far from one that holds it.
pub fn bumped_hum(size: Size, bump: F64, level: F64 = 0.0) -> List<F64> {
  List.filled_by(size, i => level + F64(i % 2) + if i == size - 100 { bump } else { 0.0 })
}

// A sawtooth with the same fault at 21 and at 41.
pub fn two_faults() -> List<F64> {
  List.filled_by(60, i => if i == 21 or i == 41 { 9.0 } else { F64(i % 5) })
}

// A sawtooth that rises until 20, and falls from then on.
pub fn reversal() -> List<F64> {
  List.filled_by(44, i => F64(if i < 20 { i % 4 } else { 3 - i % 4 }))
}

pub fn blips(size: Size, positions: [Int]) -> List<F64> {
  List.filled_by(size, i => if positions.has(i) { 1.0 } else { 0.0 })
}

// A sawtooth, or an idle stream if the period is 1, with a bad reading after each wait.
pub fn faulty(period: Int, faults: [(u8, i8)]) -> List<F64> {
  var readings = List<F64>()
  for (wait, height) in faults {
    for _ in 0..wait % 30 { readings.push(F64(readings.size % period)) }
    readings.push(F64(height % 4))
  }

  readings
}
