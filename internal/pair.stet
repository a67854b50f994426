// What a running product holds for a pair of stretches, whether it's coarse or fine.
//
// A pair's likeness is -distance^2 / 2, which for two shapes is their dot product less 1. It runs
// from 0 if they're the same to -2 if they're opposite. A product's error is an estimate of how far
// its likeness may be from that of a direct comparison.

import ./shape { Shape, Stretch }

// The likeness of a flat stretch and a shaped one is at most this. It's well below that of opposite
// shapes, so a search passes over the other kind as quickly as it does distant stretches.
pub const mixed_likeness = -3.0

pub fn likeness_at(distance: F64) -> F64 { -(distance * distance) / 2.0 }

pub fn direct_likeness(a: Shape, b: Stretch) -> F64 {
  require a.is_flat() or a.items.size == b.readings.size

  if a.is_flat() != b.scaling.is_flat { return mixed_likeness }
  likeness_at(shape.distance(a, b))
}

// What rescales the readings that a stretch shares with the one before it, or 0 if either is flat.
// It can overflow, which forces a fresh product.
pub fn carry_between(earlier: Stretch, later: Stretch) -> F64 {
  unless_tiny(later.scaling.gain_over(earlier.scaling))
}

// A factor this small leaves far less in a product than rounding does, and multiplying by it can be
// very slow.
pub fn unless_tiny(factor: F64) -> F64 {
  if factor.abs() < 1e-100 { 0.0 } else { factor }
}
