// The random draws that a script can make. ranges.stet checks their operands first.
import random

pub fn chance(probability: F64, edit rng: random.Rng) -> Bool { rng.float() < probability }

pub fn uniform(low: F64, high: F64, edit rng: random.Rng) -> F64 {
  low + (high - low) * rng.float()
}

pub fn triangular(low: F64, likeliest: F64, high: F64, edit rng: random.Rng) -> F64 {
  // They may be out of order within the margin, and a negative number has no root.
  width = max(high - low, 0.0)
  drawn = rng.float() * width
  if drawn < likeliest - low { return low + (drawn * (likeliest - low)).sqrt() }

  high - ((width - drawn) * max(high - likeliest, 0.0)).sqrt()
}

pub fn exponential(mean: F64, edit rng: random.Rng) -> F64 { -mean * (1.0 - rng.float()).ln() }

// Unlike a normal distribution, this is never negative, and has the long tail of a real task.
pub fn log_normal(mean: F64, deviation: F64, edit rng: random.Rng) -> F64 {
  variance = (1.0 + (deviation / mean).powi(2)).ln()
  mean * (variance.sqrt() * rng.normal() - variance / 2.0).exp()
}
