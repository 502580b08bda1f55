// The random draws that a script can make.
import random
import /src/inexact
import ./value { BadValue, is_proportion }

pub fn chance(probability: F64, edit rng: random.Rng) -> Bool {
  if not is_proportion(probability) { fail BadValue { message: "a chance runs from 0% to 100%" } }

  rng.float() < probability
}

pub fn uniform(low: F64, high: F64, margin: F64, edit rng: random.Rng) -> F64 {
  if inexact.is_below(high, low, margin) {
    fail BadValue { message: "uniform needs its lower value first" }
  }

  low + (high - low) * rng.float()
}

pub fn triangular(low: F64, likeliest: F64, high: F64, margin: F64, edit rng: random.Rng) -> F64 {
  if inexact.is_below(likeliest, low, margin) or inexact.is_below(high, likeliest, margin) {
    fail BadValue { message: "triangular needs the lowest, likeliest and highest, in that order" }
  }

  // They may be out of order within the margin, and a negative number has no root.
  width = max(high - low, 0.0)
  drawn = rng.float() * width
  if drawn < likeliest - low { return low + (drawn * (likeliest - low)).sqrt() }

  high - ((width - drawn) * max(high - likeliest, 0.0)).sqrt()
}

pub fn exponential(mean: F64, margin: F64, edit rng: random.Rng) -> F64 {
  if inexact.is_below(mean, 0.0, margin) {
    fail BadValue { message: "exponential needs a mean that isn't negative" }
  }

  -mean * (1.0 - rng.float()).ln()
}

// Unlike a normal distribution, this is never negative, and has the long tail of a real task.
pub fn log_normal(mean: F64, deviation: F64, margin: F64, edit rng: random.Rng) -> F64 {
  if not inexact.is_below(0.0, mean, margin) or inexact.is_below(deviation, 0.0, margin) {
    fail BadValue { message: "about needs a mean above zero, and a spread that isn't negative" }
  }

  variance = (1.0 + (deviation / mean).powi(2)).ln()
  mean * (variance.sqrt() * rng.normal() - variance / 2.0).exp()
}
