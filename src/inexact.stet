// Compares and rounds a script's numbers. Floats are a little off for one such as 10% + 20%, and
// that mustn't decide anything, so an error below a trillionth is ignored.

// It's a shade less, since a difference of a whole trillionth can be a little off too.
pub const trillionth = 0.99e-12

// Whether `a` is less than `b` by too much for that to be an error.
pub fn is_below(a: F64, b: F64, margin: F64 = trillionth) -> Bool { b - a >= margin }

pub fn is_same(a: F64, b: F64, margin: F64) -> Bool { (a - b).abs() < margin }

// Returns the nearest whole number. A half goes away from zero.
pub fn round(number: F64) -> F64 {
  whole = number.abs().floor()
  (if is_below(number.abs() - whole, 0.5) { whole } else { whole + 1.0 }).copysign(number)
}
