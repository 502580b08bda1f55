// Compares and rounds a script's numbers. Floats are a little off for one such as 10% + 20%, and
// that mustn't decide anything, so an error below a trillionth is ignored.
import ./time

// It's a shade less, since a difference of a whole trillionth can be a little off too.
const trillionth = 0.99e-12

// The error to ignore. A number's error grows with any duration that it multiplies, as in
// (10% + 20%) * 8h, so a duration that hasn't been rounded yet needs a wider margin.
pub table Margin | size: F64 {
  usual          | trillionth
  duration       | trillionth * F64(time.hour)
}

// Whether `a` is less than `b` by too much for that to be an error.
pub fn Margin.is_below(self, a: F64, b: F64) -> Bool { b - a >= @size }

pub fn Margin.is_same(self, a: F64, b: F64) -> Bool { (a - b).abs() < @size }

pub fn is_below(a: F64, b: F64) -> Bool { Margin.usual.is_below(a, b) }

pub fn is_same(a: F64, b: F64) -> Bool { Margin.usual.is_same(a, b) }

// Whether it's from 0% to 100%.
pub fn is_proportion(number: F64) -> Bool {
  not is_below(number, 0.0) and not is_below(1.0, number)
}

// Returns the nearest whole number. A half goes away from zero.
pub fn round(number: F64) -> F64 {
  whole = number.abs().floor()
  (if is_below(number.abs() - whole, 0.5) { whole } else { whole + 1.0 }).copysign(number)
}

// Returns a proportion in whole hundredths of a percent. A half is rounded up, even if it's a
// little short, as 66.665% is in floats. The margin is added first, since `round` would get an
// error that had been multiplied by 10,000 too.
pub fn hundredths_of_percent(proportion: F64) -> F64 {
  ((proportion + trillionth) * 10_000.0).round()
}
