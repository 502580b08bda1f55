// The types of a script's values, and how a value becomes a time, a count or a share.
import /src/inexact
import /src/time

pub table Type | phrase: Str {
  number       | "a number"
  duration     | "a duration"
  time         | "a time"
  test         | "a test"
  line         | "a line"
  desk         | "a desk"
  area         | "an area"
}

// An amount is a number, or a duration or a time in milliseconds. It's always finite. A thing is
// a position in the Program's list for its type.
pub type Value = amount(F64) | truth(Bool) | thing(Size)

// An expression has no value, or has one that can't be used.
pub data BadValue { message: Text }

pub fn Value.as_amount(self) -> F64 {
  :amount(amount) = self else panic("the script's types were checked")
  amount
}

pub fn Value.as_truth(self) -> Bool {
  :truth(truth) = self else panic("the script's types were checked")
  truth
}

pub fn Value.as_thing(self) -> Size {
  :thing(index) = self else panic("the script's types were checked")
  index
}

// Rounds a time or a duration to the millisecond.
pub fn Value.as_milliseconds(self) -> Int {
  amount = @as_amount()
  if amount < 0.0 {
    fail BadValue { message: "a time or a duration can't be negative here" }
  }

  time.from_float(amount) else fail BadValue { message: "this is too far in the future" }
}

// Rounds a number to the nearest whole one.
pub fn Value.as_count(self, least: Size) -> Size {
  rounded = inexact.round(@as_amount())
  if rounded < F64(least) { fail BadValue { message: "this has to be at least {least}" } }

  rounded.to_int(least, 1 << 53) else fail BadValue { message: "this is too large to count" }
}

// In hundredths of a percent.
pub type Share = Int where 0 <= it <= 10_000

// Rounds a number to the nearest share.
pub fn Value.as_share(self) -> Share {
  amount = @as_amount()
  if not inexact.is_proportion(amount) { fail BadValue { message: "a share runs from 0% to 100%" } }

  inexact.hundredths_of_percent(amount).to_int(0, 10_000) else panic("it's in range")
}
