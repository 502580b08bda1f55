// What a division or a random draw needs of its operands.
//
// Only these checks see a duration before it's rounded to the millisecond, so only they need to
// know which margin to allow. A comparison gets whole milliseconds, and any margin would do for
// those.
import /src/inexact { Margin }
import ./operation { Operation }
import ./value { BadValue, Type, Value }

// Returns the margin to check the operands with, or none if the operation takes any of their type.
pub fn margin_for(operation: Operation, operands: [Type]) -> Margin? {
  checked = match operation {
    :divide => operands[1]
    :chance | :uniform | :triangular | :exponential | :about => operands[0]
    else => return none
  }

  if checked is :duration { Margin.duration } else { Margin.usual }
}

pub fn check(operation: Operation, operands: [Value], margin: Margin) {
  first = operands[0].as_amount()
  last = operands[operands.size - 1].as_amount()
  message = match operation {
    :divide if margin.is_same(last, 0.0) => "this divides by zero"
    :chance if not inexact.is_proportion(first) => "a chance runs from 0% to 100%"
    :uniform if not are_in_order(operands, margin) => "uniform needs its lower value first"
    :triangular if not are_in_order(operands, margin) =>
      "triangular needs the lowest, likeliest and highest, in that order"
    :exponential if margin.is_below(first, 0.0) => "exponential needs a mean that isn't negative"
    :about if not margin.is_below(0.0, first) or margin.is_below(last, 0.0) =>
      "about needs a mean above zero, and a spread that isn't negative"
    else => return
  }

  fail BadValue { message }
}

fn are_in_order(operands: [Value], margin: Margin) -> Bool {
  for at in 1..operands.size {
    if margin.is_below(operands[at].as_amount(), operands[at - 1].as_amount()) { return false }
  }

  true
}
