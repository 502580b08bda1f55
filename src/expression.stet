// Expressions whose names and types have been checked, and how they're worked out.
import random
import ./hall { Hall }
import ./inexact { is_below, is_same, trillionth }
import ./time

pub table Type | phrase: Str {
  number       | "a number"
  duration     | "a duration"
  time         | "a time"
  test         | "a test"
  line         | "a line"
  desk         | "a desk"
  area         | "an area"
}

// The error to ignore in an amount of this type. A number's error grows with any duration that it
// multiplies, as in (10% + 20%) * 8h, so a duration's margin is a trillionth of an hour.
fn Type.margin(self) -> F64 {
  if self is :duration { trillionth * F64(time.hour) } else { trillionth }
}

// An amount is a number, or a duration or a time in milliseconds. It's always finite. A thing is
// a position in the Program's list for its type.
pub type Value = amount(F64) | truth(Bool) | thing(Size)

pub type Expression =
  | constant(Value)
  | variable(Size)
  | apply(Operation, List<Expression>, Type)  // The type is the last operand's, if there are any.

// What an operation depends on, apart from its operands.
pub type Input = nothing | chance | clock | person | hall

pub type Form = operator | function | word

pub table Operation | form: Form | input: Input {
  add               | :operator  | :nothing
  subtract          | :operator  | :nothing
  multiply          | :operator  | :nothing
  divide            | :operator  | :nothing
  negate            | :operator  | :nothing
  equal             | :operator  | :nothing
  unequal           | :operator  | :nothing
  less              | :operator  | :nothing
  at_most           | :operator  | :nothing
  greater           | :operator  | :nothing
  at_least          | :operator  | :nothing
  both              | :operator  | :nothing
  either            | :operator  | :nothing
  opposite          | :operator  | :nothing
  min               | :function  | :nothing
  max               | :function  | :nothing
  round             | :function  | :nothing
  chance            | :function  | :chance
  pick              | :function  | :chance
  uniform           | :function  | :chance
  triangular        | :function  | :chance
  exponential       | :function  | :chance
  about             | :function  | :chance
  waiting           | :function  | :hall
  staffed           | :function  | :hall
  crowd             | :function  | :hall
  shortest          | :function  | :hall
  shortest_except   | :operator  | :hall
  now               | :word      | :clock
  size              | :word      | :person
  member            | :word      | :person
}

// All that an expression can see. The defaults suit one that's outside any traveler or officer.
pub data Scene {
  now: Int = 0,
  variables: [Value] = [],
  size: Int = 1,
  member: Int = 1,
  hall: read Hall? = none,
}

// An expression has no value, or has one that can't be used.
pub data BadValue { message: Text }

pub fn Value.as_amount(self) -> F64 {
  :amount(amount) = self else panic("the script's types were checked")
  amount
}

pub fn Value.as_truth(self) -> Bool {
  :truth(truth) = self else panic("the script's types were checked")
  truth
}

pub fn Value.as_thing(self) -> Size {
  :thing(index) = self else panic("the script's types were checked")
  index
}

// Rounds a time or a duration to the millisecond.
pub fn Value.as_milliseconds(self) -> Int {
  amount = @as_amount()
  if amount < 0.0 {
    fail BadValue { message: "a time or a duration can't be negative here" }
  }

  time.from_float(amount) else fail BadValue { message: "this is too far in the future" }
}

// Rounds a number to the nearest whole one.
pub fn Value.as_count(self, least: Size) -> Size {
  rounded = inexact.round(@as_amount())
  if rounded < F64(least) { fail BadValue { message: "this has to be at least {least}" } }

  rounded.to_int(least, 1 << 53) else fail BadValue { message: "this is too large to count" }
}

// In hundredths of a percent.
pub type Share = Int where 0 <= it <= 10_000

// A half is rounded up, even if it's a little short, as 66.665% is in floats.
pub fn Value.as_share(self) -> Share {
  amount = @as_amount()
  if not is_proportion(amount) { fail BadValue { message: "a share runs from 0% to 100%" } }

  ((amount + trillionth) * 10_000.0).round().to_int(0, 10_000) else panic("it's in range")
}

fn is_proportion(amount: F64) -> Bool { not is_below(amount, 0.0) and not is_below(1.0, amount) }

// Returns the parts that depend on who is asking.
pub fn Expression.personal_parts(self) -> List<Expression> {
  match self {
    :constant(_) => []
    :apply(operation, operands, _) if operation.input is not :person =>
      operands.flat_map(operand => operand.personal_parts())
    :variable(_) | :apply(_, _, _) => [self]
  }
}

// Whether its value can change just because a desk opens or closes.
pub fn Expression.asks_about_desks(self) -> Bool {
  :apply(operation, operands, _) = self else return false
  operation is :staffed | :shortest | :shortest_except
    or operands.any(operand => operand.asks_about_desks())
}

pub fn Expression.evaluate(self, scene: Scene, edit rng: random.Rng) -> Value {
  match self {
    :constant(value) => value
    :variable(slot) => scene.variables[slot]
    :apply(:both, operands, _) => :truth(operands.all(x => x.evaluate(scene, edit rng).as_truth()))
    :apply(:either, operands, _) =>
      :truth(operands.any(x => x.evaluate(scene, edit rng).as_truth()))
    :apply(:pick, operands, _) => operands[rng.below(operands.size)].evaluate(scene, edit rng)
    :apply(operation, operands, operand_type) => {
      values = operands.map(operand => operand.evaluate(scene, edit rng))
      value = apply(operation, values, operand_type.margin(), scene, edit rng)
      if value is :amount(amount) and not amount.is_finite() {
        fail BadValue { message: "the result is too large" }
      }

      value
    }
  }
}

fn apply(
  operation: Operation,
  values: [Value],
  margin: F64,
  scene: Scene,
  edit rng: random.Rng,
) -> Value {
  match operation {
    :add => :amount(values[0].as_amount() + values[1].as_amount())
    :subtract => :amount(values[0].as_amount() - values[1].as_amount())
    :multiply => :amount(values[0].as_amount() * values[1].as_amount())
    :divide => :amount(divide(values[0].as_amount(), values[1].as_amount(), margin))
    :negate => :amount(-values[0].as_amount())
    :equal => :truth(are_equal(values[0], values[1], margin))
    :unequal => :truth(not are_equal(values[0], values[1], margin))
    :less => :truth(is_below(values[0].as_amount(), values[1].as_amount(), margin))
    :at_most => :truth(not is_below(values[1].as_amount(), values[0].as_amount(), margin))
    :greater => :truth(is_below(values[1].as_amount(), values[0].as_amount(), margin))
    :at_least => :truth(not is_below(values[0].as_amount(), values[1].as_amount(), margin))
    :opposite => :truth(not values[0].as_truth())
    :min => :amount(min(values[0].as_amount(), values[1].as_amount()))
    :max => :amount(max(values[0].as_amount(), values[1].as_amount()))
    :round => :amount(inexact.round(values[0].as_amount()))
    :chance => :truth(chance(values[0].as_amount(), edit rng))
    :uniform => :amount(uniform(values[0].as_amount(), values[1].as_amount(), margin, edit rng))
    :triangular => :amount(
      triangular(
        values[0].as_amount(),
        values[1].as_amount(),
        values[2].as_amount(),
        margin,
        edit rng,
      )
    )
    :exponential => :amount(exponential(values[0].as_amount(), margin, edit rng))
    :about => :amount(log_normal(values[0].as_amount(), values[1].as_amount(), margin, edit rng))
    :waiting => :amount(F64(scene.live_hall().lines[values[0].as_thing()].length.level()))
    :staffed => :amount(F64(scene.live_hall().banks[values[0].as_thing()].open_desks()))
    :crowd => :amount(F64(scene.live_hall().areas[values[0].as_thing()].level()))
    :shortest => shortest(scene.live_hall(), values, none)
    :shortest_except => shortest(scene.live_hall(), values[..values.size - 1], values.last())
    :now => :amount(F64(scene.now))
    :size => :amount(F64(scene.size))
    :member => :amount(F64(scene.member))
    :both | :either | :pick => panic("these choose which of their operands to evaluate")
  }
}

fn Scene.live_hall(self) -> read Hall { @hall else panic("only a process can ask about the hall") }

spec fn is_staffed(hall: Hall, line: Value) -> Bool {
  line is :thing(index) and hall.has_open_desk(index)
}

// A tie goes to the line that's listed first.
fn shortest(hall: Hall, lines: [Value], avoided: Value?) -> Value {
  claim lines.has(result)

  // Nobody is sent to a line with no open desk while a listed line has one.
  claim if lines.any(line => is_staffed(hall, line)) { is_staffed(hall, result) }

  // The avoided line only beats one that has no open desk, and only if it has one itself.
  claim every other in lines {
    if result == avoided and other != result {
      is_staffed(hall, result) and not is_staffed(hall, other)
    }
  }

  lines.min_by(line => {
    (is_unstaffed, length) = hall.prospect(line.as_thing())
    (is_unstaffed, line == avoided, length)
  }) else panic("a call has an operand")
}

fn are_equal(a: Value, b: Value, margin: F64) -> Bool {
  if a is :amount(amount) { is_same(amount, b.as_amount(), margin) } else { a == b }
}

fn divide(dividend: F64, divisor: F64, margin: F64) -> F64 {
  if is_same(divisor, 0.0, margin) { fail BadValue { message: "this divides by zero" } }

  dividend / divisor
}

fn chance(probability: F64, edit rng: random.Rng) -> Bool {
  if not is_proportion(probability) { fail BadValue { message: "a chance runs from 0% to 100%" } }

  rng.float() < probability
}

fn uniform(low: F64, high: F64, margin: F64, edit rng: random.Rng) -> F64 {
  if is_below(high, low, margin) {
    fail BadValue { message: "uniform needs its lower value first" }
  }

  low + (high - low) * rng.float()
}

fn triangular(low: F64, likeliest: F64, high: F64, margin: F64, edit rng: random.Rng) -> F64 {
  if is_below(likeliest, low, margin) or is_below(high, likeliest, margin) {
    fail BadValue { message: "triangular needs the lowest, likeliest and highest, in that order" }
  }

  // They may be out of order within the margin, and a negative number has no root.
  width = max(high - low, 0.0)
  drawn = rng.float() * width
  if drawn < likeliest - low { return low + (drawn * (likeliest - low)).sqrt() }

  high - ((width - drawn) * max(high - likeliest, 0.0)).sqrt()
}

fn exponential(mean: F64, margin: F64, edit rng: random.Rng) -> F64 {
  if is_below(mean, 0.0, margin) {
    fail BadValue { message: "exponential needs a mean that isn't negative" }
  }

  -mean * (1.0 - rng.float()).ln()
}

// Unlike a normal distribution, this is never negative, and has the long tail of a real task.
fn log_normal(mean: F64, deviation: F64, margin: F64, edit rng: random.Rng) -> F64 {
  if not is_below(0.0, mean, margin) or is_below(deviation, 0.0, margin) {
    fail BadValue { message: "about needs a mean above zero, and a spread that isn't negative" }
  }

  variance = (1.0 + (deviation / mean).powi(2)).ln()
  mean * (variance.sqrt() * rng.normal() - variance / 2.0).exp()
}
