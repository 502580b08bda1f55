// Expressions whose names and types have been checked, and how they're worked out.
import random
import /src/hall { Hall }
import /src/inexact { Margin, is_below, is_same }
import ./distributions { chance, exponential, log_normal, triangular, uniform }
import ./operation { Operation }
import ./ranges
import ./shortest { shortest }
import ./value { BadValue, Type, Value }

pub type Expression =
  | constant(Value)
  | variable(Size)
  | apply(Operation, List<Expression>)
  | apply_in_range(Operation, List<Expression>, Margin)  // Its operands are checked first.

// `types` are those of the operands.
pub fn Expression.of(
  operation: Operation,
  take operands: List<Expression>,
  types: [Type],
) -> Expression {
  margin = ranges.margin_for(operation, types) else return :apply(operation, operands)
  :apply_in_range(operation, operands, margin)
}

// All that an expression can see. The defaults suit one that's outside any traveler or officer.
pub data Scene {
  now: Int = 0,
  variables: [Value] = [],
  size: Int = 1,
  member: Int = 1,
  hall: read Hall? = none,
}

// Returns the parts that depend on who is asking.
pub fn Expression.personal_parts(self) -> List<Expression> {
  match self {
    :constant(_) => []
    :variable(_) => [self]
    :apply(operation, _) if operation.input is :person => [self]
    :apply(_, operands) | :apply_in_range(_, operands, _) =>
      operands.flat_map(operand => operand.personal_parts())
  }
}

// Whether its value can change just because a desk opens or closes.
pub fn Expression.asks_about_desks(self) -> Bool {
  match self {
    :constant(_) | :variable(_) => false
    :apply(:staffed | :shortest | :shortest_except, _) => true
    :apply(_, operands) | :apply_in_range(_, operands, _) =>
      operands.any(operand => operand.asks_about_desks())
  }
}

pub fn Expression.evaluate(self, scene: Scene, edit rng: random.Rng) -> Value {
  match self {
    :constant(value) => value
    :variable(slot) => scene.variables[slot]
    :apply(:both, operands) => :truth(operands.all(x => x.evaluate(scene, edit rng).as_truth()))
    :apply(:either, operands) => :truth(operands.any(x => x.evaluate(scene, edit rng).as_truth()))
    :apply(:pick, operands) => operands[rng.below(operands.size)].evaluate(scene, edit rng)
    :apply(operation, operands) => {
      values = operands.map(operand => operand.evaluate(scene, edit rng))
      finite(apply(operation, values, scene, edit rng))
    }
    :apply_in_range(operation, operands, margin) => {
      values = operands.map(operand => operand.evaluate(scene, edit rng))
      ranges.check(operation, values, margin)
      finite(apply(operation, values, scene, edit rng))
    }
  }
}

fn finite(value: Value) -> Value {
  if value is :amount(amount) and not amount.is_finite() {
    fail BadValue { message: "the result is too large" }
  }

  value
}

fn apply(operation: Operation, values: [Value], scene: Scene, edit rng: random.Rng) -> Value {
  match operation {
    :add => :amount(values[0].as_amount() + values[1].as_amount())
    :subtract => :amount(values[0].as_amount() - values[1].as_amount())
    :multiply => :amount(values[0].as_amount() * values[1].as_amount())
    :divide => :amount(values[0].as_amount() / values[1].as_amount())
    :negate => :amount(-values[0].as_amount())
    :equal => :truth(are_equal(values[0], values[1]))
    :unequal => :truth(not are_equal(values[0], values[1]))
    :less => :truth(is_below(values[0].as_amount(), values[1].as_amount()))
    :at_most => :truth(not is_below(values[1].as_amount(), values[0].as_amount()))
    :greater => :truth(is_below(values[1].as_amount(), values[0].as_amount()))
    :at_least => :truth(not is_below(values[0].as_amount(), values[1].as_amount()))
    :opposite => :truth(not values[0].as_truth())
    :min => :amount(min(values[0].as_amount(), values[1].as_amount()))
    :max => :amount(max(values[0].as_amount(), values[1].as_amount()))
    :round => :amount(inexact.round(values[0].as_amount()))
    :chance => :truth(chance(values[0].as_amount(), edit rng))
    :uniform => :amount(uniform(values[0].as_amount(), values[1].as_amount(), edit rng))
    :triangular => :amount(
      triangular(values[0].as_amount(), values[1].as_amount(), values[2].as_amount(), edit rng)
    )
    :exponential => :amount(exponential(values[0].as_amount(), edit rng))
    :about => :amount(log_normal(values[0].as_amount(), values[1].as_amount(), edit rng))
    :waiting => :amount(F64(scene.live_hall().lines[values[0].as_thing()].length.level()))
    :staffed => :amount(F64(scene.live_hall().banks[values[0].as_thing()].open_desks()))
    :crowd => :amount(F64(scene.live_hall().areas[values[0].as_thing()].level()))
    :shortest => shortest(scene.live_hall(), values, none)
    :shortest_except => shortest(scene.live_hall(), values[..values.size - 1], values.last())
    :now => :amount(F64(scene.now))
    :size => :amount(F64(scene.size))
    :member => :amount(F64(scene.member))
    :both | :either | :pick => panic("these choose which of their operands to evaluate")
  }
}

fn Scene.live_hall(self) -> read Hall { @hall else panic("only a process can ask about the hall") }

fn are_equal(a: Value, b: Value) -> Bool {
  if a is :amount(amount) { is_same(amount, b.as_amount()) } else { a == b }
}
