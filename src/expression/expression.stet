// Expressions whose names and types have been checked, and how they're worked out.
import random
import /src/hall { Hall }
import /src/inexact { is_below, is_same, trillionth }
import ./distributions
import ./operation { Operation }
import ./shortest { shortest }
import ./value { BadValue, Type, Value }

pub type Expression =
  | constant(Value)
  | variable(Size)
  // The type is the last operand's, if there are any.
  | apply(Operation, List<Expression>, Type)

// All that an expression can see. The defaults suit one that's outside any traveler or officer.
pub data Scene {
  now: Int = 0,
  variables: [Value] = [],
  size: Int = 1,
  member: Int = 1,
  hall: read Hall? = none,
}

// Returns the parts that depend on who is asking.
pub fn Expression.personal_parts(self) -> List<Expression> {
  match self {
    :constant(_) => []
    :apply(operation, operands, _) if operation.input is not :person =>
      operands.flat_map(operand => operand.personal_parts())
    :variable(_) | :apply(_, _, _) => [self]
  }
}

// Whether its value can change just because a desk opens or closes.
pub fn Expression.asks_about_desks(self) -> Bool {
  :apply(operation, operands, _) = self else return false
  operation is :staffed | :shortest | :shortest_except
    or operands.any(operand => operand.asks_about_desks())
}

pub fn Expression.evaluate(self, scene: Scene, edit rng: random.Rng) -> Value {
  match self {
    :constant(value) => value
    :variable(slot) => scene.variables[slot]
    :apply(:both, operands, _) => :truth(operands.all(x => x.evaluate(scene, edit rng).as_truth()))
    :apply(:either, operands, _) =>
      :truth(operands.any(x => x.evaluate(scene, edit rng).as_truth()))
    :apply(:pick, operands, _) => operands[rng.below(operands.size)].evaluate(scene, edit rng)
    :apply(operation, operands, operand_type) => {
      values = operands.map(operand => operand.evaluate(scene, edit rng))
      value = apply(operation, values, operand_type.margin(), scene, edit rng)
      if value is :amount(amount) and not amount.is_finite() {
        fail BadValue { message: "the result is too large" }
      }

      value
    }
  }
}

fn apply(
  operation: Operation,
  values: [Value],
  margin: F64,
  scene: Scene,
  edit rng: random.Rng,
) -> Value {
  match operation {
    :add => :amount(values[0].as_amount() + values[1].as_amount())
    :subtract => :amount(values[0].as_amount() - values[1].as_amount())
    :multiply => :amount(values[0].as_amount() * values[1].as_amount())
    :divide => :amount(divide(values[0].as_amount(), values[1].as_amount(), margin))
    :negate => :amount(-values[0].as_amount())
    :equal => :truth(are_equal(values[0], values[1], margin))
    :unequal => :truth(not are_equal(values[0], values[1], margin))
    :less => :truth(is_below(values[0].as_amount(), values[1].as_amount(), margin))
    :at_most => :truth(not is_below(values[1].as_amount(), values[0].as_amount(), margin))
    :greater => :truth(is_below(values[1].as_amount(), values[0].as_amount(), margin))
    :at_least => :truth(not is_below(values[0].as_amount(), values[1].as_amount(), margin))
    :opposite => :truth(not values[0].as_truth())
    :min => :amount(min(values[0].as_amount(), values[1].as_amount()))
    :max => :amount(max(values[0].as_amount(), values[1].as_amount()))
    :round => :amount(inexact.round(values[0].as_amount()))
    :chance => :truth(distributions.chance(values[0].as_amount(), edit rng))
    :uniform =>
      :amount(distributions.uniform(values[0].as_amount(), values[1].as_amount(), margin, edit rng))
    :triangular => :amount(
      distributions.triangular(
        values[0].as_amount(),
        values[1].as_amount(),
        values[2].as_amount(),
        margin,
        edit rng,
      )
    )
    :exponential => :amount(distributions.exponential(values[0].as_amount(), margin, edit rng))
    :about => :amount(
      distributions.log_normal(values[0].as_amount(), values[1].as_amount(), margin, edit rng)
    )
    :waiting => :amount(F64(scene.live_hall().lines[values[0].as_thing()].length.level()))
    :staffed => :amount(F64(scene.live_hall().banks[values[0].as_thing()].open_desks()))
    :crowd => :amount(F64(scene.live_hall().areas[values[0].as_thing()].level()))
    :shortest => shortest(scene.live_hall(), values, none)
    :shortest_except => shortest(scene.live_hall(), values[..values.size - 1], values.last())
    :now => :amount(F64(scene.now))
    :size => :amount(F64(scene.size))
    :member => :amount(F64(scene.member))
    :both | :either | :pick => panic("these choose which of their operands to evaluate")
  }
}

fn Scene.live_hall(self) -> read Hall { @hall else panic("only a process can ask about the hall") }

fn are_equal(a: Value, b: Value, margin: F64) -> Bool {
  if a is :amount(amount) { is_same(amount, b.as_amount(), margin) } else { a == b }
}

fn divide(dividend: F64, divisor: F64, margin: F64) -> F64 {
  if is_same(divisor, 0.0, margin) { fail BadValue { message: "this divides by zero" } }

  dividend / divisor
}
