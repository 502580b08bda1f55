// Parses an expression, and checks its names and types.
import /src/expression/expression { Expression }
import /src/expression/operation { Input, Operation }
import /src/expression/value { Type }
import ./cursor { Cursor }
import ./lexer { Token }
import ./scope { Scope }
import ./source { Mistake }

// Working an expression out takes some stack for each operation that's inside another, and in a
// chain such as 1 + 2 + 3, each is inside the next.
type Depth = Int where 0 <= it <= 1000
const too_deep = "this expression is nested too deeply"

pub data Typed { expression: Expression, value_type: Type, depth: Depth = 0 }

// The clock moves in whole milliseconds, so a script that kept or compared a fraction of one would
// disagree with it. Constants and variables have been rounded already.
fn rounded_for_clock(take typed: Typed) -> Typed {
  operation = match typed.expression {
    :constant(_) | :variable(_) => return typed
    :apply(outermost, _) | :apply_in_range(outermost, _, _) => outermost
  }

  if typed.value_type is not :time | :duration or rounds_operands(operation) { return typed }

  typed.expression = :apply(:round, [take typed.expression])
  typed
}

// A product or a quotient is only rounded at its end, so that 4h / 7 * 7 is 4h.
fn rounds_operands(operation: Operation) -> Bool {
  operation.form is :operator and operation is not :multiply | :divide
}

// Where an expression stands, which decides what it may depend on.
pub table Context | phrase: Str {
  fixed           | "in a value that's fixed before the run"
  timetable       | "in a flight, or the time that a shift starts"
  process         | "in a traveler's or an officer's steps"
  condition       | "in a test that's waited for"
}

// A test that's waited for is only tried when something happens, so it would miss a time, and it
// would draw a different number of times under each staffing plan.
table allows(context: Context, input: Input) -> Bool {
  :process   | _                => true
  _          | :nothing         => true
  :timetable | :chance          => true
  :condition | :person or :hall => true
  _          | _                => false
}

// An operator with a higher power binds more tightly.
table Infix | spelling: Str | power: Int | operation: Operation {
  either    | "or"          | 1          | :either
  both      | "and"         | 2          | :both
  equal     | "=="          | 3          | :equal
  unequal   | "!="          | 3          | :unequal
  less      | "<"           | 3          | :less
  at_most   | "<="          | 3          | :at_most
  greater   | ">"           | 3          | :greater
  at_least  | ">="          | 3          | :at_least
  add       | "+"           | 4          | :add
  subtract  | "-"           | 4          | :subtract
  multiply  | "*"           | 5          | :multiply
  divide    | "/"           | 5          | :divide
}

table arithmetic_type(operation: Operation, left: Type, right: Type) -> Type? {
  _                    | :number   | :number   => :number
  :add or :subtract    | :duration | :duration => :duration
  :add or :subtract    | :time     | :duration => :time
  :add                 | :duration | :time     => :time
  :subtract            | :time     | :time     => :duration
  :multiply or :divide | :duration | :number   => :duration
  :multiply            | :number   | :duration => :duration
  :divide              | :duration | :duration => :number
  _                    | _         | _         => none
}

// Returns none if the operation can't take these operands.
fn result_type(operation: Operation, operands: [Type]) -> Type? {
  if operation is :now { return :time }
  if operation is :size | :member { return :number }

  first = operands[0]
  if operation is :add | :subtract | :multiply | :divide {
    return arithmetic_type(operation, first, operands[1])
  }

  if operands.any(operand => operand != first) { return none }

  count = operands.size
  is_quantity = first is :number | :duration
  is_ordered = is_quantity or first is :time
  match operation {
    :equal | :unequal => :test
    :less | :at_most | :greater | :at_least if is_ordered => :test
    :both | :either | :opposite if first is :test => :test
    :negate | :exponential if is_quantity and count == 1 => first
    :about if is_quantity and count == 2 => first
    :min | :max | :uniform if is_ordered and count == 2 => first
    :triangular if is_ordered and count == 3 => first
    :round if first is :number and count == 1 => :number
    :chance if first is :number and count == 1 => :test
    :pick => first
    :waiting if first is :line and count == 1 => :number
    :staffed if first is :desk and count == 1 => :number
    :crowd if first is :area and count == 1 => :number
    :shortest | :shortest_except if first is :line => :line
    else => none
  }
}

pub data Parser { scope: read Scope, context: Context }

pub fn Parser.parse(self, edit input: Cursor) -> Typed {
  typed = @parse_above(edit input, 0) catch TooDeep(_) {
    fail Mistake { place: input.place(), message: too_deep }
  }

  rounded_for_clock(typed)
}

// Parses as far as the first operator whose power isn't above `power`.
fn Parser.parse_above(self, edit input: Cursor, power: Int) -> Typed {
  max_depth 200

  token = input.peek()
  var left = if input.eat("not") {
    @apply(:opposite, token, [@parse_above(edit input, Infix.both.power)])
  } else if input.eat("-") {
    @apply(:negate, token, [@parse_above(edit input, Infix.multiply.power)])
  } else {
    @parse_operand(edit input)
  }

  while Infix.all.first_where(each => input.sees(each.spelling)) is some(infix)
      and infix.power > power {
    operator = input.next()
    right = @parse_above(edit input, infix.power)
    left = @apply(infix.operation, operator, [left, right])
  }

  left
}

fn Parser.parse_operand(self, edit input: Cursor) -> Typed {
  if input.eat("(") {
    inner = @parse_above(edit input, 0)
    input.demand(")")
    return inner
  }

  (amount, value_type) = match input.peek().kind {
    :number(amount) => (amount, Type.number)
    :duration(amount) => (amount, Type.duration)
    :time(amount) => (amount, Type.time)
    :word => return @parse_named(edit input)
    else => fail input.expected("a value")
  }

  _ = input.next()
  Typed { expression: :constant(:amount(amount)), value_type }
}

fn Parser.parse_named(self, edit input: Cursor) -> Typed {
  name = input.next()
  if input.eat("(") { return @parse_call(edit input, name) }
  if name.text is "true" | "false" {
    return Typed { expression: :constant(:truth(name.text == "true")), value_type: :test }
  }

  if Operation.from_name(name.text) is some(operation) and operation.form is :word {
    return @apply(operation, name, [])
  }

  if @scope.variable(name.text) is some(variable) {
    return Typed { expression: :variable(variable.slot), value_type: variable.value_type }
  }

  match @scope.meaning(name.text) else fail name.mistake("nothing is named \"{name.text}\"") {
    :constant(value, value_type) => Typed { expression: :constant(value), value_type }
    :kind(_) | :routine(_) | :flight | :officer | :target =>
      fail name.mistake("\"{name.text}\" isn't a value")
  }
}

fn Parser.parse_call(self, edit input: Cursor, name: Token) -> Typed {
  functions = Operation.all.filter(each => each.form is :function)
  operation = functions.first_where(each => each.name == name.text) else {
    known = functions.map(each => each.name).join(", ")
    fail name.mistake("\"{name.text}\" isn't one of the functions: {known}")
  }

  var operands: List<Typed> = [@parse_above(edit input, 0)]
  while input.eat(",") { operands.push(@parse_above(edit input, 0)) }
  has_exception = operation is :shortest and input.eat("except")
  if has_exception { operands.push(@parse_above(edit input, 0)) }
  input.demand(")")
  @apply(if has_exception { :shortest_except } else { operation }, name, operands)
}

fn Parser.apply(self, operation: Operation, token: Token, take operands: List<Typed>) -> Typed {
  if not allows(@context, operation.input) {
    fail token.mistake("\"{token.text}\" can't be used {@context.phrase}")
  }

  types = operands.map(operand => operand.value_type)
  value_type = result_type(operation, types) else {
    given = types.map(each => each.phrase).join(" and ")
    fail token.mistake("\"{token.text}\" can't take {given}")
  }

  deepest = operands.map(operand => operand.depth).max() else 0
  depth = Depth.of(deepest + 1) else fail token.mistake(too_deep)
  var expressions = List<Expression>()
  for operand in take operands {
    ready = if rounds_operands(operation) { rounded_for_clock(operand) } else { operand }
    expressions.push(take ready.expression)
  }

  Typed { expression: Expression.of(operation, expressions, types), value_type, depth }
}
