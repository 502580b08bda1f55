fn call(operation: Operation, amounts: [F64]) -> Expression {
  operands = amounts.map(amount => Expression.constant(:amount(amount)))
  Expression.of(operation, operands, amounts.map(_ => Type.number))
}

fn draws(expression: Expression) -> List<Value> {
  var rng = random.new(1), values = List<Value>()
  for _ in 0..20_000 { values.push(expression.evaluate(Scene {}, edit rng)) }
  values
}

// Each expected figure is the textbook one for its distribution.
test "each distribution has its mean, spread and lower bound" {
  (expression, expected_mean, expected_deviation, lowest) = each(
    (call(:uniform, [10.0, 20.0]), 15.0, 2.887, 10.0),
    (call(:triangular, [10.0, 12.0, 20.0]), 14.0, 2.160, 10.0),
    (call(:triangular, [5.0, 5.0, 5.0]), 5.0, 0.0, 5.0),
    (call(:exponential, [3.0]), 3.0, 3.0, 0.0),
    (call(:about, [60.0, 20.0]), 60.0, 20.0, 0.0),
    (call(:pick, [1.0, 1.0, 4.0]), 2.0, 1.414, 1.0),
  )

  amounts = draws(expression).map(value => value.as_amount())
  mean = amounts.sum() / F64(amounts.size)
  deviation = (amounts.sum(amount => (amount - mean).powi(2)) / F64(amounts.size)).sqrt()
  expect (mean - expected_mean).abs() <= 0.03 * expected_deviation
  expect (deviation - expected_deviation).abs() <= 0.03 * expected_deviation
  expect amounts.all(amount => amount >= lowest)
}

test "a chance comes up as often as it says" {
  expect draws(call(:chance, [0.0])).count(value => value.as_truth()) == 0
  expect draws(call(:chance, [1.0])).count(value => value.as_truth()) == 20_000
  expect 5800 < draws(call(:chance, [0.3])).count(value => value.as_truth()) < 6200
}

test "what has no value is refused" {
  expression = each(
    call(:divide, [1.0, 0.0]),
    call(:multiply, [1.0e300, 1.0e300]),
    call(:chance, [30.0]),
    call(:uniform, [2.0, 1.0]),
    call(:triangular, [1.0, 3.0, 2.0]),
    call(:exponential, [-1.0]),
    call(:about, [0.0, 1.0]),
  )

  expect draws(expression) fails BadValue { .. }
}
