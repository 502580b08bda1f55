// Percentages that add up exactly on paper do so in a script.
import random { Rng }
import /src/expression/operation { Operation }
import /src/script/samples { alone }
import ./stories { complaint, play, story }

test "a sum of percentages is a chance, and compares as it does on paper" {
  steps = `
    if chance(100% - 80% - 20%) { note "wrong: a chance of none" }
    if chance(33% + 56% + 11%) { note "always" }
    if 10% + 20% <= 30% and 10% + 20% == 30% and 70% + 10% >= 80% { note "equal" }
    if 10% + 20% > 30% or 10% + 20% != 30% or 70% + 10% < 80% { note "wrong: unequal" }
    if 30% < 30.0001% { note "less" }
    wait round(115% * 50) * 1m
    `

  expect story(alone(steps), "F-1") == [
    "06:00:00 arrives",
    `06:00:00 "always"`,
    `06:00:00 "equal"`,
    `06:00:00 "less"`,
    "06:00:00 spends 58m",
    "06:58:00 leaves the hall",
  ]
}

test "a count that's halfway is rounded up, however it's written" {
  count = each("126.5", "115% * 110")
  expect play("traveler t \{ }; flight F at 06:00 \{ {count} t }").census.arrivals == 127
}

test "a chance that's just out of range is a mistake" {
  expect complaint(alone("note chance({each("100.001%", "-0.001%")})"))
    == "a chance runs from 0% to 100% (F-1, at 06:00:00)"
}

// Writes a percentage as a sum, which floats often get a little wrong.
fn made_up_sum(percent: Int, edit rng: Rng) -> Text {
  first = rng.between(0, 100)
  second = rng.between(-100, 100)
  "({first}% + {second}% + {percent - first - second}%)"
}

// Returns every operator and function, with an X for each operand.
fn operations() -> List<Text> {
  calls = Operation.all.filter(operation => operation.form is :function).flat_map(function => {
    ["X", "X, X", "X, X, X"].map(operands => "{function.name}({operands})")
  })

  calls + ["==", "!=", "<", "<=", ">", ">=", "+", "-", "*", "/"].map(symbol => "X {symbol} X")
}

// Every other place where a script's number is rounded or has a range.
const declarations: List<Text> = [
  `traveler t { repeat X { note "again" } }; flight F at 06:00 { 1 t }`,
  `traveler t { let kept = X * 0.001s; note kept / 0.001s }; flight F at 06:00 { 1 t }`,
  `traveler t { note size }; flight F at 06:00 { X t }`,
  `traveler t { note size }; flight F at 06:00 { 1 t of X }`,
  `officer A count X at 06:00 { }`,
  `line q; desk d count X serves q automatic; officer A at 06:00 { note staffed(d) }; stop at 07:00`,
  `line q; desk d serves q capacity X; officer A at 06:00 { open d { wait 1h } }; `
    + `traveler t { claim q { wait 1m } }; flight F at 06:00 { 2 t }`,
  `target promise = X within 1m`,
]

// Returns the mistake, or else everyone's name and all that happened.
fn outcome(script: Str) -> List<Text> {
  day = play(script) catch mistake { return [mistake.message] }
  day.people.map(person => person.name) + day.journal.map(entry => "{entry.time} {entry.event}")
}

// These are at the ends of a range, or halfway between two whole numbers.
const edges = [-50, 0, 30, 50, 100, 150]

test "a sum does just what its total does, wherever a number or a duration can go" (seed: u32) {
  var rng = random.new(seed)
  steps = operations().flat_map(use => [use, use.replace("X", "(X * 8h)")])
  for script in steps.map(use => alone("note {use}")) + declarations {
    percent = edges[rng.below(edges.size)]
    var summed = ""
    for at, part in script.split('X').list() {
      if at > 0 { summed.add(made_up_sum(percent, edit rng)) }
      summed.add(part)
    }

    expect (summed, outcome(summed)) == (summed, outcome(script.replace("X", "({percent}%)")))
  }
}

test "an error below a trillionth is ignored, and a trillionth isn't" {
  (error, counts) = each(("0.0000000000009", false), ("0.000000000001", true))
  for truth in [
    "30% < 30% + E",
    "30% > 30% - E",
    "30% != 30% + E",
    "not 30% == 30% - E",
    "not 30% + E <= 30%",
    "not 30% - E >= 30%",
    "round(2.5 - E) == 2",
    "round(E - 2.5) == -2",
  ] {
    expect story(alone("note {truth.replace("E", error)}"), "F-1")[1] == "06:00:00 \"{counts}\""
  }

  for out_of_range in [
    "chance(-E)",
    "chance(1 + E)",
    "uniform(1 + E, 1)",
    "triangular(1 + E, 1, 2)",
    "triangular(0, 1 + E, 1)",
    "exponential(-E)",
    "about(1, -E)",
  ] {
    expect (complaint(alone("note {out_of_range.replace("E", error)}")) != "accepted") == counts
  }

  expect (complaint("target promise = 100% + {error} within 1m") != "accepted") == counts
  for needs_more_than_zero in ["1 / E", "about(E, 1)"] {
    expect (complaint(alone("note {needs_more_than_zero.replace("E", error)}")) == "accepted")
      == counts
  }
}

// A trillionth of an hour is 0.0000036 milliseconds.
test "a duration's margin is a trillionth of an hour, where it's a divisor or a draw's operand" {
  (error, counts) = each(("(0.001s * 0.000003)", false), ("(0.001s * 0.000004)", true))
  for out_of_range in [
    "uniform(E, 0s)",
    "triangular(E, 0s, 1s)",
    "triangular(0s, E, 0s)",
    "exponential(-1 * E)",
    "about(1s, -1 * E)",
  ] {
    expect (complaint(alone("note {out_of_range.replace("E", error)}")) != "accepted") == counts
  }

  for needs_more_than_zero in ["1s / E", "about(E, 0s)"] {
    expect (complaint(alone("note {needs_more_than_zero.replace("E", error)}")) == "accepted")
      == counts
  }

  // A number keeps its own margin, even as a duration's divisor.
  expect complaint(alone("note 1s / 0.000003")) == "accepted"
}

test "large numbers and times, and short durations, are still told apart" {
  huge = "1" + "0".repeat(300)
  truth = each(
    "9007199254740991 < 9007199254740992 and round(9007199254740991) == 9007199254740991",
    "{huge} < 2 * {huge} and round({huge}) == {huge}",
    "1000000 < 1000000.000000001",
    "2000000000:00 < 2000000000:00 + 0.001s",
    "about(0.001s / 3, 0s) == 0s and 1s / (0.001s / 4) == 4000",
  )

  expect story(alone("note {truth}"), "F-1")[1] == `06:00:00 "true"`
  expect complaint(alone("wait uniform(8h + 0.001s, 8h)")) != "accepted"
}
