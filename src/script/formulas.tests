import random
import /src/expression/expression { Scene }
import /src/expression/value { Value }
import ./lexer
import ./scope { Variable }

// Returns the expression's type and value, or what's wrong with it.
fn answer(text: Str, context: Context = :process) -> Text {
  var scope = Scope.new()
  scope.declare("patience", :constant(:amount(600_000.0), :duration))
  scope.add_variable("bags", Variable { slot: 0, value_type: :number })
  tokens = lexer.tokenize(text, 0)
  var input = Cursor { tokens }, rng = random.new(1)
  typed = Parser { scope, context }.parse(edit input) catch e { return e.message }
  scene = Scene { now: 60_000, variables: [Value.amount(2.0)], size: 4, member: 3 }
  match typed.expression.evaluate(scene, edit rng) {
    :amount(amount) => "{typed.value_type} {amount}"
    :truth(truth) => "{typed.value_type} {truth}"
    :thing(index) => "{typed.value_type} {index}"
  }
}

test answer {
  "1 + 2 * 3"                    => "number 7"
  "(1 + 2) * -3"                 => "number -9"
  "10 - 3 - 2"                   => "number 5"
  "-1 + 12 / 2 / 3"              => "number 1"
  "patience / 4m"                => "number 2.5"
  "bags * 1s + size * 1m"        => "duration 242000"
  "00:03 - now"                  => "duration 120000"
  "1s + now"                     => "time 61000"
  "max(min(1, 2), round(-3.2))"  => "number 1"
  "not member == 3 or true"      => "test true"
  "true or true and false"       => "test true"
  "false and 1 / 0 > 0"          => "test false"
  "1 <= 1 and 1 >= 1 and 1 != 2" => "test true"
  "1 < 1 or 1 > 1"               => "test false"
  "5m + 3"                       => `"+" can't take a duration and a number`
  "06:00 + 07:00"                => `"+" can't take a time and a time`
  "1 < 2 < 3"                    => `"<" can't take a test and a number`
  "uniform(1, 2m)"               => `"uniform" can't take a number and a duration`
  "about(1m)"                    => `"about" can't take a duration`
  "not 1"                        => `"not" can't take a number`
  "patiense"                     => `nothing is named "patiense"`
  "(1"                           => `expected ")", but found the end of the file`
  "1 +\n"                        => "expected a value, but found the end of the line"
}

test "an expression depends only on what its context has" {
  expect answer("chance(1)", :timetable) == "test true"
  expect answer("size", :timetable)
    == `"size" can't be used in a flight, or the time that a shift starts`
  expect answer("pick(1)", :fixed) == `"pick" can't be used in a value that's fixed before the run`
}

test "an unknown function and deep nesting are refused" {
  expect answer("add(1, 2)").starts_with(`"add" isn't one of the functions: min, max, round`)
  expect answer("shortest_except(1)").starts_with(`"shortest_except" isn't one of the functions`)
  expect answer("(".repeat(1000)) == "this expression is nested too deeply"
}
