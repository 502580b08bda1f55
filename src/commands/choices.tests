fn labels(varied: [Text]) -> List<Text> { list(varied, []).map(choice => choice.label()) }

fn range_mistake(varied: [Text], fixed: [Text] = []) -> Text {
  _ = list(varied, fixed) catch e { return e.message }
  "accepted"
}

test "values rise, and the last range changes fastest" {
  expect labels(["b=9..10", "c=7..7", "a=0..1"])
    == ["b=9 c=7 a=0", "b=9 c=7 a=1", "b=10 c=7 a=0", "b=10 c=7 a=1"]
  expect labels([" a = 01 .. 2 "]) == ["a=1", "a=2"]
  expect labels(["a=9223372036854775807..9223372036854775807"]) == ["a=9223372036854775807"]
}

type Width = Int where 1 <= it <= 20

test "every combination is listed once, unless there are over 1000" (
  low: u8,
  a: Width,
  b: Width,
  c: Width,
) {
  varied: List<Text> = ["a={low}..{low + a - 1}", "b=1..{b}", "c=0..{c - 1}"]
  if a * b * c > 1000 {
    expect range_mistake(varied) == "a search can have at most 1000 choices"
  } else {
    expect labels(varied)
      == List.filled_by(a * b * c, n => "a={low + n / c / b} b={1 + n / c % b} c={n % c}")
  }
}

test "there can be 1000 choices, and no more" {
  expect labels(["a=1..1000"]).size == 1000 and labels(["a=1..40", "b=0..24"]).size == 1000
  too_many = "a search can have at most 1000 choices"
  expect range_mistake(["a=0..1000"]) == too_many
  expect range_mistake(["a=1..7", "b=1..143"]) == too_many
  expect range_mistake(["a=0..1", "b=0..9223372036854775807"]) == too_many
}

test "a malformed or negative range is refused" {
  range = each(
    "",
    "a",
    "a=",
    "=1..2",
    "a=1",
    "a=1..",
    "a=..2",
    "a=1...2",
    "a=1..2..3",
    "a=1.5..2",
    "a=1m..2m",
    "a=-1..2",
    "a=0..-1",
    "a=+1..2",
    "a=0..9223372036854775808",
  )

  expect range_mistake([range])
    == "--vary {range} should be NAME=LOW..HIGH, with whole numbers from 0 up"
}

test "a backward range is refused, as is a name that's given twice" {
  expect range_mistake(["a=2..1"]) == "--vary a=2..1 needs its lower end first"
  expect range_mistake(["a=1..1", "b=1..1", "a =2..3"]) == `"a" is varied twice`
  expect range_mistake(["a=1..2"], ["b=1", " a = 1"]) == `"a" is given to both --vary and --set`
  expect range_mistake(["a=1..2"], ["ab=1"]) == "accepted"
}
