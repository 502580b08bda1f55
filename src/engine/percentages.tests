// Percentages that add up exactly on paper do so in a script.
import ./stories { complaint, play, story }

fn alone(steps: Str) -> Text { "traveler t \{\n{steps}\n}\nflight F at 06:00 \{ 1 t }" }

test "a sum of percentages is a chance, and compares as it does on paper" {
  steps = `
    if chance(100% - 80% - 20%) { note "wrong: a chance of none" }
    if chance(33% + 56% + 11%) { note "always" }
    if 10% + 20% <= 30% and 10% + 20% == 30% and 70% + 10% >= 80% { note "equal" }
    if 10% + 20% > 30% or 10% + 20% != 30% or 70% + 10% < 80% { note "wrong: unequal" }
    if 30% < 30.0001% { note "less" }
    wait round(115% * 50) * 1m
    `

  expect story(alone(steps), "F-1") == [
    "06:00:00 arrives",
    `06:00:00 "always"`,
    `06:00:00 "equal"`,
    `06:00:00 "less"`,
    "06:00:00 spends 58m",
    "06:58:00 leaves the hall",
  ]
}

test "a count that's halfway is rounded up, however it's written" {
  count = each("126.5", "115% * 110")
  expect play("traveler t \{ }; flight F at 06:00 \{ {count} t }").census.arrivals == 127
}

test "a chance that's just out of range is a mistake" {
  expect complaint(alone("note chance({each("100.001%", "-0.001%")})"))
    == "a chance runs from 0% to 100% (F-1, at 06:00:00)"
}
