import ./stories { complaint, play, story }

// F-4 follows these steps behind three others, so the line moves every 5 minutes, and F-4's turn
// comes at 06:15.
fn behind_three(steps: Str) -> Text {
  """
    line all; desk gate serves all automatic
    traveler ahead \{ claim all \{ wait 5m } }
    traveler t \{ {steps} }
    flight F at 06:00 \{ 3 ahead; 1 t }
    """
}

fn how_it_went(patience: Str) -> Text {
  steps = "claim all {patience} " + `{ note "served" } else { note "gave up" }`
  story(behind_three(steps), "F-4")[2..4].join(", ")
}

test "a wait that ends just as its time runs out is a success" {
  patience = each("within 15m", "by 06:15", "unless stalled 5m", "within 15m unless stalled 5m")
  expect how_it_went(patience) == `06:15:00 is called to gate after 15m, 06:15:00 "served"`
}

test how_it_went {
  "within 14m59s"     => `06:14:59 gives up on line all after 14m59s, 06:14:59 "gave up"`
  "within 0s"         => `06:00:00 gives up on line all after 0s, 06:00:00 "gave up"`
  "by 05:00"          => `06:00:00 gives up on line all after 0s, 06:00:00 "gave up"`
  "unless stalled 4m" =>
    `06:04:00 gives up on line all after 4m, as it has stalled, 06:04:00 "gave up"`
}

test "two deadlines in one instant end a wait once" {
  day = play(behind_three(`claim all within 4m unless stalled 4m { } else { wait 1h }`))
  expect day.journal.count(entry => entry.event is :gave_up(_, _, _)) == 1
  expect (day.hall.lines[0].tally.met, day.hall.lines[0].tally.gave_up) == (3, 1)
}

test "a deadline from an earlier wait doesn't end a later one" {
  steps = `claim all within 16m { }; claim all { wait 5m }`
  expect story(behind_three(steps), "F-4").last() == "06:20:00 leaves the hall"
}

test "a stall is timed from when the line last moved" {
  script = `
    line all; desk booth serves all
    officer Ana at 06:00 { open booth { wait 3m } }
    traveler t { claim all unless stalled 3m { wait 2m } }
    flight F at 06:00 { 3 t }
    `

  expect story(script, "F-3")[2] == "06:05:00 gives up on line all after 5m, as it has stalled"
}

test "retry goes back to the wait" {
  expect story(behind_three(`claim all within 10m { } else { retry }`), "F-4")[2..5] == [
    "06:10:00 gives up on line all after 10m",
    "06:10:00 joins line all, with 0 ahead",
    "06:15:00 is called to gate after 5m",
  ]

  expect complaint(behind_three(`claim all within 0s { } else { retry }`))
    == "this goes around and around without any time passing (F-4, at 06:00:00)"
}

test "an officer can give up on a desk" {
  script = `
    line all; desk booth serves all; stop at 08:00
    officer team count 2 at 06:00 { open booth within 5m { wait 1h } }
    `

  expect story(script, "team-2")[2..]
    == ["06:05:00 gives up on a free booth desk after 5m", "06:05:00 goes off duty"]
}

// The first of a family of two takes each of these steps at 06:01, and could go on at 06:10.
const long_waits: List<Text> = [
  `wait 1m; claim all LIMIT { }`,
  `wait 1m; collect bags LIMIT`,
  `wait 1m; wait until staffed(booth) > 0 LIMIT`,
  `split { wait 9m * member - 8m } regroup LIMIT`,
]

const limits: List<(Text, Text)> = [
  ("within 9m", `06:10:00 "false"`),
  ("by 06:10", `06:10:00 "false"`),
  ("within 9m - 0.001s", `06:09:59 "true"`),
  ("by 06:10 - 0.001s", `06:09:59 "true"`),
  ("by 05:00", `06:01:00 "true"`),
]

test "each kind of wait is met at its limit, and given up if that's a millisecond sooner" {
  (limit, expected) = each(limits)
  script = """
    line all; desk booth serves all
    officer Ana at 06:10 \{ open booth \{ wait 1h } }
    traveler t \{
      let gave_up = false
      {each(long_waits).replace("LIMIT", limit)} else \{ gave_up = true }
      note gave_up
    }
    flight F at 06:00 bags after 10m \{ 1 t of 2 }
    """

  expect story(script, "F-1").filter(line => line.contains("\"")) == [expected]
}

test "an else needs a limit, and a retry needs an else" {
  expect complaint(behind_three(`claim all { } else { }`)).starts_with(`this has an "else", but`)
  expect complaint(
    behind_three(each("retry", `claim all by 07:00 { } else { claim all { retry } }`))
  ) == `"retry" belongs in the "else" of a wait, other than "regroup"`
}

test "of two who give up in one instant, the one who has waited longer goes first" {
  script = `
    line slow; line other; desk gate serves slow automatic
    traveler first { claim slow { wait 2m } }
    traveler second { claim slow { wait 1h } }
    traveler t { claim slow unless stalled 4m { } else { claim other { } } }
    flight F at 06:00 { 1 first; 1 second; 1 t }
    flight G at 06:02 { 1 t }
    `

  expect story(script, "F-3")[3] == "06:06:00 joins line other, with 0 ahead"
  expect story(script, "G-1")[3] == "06:06:00 joins line other, with 1 ahead"
}
