import ./stories { complaint, play, story }

fn family_of(size: Size, steps: Str) -> Text {
  """
    area toilets; area belt; line all; desk gate serves all automatic
    traveler t \{ {steps} }
    flight F at 06:00 \{ 1 t of {size} }
    """
}

test "a family waits for its slowest member, and goes on as one party" {
  steps = `
    let bags = 4
    split { let mine = 4 - member; wait mine * 1m } regroup
    claim all { note size, bags }
    `

  expect story(family_of(3, steps), "F-3")[..9] == [
    "06:00:00 arrives in a party of 3",
    "06:00:00 splits off from the family",
    "06:00:00 spends 1m",
    "06:01:00 waits for the family",
    "06:03:00 is done waiting for the family after 2m",
    "06:03:00 goes on in a party of 3",
    "06:03:00 joins line all, with 0 ahead",
    "06:03:00 is called to gate after 0s",
    `06:03:00 "3 4"`,
  ]

  expect play(family_of(3, steps)).hall.family_waits.durations == [120_000, 60_000, 0]
}

test "those who give up go on together, and so do the stragglers" {
  script = family_of(4, `split { wait member * 2m } regroup within 3m else { note "enough" }`)
  expect story(script, "F-2")[4..] == [
    "06:05:00 gives up on the family after 1m",
    "06:05:00 goes on in a party of 2",
    `06:05:00 "enough"`,
    "06:05:00 leaves the hall",
  ]

  expect story(script, "F-3")[4..] == [
    "06:08:00 is done waiting for the family after 2m",
    "06:08:00 goes on in a party of 2",
    "06:08:00 leaves the hall",
  ]
}

test "a member who comes just as the time runs out is in time" {
  script = family_of(2, `split { wait member * 2m } regroup within 2m`)
  expect story(script, "F-1")[4] == "06:04:00 is done waiting for the family after 2m"
}

test "nobody waits for a member who has left the hall" {
  script = family_of(2, `split { if member == 1 { wait 5m; leave } } regroup`)
  expect story(script, "F-2")[4..] == ["06:05:00 goes on alone", "06:05:00 leaves the hall"]
}

test "a family gathers where the first of them waits" {
  script = family_of(2, `enter belt; split { if member == 1 { enter toilets; wait 1m } } regroup`)
  expect story(script, "F-1").has("06:01:00 enters belt")
  expect play(script).hall.areas.all(area => area.level() == 0)

  in_no_area = family_of(2, `split { if member == 1 { enter toilets; wait 1m } } regroup`)
  expect story(in_no_area, "F-1").has("06:01:00 goes back to the open hall")
}

test "a lone traveler just takes the steps" {
  expect story(family_of(1, `split { wait 1m } regroup within 0s else { note "no" }`), "F-1")
    == ["06:00:00 arrives", "06:00:00 spends 1m", "06:01:00 leaves the hall"]
}

fn refusal(steps: Str) -> Text { complaint(family_of(2, steps)) }

test refusal {
  `split { }`                                  => `expected "regroup", but found "}"`
  `split { split { } regroup } regroup`        => "the family has already split up"
  `claim all { split { } regroup }`            => "this can't be done while at a desk"
  `let x = 1; split { x = 2 } regroup`         =>
    `"x" belongs to the whole family, so can't change while it's split`
  `split { } regroup within 1m else { retry }` =>
    `"retry" belongs in the "else" of a wait, other than "regroup"`
}

test "a late bag doesn't part a family, whoever's it is" {
  script = """
    traveler family \{
      split \{
        if member == {each(1, 2)} \{ collect bags within 10m }
      } regroup within 10m else \{ note "goes on without the others" }
      wait 1m
    }
    flight F at 06:00 bags after 30m \{ 1 family of 2 }
    """

  expect story(script, each("F-1", "F-2")).last_items(3)
    == ["06:10:00 goes on in a party of 2", "06:10:00 spends 1m", "06:11:00 leaves the hall"]
}

// Each of these takes exactly 10 minutes.
table Errand | steps: Str {
  stroll     | `wait 10m`
  bags       | `collect bags within 10m`
  line       | `claim unserved by 06:10 { }`
  stall      | `claim unserved unless stalled 10m { }`
  door       | `wait until false within 10m`
  two_waits  | `wait 5m; collect bags within 5m; claim unserved within 0s { }`
}

type Errands = List<Errand?> where it.size <= 4

test "a family whose members are all back by the limit goes on together" (errands: Errands) {
  var apart = ""
  for index, errand in errands {
    apart.add("if member == {index + 1} \{ {errand?.steps else ""} };")
  }

  script = """
    line unserved
    traveler t \{ split \{ {apart} } regroup within 10m }
    flight F at 06:00 bags after 30m \{ 1 t of 5 }
    """

  expect play(script).journal.count(entry => entry.event is :regrouped(5)) == 5
}

test "of two regroups that run out together, the older goes first" {
  script = `
    line all
    traveler t { split { wait (member - 1) * 1h } regroup by 06:10; claim all { } }
    flight F at 06:01 { 1 t of 2 }
    flight G at 06:00 { 1 t of 2 }
    `

  expect story(script, "G-1").has("06:10:00 joins line all, with 0 ahead")
  expect story(script, "F-1").has("06:10:00 joins line all, with 1 ahead")
}
