import ./stories { complaint, play, story }

test "a desk takes as many parties as its capacity, in the order they came" {
  script = `
    line all
    desk gate serves all capacity 2 automatic
    traveler t { claim all { wait size * 1m } }
    flight F at 06:00 { 1 t of 3; 3 t }
    `

  expect story(script, "F-6") == [
    "06:00:00 arrives",
    "06:00:00 joins line all, with 5 ahead",
    "06:02:00 is called to gate after 2m",
    "06:02:00 spends 1m",
    "06:03:00 is done at gate",
    "06:03:00 leaves the hall",
  ]

  expect play(script).hall.lines[0].tally.durations == [0, 0, 0, 0, 60_000, 120_000]
}

test "a desk only calls from its second line if its first is empty, and it's needed" {
  script = `
    line home; line away
    desk left serves home, away automatic
    desk right count 1 serves away automatic
    traveler citizen { claim home { wait 1m } }
    traveler visitor { claim away { wait 5m } }
    flight F at 06:00 { 1 visitor }
    flight G at 06:01 { 1 visitor; 2 citizen }
    `

  expect story(script, "F-1")[2] == "06:00:00 is called to right after 0s"
  expect story(script, "G-3")[2] == "06:02:00 is called to left after 1m"
  expect story(script, "G-1")[2] == "06:03:00 is called to left after 2m"
}

test "leaving the hall frees the desk" {
  script = `
    line all; desk gate count 2 serves all automatic
    traveler t { claim all { wait 1m; leave } }
    flight F at 06:00 { 4 t }
    `

  expect story(script, "F-4")[2] == "06:01:00 is called to gate-2 after 1m"
}

test "those whom nobody will ever call are still in the hall, and their wait counts" {
  day = play(`
    line all; desk booth serves all
    traveler t { claim all { } }; traveler u { wait 10m }
    flight F at 06:00 { 1 t of 2; 1 u }
    `)

  expect (day.ending, day.census.inside) == (:stuck, 2)
  expect day.hall.lines[0].tally.durations == [600_000, 600_000]
}

test "mistakes with lines and desks" {
  expect complaint(`line a; traveler t { claim a { claim a { } } }`)
    == "this can't be done while at a desk"
  expect complaint(`line a; desk d serves a; traveler t { claim d { } }`)
    == "expected a line, but this is a desk"
  expect complaint("line a; desk d serves a capacity 0") == "this has to be at least 1"
}

const lanes = `
  line a; line b; line shut
  desk one serves a automatic; desk two serves b automatic; desk three serves shut

  `

test "travelers take the shortest line that has an open desk" {
  script = lanes + `
    traveler t { claim shortest(shut, a, b) { wait 5m } }
    flight F at 06:00 { 1 t }
    flight G at 06:01 { 1 t; 1 t of 3; 2 t }
    `

  expect story(script, "G-1")[1] == "06:01:00 joins line b, with 0 ahead"
  expect story(script, "G-2")[1] == "06:01:00 joins line a, with 0 ahead"
  expect story(script, "G-6")[1] == "06:01:00 joins line b, with 2 ahead"
}

// Only a and c have an open desk.
fn shortest_of(lines: Str) -> Text {
  script = """
    line a; line b; line c; line d
    desk da serves a automatic; desk db serves b; desk dc serves c automatic; desk dd serves d
    traveler t \{ note shortest({lines}) }
    flight F at 06:00 \{ 1 t }
    """

  story(script, "F-1")[1].trim_prefix("06:00:00 ").trim_chars("\"")
}

test shortest_of {
  "a, b except a"    => "a"
  "a, b, c except a" => "c"
  "b, d except b"    => "d"
  "b, a except b"    => "a"
  "b except b"       => "b"
  "b, d except a"    => "b"
}

test "a traveler stays with a stalled line if nobody serves the other" {
  script = `
    line north; line south; desk north_booth serves north; desk south_booth serves south
    officer Ana at 06:00 { open north_booth { wait until 07:00 } }
    traveler slow { claim north { wait 5m } }
    traveler visitor {
      let mine = shortest(north, south)
      claim mine unless stalled 4m { wait 1m } else {
        mine = shortest(north, south except mine)
        retry
      }
    }
    flight F at 06:01 { 1 slow; 1 visitor }
    `

  expect story(script, "F-2") == [
    "06:01:00 arrives",
    "06:01:00 joins line north, with 1 ahead",
    "06:05:00 gives up on line north after 4m, as it has stalled",
    "06:05:00 joins line north, with 0 ahead",
    "06:06:00 is called to north_booth after 1m",
    "06:06:00 spends 1m",
    "06:07:00 is done at north_booth",
    "06:07:00 leaves the hall",
  ]
}

test "a traveler switches from a line that has stalled" {
  script = lanes + `
    traveler slow { claim a { wait 1h } }
    traveler t {
      let mine = a
      claim mine unless stalled 4m { note "served from", mine } else {
        mine = shortest(a, b except mine)
        retry
      }
    }
    flight F at 06:00 { 1 slow; 1 t }
    `

  expect story(script, "F-2")[3..6] == [
    "06:04:00 joins line b, with 0 ahead",
    "06:04:00 is called to two after 0s",
    `06:04:00 "served from b"`,
  ]
}

test "a script can see the lines, the desks and the crowds" {
  script = lanes + `
    area stairs; area passports
    traveler t { enter stairs; wait 1m; enter passports; claim a { wait 1m } }
    flight F at 06:00 { 3 t of 2 }
    officer Ana at 06:00:30 {
      repeat 3 {
        note crowd(stairs), crowd(passports), waiting(a), staffed(one), staffed(three)
        wait 1m
      }
    }
    `

  expect story(script, "Ana").filter(line => line.contains("\""))
    == [`06:00:30 "6 0 0 1 0"`, `06:01:30 "0 6 4 1 0"`, `06:02:30 "0 4 2 1 0"`]
}

test "a note can name places, and an officer's diary gives a party's size" {
  script = lanes + `
    area stairs
    traveler t { claim shut { } }; flight F at 06:00 { 1 t of 3 }
    officer Ana at 06:00 { note stairs, three; open three { wait 1m } }
    `

  expect story(script, "Ana")[1] == `06:00:00 "stairs three"`
  expect story(script, "Ana").has("06:00:00 calls F-1, in a party of 3")
}
