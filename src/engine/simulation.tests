import /src/script/samples { alone }
import ./stories { complaint, play, story }

test "a traveler follows the steps, and leaves after the last" {
  steps = `
    let laps = 0
    repeat 2 { laps = laps + 1; wait laps * 1m }
    while now < 06:05 { wait 90s }
    if laps == 1 { note "one" } else if laps == 2 { note "two" }
    else { note "more" }
    wait until 05:00
    wait until 06:10
    note laps / 3, now, -90s, laps > 1
    `

  expect story(alone(steps), "F-1") == [
    "06:00:00 arrives",
    "06:00:00 spends 1m",
    "06:01:00 spends 2m",
    "06:03:00 spends 1m30s",
    "06:04:30 spends 1m30s",
    `06:06:00 "two"`,
    "06:06:00 spends 4m",
    `06:10:00 "0.667 06:10:00 -1m30s true"`,
    "06:10:00 leaves the hall",
  ]
}

test "a family moves as one party, and each member is counted" {
  script = `traveler t { wait size * 1m; leave; wait 1h }; flight F at 06:00 { 1 t; 2 t of 3 }`
  expect story(script, "F-7")
    == ["06:00:00 arrives in a party of 3", "06:00:00 spends 3m", "06:03:00 leaves the hall"]
  day = play(script)
  expect (day.census.arrivals, day.census.departures, day.ending) == (7, 7, :emptied)
  expect (time.to_minute(day.start), time.to_minute(day.end)) == ("06:00", "06:03")
}

test "parties get off a flight all through its unloading" {
  arrivals = play(`traveler t { }; flight F at 06:00 over 10m { 300 t }`).census.stays.values()
  minutes = Set.of(arrivals.map(stay => stay.arrived / time.minute))
  expect minutes == Set.of(List.filled_by(10, minute => 360 + minute))
}

test "a run stops at its time, or else a day after the last arrival" {
  stopped = play(alone("wait 1h") + "; flight G at 06:30 \{ 2 t }; stop at 07:00")
  expect (stopped.ending, stopped.census.departures, stopped.census.inside) == (:stopped, 1, 2)
  endless = play(alone(`repeat { wait 1h }`) + "; flight E at 05:00 \{ 1 t }")
  expect (endless.ending, time.to_minute(endless.end)) == (:out_of_time, "30:00")
}

test "a run isn't stuck until the officers have nothing left to do either" {
  day = play(alone(`claim unstaffed { }`) + `; line unstaffed; officer Ana at 06:00 { wait 2h }`)
  expect (day.ending, time.to_minute(day.end)) == (:stuck, "08:00")
}

test "a wait that has ended doesn't keep a run going" {
  first_wait = each("collect bags within 25m", "wait 25m; wait until true within 30h")
  day = play("""
    line unstaffed
    traveler t \{ {first_wait}; claim unstaffed \{ } }
    flight F at 06:00 bags after 48h \{ 1 t }
    """)

  expect (day.ending, time.to_minute(day.end)) == (:stuck, "06:25")
}

test "a traveler's luck depends on the seed, and not on other flights" {
  script = alone("wait uniform(0m, 10h)")
  expect story(script, "F-1") == story(`flight E at 05:00 { 9 t };` + script, "F-1")
  expect story(script, "F-1") != story(script, "F-1", seed: 2)
}

test "a step that can't be taken says who took it, and when" {
  expect complaint(alone("wait 1m; wait 0m - 1m"))
    == "a time or a duration can't be negative here (F-1, at 06:01:00)"
  expect complaint(alone(`repeat { wait 0s }`))
    == "this goes around and around without any time passing (F-1, at 06:00:00)"
  expect complaint(alone("wait 2501999792h")) == "this is too far in the future (F-1, at 06:00:00)"
  expect complaint(alone(`repeat 20000 { wait 1s }`)) == "accepted"
  expect complaint(`traveler t { }; flight F at 06:00 { 1 t of 0 }`) == "this has to be at least 1"
}

// Each family's first 20 retries are free, and 100 more for all 10,000 people make the limit.
test "everyone shares a million more turns after a wait, in each instant" {
  (retries, expected) = each(
    (120, "accepted"),
    (121, "this goes around and around without any time passing (F-1, at 06:00:00)"),
  )

  script = `
    line q
    routine insist {
      let n = 0
      claim q within 0s { } else { n = n + 1; if n <= retries { retry } }
    }
    traveler t { do insist; wait 1s; do insist }
    flight F at 06:00 { 100 t of 100 }
    `

  expect complaint("{script}; setting retries = {retries}") == expected
}

test "routines take values, call each other, and leave their callers' variables alone" {
  script = `
    routine tell(what: number) { let twice = 2 * what; note twice }
    routine stroll(first: number, pace: duration) { do tell(first); wait pace; do tell(first + 1) }
    traveler t { let mine = 7; split { do stroll(10 * member, member * 1m) } regroup; note mine }
    flight F at 06:00 { 1 t of 2 }
    `

  expect story(script, "F-2").filter(line => line.contains("\""))
    == [`06:00:00 "40"`, `06:02:00 "42"`, `06:02:00 "7"`]
}

test "a loop that waits for a drawn time ends at that time" {
  script = `
    line all; stop at 09:00
    officer A at 06:00 {
      let off = uniform(07:00, 08:00)
      while now < off { wait until waiting(all) > 0 by off }
    }
    `

  expect story(script, "A").last() == "07:31:52 goes off duty"
}

type Few = Int where 1 <= it <= 4
type Groups = List<(Few, Few)> where it.size <= 4

test "the flight that takes a day over 2000000 travelers is refused" (
  groups: Groups,
  surplus: u64,
) {
  room = 2_000_000 - groups.sum(((count, size)) => count * size)
  too_many = i128(room) + 1 + surplus
  group = each("{too_many} t", "{too_many} t of 2", "1 t of {too_many}", "pick({too_many}) t")
  var script = "traveler t \{ }\n"
  for index, (count, size) in groups {
    script.add("flight E{index} at 06:00 \{ {count} t of {size} }\n")
  }

  expect complaint(script + "flight F at 05:00 \{ {group} }; flight G at 07:00 \{ 1 t }")
    == "F takes the day over its limit of 2000000 travelers"
}
