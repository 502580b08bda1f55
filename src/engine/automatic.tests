import ./stories { play, story }

const gates =
  `line gates; desk gate serves gates automatic; traveler t { claim gates { wait 4m } }; `

// Returns when each party was called, in order.
fn calls(script: Str) -> List<Text> {
  play(script).journal
    .filter(entry => entry.event is :called(_, _))
    .map(entry => time.to_minute(entry.time))
}

fn span(day: Day) -> (Text, Text, Ending) {
  (time.to_minute(day.start), time.to_minute(day.end), day.ending)
}

test "a desk closes before anyone can be called in that instant, and calls as it opens again" {
  outage = "outage gate from 07:00 to 07:40; "
  expect calls(gates + outage + `flight F at 07:00 { 2 t }`) == ["07:40", "07:44"]
  expect calls(gates + outage + `flight F at 06:56 { 2 t }`) == ["06:56", "07:40"]
  expect calls(gates + `outage gate from 00:00 to 00:05; flight F at 00:00 { 1 t }`) == ["00:05"]
}

test "a desk finishes its party in an outage, and counts as open until then" {
  script = gates + `flight F at 06:58 { 2 t }; outage gate from 07:00 to 07:40`
  expect story(script, "F-1").last() == "07:02:00 leaves the hall"
  day = play(script)
  expect day.hall.banks[0].posts[0].staffed.total(day.start, day.end) == 8 * time.minute
}

test "a desk that's still busy when its outage ends takes no more than its capacity" {
  script = `
    line gates; desk gate serves gates capacity 2 automatic; traveler t { claim gates { wait 9m } }
    flight F at 06:00 { 1 t }; flight G at 06:01 { 2 t }
    outage gate from 06:01 to 06:02; outage gate from 06:03 to 06:04
    `

  expect calls(script) == ["06:00", "06:02", "06:09"]
}

test "outages of different desks begin and end together" {
  script = gates + `desk spare serves gates automatic; flight F at 06:00 { 1 t }; `
  (first, second) = each(("gate", "spare"), ("spare", "gate"))
  day = play(script + "outage {first} from 05:00 to 06:10; outage {second} from 05:00 to 06:10")
  expect day.hall.banks.map(bank => bank.posts[0].parties_called) == [1, 0]
}

test "a party whose patience runs out just as the outage ends is served" {
  patience = each("within 10m", "unless stalled 10m")
  expect calls("""
    {gates} traveler u \{ claim gates {patience} \{ } }
    flight F at 06:00 \{ 1 u }; outage gate from 06:00 to 06:10
    """)
    == ["06:10"]
}

test "an officer can wait for an outage, and sees those that touch as one" {
  script = gates + `
    stop at 09:00
    outage gate from 07:20 to 07:40; outage gate from 07:00 to 07:20; outage gate from 06:30 to 06:30
    officer Ana at 06:00 { wait until staffed(gate) == 0; wait until staffed(gate) == 1 }
    `

  expect story(script, "Ana").filter(line => line.contains("is done")) == [
    "07:00:00 is done waiting for the right moment after 1h",
    "07:40:00 is done waiting for the right moment after 40m",
  ]
}

test "shortest avoids a line whose desks are out" {
  script = gates + `
    line other; desk spare serves other automatic; outage gate from 06:00 to 07:00
    traveler u { note shortest(gates, other) }; flight F at 06:00 { 1 u }
    `

  expect story(script, "F-1")[1] == `06:00:00 "other"`
}

test "an outage doesn't make a run start earlier or end later" {
  script = gates + `outage gate from 01:00 to 02:00; outage gate from 06:02 to 50:00; `
  expect span(play(script + `flight F at 06:00 { 1 t }`)) == ("06:00", "06:04", :emptied)
  expect span(play(script + "stop at 08:00")) == span(play(gates + "stop at 08:00"))
}

test "an outage that ends just as the run stops lets the desk call" {
  script = gates + `flight F at 06:00 { 1 t }; outage gate from 06:00 to 07:00; `
  expect calls(script + "stop at 07:00") == ["07:00"]
  expect calls(script + "stop at 06:59:59") == []
}

test "an outage only keeps stranded people's run going if they may be waiting for it" {
  (steps, outage, end, ending) = each(
    (`claim gates { }`, "gate from 06:00 to 30:00", "30:00", Ending.emptied),
    (`claim gates { }`, "gate from 06:00 to 30:01", "30:00", Ending.out_of_time),
    ("wait until staffed(gate) == 0", "gate from 40:00 to 41:00", "30:00", Ending.out_of_time),
    ("wait until shortest(q, gates) == q", "gate from 40:00 to 41:00", "30:00", Ending.out_of_time),
    ("wait until waiting(q) > 0", "gate from 40:00 to 41:00", "06:00", Ending.stuck),
    (`claim q { }`, "gate from 07:00 to 08:00", "06:00", Ending.stuck),
    (`claim q { }`, "gate from 07:00 to 41:00", "06:00", Ending.stuck),
    (`claim q { }`, "unbuilt from 06:00 to 41:00", "06:00", Ending.stuck),
  )

  expect span(play("""
    {gates} line q; desk unbuilt count 0 serves q automatic
    traveler u \{ {steps} }; flight F at 06:00 \{ 1 u }; outage {outage}
    """))
    == ("06:00", end, ending)
}
