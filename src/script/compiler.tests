// What scripts do is tested with the engine. These are the scripts that are refused.
import ./samples { alone, compiled, sources }

// Unlike the engine's `complaint`, this doesn't run the script.
fn compile_mistake(text: Str) -> Text {
  _ = compiled(text) catch e { return e.message }
  "accepted"
}

fn mistake_in_steps(steps: Str) -> Text { compile_mistake(alone(steps)) }

test "declarations may be in any order, and in any file" {
  program = compile(sources([
    `flight F at 06:00 over 5m { 2 t; 1 t of 3 }`,
    "stop at 07:00\ntraveler t \{ wait 1m }\n",
  ]))

  expect program.flights[0].groups.size == 2 and program.stop == 25_200_000
}

test "mistakes in declarations" {
  expect compile_mistake("wait 5m").starts_with("expected a declaration (")
  expect compile_mistake(`traveler t { if true { }`) == "this is never closed"
  expect compile_mistake(`traveler t { } }`) == "this closes nothing"
  expect compile_mistake(`traveler t { } u`) == `expected the end of the line, but found "u"`
  expect compile_mistake(`traveler t { }; traveler t { }`) == `something is already named "t"`
  expect compile_mistake("line a; desk a serves a") == `something is already named "a"`
  expect compile_mistake("desk") == "expected a name, but found the end of the file"
  expect compile_mistake(`traveler size { }`) == `"size" is a word of the language`
  expect compile_mistake(`flight F at 06:00 { 3 t }`) == `no kind of traveler is named "t"`
  expect compile_mistake(`flight F at 5m { }`) == "expected a time, but this is a duration"
  expect compile_mistake("stop at 01:00 - 2h") == "a time or a duration can't be negative here"
  expect compile_mistake("stop at 01:00; stop at 02:00") == "the run already has a time to stop"
}

test "mistakes in steps" {
  expect mistake_in_steps("wait 5") == "expected a duration, but this is a number"
  expect mistake_in_steps("wait t") == `"t" isn't a value`
  expect mistake_in_steps("dance 5m") == `"dance" isn't a step`
  expect mistake_in_steps("x = 1") == `"x" isn't a variable, which "let" makes`
  expect mistake_in_steps("let x = 1; x = 1m") == "expected a number, but this is a duration"
  expect mistake_in_steps("let x = x") == `nothing is named "x"`
  expect mistake_in_steps(`if true { let x = 1 }; note x`) == `nothing is named "x"`
  expect mistake_in_steps(`if true { let x = 1 }; let x = 2m`) == "accepted"
  expect mistake_in_steps(`repeat {`.repeat(500) + "}".repeat(500))
    == "these steps are nested too deeply"
}

test "a routine is checked where it's called" {
  routines = `
    line all
    routine queue { claim all { } }
    routine scatter { split { } regroup }
    routine indirectly { do queue }
    routine pause(length: duration) { wait length }

    `

  (script, message) = each(
    (`officer A at 06:00 { do pause(1m) }; traveler t { do pause(2m) }`, "accepted"),
    (`officer A at 06:00 { do indirectly }`, "only a traveler can do this"),
    (`traveler t { claim all { do indirectly } }`, "this can't be done while at a desk"),
    (`traveler t { split { do scatter } regroup }`, "the family has already split up"),
    (`traveler t { do pause(1) }`, "expected a duration, but this is a number"),
    (`traveler t { do pause }`, `expected "(", but found "}"`),
    (`traveler t { wait length }`, `nothing is named "length"`),
    (`routine r { do r }`, `no routine is named "r", or it comes after the one that uses it`),
  )

  expect compile_mistake(routines + script) == message
}

test "the last set wins, and other settings follow from it" {
  program = compile(sources([
    "set hours = 2\nsetting hours = 1\nsetting end = 01:00 + hours * 1h",
    "stop at end; set hours = 1 + 2",
  ]))

  expect program.stop == 4 * 3_600_000
}

test "mistakes in settings" {
  expect compile_mistake("set n = 2") == `no setting is named "n"`
  expect compile_mistake("setting n = 1; set n = 2m") == "expected a number, but this is a duration"
  expect compile_mistake("setting n = 1; set n = 2 3")
    == `expected the end of the line, but found "3"`
  expect compile_mistake("setting n = 1 / 0") == "this divides by zero"
}

test "a setting can name a line" {
  expect compile_mistake("line north; line south; setting usual = north; set usual = south")
    == "accepted"
}

const small_hall = `line a; line b; traveler t { }; traveler u { }; setting most = 90%; `

fn targets_in(text: Str) -> List<Target> { compiled(text).targets }

test "targets keep their order, and can use what's declared after them" {
  script = `
    target strict = most + 5% of u, t within 2 * limit in usual, a
    target loose = 0 within 0s
    setting limit = 1m; setting usual = b

    `

  expect targets_in(script + small_hall) == [
    Target { name: "strict", share: 9500, kinds: [1, 0], within: 120_000, lines: [1, 0] },
    Target { name: "loose", share: 0, kinds: none, within: 0, lines: none },
  ]
}

test "every share in thousandths of a percent is rounded to the nearest hundredth, and a half up" {
  for thousandths in 0..=100_000 by 5 {
    share = "{thousandths / 1000}.{(thousandths % 1000).zero_pad(3)}%"
    expect targets_in("target x = {share} within 1m")[0].share == (thousandths + 5) / 10
  }

  expect targets_in("target x = 66.6649% within 1m")[0].share == 6666
  expect targets_in("target x = 66.665% - 0.0000000000005 within 1m")[0].share == 6667
  expect targets_in("target x = 66.665% - 0.000000000002 within 1m")[0].share == 6666
  expect targets_in("target x = 2 / 3 within 1m")[0].share == 6667
  expect targets_in("target x = 100% - 90% - 10% within 1m")[0].share == 0
}

test "mistakes in targets" {
  (target, message) = each(
    ("x = 100.001% within 1m", "a share runs from 0% to 100%"),
    ("x = 100.004% within 1m", "a share runs from 0% to 100%"),
    ("x = -0.001% within 1m", "a share runs from 0% to 100%"),
    ("x = 95 within 1m", "a share runs from 0% to 100%"),
    ("x = most within -1s", "a time or a duration can't be negative here"),
    ("x = most within 06:00", "expected a duration, but this is a time"),
    ("x = 1m within 1m", "expected a number, but this is a duration"),
    ("x = pick(0, 1) within 1m", `"pick" can't be used in a value that's fixed before the run`),
    ("x = 1 within pick(1m)", `"pick" can't be used in a value that's fixed before the run`),
    ("x = most of t, a within 1m", `no kind of traveler is named "a"`),
    ("x = most within 1m in a, c", `nothing is named "c"`),
    ("x = most within 1m in t", `"t" isn't a value`),
    ("x = most in a", `expected "within", but found "in"`),
    ("x = x within 1m", `"x" isn't a value`),
    ("a = most within 1m", `something is already named "a"`),
    ("x = 1 within 1m; target x = 1 within 2m", `something is already named "x"`),
    ("within = 1 within 1m", `"within" is a word of the language`),
  )

  expect compile_mistake("{small_hall}target {target}") == message
}

test "the words of a target can still be names" {
  expect compile_mistake(
    each(
      `line in; setting target = 1m; target x = 1 within target in in`,
      `setting in = 1m; line target; target x = 1 within in in target`,
      `traveler target { let in = 1; in = 2 }; target in = 1 of target within 1m`,
      `routine in(target: number) { target = 2 }; target target = 1 within 1m`,
    )
  ) == "accepted"
}

const gate_hall = `line a; desk booth serves a; desk gate serves a automatic; traveler t { }; `

test "outages go to their own desks, from any file, and can use what's declared after them" {
  program = compile(sources([
    "outage gate from 00:05 to 00:05 + down; outage usual from t1 to t2",
    gate_hall + "desk kiosk serves a automatic; setting down = 1m",
    "setting usual = kiosk; setting t1 = 00:02; setting t2 = 25:00",
    "outage gate from 00:00 to 00:01; set down = 2m",
  ]))

  expect program.banks.map(bank => bank.outages) == [
    Outages.new(),
    Outages.of([Outage { from: 0, to: 60_000 }, Outage { from: 300_000, to: 420_000 }]),
    Outages.of([Outage { from: 120_000, to: 90_000_000 }]),
  ]
}

test "mistakes in outages" {
  not_automatic = "booth needs an officer, and only an automatic desk can have an outage"
  not_fixed = `"pick" can't be used in a value that's fixed before the run`
  (outage, message) = each(
    ("gate from 07:00 to 07:00", "accepted"),
    ("gate from 07:00 to 07:00 - 0.001s", "this outage ends before it begins"),
    ("booth from 07:00 to 08:00", not_automatic),
    ("booth from 07:00 to 07:00", not_automatic),
    ("a from 07:00 to 08:00", "expected a desk, but this is a line"),
    ("t from 07:00 to 08:00", `"t" isn't a value`),
    ("door from 07:00 to 08:00", `nothing is named "door"`),
    ("pick(gate) from 07:00 to 08:00", not_fixed),
    ("gate from pick(07:00) to 08:00", not_fixed),
    ("gate from 07:00 to pick(08:00)", not_fixed),
    ("gate from 07:00 to 40m", "expected a time, but this is a duration"),
    ("gate from 01:00 - 2h to 08:00", "a time or a duration can't be negative here"),
    ("gate at 07:00", `expected "from", but found "at"`),
    ("gate from 07:00", `expected "to", but found the end of the file`),
    ("gate from 07:00 to 08:00 daily", `expected the end of the line, but found "daily"`),
  )

  expect compile_mistake("{gate_hall}outage {outage}") == message
}

test "the words of an outage can still be names" {
  expect compile_mistake(
    each(
      `line to; desk from serves to automatic; outage from from 01:00 to 02:00`,
      `line outage; desk to serves outage automatic; setting from = 01:00; outage to from from to from`,
      `routine outage(from: time) { let to = from; to = now }; traveler t { do outage(now) }`,
      `traveler t { let outage = 1; outage = 2 }`,
    )
  ) == "accepted"
}

type Surplus = Int where -2 <= it <= 2
type Counts = List<u8?> where it.size <= 6

test "desks and officers are each refused at the declaration that takes them over 100000" (
  counts: Counts,
  surplus: Surplus,
  large_at: u8,
) {
  (keyword, rest, other_kind) = each(
    ("desk", "serves q", `officer other count 100000 at 06:00 { }`),
    ("officer", `at 06:00 { }`, "desk other count 100000 serves q"),
  )

  // A declaration with no count makes one.
  var all = counts.map(count => count.map(number => Int(number)))
  all.insert(Int(large_at) % (all.size + 1), 100_000 + surplus - all.sum(count => count else 1))
  var files: List<Text> = ["line q; {other_kind}"]
  var total = 0, first_over: Int? = none
  for index, count in all {
    total += count else 1
    if total > 100_000 and first_over is none { first_over = files.size }
    words = count.map(number => "count {number}") else ""
    files.push("{keyword} n{index} {words} {rest}")
  }

  _ = compile(sources(files)) catch e {
    expect e.place.source == first_over and e.message.contains(" 100000 {keyword}s")
    return
  }

  expect first_over is none
}
