// These tests run the real main on a simulated machine.
import server/scenarios { CommandResult, run_command, start_command, write_file }

const files: List<(Text, Text)> = [
  ("people", `traveler t { note "hello"; wait uniform(1m, 1h) }`),
  ("flights", "flight F at 06:00 \{ 2 t }\nflight G at 08:00 \{ 1 t }"),
  ("early", "stop at 06:00:30"),
  ("queue", `line all; traveler t { claim all within 7m { wait 4m } }; flight F at 06:00 { 3 t }`),
  ("patient", `line all; traveler t { claim all { wait 4m } }; flight F at 06:00 { 3 t }`),
  ("gates", "desk gate count 3 serves all automatic"),
  ("booth", `desk booth serves all; officer Ana at 06:00 { open booth { wait 1h } }`),
  ("unstaffed", "desk booth serves all"),
  (
    "risky",
    `
      setting risk = 0; line all
      traveler t { if chance(risk) { claim all { wait 1m } } }; flight F at 06:00 { 2 t }
      `,
  ),
  ("lucky", `traveler t { wait pick(1m, 3m) }; flight F at 06:00 { 1 t }`),
  (
    "belt",
    `
      line all; traveler t { claim all { wait about(1m, 20s) }; collect bags }
      flight F at 06:00 over 5m bags after uniform(1h, 2h) { uniform(5, 15) t of pick(1, 2, 4) }
      `,
  ),
  (
    "gate",
    `
      setting least = 0s; line q; desk gate serves q automatic
      traveler t { claim q { wait uniform(least, 5m) } }; flight F at 06:00 { 3 t }
      `,
  ),
  ("hasty", "set least = 0s - 30s"),
  ("bad_step", `traveler u { wait pick(1m, 1m, -1m) }; flight G at 07:00 { 1 u }`),
  (
    "bad_test",
    `traveler u { let n = pick(0, 1, 1); wait until 1 / n > 0 }; flight G at 07:00 { 1 u }`,
  ),
  ("bad_shift", `officer Ana at 06:00 - pick(0h, 0h, 7h) { }`),
  ("bad_count", `flight G at 07:00 { pick(1, 1, 2000001) t }`),
  (
    "booths",
    `
      line q; desk booth count 2 serves q; stop at 07:00
      traveler t { claim q { wait 2m } }; flight F at 06:00 { 4 t }
      `,
  ),
  ("one", `officer Ana at 06:00 { open booth { wait until 07:00 } }`),
  (
    "team",
    `setting staff = 1; officer team count staff at 06:00 { open booth { wait until 07:00 } }`,
  ),
  ("two_staff", "set staff = 2"),
  (
    "shifts",
    `
      line q
      desk booth count 4 serves q
      setting early = 1
      setting late = 1
      setting promise = 5m
      traveler t { claim q { wait 2m } }
      flight F at 06:40 { 6 t }
      officer a count early at 06:00 { open booth { wait until 07:00 } }
      officer b count late at 06:30 { open booth { wait until 07:30 } }
      `,
  ),
  ("stop", "stop at 08:00"),
  ("border", "target border = 100% within promise"),
  (
    "annex",
    `
      line fast
      line slow
      desk booth serves fast
      desk annex count 2 serves slow
      setting staff = 1
      traveler t {
        let mine = shortest(fast, slow)
        claim mine { if mine == fast { wait 1m } else { wait 10m } }
      }
      flight F at 06:05 { 4 t }
      officer team count staff at 06:00 {
        if member == 1 { open booth { wait until 06:30 } } else { open annex { wait until 06:30 } }
      }
      stop at 07:00
      target border = 100% within 3m
      `,
  ),
  ("empty", ""),
  ("typo", "traveler u \{\n  wait 5\n}"),
  ("negative", "traveler u \{ wait -1m }\nflight H at 07:00 \{ 1 u }"),
]

fn with_tool(scene: fn()) {
  disk = files.map(((name, text)) => (name[..], text.bytes))
  scenarios.run(main, autostart: false, files: disk, scene)
}

test "compare sets plans side by side" with scenarios {
  with_tool(() => {
    expect run_command("compare queue --plan gates -p booth --days 3 --seed 5").stdout == `
      Mean of 3 days                  gates        booth
        mean time in lines               0s        3m40s
        90% of people within             0s           7m
          on the worst day      0s (seed 5)  7m (seed 5)
        mean time in the hall            4m        6m20s
        peak crowd                      3.0          3.0
        gave up on a line               0.0          1.0
        still in the hall               0.0          0.0
        officer hours at desks          0.0          0.1
        officer hours on duty           0.0          0.1

      `

    expect run_command("compare queue").exit_code == 2
    expect run_command("compare queue -p gates --days 0").exit_code == 2
    expect run_command("compare queue -p gates -p typo").stderr.starts_with("typo:2:8")
  })
}

test "compare averages the days that run gives for the same seeds" with scenarios {
  with_tool(() => {
    long_days = [3, 4, 5, 6].count(seed => {
      run_command("run lucky --seed {seed}").stdout.starts_with("From 06:00 to 06:03")
    })

    expect 0 < long_days < 4
    mean = ["1m30s", "2m", "2m30s"][long_days - 1]
    rows = run_command("compare lucky -p empty --seed 3 --days 4").stdout
    expect rows.lines()[4].words().last() == mean
  })
}

test "the worst day after the last seed can be run by itself" with scenarios {
  with_tool(() => {
    output = run_command("compare belt -p booth --seed 4294967295").stdout
    seed = output.lines()[3].trim_suffix(")").words().last() else panic("the row has words")
    expect run_command("run belt booth --seed {seed}").exit_code == 0
  })
}

type FewDays = Int where 1 <= it <= 5

// Returns the words of the first row that has this label.
fn row_of(output: Str, label: Str) -> List<Text> {
  row = output.lines().first_where(line => line.contains(label)) else panic("the row is there")
  row.words().map(word => "{word}")
}

test "run gives the worst day that compare names, from any seed" (any_seed: u32, days: FewDays)
    with scenarios {
  first = each(any_seed, u32.max_value() - any_seed % 3)
  with_tool(() => {
    compared = run_command("compare belt -p booth --seed {first} --days {days}").stdout
    [_, _, _, _, ninetieth, _, seed] = row_of(compared, "worst day") else panic("it names a seed")
    day = run_command("run belt booth --seed {seed.trim_suffix(")")}")
    expect day.exit_code == 0 and row_of(day.stdout, "line all")[7] == ninetieth
  })
}

// Everyone is through the line before their bags come, so only the flight decides how long they
// stay.
test "compare gives each plan the same travelers" with scenarios {
  with_tool(() => {
    output = run_command("compare belt -p gates -p booth -p gates --days 3").stdout
    rows = output.lines().map(row => row.words().list().last_items(3).map(cell => "{cell}"))
    expect rows[1][0] != rows[1][1] and rows[1][0] == rows[1][2]
    for same_for_all in [rows[4], rows[5]] { expect Set.of(same_for_all).size == 1 }
  })
}

test "compare says that a plan's times are only short because it served nobody" with scenarios {
  with_tool(() => {
    output = run_command("compare patient -p booth -p unstaffed --days 3").stdout
    expect row_of(output, "mean time in lines").last_items(2) == ["4m", "0s"]
    expect output.ends_with("""
      With unstaffed, the hall didn't empty on 3 of 3 days.
      The times of those who are still there only run to the end.

      """)
  })
}

test "compare warns of each plan for just the days on which run does" (first: u16, days: FewDays)
    with scenarios {
  warning = "only run to the end"
  risk = "--set risk={each(0, 30, 100)}%"
  with_tool(() => {
    options = "{risk} --seed {first} --days {days}"
    output = run_command("compare risky -p unstaffed -p gates -p early {options}").stdout
    var has_warned = false
    for plan in ["unstaffed", "gates", "early"] {
      cut_short = List.filled_by(days, day => Int(first) + day).count(seed => {
        run_command("run risky {plan} {risk} --seed {seed}").stdout.contains(warning)
      })

      said = output.lines().first_where(line => line.starts_with("With {plan},"))
      expect said.map(line => line.contains(" on {cut_short} of {days} day"))
        == if cut_short > 0 { some(true) } else { none }
      has_warned = has_warned or cut_short > 0
    }

    expect output.contains(warning) == has_warned
  })
}

test "compare names the plan and the day on which a mistake stopped it" with scenarios {
  with_tool(() => {
    mistake = run_command("run gate hasty --seed 14").stderr
    expect mistake.starts_with("gate:2:24: a time or a duration can't be negative here")
    expect run_command("compare gate -p empty -p hasty --seed 12 --days 5") == CommandResult {
      exit_code: 1,
      stderr: "{mistake}That was with hasty, on the day with seed 14.\n",
    }
  })
}

test "run stops at the same mistake with the plan and seed that compare names" (
  any_seed: u32,
  days: FewDays,
  is_near_last_seed: Bool,
) with scenarios {
  first = if is_near_last_seed { u32.max_value() - any_seed % 3 } else { any_seed }
  plan = each("bad_step", "bad_test", "bad_shift", "bad_count")
  with_tool(() => {
    compared = run_command("compare lucky -p empty -p {plan} -p early --seed {first} --days {days}")
    for day in 0..days {
      seed = (Int(first) + day) % (1 << 32)
      alone = run_command("run lucky {plan} --seed {seed}")
      if alone.exit_code == 0 { continue }

      stderr = "{alone.stderr}That was with {plan}, on the day with seed {seed}.\n"
      expect compared == CommandResult { exit_code: 1, stderr }
      return
    }

    expect compared.exit_code == 0
  })
}

test "compare applies a --set with the plan that has the setting" with scenarios {
  with_tool(() => {
    expect run_command("compare booths -p one -p team --days 2 --set staff=2").stdout == `
      Mean of 2 days                    one         team
        mean time in lines               3m           1m
        90% of people within             6m           2m
          on the worst day      6m (seed 1)  2m (seed 1)
        mean time in the hall            5m           3m
        peak crowd                      4.0          4.0
        gave up on a line               0.0          0.0
        still in the hall               0.0          0.0
        officer hours at desks          1.0          2.0
        officer hours on duty           1.0          2.0

      `
  })
}

// A setting that's declared is 0, and --set gives it this value.
table Knob  | hours: Int {
  shift     | 1
  shift_end | 2
  overlap   | 4
}

type Plans = List<Set<Knob>> where 1 <= it.size <= 3

// An officer is at a desk for as many hours as the plan's settings add up to.
fn plan_with(knobs: Set<Knob>) -> Text {
  settings = knobs.map(knob => "setting {knob} = 0\n").join("")
  hours = knobs.map(knob => " + {knob} * 1h").join("")
  "{settings}officer Ana at 06:00 \{ open booth \{ wait 0h{hours} } }"
}

test "each --set reaches just the plans that have it, and is refused if none does" (
  plans: Plans,
  changed: Set<Knob>,
) with scenarios {
  with_tool(() => {
    write_file("hall", "line q; desk booth serves q; stop at 20:00")
    var command = "compare hall --days 1"
    for index, knobs in plans {
      write_file("plan{index}", plan_with(knobs))
      command.add(" -p plan{index}")
    }

    for knob in changed { command.add(" --set {knob}={knob.hours}") }
    result = run_command(command)
    if changed.keys().first_where(knob => not plans.any(knobs => knobs.has(knob)))
        is some(unknown) {
      expect result == run_command("run hall --set {unknown}={unknown.hours}")
      expect result.exit_code == 1
    } else {
      expect result.exit_code == 0
      expect row_of(result.stdout, "officer hours")[4..] == plans.map(knobs => {
        "{knobs.intersection(changed).keys().sum(knob => knob.hours)}.0"
      })
    }
  })
}

test "compare is as strict as run about a set in a file, and a --set's value" with scenarios {
  with_tool(() => {
    expect run_command("compare booths two_staff -p team -p one --set staff=1").stderr
      .starts_with(`two_staff:1:5: no setting is named "staff"`)

    set = each("staff=2m", "staff", "staff=", "=2", "booth=2", "staff=$")
    refusal = run_command("run booths team --set {set}")
    expect refusal.exit_code == 1
    expect run_command("compare booths -p one -p team --set {set}") == refusal
  })
}

test "compare counts the days that met each target" with scenarios {
  with_tool(() => {
    write_file(
      "hall.hall",
      `
        line q
        desk booth count 2 serves q
        setting target = 6m
        traveler t { claim q { wait 1m } }
        flight F at 06:00 { 100 t }
        stop at 09:00
        target seven = 7% within target
        target most = 90% within 1h
        `,
    )

    write_file(
      "one.hall",
      `
        officer Ana at 06:00 {
          open booth { wait until 08:00 }
          wait 30m
        }
        `,
    )

    write_file(
      "two.hall",
      `
        officer team count 3 at 06:00 { open booth { wait until 10:00 } }
        officer Ben at 09:30 { wait 1h }
        target everyone = 100% within 49m
        `,
    )

    expect run_command("compare hall.hall -p one.hall -p two.hall --days 3").stdout == `
      Mean of 3 days                  one.hall      two.hall
        mean time in lines              49m30s        24m30s
        90% of people within             1h29m           44m
          on the worst day      1h29m (seed 1)  44m (seed 1)
        mean time in the hall           50m30s        25m30s
        peak crowd                       100.0         100.0
        gave up on a line                  0.0           0.0
        still in the hall                  0.0           0.0
        officer hours at desks             2.0           6.0
        officer hours on duty              2.5           9.0
        days that met seven                  3             3
        days that met most                   0             3
        days that met everyone               -             3

      `
  })
}

test "compare matches targets by name, in order of first appearance" with scenarios {
  with_tool(() => {
    write_file("first", "target z = 1 within 6m; target y = 1 within 5m")
    write_file("second", "target x = 1 within 6m; target y = 1 within 6m; target z = 1 within 0s")
    rows = run_command("compare booths one -p empty -p first -p second --days 2").stdout.lines()
    expect rows[10..].map(row => row.words().list().join(" "))
      == ["days that met z - 2 0", "days that met y - 0 2", "days that met x - - 2"]
  })
}

test "search lists every choice, and names the first of the cheapest" with scenarios {
  with_tool(() => {
    result = run_command("search shifts stop border --vary early=0..2 --vary late=0..1 --days 2")
    expect result.exit_code == 0 and result.stdout == `
      Over 2 days       hours on duty  days met
        early=0 late=0            0.0         0
        early=0 late=1            1.0         0
        early=1 late=0            1.0         0
        early=1 late=1            2.0         2
        early=2 late=0            2.0         2
        early=2 late=1            3.0         2

      Cheapest with 2 or more days met: early=1 late=1

      `
  })
}

test "search says if no choice meets the targets" with scenarios {
  with_tool(() => {
    result = run_command("search shifts stop border --vary late=0..1 --set promise=3m59s --meet 18")
    expect result.exit_code == 0 and result.stdout == `
      Over 20 days  hours on duty  days met
        late=0                1.0         0
        late=1                2.0         0

      No choice has 18 or more days met.

      `
  })
}

test "search finds the cheapest choice where more officers do worse" with scenarios {
  with_tool(() => {
    result = run_command("search annex --vary staff=0..3 --days 3 --meet 2")
    expect result.exit_code == 0 and result.stdout == `
      Over 3 days  hours on duty  days met
        staff=0              0.0         0
        staff=1              0.5         3
        staff=2              1.0         0
        staff=3              1.5         3

      Cheapest with 2 or more days met: staff=1

      `
  })
}

test "search compares the time on duty before it's rounded" with scenarios {
  with_tool(() => {
    write_file("close", `setting n = 0; officer A at 06:00 { wait 1h - n * 0.001s }`)
    expect run_command("search close stop border --vary n=0..1 --days 1 shifts").stdout == `
      Over 1 day  hours on duty  days met
        n=0                 3.0         1
        n=1                 3.0         1

      Cheapest with 1 or more days met: n=1

      `
  })
}

test "run, compare and search agree on which days met the targets" (any_seed: u32, days: FewDays)
    with scenarios {
  first = if any_seed % 2 == 0 { any_seed } else { u32.max_value() - any_seed % 3 }
  with_tool(() => {
    write_file(
      "hall",
      `
        line q; desk booth count 3 serves q; setting staff = 9; set staff = 8; stop at 06:30
        traveler t { claim q within 9m { wait uniform(1m, 5m) } }
        flight F at 06:00 over 10m { 8 t of pick(1, 2) }
        officer team count staff at 06:00 { open booth { wait uniform(10m, 40m) } }
        target most = 50% within 1m; target all = 100% within 5m
        `,
    )

    options = "--seed {first} --days {days}"
    searched = run_command("search hall --vary staff=1..3 {options}").stdout
    for staff in 1..=3 {
      verdicts = List.filled_by(days, day => {
        seed = (Int(first) + day) % (1 << 32)
        report = run_command("run hall --set staff={staff} --seed {seed}").stdout
        ["  most ", "  all "].map(target => row_of(report, target)[4] == "yes")
      })

      compared = run_command("compare hall -p empty --set staff={staff} {options}").stdout
      expect row_of(compared, "met most")[4] == "{verdicts.count(met => met[0])}"
      expect row_of(compared, "met all")[4] == "{verdicts.count(met => met[1])}"
      expect row_of(searched, "staff={staff}")[1..]
        == [row_of(compared, "on duty")[4], "{verdicts.count(met => met[0] and met[1])}"]
    }
  })
}

test "search warns if the cheapest choice strands people that no target counts" with scenarios {
  hall = `
    line residents; desk left serves residents; setting home = 1
    line visitors; desk right serves visitors; setting away = 1
    traveler resident { claim residents { wait 1m } }
    traveler visitor { claim visitors { wait 1m } }
    flight F at 06:10 { 2 resident; 3 visitor }
    officer a count home at 06:00 { open left { wait until 07:00 } }
    officer b count away at 06:00 { open right { wait until 07:00 } }
    target quick = 100% of resident within 5m
    stop at 07:00
    `

  output = `
    Over 3 days      hours on duty  days met
      home=0 away=0            0.0         0
      home=0 away=1            1.0         0
      home=1 away=0            1.0         3
      home=1 away=1            2.0         3

    Cheapest with 3 or more days met: home=1 away=0

    With home=1 away=0, the hall didn't empty on 3 of 3 days.

    `

  expect_output([("hall", hall)], "search hall --vary home=0..1 --vary away=0..1 --days 3", output)
}

// A day can strand visitors and be met, or strand residents and not be.
test "search warns exactly when compare would for the choice that it names" (
  first: u32,
  days: FewDays,
  spare_days: u8,
) with scenarios {
  options = "--seed {first} --days {days} --set risk={each(0, 20, 100)}%"
  meet = days - Int(spare_days) % days
  with_tool(() => {
    write_file(
      "hall",
      `
        line q; line unserved; desk booth count 2 serves q; stop at 06:10
        setting staff = 0; setting risk = 0
        traveler resident { claim q { wait uniform(1m, 6m) } }
        traveler visitor { if chance(risk) { claim unserved { } } }
        flight F at 06:00 { 3 resident; 2 visitor }
        officer team count staff at 06:00 { open booth { wait 1h } }
        target quick = 100% of resident within 5m
        `,
    )

    searched = run_command("search hall --vary staff=0..2 --meet {meet} {options}").stdout
    (_, some(ending)) = searched.cut_text(" or more days met") else panic("it has a verdict")
    chosen = ending.lines()[0].strip_prefix(": ") else {
      expect ending == ".\n"
      return
    }

    // A plan that's named after the choice gets the same words.
    write_file(chosen, "set {chosen}")
    compared = run_command("compare hall -p {chosen} {options}").stdout
    warning = compared.lines().first_where(line => line.starts_with("With "))
    expect ending == ": {chosen}\n" + (warning.map(line => "\n{line}\n") else "")
  })
}

test "search says whether it lacks a target or a time to stop" with scenarios {
  (scripts, missing) = each(
    ("shifts stop", `"target"`),
    ("shifts border", `"stop at"`),
    ("shifts", `"target" and no "stop at"`),
  )

  with_tool(() => {
    expect run_command("search {scripts} --vary late=0..1") == CommandResult {
      exit_code: 1,
      stderr: "customs: can't search scripts that have no {missing}\n",
    }
  })
}

test "search only varies a setting that's a number" with scenarios {
  name = each("promise", "booth", "border", "nothing", "late#", "late late")
  with_tool(() => {
    result = run_command("search shifts stop border --vary early=0..1 --vary '{name}=0..1'")
    expect result.exit_code == 1 and result.stderr.starts_with("--vary:1:")
    expect result.stderr.contains("set {name}=0\n")
    expect result.stderr.ends_with("\nOnly a setting that's a number can be varied.\n")
  })
}

test "search names the choice and the seed of a mistake that may depend on them" with scenarios {
  (script, late, seed) = each(
    ("desk d serves q capacity 2 - late", 2, 12),
    ("setting each = 1 / (1 - late)", 1, 12),
    ("target x = late * 50% within 1m", 3, 12),
    ("desk d serves q automatic; outage d from 07:00 + late * 1m to 07:01", 2, 12),
    ("desk d count late * 50000 serves q", 2, 12),
    (`flight G at 07:00 { 1 - late t }`, 2, 12),
    (`officer Ana at 06:00 { wait uniform(0s - late * 30s, 5m) }`, 1, 19),
  )

  with_tool(() => {
    write_file("slip", script)
    scripts = "shifts stop border slip"
    alone = run_command("run {scripts} --set late={late} --seed {seed}")
    expect alone.exit_code == 1
    expect run_command("search {scripts} --vary early=1..2 --vary late=0..3 --seed 12")
      == CommandResult {
        exit_code: 1,
        stderr: "{alone.stderr}That was with early=1 late={late}, on the day with seed {seed}.\n",
      }
  })
}

test "search reports a mistake in the wording as run does" with scenarios {
  slip = each("typo", "--set ned=1", "--set promise=1")
  with_tool(() => {
    refusal = run_command("run shifts stop border {slip}")
    expect refusal.exit_code == 1
    expect run_command("search shifts stop border {slip} --vary late=0..1") == refusal
  })
}

test "a bad search exits with 2" with scenarios {
  (options, words) = each(
    ("", "--vary"),
    ("--vary late=1", "NAME=LOW..HIGH"),
    ("--vary late=-1..1", "from 0 up"),
    ("--vary late=1..0", "lower end first"),
    ("--vary late=0..1 --vary late=2..3", "varied twice"),
    ("--vary late=0..1 --set late=1", "both --vary and --set"),
    ("--vary early=1..40 --vary late=0..25", "at most 1000 choices"),
    ("--vary late=0..1 --meet 0", "--meet"),
    ("--vary late=0..1 --meet 21", "--meet"),
    ("--vary late=0..1 --meet 3 --days 2", "--meet"),
    ("--vary late=0..1 --days 0", "--days"),
  )

  with_tool(() => {
    result = run_command("search shifts stop border {options}")
    expect result.exit_code == 2 and result.stdout == "" and result.stderr.contains(words)
  })
}

fn expect_output(scripts: [(Str, Str)], command: Str, stdout: Str) {
  disk = scripts.map(((name, text)) => (name, text.bytes))
  scenarios.run(main, autostart: false, files: disk, () => {
    expect run_command(command) == CommandResult { exit_code: 0, stdout }
  })
}

const mixed_hall = `
  line passports
  desk gate count 2 serves passports automatic
  desk booth count 3 serves passports
  setting staff = 1
  traveler resident { claim passports { wait 5m } }
  officer team count staff at 06:00 { open booth { wait until 08:00 } }
  flight A at 06:30 { 4 resident }
  target quick = 100% within 5m
  stop at 08:00

  `

test "compare charges no officer hours for an outage" with scenarios {
  output = `
    Mean of 2 days              fine.hall  failure.hall
      mean time in lines            1m15s         7m30s
      90% of people within             5m           15m
        on the worst day      5m (seed 1)  15m (seed 1)
      mean time in the hall         6m15s        12m30s
      peak crowd                      4.0           4.0
      gave up on a line               0.0           0.0
      still in the hall               0.0           0.0
      officer hours at desks          2.0           2.0
      officer hours on duty           2.0           2.0
      days that met quick               2             0

    `

  expect_output(
    [
      ("hall.hall", mixed_hall),
      ("fine.hall", "outage gate from 06:30 to 06:30"),
      ("failure.hall", "outage gate from 06:20 to 07:20"),
    ],
    "compare hall.hall -p fine.hall -p failure.hall --days 2",
    output,
  )
}

test "search finds the staffing that gets through an outage" with scenarios {
  output = `
    Over 2 days  hours on duty  days met
      staff=0              0.0         0
      staff=1              2.0         0
      staff=2              4.0         2
      staff=3              6.0         2

    Cheapest with 2 or more days met: staff=2

    `

  expect_output(
    [("hall.hall", mixed_hall), ("failure.hall", "outage gate from 06:20 to 07:20")],
    "search hall.hall failure.hall --vary staff=0..3 --days 2",
    output,
  )
}

test "a mistake in a script exits with 1, and shows its line" with scenarios {
  with_tool(() => {
    expect run_command("run people typo") == CommandResult {
      exit_code: 1,
      stderr: "typo:2:8: expected a duration, but this is a number\n    wait 5\n         ^\n",
    }

    failed = run_command("run negative")
    expect failed.exit_code == 1 and failed.stdout == ""
    expect failed.stderr.starts_with(
      "negative:1:14: a time or a duration can't be negative here (H-1"
    )
  })
}

test "a bad request exits with 2" with scenarios {
  with_tool(() => {
    expect run_command("run x")
      == CommandResult { exit_code: 2, stderr: "customs: \"x\": no such file or folder\n" }
    expect run_command("diary F-3 flights people") == CommandResult {
      exit_code: 2,
      stderr: "customs: nobody is named \"F-3\". {diary.naming}\n",
    }

    expect run_command("run").exit_code == 2
    expect run_command("run people --seed -1").exit_code == 2
  })
}

test "a reader that goes away ends the tool with 141" with scenarios {
  with_tool(() => {
    process = start_command("run flights people")
    process.close_output()
    expect process.wait_for_exit(1m) == 141
  })
}
