import server/scenarios { CommandResult, run_command }
import ./tool { FewDays, expect_output, row_of, with_scripts }

test "compare sets plans side by side" with scenarios {
  hall = `line all; traveler t { claim all within 7m { wait 4m } }; flight F at 06:00 { 3 t }`
  gates = "desk gate count 3 serves all automatic"
  booth = `desk booth serves all; officer Ana at 06:00 { open booth { wait 1h } }`
  typo = "traveler u \{\n  wait 5\n}"
  scripts = [("hall", hall), ("gates", gates), ("booth", booth), ("typo", typo)]
  with_scripts(scripts, () => {
    expect run_command("compare hall --plan gates -p booth --days 3 --seed 5").stdout == `
      Mean of 3 days                  gates        booth
        mean time in lines               0s        3m40s
        90% of people within             0s           7m
          on the worst day      0s (seed 5)  7m (seed 5)
        mean time in the hall            4m        6m20s
        peak crowd                      3.0          3.0
        gave up on a line               0.0          1.0
        still in the hall               0.0          0.0
        officer hours at desks          0.0          0.1
        officer hours on duty           0.0          0.1

      `

    expect run_command("compare hall").exit_code == 2
    expect run_command("compare hall -p gates --days 0").exit_code == 2
    expect run_command("compare hall -p gates -p typo").stderr.starts_with("typo:2:8")
  })
}

test "compare averages the days that run gives for the same seeds" with scenarios {
  hall = `traveler t { wait pick(1m, 3m) }; flight F at 06:00 { 1 t }`
  with_scripts([("hall", hall), ("empty", "")], () => {
    long_days = [3, 4, 5, 6].count(seed => {
      run_command("run hall --seed {seed}").stdout.starts_with("From 06:00 to 06:03")
    })

    expect 0 < long_days < 4
    mean = ["1m30s", "2m", "2m30s"][long_days - 1]
    rows = run_command("compare hall -p empty --seed 3 --days 4").stdout
    expect rows.lines()[4].words().last() == mean
  })
}

// The next three tests share this hall, in which every day is different, and two plans for it.
const varied_days: List<(Str, Str)> = [
  (
    "hall",
    `
      line all; traveler t { claim all { wait about(1m, 20s) }; collect bags }
      flight F at 06:00 over 5m bags after uniform(1h, 2h) { uniform(5, 15) t of pick(1, 2, 4) }
      `,
  ),
  ("booth", `desk booth serves all; officer Ana at 06:00 { open booth { wait 1h } }`),
  ("gates", "desk gate count 3 serves all automatic"),
]

test "the worst day after the last seed can be run by itself" with scenarios {
  with_scripts(varied_days, () => {
    output = run_command("compare hall -p booth --seed 4294967295").stdout
    seed = output.lines()[3].trim_suffix(")").words().last() else panic("the row has words")
    expect run_command("run hall booth --seed {seed}").exit_code == 0
  })
}

test "run gives the worst day that compare names, from any seed" (any_seed: u32, days: FewDays)
    with scenarios {
  first = each(any_seed, u32.max_value() - any_seed % 3)
  with_scripts(varied_days, () => {
    compared = run_command("compare hall -p booth --seed {first} --days {days}").stdout
    [_, _, _, _, ninetieth, _, seed] = row_of(compared, "worst day") else panic("it names a seed")
    day = run_command("run hall booth --seed {seed.trim_suffix(")")}")
    expect day.exit_code == 0 and row_of(day.stdout, "line all")[7] == ninetieth
  })
}

// Everyone is through the line before their bags come, so only the flight decides how long they
// stay.
test "compare gives each plan the same travelers" with scenarios {
  with_scripts(varied_days, () => {
    output = run_command("compare hall -p gates -p booth -p gates --days 3").stdout
    rows = output.lines().map(row => row.words().list().last_items(3).map(cell => "{cell}"))
    expect rows[1][0] != rows[1][1] and rows[1][0] == rows[1][2]
    for same_for_all in [rows[4], rows[5]] { expect Set.of(same_for_all).size == 1 }
  })
}

test "compare says that a plan's times are only short because it served nobody" with scenarios {
  hall = `line all; traveler t { claim all { wait 4m } }; flight F at 06:00 { 3 t }`
  booth = `desk booth serves all; officer Ana at 06:00 { open booth { wait 1h } }`
  scripts = [("hall", hall), ("booth", booth), ("unstaffed", "desk booth serves all")]
  with_scripts(scripts, () => {
    output = run_command("compare hall -p booth -p unstaffed --days 3").stdout
    expect row_of(output, "mean time in lines").last_items(2) == ["4m", "0s"]
    expect output.ends_with("""
      With unstaffed, the hall didn't empty on 3 of 3 days.
      The times of those who are still there only run to the end.

      """)
  })
}

test "compare warns of each plan for just the days on which run does" (first: u16, days: FewDays)
    with scenarios {
  warning = "only run to the end"
  risk = "--set risk={each(0, 30, 100)}%"
  hall = `
    setting risk = 0; line all
    traveler t { if chance(risk) { claim all { wait 1m } } }; flight F at 06:00 { 2 t }
    `

  scripts = [
    ("hall", hall),
    ("unstaffed", "desk booth serves all"),
    ("gates", "desk gate count 3 serves all automatic"),
    ("early", "stop at 06:00:30"),
  ]

  with_scripts(scripts, () => {
    options = "{risk} --seed {first} --days {days}"
    output = run_command("compare hall -p unstaffed -p gates -p early {options}").stdout
    var has_warned = false
    for plan in ["unstaffed", "gates", "early"] {
      not_emptied = List.filled_by(days, day => Int(first) + day).count(seed => {
        run_command("run hall {plan} {risk} --seed {seed}").stdout.contains(warning)
      })

      said = output.lines().first_where(line => line.starts_with("With {plan},"))
      expect said.map(line => line.contains(" on {not_emptied} of {days} day"))
        == if not_emptied > 0 { some(true) } else { none }
      has_warned = has_warned or not_emptied > 0
    }

    expect output.contains(warning) == has_warned
  })
}

test "compare names the plan and the day on which a mistake stopped it" with scenarios {
  hall = `
    setting least = 0s; line q; desk gate serves q automatic
    traveler t { claim q { wait uniform(least, 5m) } }; flight F at 06:00 { 3 t }
    `

  scripts = [("hall", hall), ("empty", ""), ("hasty", "set least = 0s - 30s")]
  with_scripts(scripts, () => {
    mistake = run_command("run hall hasty --seed 14").stderr
    expect mistake.starts_with("hall:2:24: a time or a duration can't be negative here")
    expect run_command("compare hall -p empty -p hasty --seed 12 --days 5") == CommandResult {
      exit_code: 1,
      stderr: "{mistake}That was with hasty, on the day with seed 14.\n",
    }
  })
}

test "run stops at the same mistake with the plan and seed that compare names" (
  any_seed: u32,
  days: FewDays,
  is_near_last_seed: Bool,
) with scenarios {
  first = if is_near_last_seed { u32.max_value() - any_seed % 3 } else { any_seed }

  // Each of these has a mistake on some days.
  risky = each(
    `traveler u { wait pick(1m, 1m, -1m) }; flight G at 07:00 { 1 u }`,
    `traveler u { let n = pick(0, 1, 1); wait until 1 / n > 0 }; flight G at 07:00 { 1 u }`,
    `officer Ana at 06:00 - pick(0h, 0h, 7h) { }`,
    `flight G at 07:00 { pick(1, 1, 2000001) t }`,
  )

  hall = `traveler t { wait pick(1m, 3m) }; flight F at 06:00 { 1 t }`
  scripts = [("hall", hall), ("empty", ""), ("risky", risky), ("early", "stop at 06:00:30")]
  with_scripts(scripts, () => {
    compared = run_command("compare hall -p empty -p risky -p early --seed {first} --days {days}")
    for day in 0..days {
      seed = (Int(first) + day) % (1 << 32)
      alone = run_command("run hall risky --seed {seed}")
      if alone.exit_code == 0 { continue }

      stderr = "{alone.stderr}That was with risky, on the day with seed {seed}.\n"
      expect compared == CommandResult { exit_code: 1, stderr }
      return
    }

    expect compared.exit_code == 0
  })
}

// The next three tests share this hall, and two plans for it. Only one of those has a setting.
const two_booths: List<(Str, Str)> = [
  (
    "hall",
    `
      line q; desk booth count 2 serves q; stop at 07:00
      traveler t { claim q { wait 2m } }; flight F at 06:00 { 4 t }
      `,
  ),
  ("one", `officer Ana at 06:00 { open booth { wait until 07:00 } }`),
  (
    "team",
    `setting staff = 1; officer team count staff at 06:00 { open booth { wait until 07:00 } }`,
  ),
]

test "compare applies a --set with the plan that has the setting" with scenarios {
  with_scripts(two_booths, () => {
    expect run_command("compare hall -p one -p team --days 2 --set staff=2").stdout == `
      Mean of 2 days                    one         team
        mean time in lines               3m           1m
        90% of people within             6m           2m
          on the worst day      6m (seed 1)  2m (seed 1)
        mean time in the hall            5m           3m
        peak crowd                      4.0          4.0
        gave up on a line               0.0          0.0
        still in the hall               0.0          0.0
        officer hours at desks          1.0          2.0
        officer hours on duty           1.0          2.0

      `
  })
}

test "compare is as strict as run about a set in a file, and a --set's value" with scenarios {
  with_scripts(two_booths + [("two_staff", "set staff = 2")], () => {
    expect run_command("compare hall two_staff -p team -p one --set staff=1").stderr
      .starts_with(`two_staff:1:5: no setting is named "staff"`)

    set = each("staff=2m", "staff", "staff=", "=2", "booth=2", "staff=$")
    refusal = run_command("run hall team --set {set}")
    expect refusal.exit_code == 1
    expect run_command("compare hall -p one -p team --set {set}") == refusal
  })
}

test "compare matches targets by name, in order of first appearance" with scenarios {
  first = "target z = 1 within 6m; target y = 1 within 5m"
  second = "target x = 1 within 6m; target y = 1 within 6m; target z = 1 within 0s"
  scripts = two_booths + [("first", first), ("second", second), ("empty", "")]
  with_scripts(scripts, () => {
    rows = run_command("compare hall one -p empty -p first -p second --days 2").stdout.lines()
    expect rows[10..].map(row => row.words().list().join(" "))
      == ["days that met z - 2 0", "days that met y - 0 2", "days that met x - - 2"]
  })
}

// A setting that's declared is 0, and --set gives it this value.
table Knob  | hours: Int {
  shift     | 1
  shift_end | 2
  overlap   | 4
}

type Plans = List<Set<Knob>> where 1 <= it.size <= 3

// An officer is at a desk for as many hours as the plan's settings add up to.
fn plan_with(knobs: Set<Knob>) -> Text {
  settings = knobs.map(knob => "setting {knob} = 0\n").join("")
  hours = knobs.map(knob => " + {knob} * 1h").join("")
  "{settings}officer Ana at 06:00 \{ open booth \{ wait 0h{hours} } }"
}

test "each --set reaches just the plans that have it, and is refused if none does" (
  plans: Plans,
  changed: Set<Knob>,
) with scenarios {
  hall = "line q; desk booth serves q; stop at 20:00"
  own = List.filled_by(plans.size, index => ("plan{index}", plan_with(plans[index])))
  with_scripts([("hall", hall)] + own.map(((name, text)) => (name[..], text[..])), () => {
    var command = "compare hall --days 1"
    for (name, _) in own { command.add(" -p {name}") }
    for knob in changed { command.add(" --set {knob}={knob.hours}") }
    result = run_command(command)
    if changed.keys().first_where(knob => not plans.any(knobs => knobs.has(knob)))
        is some(unknown) {
      expect result == run_command("run hall --set {unknown}={unknown.hours}")
      expect result.exit_code == 1
    } else {
      expect result.exit_code == 0
      expect row_of(result.stdout, "officer hours")[4..] == plans.map(knobs => {
        "{knobs.intersection(changed).keys().sum(knob => knob.hours)}.0"
      })
    }
  })
}

test "compare counts the days that met each target" with scenarios {
  hall = `
    line q
    desk booth count 2 serves q
    setting target = 6m
    traveler t { claim q { wait 1m } }
    flight F at 06:00 { 100 t }
    stop at 09:00
    target seven = 7% within target
    target most = 90% within 1h
    `

  one = `
    officer Ana at 06:00 {
      open booth { wait until 08:00 }
      wait 30m
    }
    `

  two = `
    officer team count 3 at 06:00 { open booth { wait until 10:00 } }
    officer Ben at 09:30 { wait 1h }
    target everyone = 100% within 49m
    `

  scripts = [("hall.hall", hall), ("one.hall", one), ("two.hall", two)]
  with_scripts(scripts, () => {
    expect run_command("compare hall.hall -p one.hall -p two.hall --days 3").stdout == `
      Mean of 3 days                  one.hall      two.hall
        mean time in lines              49m30s        24m30s
        90% of people within             1h29m           44m
          on the worst day      1h29m (seed 1)  44m (seed 1)
        mean time in the hall           50m30s        25m30s
        peak crowd                       100.0         100.0
        gave up on a line                  0.0           0.0
        still in the hall                  0.0           0.0
        officer hours at desks             2.0           6.0
        officer hours on duty              2.5           9.0
        days that met seven                  3             3
        days that met most                   0             3
        days that met everyone               -             3

      `
  })
}

test "compare counts every try that's given up, and goes on past the last seed" with scenarios {
  hall = `
    line q
    traveler t {
      let tries = 0
      claim q within 1m { wait 1m } else { tries = tries + 1; if tries < 4 { retry } }
    }
    flight F at 06:00 { pick(2, 5) t }
    `

  output = `
    Mean of 2 days                       gate.hall                shut.hall
      mean time in lines                     1m15s                    2m30s
      90% of people within                   2m30s                    2m30s
        on the worst day      4m (seed 4294967295)  2m30s (seed 4294967295)
      mean time in the hall                  2m15s                    2m30s
      peak crowd                               3.5                      3.5
      gave up on a line                        3.0                      7.0
      still in the hall                        0.0                      3.5
      officer hours at desks                   0.0                      0.0
      officer hours on duty                    0.0                      0.0

    With shut.hall, the hall didn't empty on 2 of 2 days.
    The times of those who are still there only run to the end.

    `

  scripts = [
    ("hall.hall", hall),
    ("gate.hall", "desk gate serves q automatic"),
    ("shut.hall", "desk booth serves q; stop at 06:02:30"),
  ]

  command = "compare hall.hall -p gate.hall -p shut.hall --seed 4294967295 --days 2"
  expect_output(scripts, command, output)
}

test "compare reads and scans each plan in turn, before it tries any" with scenarios {
  scripts = [("empty", ""), ("typo", `traveler t { wait 5 }`), ("unclosed", `traveler t {`)]
  with_scripts(scripts, () => {
    expect run_command("compare empty -p unclosed -p missing") == run_command("run unclosed")
    expect run_command("compare empty -p missing -p unclosed") == run_command("run missing")
    expect run_command("compare empty -p typo -p missing") == run_command("run missing")
    expect run_command("compare empty -p typo -p unclosed") == run_command("run unclosed")
  })
}
