import server/scenarios { CommandResult, run_command }
import ./tool { FewDays, expect_output, row_of, with_scripts }

// The next eight tests share this hall, with a time to stop and a target for it.
const two_shifts: List<(Str, Str)> = [
  (
    "shifts",
    `
      line q
      desk booth count 4 serves q
      setting early = 1
      setting late = 1
      setting promise = 5m
      traveler t { claim q { wait 2m } }
      flight F at 06:40 { 6 t }
      officer a count early at 06:00 { open booth { wait until 07:00 } }
      officer b count late at 06:30 { open booth { wait until 07:30 } }
      `,
  ),
  ("stop", "stop at 08:00"),
  ("border", "target border = 100% within promise"),
]

test "search lists every choice, and names the first of the cheapest" with scenarios {
  with_scripts(two_shifts, () => {
    result = run_command("search shifts stop border --vary early=0..2 --vary late=0..1 --days 2")
    expect result.exit_code == 0 and result.stdout == `
      Over 2 days       hours on duty  days met
        early=0 late=0            0.0         0
        early=0 late=1            1.0         0
        early=1 late=0            1.0         0
        early=1 late=1            2.0         2
        early=2 late=0            2.0         2
        early=2 late=1            3.0         2

      Cheapest with 2 or more days met: early=1 late=1

      `
  })
}

test "search says if no choice meets the targets" with scenarios {
  with_scripts(two_shifts, () => {
    result = run_command("search shifts stop border --vary late=0..1 --set promise=3m59s --meet 18")
    expect result.exit_code == 0 and result.stdout == `
      Over 20 days  hours on duty  days met
        late=0                1.0         0
        late=1                2.0         0

      No choice has 18 or more days met.

      `
  })
}

test "search compares the time on duty before it's rounded" with scenarios {
  close = `setting n = 0; officer A at 06:00 { wait 1h - n * 0.001s }`
  with_scripts(two_shifts + [("close", close)], () => {
    expect run_command("search close stop border --vary n=0..1 --days 1 shifts").stdout == `
      Over 1 day  hours on duty  days met
        n=0                 3.0         1
        n=1                 3.0         1

      Cheapest with 1 or more days met: n=1

      `
  })
}

test "search says whether it lacks a target or a time to stop" with scenarios {
  (scripts, missing) = each(
    ("shifts stop", `"target"`),
    ("shifts border", `"stop at"`),
    ("shifts", `"target" and no "stop at"`),
  )

  with_scripts(two_shifts, () => {
    expect run_command("search {scripts} --vary late=0..1") == CommandResult {
      exit_code: 1,
      stderr: "customs: can't search scripts that have no {missing}\n",
    }
  })
}

test "search only varies a setting that's a number" with scenarios {
  name = each("promise", "booth", "border", "nothing", "late#", "late late")
  with_scripts(two_shifts, () => {
    result = run_command("search shifts stop border --vary early=0..1 --vary '{name}=0..1'")
    expect result.exit_code == 1 and result.stderr.starts_with("--vary:1:")
    expect result.stderr.contains("set {name}=0\n")
    expect result.stderr.ends_with("\nOnly a setting that's a number can be varied.\n")
  })
}

test "search names the choice and the seed of a mistake that may depend on them" with scenarios {
  (script, late, seed) = each(
    ("desk d serves q capacity 2 - late", 2, 12),
    ("setting each = 1 / (1 - late)", 1, 12),
    ("target x = late * 50% within 1m", 3, 12),
    ("desk d serves q automatic; outage d from 07:00 + late * 1m to 07:01", 2, 12),
    ("desk d count late * 50000 serves q", 2, 12),
    (`flight G at 07:00 { 1 - late t }`, 2, 12),
    (`officer Ana at 06:00 { wait uniform(0s - late * 30s, 5m) }`, 1, 19),
  )

  with_scripts(two_shifts + [("slip", script)], () => {
    scripts = "shifts stop border slip"
    alone = run_command("run {scripts} --set late={late} --seed {seed}")
    expect alone.exit_code == 1
    expect run_command("search {scripts} --vary early=1..2 --vary late=0..3 --seed 12")
      == CommandResult {
        exit_code: 1,
        stderr: "{alone.stderr}That was with early=1 late={late}, on the day with seed {seed}.\n",
      }
  })
}

test "search reports a mistake in the wording as run does" with scenarios {
  slip = each("typo", "--set ned=1", "--set promise=1")
  typo = "traveler u \{\n  wait 5\n}"
  with_scripts(two_shifts + [("typo", typo)], () => {
    refusal = run_command("run shifts stop border {slip}")
    expect refusal.exit_code == 1
    expect run_command("search shifts stop border {slip} --vary late=0..1") == refusal
  })
}

test "a bad search exits with 2" with scenarios {
  (options, words) = each(
    ("", "--vary"),
    ("--vary late=1", "NAME=LOW..HIGH"),
    ("--vary late=-1..1", "from 0 up"),
    ("--vary late=1..0", "lower end first"),
    ("--vary late=0..1 --vary late=2..3", "varied twice"),
    ("--vary late=0..1 --set late=1", "both --vary and --set"),
    ("--vary early=1..40 --vary late=0..25", "at most 1000 choices"),
    ("--vary late=0..1 --meet 0", "--meet"),
    ("--vary late=0..1 --meet 21", "--meet"),
    ("--vary late=0..1 --meet 3 --days 2", "--meet"),
    ("--vary late=0..1 --days 0", "--days"),
  )

  with_scripts(two_shifts, () => {
    result = run_command("search shifts stop border {options}")
    expect result.exit_code == 2 and result.stdout == "" and result.stderr.contains(words)
  })
}

test "search finds the cheapest choice where more officers do worse" with scenarios {
  hall = `
    line fast
    line slow
    desk booth serves fast
    desk annex count 2 serves slow
    setting staff = 1
    traveler t {
      let mine = shortest(fast, slow)
      claim mine { if mine == fast { wait 1m } else { wait 10m } }
    }
    flight F at 06:05 { 4 t }
    officer team count staff at 06:00 {
      if member == 1 { open booth { wait until 06:30 } } else { open annex { wait until 06:30 } }
    }
    stop at 07:00
    target border = 100% within 3m
    `

  with_scripts([("hall", hall)], () => {
    result = run_command("search hall --vary staff=0..3 --days 3 --meet 2")
    expect result.exit_code == 0 and result.stdout == `
      Over 3 days  hours on duty  days met
        staff=0              0.0         0
        staff=1              0.5         3
        staff=2              1.0         0
        staff=3              1.5         3

      Cheapest with 2 or more days met: staff=1

      `
  })
}

test "run, compare and search agree on which days met the targets" (any_seed: u32, days: FewDays)
    with scenarios {
  first = if any_seed % 2 == 0 { any_seed } else { u32.max_value() - any_seed % 3 }
  hall = `
    line q; desk booth count 3 serves q; setting staff = 9; set staff = 8; stop at 06:30
    traveler t { claim q within 9m { wait uniform(1m, 5m) } }
    flight F at 06:00 over 10m { 8 t of pick(1, 2) }
    officer team count staff at 06:00 { open booth { wait uniform(10m, 40m) } }
    target most = 50% within 1m; target all = 100% within 5m
    `

  with_scripts([("hall", hall), ("empty", "")], () => {
    options = "--seed {first} --days {days}"
    searched = run_command("search hall --vary staff=1..3 {options}").stdout
    for staff in 1..=3 {
      verdicts = List.filled_by(days, day => {
        seed = (Int(first) + day) % (1 << 32)
        report = run_command("run hall --set staff={staff} --seed {seed}").stdout
        ["  most ", "  all "].map(target => row_of(report, target)[4] == "yes")
      })

      compared = run_command("compare hall -p empty --set staff={staff} {options}").stdout
      expect row_of(compared, "met most")[4] == "{verdicts.count(met => met[0])}"
      expect row_of(compared, "met all")[4] == "{verdicts.count(met => met[1])}"
      expect row_of(searched, "staff={staff}")[1..]
        == [row_of(compared, "on duty")[4], "{verdicts.count(met => met[0] and met[1])}"]
    }
  })
}

test "search warns if the cheapest choice strands people that no target counts" with scenarios {
  hall = `
    line residents; desk left serves residents; setting home = 1
    line visitors; desk right serves visitors; setting away = 1
    traveler resident { claim residents { wait 1m } }
    traveler visitor { claim visitors { wait 1m } }
    flight F at 06:10 { 2 resident; 3 visitor }
    officer a count home at 06:00 { open left { wait until 07:00 } }
    officer b count away at 06:00 { open right { wait until 07:00 } }
    target quick = 100% of resident within 5m
    stop at 07:00
    `

  output = `
    Over 3 days      hours on duty  days met
      home=0 away=0            0.0         0
      home=0 away=1            1.0         0
      home=1 away=0            1.0         3
      home=1 away=1            2.0         3

    Cheapest with 3 or more days met: home=1 away=0

    With home=1 away=0, the hall didn't empty on 3 of 3 days.

    `

  expect_output([("hall", hall)], "search hall --vary home=0..1 --vary away=0..1 --days 3", output)
}

// A day can strand visitors and be met, or strand residents and not be.
test "search warns exactly when compare would for the choice that it names" (
  first: u32,
  days: FewDays,
  spare_days: u8,
) with scenarios {
  options = "--seed {first} --days {days} --set risk={each(0, 20, 100)}%"
  meet = days - Int(spare_days) % days
  hall = `
    line q; line unserved; desk booth count 2 serves q; stop at 06:10
    setting staff = 0; setting risk = 0
    traveler resident { claim q { wait uniform(1m, 6m) } }
    traveler visitor { if chance(risk) { claim unserved { } } }
    flight F at 06:00 { 3 resident; 2 visitor }
    officer team count staff at 06:00 { open booth { wait 1h } }
    target quick = 100% of resident within 5m
    `

  // A plan that's named after a choice gets the same words.
  plans = [("staff=0", "set staff=0"), ("staff=1", "set staff=1"), ("staff=2", "set staff=2")]
  with_scripts([("hall", hall)] + plans, () => {
    searched = run_command("search hall --vary staff=0..2 --meet {meet} {options}").stdout
    (_, some(ending)) = searched.cut_text(" or more days met") else panic("it has a verdict")
    chosen = ending.lines()[0].strip_prefix(": ") else {
      expect ending == ".\n"
      return
    }

    compared = run_command("compare hall -p {chosen} {options}").stdout
    warning = compared.lines().first_where(line => line.starts_with("With "))
    expect ending == ": {chosen}\n" + (warning.map(line => "\n{line}\n") else "")
  })
}

test "search names the choice whose retries go over the shared limit" with scenarios {
  hall = `
    line q
    setting retries = 0
    traveler t {
      let n = 0
      claim q within 0s { } else { n = n + 1; if n <= retries { retry } }
    }
    flight F at 06:00 { 100 t of 100 }
    target quick = 100% within 1m
    stop at 07:00
    `

  with_scripts([("hall.hall", hall)], () => {
    result = run_command("search hall.hall --vary retries=120..121 --days 1")
    expect result.exit_code == 1 and result.stdout == ""
    expect result.stderr.ends_with("\nThat was with retries=121, on the day with seed 1.\n")
  })
}
