import server/scenarios { CommandResult, run_command }
import ./tool { expect_output, with_scripts }

test "run counts who came and went" with scenarios {
  people = `traveler t { note "hello"; wait uniform(1m, 1h) }`
  flights = "flight F at 06:00 \{ 2 t }\nflight G at 08:00 \{ 1 t }"
  scripts = [("people", people), ("flights", flights), ("early", "stop at 06:00:30")]
  with_scripts(scripts, () => {
    expect run_command("run flights people early").stdout.starts_with("""
      From 06:00 to 06:00, when the scripts say to stop.
      2 arrived = 0 left + 2 still in the hall
      """)
  })
}

test "--set wins over the scripts" with scenarios {
  people = `traveler t { note "hello"; wait uniform(1m, 1h) }`
  flights = "flight F at 06:00 \{ 2 t }\nflight G at 08:00 \{ 1 t }"
  late = "setting end = 07:00; set end = 07:30; stop at end"
  scripts = [("people", people), ("flights", flights), ("late", late)]
  with_scripts(scripts, () => {
    expect run_command("run flights people late").stdout.starts_with("From 06:00 to 07:30")
    expect run_command("run flights people late --set end=09:15").stdout
      .starts_with("From 06:00 to 09:15")
    expect run_command("run late --set ned=09:15") == CommandResult {
      exit_code: 1,
      stderr: "--set:1:5: no setting is named \"ned\"\n  set ned=09:15\n      ^\n",
    }
  })
}

test "run doesn't count a desk as open during its outage" with scenarios {
  hall = `
    line gates
    desk gate count 2 serves gates automatic
    traveler resident { claim gates { wait 2m } }
    flight A at 06:00 { 2 resident }
    flight B at 06:15 { 3 resident }
    outage gate from 06:10 to 06:30

    `

  output = `
    From 06:00 to 06:34, when the last traveler left.
    5 arrived = 5 left + 0 still in the hall

    Time in the hall  people    mean  median  90%  worst
      resident             5  11m24s     17m  19m    19m

    Time in lines  people   mean  median  90%  worst
      resident          5  9m24s     15m  17m    17m

    Waits         done  gave up  unfinished   mean  median  90%  worst
      line gates     5        0           0  9m24s     15m  17m    17m

    Desks     parties  open  % busy
      gate-1        3   14m      43
      gate-2        2   14m      29

    Crowding          mean  peak     at
      the whole hall   1.7     3  06:15
      line gates       1.4     3  06:15

    Timeline  officers  in the hall  in lines  █ in lines  ░ elsewhere
      06:00        0.0            2         0  ░░░░░░░░░░░░░░░░░░░░░░░░░░░
      06:02        0.0            0         0
      06:04        0.0            0         0
      06:06        0.0            0         0
      06:08        0.0            0         0
      06:10        0.0            0         0
      06:12        0.0            0         0
      06:14        0.0            3         3  ████████████████████████████████████████
      06:16        0.0            3         3  ████████████████████████████████████████
      06:18        0.0            3         3  ████████████████████████████████████████
      06:20        0.0            3         3  ████████████████████████████████████████
      06:22        0.0            3         3  ████████████████████████████████████████
      06:24        0.0            3         3  ████████████████████████████████████████
      06:26        0.0            3         3  ████████████████████████████████████████
      06:28        0.0            3         3  ████████████████████████████████████████
      06:30        0.0            3         1  ██████████████░░░░░░░░░░░░░░░░░░░░░░░░░░
      06:32        0.0            1         0  ░░░░░░░░░░░░░░

    Longest stays     in the hall  in lines
      B-3 (resident)          19m       17m
      B-1 (resident)          17m       15m
      B-2 (resident)          17m       15m
      A-1 (resident)           2m        0s
      A-2 (resident)           2m        0s

    `

  expect_output([("hall.hall", hall)], "run hall.hall", output)
}

test "run starts and ends with its travelers, and not with its outages" with scenarios {
  hall = `
    line gates
    desk gate serves gates automatic
    traveler resident { claim gates { wait 1m } }
    flight A at 06:00 { 2 resident }
    outage gate from 05:00 to 06:03
    outage gate from 07:00 to 09:00

    `

  output = `
    From 06:00 to 06:05, when the last traveler left.
    2 arrived = 2 left + 0 still in the hall

    Time in the hall  people   mean  median  90%  worst
      resident             2  4m30s      4m   5m     5m

    Time in lines  people   mean  median  90%  worst
      resident          2  3m30s      3m   4m     4m

    Waits         done  gave up  unfinished   mean  median  90%  worst
      line gates     2        0           0  3m30s      3m   4m     4m

    Desks   parties  open  % busy
      gate        2    2m     100

    Crowding          mean  peak     at
      the whole hall   1.8     2  06:00
      line gates       1.4     2  06:00

    Timeline  officers  in the hall  in lines  █ in lines  ░ elsewhere
      06:00        0.0            2         2  ████████████████████████████████████████
      06:01        0.0            2         2  ████████████████████████████████████████
      06:02        0.0            2         2  ████████████████████████████████████████
      06:03        0.0            2         1  ████████████████████░░░░░░░░░░░░░░░░░░░░
      06:04        0.0            1         0  ░░░░░░░░░░░░░░░░░░░░

    Longest stays     in the hall  in lines
      A-2 (resident)           5m        4m
      A-1 (resident)           4m        3m

    `

  expect_output([("hall.hall", hall)], "run hall.hall", output)
}

test "a mistake in an outage is shown at that declaration" with scenarios {
  (outage, column, message) = each(
    (
      "outage booth from 07:00 to 08:00",
      8,
      "booth needs an officer, and only an automatic desk can have an outage",
    ),
    ("outage gate from 22:00 to 02:00", 1, "this outage ends before it begins"),
  )

  hall = """
    line passports
    desk gate serves passports automatic
    desk booth serves passports
    traveler resident \{ claim passports \{ wait 1m } }
    flight A at 06:00 \{ 1 resident }
    {outage}
    """

  with_scripts([("hall.hall", hall[..])], () => {
    expect run_command("run hall.hall") == CommandResult {
      exit_code: 1,
      stderr: "hall.hall:6:{column}: {message}\n  {outage}\n  {"^".pad_start(column)}\n",
    }
  })
}

test "run reports those who were held, and rounds a share that's halfway up" with scenarios {
  hall = `
    area room
    line q
    desk gate serves q capacity 2 automatic
    traveler t {
      wait until crowd(room) < 3 within 3m else { leave }
      enter room
      claim q { wait 2m }
    }
    flight F at 06:00 { 6 t }
    target lower = 66.664% within 0s
    target half = 66.665% within 0s
    `

  output = `
    From 06:00 to 06:06, when the last traveler left.
    6 arrived = 6 left + 0 still in the hall

    Targets  people  in time  % in time  met
      lower       6        4       66.6  yes
      half        6        4       66.6   no

    Time in the hall  people   mean  median  90%  worst
      t                    6  3m30s      3m   6m     6m

    Time in lines  people  mean  median  90%  worst
      t                 6   40s      0s   2m     2m

    Waits     done  gave up  unfinished   mean  median  90%  worst
      line q     5        0           0    48s      0s   2m     2m
      held       5        1           0  1m10s      0s   3m     3m

    Desks   parties  open  % busy
      gate        5    6m      83

    Crowding          mean  peak     at
      the whole hall   3.5     6  06:00
      room             2.3     3  06:00
      line q           0.7     1  06:00

    Timeline  officers  in the hall  in lines  █ in lines  ░ elsewhere
      06:00        0.0            6         1  ███████░░░░░░░░░░░░░░░░░░░░░░░░░░░░░░░░░
      06:01        0.0            6         1  ███████░░░░░░░░░░░░░░░░░░░░░░░░░░░░░░░░░
      06:02        0.0            4         1  ███████░░░░░░░░░░░░░░░░░░░░
      06:03        0.0            3         1  ███████░░░░░░░░░░░░░
      06:04        0.0            1         0  ░░░░░░░
      06:05        0.0            1         0  ░░░░░░░

    Longest stays  in the hall  in lines
      F-5 (t)               6m        2m
      F-3 (t)               4m        2m
      F-4 (t)               4m        0s
      F-6 (t)               3m        0s
      F-1 (t)               2m        0s

    `

  expect_output([("hall.hall", hall)], "run hall.hall", output)
}

test "a time before the first midnight is a mistake, even in a wait until" with scenarios {
  hall = `traveler t { wait until 00:20 - 30m }; flight F at 00:05 { 1 t }`
  with_scripts([("hall.hall", hall)], () => {
    result = run_command("run hall.hall")
    expect result.exit_code == 1 and result.stdout == ""
    expect result.stderr.starts_with("hall.hall:1:14: a time or a duration can't be negative here")
  })
}
