import server/scenarios { CommandResult, run_command }
import ./tool { expect_output, with_scripts }

test "a diary says if the run ended before its traveler left, or came" with scenarios {
  people = `traveler t { note "hello"; wait uniform(1m, 1h) }`
  flights = "flight F at 06:00 \{ 2 t }\nflight G at 08:00 \{ 1 t }"
  scripts = [("people", people), ("flights", flights), ("early", "stop at 06:00:30")]
  with_scripts(scripts, () => {
    lines = run_command("diary F-2 flights people early").stdout.lines().map(line => "{line}")
    expect lines[..3] == ["F-2: t, from F", "06:00:00  arrives", `06:00:00  "hello"`]
    expect lines[4..] == ["06:00:30  is still in the hall when the run ends"]
    expect run_command("diary G-1 flights people early")
      == CommandResult { stdout: "G-1: t, from G\n06:00:30  hasn't come yet when the run ends\n" }
  })
}

test "an officer's diary says if the run ended during the shift" with scenarios {
  hall = `line q; traveler t { claim q { wait 1m } }; flight F at 06:00 { 1 t }`
  shift = `desk booth serves q; officer Ana at 06:00 { open booth { wait until 14:00 } }`
  with_scripts([("hall", hall), ("shift", shift)], () => {
    expect run_command("diary Ana hall shift").stdout == `
      Ana: officer
      06:00:00  comes on duty
      06:00:00  asks for a free booth desk
      06:00:00  opens booth
      06:00:00  spends 8h
      06:00:00  calls F-1
      06:01:00  is still on duty when the run ends

      `
  })
}

test "a diary names the rest of the family" with scenarios {
  people = `traveler t { note "hello"; wait uniform(1m, 1h) }`
  scripts = [("people", people), ("families", `flight H at 09:00 { 3 t of 3 }`)]
  with_scripts(scripts, () => {
    expect run_command("diary H-5 people families").stdout
      .starts_with("H-5: t, from H, with H-4, H-6\n")
    expect run_command("diary H-9 people families").stdout
      .starts_with("H-9: t, from H, with H-7, H-8\n")
  })
}

test "the seed decides the day" with scenarios {
  people = `traveler t { note "hello"; wait uniform(1m, 1h) }`
  flights = "flight F at 06:00 \{ 2 t }\nflight G at 08:00 \{ 1 t }"
  with_scripts([("people", people), ("flights", flights)], () => {
    first = run_command("diary F-1 flights people")
    expect run_command("diary F-1 people flights --seed 1") == first
    expect run_command("diary F-1 people flights --seed 2").stdout != first.stdout
  })
}

test "outages that overlap or touch act as one, whatever the names" with scenarios {
  hall = `
    outage outage from from to to
    outage outage from 06:15 to 06:25
    outage outage from to + 5m to 06:40
    setting from = 06:10
    setting to = 06:20
    line gates
    desk outage serves gates automatic
    traveler resident { claim gates { wait 2m } }
    flight A at 06:00 { 1 resident }
    flight B at 06:10 { 2 resident }

    `

  output = `
    B-2: resident, from B
    06:10:00  arrives
    06:10:00  joins line gates, with 1 ahead
    06:42:00  is called to outage after 32m
    06:42:00  spends 2m
    06:44:00  is done at outage
    06:44:00  leaves the hall

    `

  expect_output([("hall.hall", hall)], "diary B-2 hall.hall", output)
}

test "staffed doesn't count a desk that's out, for as long as a setting says" with scenarios {
  hall = `
    line gates
    line passports
    desk gate count 3 serves gates automatic
    desk booth serves passports
    setting down = 0m
    outage gate from 07:00 to 07:00 + down
    traveler resident {
      note "gates working:", staffed(gate)
      claim gates within 12m { wait 20s } else {
        claim passports { wait 1m }
      }
      wait 30m
      note "gates working:", staffed(gate)
    }
    officer Ana at 06:00 { open booth { wait until 08:00 } }
    flight A at 07:05 { 2 resident }

    `

  output = `
    A-2: resident, from A
    07:05:00  arrives
    07:05:00  "gates working: 0"
    07:05:00  joins line gates, with 1 ahead
    07:17:00  gives up on line gates after 12m
    07:17:00  joins line passports, with 0 ahead
    07:18:00  is called to booth after 1m
    07:18:00  spends 1m
    07:19:00  is done at booth
    07:19:00  spends 30m
    07:49:00  "gates working: 3"
    07:49:00  leaves the hall

    `

  expect_output([("hall.hall", hall)], "diary A-2 hall.hall --set down=40m", output)
}

test "a diary follows loops, routines and branches, and a note never shows -0" with scenarios {
  hall = `
    routine stroll(times: number, pace: duration) { repeat times { wait pace } }
    traveler t {
      let n = 0
      while n < 2 { n = n + 1; do stroll(n, 90s) }
      note n / 3, 0 - 0.0001, -90s, now, n > 1
      wait until 05:00
      if n == 1 { note "one" } else if n == 2 { leave }
      note "not reached"
    }
    flight F at 06:00 { 1 t }
    `

  output = `
    F-1: t, from F
    06:00:00  arrives
    06:00:00  spends 1m30s
    06:01:30  spends 1m30s
    06:03:00  spends 1m30s
    06:04:30  "0.667 0 -1m30s 06:04:30 true"
    06:04:30  leaves the hall

    `

  expect_output([("hall.hall", hall)], "diary F-1 hall.hall", output)
}

test "an officer's diary shows a desk that's closing, and one that's taken" with scenarios {
  hall = `
    line q
    desk booth serves q
    traveler t { claim q { wait 4m } }
    flight F at 06:00 { 1 t; 1 t of 2; 1 t }
    officer Ana at 06:00 {
      open booth { wait 1m }
      wait 2m
      open booth within 1m { wait 1h } else { note "taken"; retry }
    }
    officer Ben at 06:02 { open booth { wait 1m } }
    `

  output = `
    Ana: officer
    06:00:00  comes on duty
    06:00:00  asks for a free booth desk
    06:00:00  opens booth
    06:00:00  spends 1m
    06:00:00  calls F-1
    06:01:00  stops calling, and stays to finish at booth
    06:04:00  closes booth
    06:04:00  spends 2m
    06:06:00  asks for a free booth desk
    06:07:00  gives up on a free booth desk after 1m
    06:07:00  "taken"
    06:07:00  asks for a free booth desk
    06:08:00  opens booth
    06:08:00  spends 1h
    06:08:00  calls F-4
    06:12:00  is still on duty when the run ends

    `

  expect_output([("hall.hall", hall)], "diary Ana hall.hall", output)
}

test "a duration's error is ignored in a draw's range, and a short one can be a divisor"
    with scenarios {
  hall = `
    traveler t {
      wait uniform((10% + 20%) * 8h, 30% * 8h)
      wait triangular(30% * 1h, (10% + 20%) * 1h, 30% * 1h)
      note 4h / 7 * 7 == 4h, 1s / (0.001s / 4), round(-115% * 50), 30% < 30% + 0.000000000001
    }
    flight F at 06:00 { 1 t }
    `

  output = `
    F-1: t, from F
    06:00:00  arrives
    06:00:00  spends 2h24m
    08:24:00  spends 18m
    08:42:00  "true 4000 -58 true"
    08:42:00  leaves the hall

    `

  expect_output([("hall.hall", hall)], "diary F-1 hall.hall", output)
}

test "a seed always gives the same number from each kind of draw" with scenarios {
  hall = `
    traveler t {
      note uniform(0, 100), triangular(0, 20, 100), about(50, 20), exponential(50), pick(1, 2, 3, 4), chance(50%)
      collect bags
    }
    flight F at uniform(06:00, 06:30) over 10m bags after uniform(15m, 40m) { 3 t }
    `

  output = `
    F-2: t, from F
    06:24:02  arrives
    06:24:02  "67.407 27.714 39.977 12.172 4 true"
    06:24:02  waits for the bags
    06:54:34  is done waiting for the bags after 30m31s
    06:54:34  leaves the hall

    `

  expect_output([("hall.hall", hall)], "diary F-2 hall.hall --seed 7", output)
}
