import server/scenarios
import ./tool { expect_output }

test "a diary follows loops, routines and branches, and a note never shows -0" with scenarios {
  hall = `
    routine stroll(times: number, pace: duration) { repeat times { wait pace } }
    traveler t {
      let n = 0
      while n < 2 { n = n + 1; do stroll(n, 90s) }
      note n / 3, 0 - 0.0001, -90s, now, n > 1
      wait until 05:00
      if n == 1 { note "one" } else if n == 2 { leave }
      note "not reached"
    }
    flight F at 06:00 { 1 t }
    `

  output = `
    F-1: t, from F
    06:00:00  arrives
    06:00:00  spends 1m30s
    06:01:30  spends 1m30s
    06:03:00  spends 1m30s
    06:04:30  "0.667 0 -1m30s 06:04:30 true"
    06:04:30  leaves the hall

    `

  expect_output([("hall.hall", hall)], "diary F-1 hall.hall", output)
}

test "an officer's diary shows a desk that's closing, and one that's taken" with scenarios {
  hall = `
    line q
    desk booth serves q
    traveler t { claim q { wait 4m } }
    flight F at 06:00 { 1 t; 1 t of 2; 1 t }
    officer Ana at 06:00 {
      open booth { wait 1m }
      wait 2m
      open booth within 1m { wait 1h } else { note "taken"; retry }
    }
    officer Ben at 06:02 { open booth { wait 1m } }
    `

  output = `
    Ana: officer
    06:00:00  comes on duty
    06:00:00  asks for a free booth desk
    06:00:00  opens booth
    06:00:00  spends 1m
    06:00:00  calls F-1
    06:01:00  stops calling, and stays to finish at booth
    06:04:00  closes booth
    06:04:00  spends 2m
    06:06:00  asks for a free booth desk
    06:07:00  gives up on a free booth desk after 1m
    06:07:00  "taken"
    06:07:00  asks for a free booth desk
    06:08:00  opens booth
    06:08:00  spends 1h
    06:08:00  calls F-4
    06:12:00  is still on duty when the run ends

    `

  expect_output([("hall.hall", hall)], "diary Ana hall.hall", output)
}

test "a duration's error is ignored in a draw's range, and a short one can be a divisor"
    with scenarios {
  hall = `
    traveler t {
      wait uniform((10% + 20%) * 8h, 30% * 8h)
      wait triangular(30% * 1h, (10% + 20%) * 1h, 30% * 1h)
      note 4h / 7 * 7 == 4h, 1s / (0.001s / 4), round(-115% * 50), 30% < 30% + 0.000000000001
    }
    flight F at 06:00 { 1 t }
    `

  output = `
    F-1: t, from F
    06:00:00  arrives
    06:00:00  spends 2h24m
    08:24:00  spends 18m
    08:42:00  "true 4000 -58 true"
    08:42:00  leaves the hall

    `

  expect_output([("hall.hall", hall)], "diary F-1 hall.hall", output)
}

test "a seed always gives the same number from each kind of draw" with scenarios {
  hall = `
    traveler t {
      note uniform(0, 100), triangular(0, 20, 100), about(50, 20), exponential(50), pick(1, 2, 3, 4), chance(50%)
      collect bags
    }
    flight F at uniform(06:00, 06:30) over 10m bags after uniform(15m, 40m) { 3 t }
    `

  output = `
    F-2: t, from F
    06:24:02  arrives
    06:24:02  "67.407 27.714 39.977 12.172 4 true"
    06:24:02  waits for the bags
    06:54:34  is done waiting for the bags after 30m31s
    06:54:34  leaves the hall

    `

  expect_output([("hall.hall", hall)], "diary F-2 hall.hall --seed 7", output)
}
