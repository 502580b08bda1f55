import /src/engine/simulation
import /src/script/compiler
import /src/script/source { Source }

// One booth is open from 06:00 to 06:09, for lone travelers who take 4 minutes each.
fn score_with(travelers: Int) -> Score {
  script = """
    line all; desk booth serves all; stop at 06:30
    traveler t \{ claim all \{ wait 4m } }
    officer Ana at 06:00 \{ open booth \{ wait 9m } }
    flight F at 06:00 \{ {travelers} t }
    """

  program = compiler.compile([Source { name: "test", text: script }])
  score(program, simulation.run(program, 1, :nobody))
}

// The waits are 0m and 4m on the first day, 0m, 4m, 8m and 30m on the second, and 0m on the third.
// The desk shuts after 9m, 12m and 9m.
test "every figure of three days that were worked out by hand" {
  days = [score_with(2), score_with(4), score_with(1)]
  expect text([Trial { plan: "one booth", days }], 5, 3) == `
    Mean of 3 days               one booth
      mean time in lines             4m10s
      90% of people within          11m20s
        on the worst day      30m (seed 6)
      mean time in the hall          7m50s
      peak crowd                       2.3
      gave up on a line                0.0
      still in the hall                0.3
      officer hours at desks           0.2

    With one booth, the hall didn't empty on 1 of 3 days.
    The times of those who are still there only run to the end.

    `
}
