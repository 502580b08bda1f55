import /src/engine/simulation
import /src/script/samples { compiled }

// Runs the script, and adds that day to the trial under the next seed from 5.
fn add_day(edit trial: Trial, script: Str) {
  program = compiled(script)
  trial.add_day(program, simulation.run(program, 1, :nobody), u32(5 + trial.days), :full)
}

// One booth is open from 06:00 to 06:09, for lone travelers who take 4 minutes each.
fn one_booth(travelers: Int) -> Text {
  """
    line all; desk booth serves all; stop at 06:30
    traveler t \{ claim all \{ wait 4m } }
    officer Ana at 06:00 \{ open booth \{ wait 9m } }
    flight F at 06:00 \{ {travelers} t }
    """
}

// The waits are 0m and 4m on the first day, 0m, 4m, 8m and 30m on the second, and 0m on the third.
// The desk shuts after 9m, 12m and 9m.
test "every figure of three days that were worked out by hand" {
  var trial = Trial { label: "one booth" }
  for travelers in [2, 4, 1] { add_day(edit trial, one_booth(travelers)) }
  expect text([trial], 3) == `
    Mean of 3 days               one booth
      mean time in lines             4m10s
      90% of people within          11m20s
        on the worst day      30m (seed 6)
      mean time in the hall          7m50s
      peak crowd                       2.3
      gave up on a line                0.0
      still in the hall                0.3
      officer hours at desks           0.2
      officer hours on duty            0.2

    With one booth, the hall didn't empty on 1 of 3 days.
    The times of those who are still there only run to the end.

    `
}

test "duty includes breaks and waiting, and ends with the shift or the run" {
  (officers, minutes) = each(
    (`officer A at 06:00 { open booth { wait 10m }; wait 20m; open booth { wait 5m } }`, 35),
    (`officer A count 2 at 06:00 { open booth { wait 10m } }`, 10 + 20),
    (`officer A at 06:00 { open booth { wait 1m; leave } }`, 4),  // The desk finishes its party.
    (`officer A at 06:15 { wait until waiting(all) > 1 }`, 45),
    (`officer A at 06:50 { wait 1h }; officer B at 07:01 { wait 1h }`, 10),
    (`officer A at 05:00 { wait 30m }; officer B at 06:00 { }`, 30),
  )

  script = `
    line all; desk booth serves all; stop at 07:00
    traveler t { claim all { wait 4m } }; flight F at 06:00 { 1 t }

    `

  var trial = Trial { label: "duty" }
  add_day(edit trial, script + officers)
  expect trial.duty_time == minutes * time.minute
}
