import server/scenarios { CommandResult, run_command }
import ./tool { expect_output, with_scripts }

test "compare counts every try that's given up, and goes on past the last seed" with scenarios {
  hall = `
    line q
    traveler t {
      let tries = 0
      claim q within 1m { wait 1m } else { tries = tries + 1; if tries < 4 { retry } }
    }
    flight F at 06:00 { pick(2, 5) t }
    `

  output = `
    Mean of 2 days                       gate.hall                shut.hall
      mean time in lines                     1m15s                    2m30s
      90% of people within                   2m30s                    2m30s
        on the worst day      4m (seed 4294967295)  2m30s (seed 4294967295)
      mean time in the hall                  2m15s                    2m30s
      peak crowd                               3.5                      3.5
      gave up on a line                        3.0                      7.0
      still in the hall                        0.0                      3.5
      officer hours at desks                   0.0                      0.0
      officer hours on duty                    0.0                      0.0

    With shut.hall, the hall didn't empty on 2 of 2 days.
    The times of those who are still there only run to the end.

    `

  scripts = [
    ("hall.hall", hall),
    ("gate.hall", "desk gate serves q automatic"),
    ("shut.hall", "desk booth serves q; stop at 06:02:30"),
  ]

  command = "compare hall.hall -p gate.hall -p shut.hall --seed 4294967295 --days 2"
  expect_output(scripts, command, output)
}

test "compare reads and scans each plan in turn, before it tries any" with scenarios {
  scripts = [("empty", ""), ("typo", `traveler t { wait 5 }`), ("unclosed", `traveler t {`)]
  with_scripts(scripts, () => {
    expect run_command("compare empty -p unclosed -p missing") == run_command("run unclosed")
    expect run_command("compare empty -p missing -p unclosed") == run_command("run missing")
    expect run_command("compare empty -p typo -p missing") == run_command("run missing")
    expect run_command("compare empty -p typo -p unclosed") == run_command("run unclosed")
  })
}
