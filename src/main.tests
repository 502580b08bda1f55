// The exit codes that all commands share. Each command's own tests are in commands/.
import server/scenarios { CommandResult, run_command, start_command }
import ./commands/tool { with_scripts }

test "a mistake in a script exits with 1, and shows its line" with scenarios {
  people = `traveler t { note "hello"; wait uniform(1m, 1h) }`
  typo = "traveler u \{\n  wait 5\n}"
  negative = "traveler u \{ wait -1m }\nflight H at 07:00 \{ 1 u }"
  scripts = [("people", people), ("typo", typo), ("negative", negative)]
  with_scripts(scripts, () => {
    expect run_command("run people typo") == CommandResult {
      exit_code: 1,
      stderr: "typo:2:8: expected a duration, but this is a number\n    wait 5\n         ^\n",
    }

    failed = run_command("run negative")
    expect failed.exit_code == 1 and failed.stdout == ""
    expect failed.stderr.starts_with(
      "negative:1:14: a time or a duration can't be negative here (H-1"
    )
  })
}

test "a bad request exits with 2" with scenarios {
  people = `traveler t { note "hello"; wait uniform(1m, 1h) }`
  flights = "flight F at 06:00 \{ 2 t }\nflight G at 08:00 \{ 1 t }"
  with_scripts([("people", people), ("flights", flights)], () => {
    expect run_command("run x")
      == CommandResult { exit_code: 2, stderr: "customs: \"x\": no such file or folder\n" }
    expect run_command("diary F-3 flights people") == CommandResult {
      exit_code: 2,
      stderr: "customs: nobody is named \"F-3\". {diary.naming}\n",
    }

    expect run_command("run").exit_code == 2
    expect run_command("run people --seed -1").exit_code == 2
  })
}

test "a reader that goes away ends the tool with 141" with scenarios {
  people = `traveler t { note "hello"; wait uniform(1m, 1h) }`
  flights = "flight F at 06:00 \{ 2 t }\nflight G at 08:00 \{ 1 t }"
  with_scripts([("people", people), ("flights", flights)], () => {
    process = start_command("run flights people")
    process.close_output()
    expect process.wait_for_exit(1m) == 141
  })
}
