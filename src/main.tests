// These tests run the real main on a simulated machine.
import server/scenarios { CommandResult, run_command, start_command }

const files: List<(Text, Text)> = [
  ("people", `traveler t { note "hello"; wait uniform(1m, 1h) }`),
  ("flights", "flight F at 06:00 \{ 2 t }\nflight G at 08:00 \{ 1 t }"),
  ("early", "stop at 06:00:30"),
  ("late", "setting end = 07:00; set end = 07:30; stop at end"),
  ("typo", "traveler u \{\n  wait 5\n}"),
  ("negative", "traveler u \{ wait -1m }\nflight H at 07:00 \{ 1 u }"),
]

fn with_tool(scene: fn()) {
  disk = files.map(((name, text)) => (name[..], text.bytes))
  scenarios.run(main, autostart: false, files: disk, scene)
}

test "run counts who came and went" with scenarios {
  with_tool(() => {
    expect run_command("run flights people early").stdout.starts_with("""
      From 06:00 to 06:00, when the scripts say to stop.
      2 arrived = 0 left + 2 still in the hall
      """)
  })
}

test "a diary says if the run ended before its traveler left, or came" with scenarios {
  with_tool(() => {
    lines = run_command("diary F-2 flights people early").stdout.lines().map(line => "{line}")
    expect lines[..3] == ["F-2: t, from F", "06:00:00  arrives", `06:00:00  "hello"`]
    expect lines[4..] == ["06:00:30  is still in the hall when the run ends"]
    expect run_command("diary G-1 flights people early")
      == CommandResult { stdout: "G-1: t, from G\n06:00:30  hasn't come yet when the run ends\n" }
  })
}

test "the seed decides the day" with scenarios {
  with_tool(() => {
    first = run_command("diary F-1 flights people")
    expect run_command("diary F-1 people flights --seed 1") == first
    expect run_command("diary F-1 people flights --seed 2").stdout != first.stdout
  })
}

test "--set wins over the scripts" with scenarios {
  with_tool(() => {
    expect run_command("run flights people late").stdout.starts_with("From 06:00 to 07:30")
    expect run_command("run flights people late --set end=09:15").stdout
      .starts_with("From 06:00 to 09:15")
    expect run_command("run late --set ned=09:15") == CommandResult {
      exit_code: 1,
      stderr: "--set:1:5: no setting is named \"ned\"\n  set ned=09:15\n      ^\n",
    }
  })
}

test "a mistake in a script exits with 1, and shows its line" with scenarios {
  with_tool(() => {
    expect run_command("run people typo") == CommandResult {
      exit_code: 1,
      stderr: "typo:2:8: expected a duration, but this is a number\n    wait 5\n         ^\n",
    }

    failed = run_command("run negative")
    expect failed.exit_code == 1 and failed.stdout == ""
    expect failed.stderr.starts_with(
      "negative:1:14: a time or a duration can't be negative here (H-1"
    )
  })
}

test "a bad request exits with 2" with scenarios {
  with_tool(() => {
    expect run_command("run x")
      == CommandResult { exit_code: 2, stderr: "customs: \"x\": no such file or folder\n" }
    expect run_command("diary F-3 flights people") == CommandResult {
      exit_code: 2,
      stderr: "customs: nobody is named \"F-3\". {diary.naming}\n",
    }

    expect run_command("run").exit_code == 2
    expect run_command("run people --seed -1").exit_code == 2
  })
}

test "a reader that goes away ends the tool with 141" with scenarios {
  with_tool(() => {
    process = start_command("run flights people")
    process.close_output()
    expect process.wait_for_exit(1m) == 141
  })
}
