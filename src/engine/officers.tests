import ./stories { complaint, story }

const morning = `
  line all; desk booth serves all
  traveler t { claim all { wait 4m } }
  flight F at 06:00 { 3 t }

  `

test "a closing desk finishes its party, and the line waits out the break" {
  script = morning + `
    officer Ana at 06:00 {
      open booth { wait 1m }
      wait 10m
      open booth { wait 5m; leave }
      note "not reached"
    }
    `

  expect story(script, "Ana") == [
    "06:00:00 comes on duty",
    "06:00:00 asks for a free booth desk",
    "06:00:00 opens booth",
    "06:00:00 spends 1m",
    "06:00:00 calls F-1",
    "06:01:00 stops calling, and stays to finish at booth",
    "06:04:00 closes booth",
    "06:04:00 spends 10m",
    "06:14:00 asks for a free booth desk",
    "06:14:00 opens booth",
    "06:14:00 spends 5m",
    "06:14:00 calls F-2",
    "06:18:00 calls F-3",
    "06:19:00 stops calling, and stays to finish at booth",
    "06:22:00 closes booth",
    "06:22:00 goes off duty",
  ]
}

test "a desk that closes just as it comes free calls nobody" {
  script = morning + `officer Ana at 06:00 { open booth { wait 4m } }`
  expect story(script, "F-2") == ["06:00:00 arrives", "06:00:00 joins line all, with 1 ahead"]
}

test "a desk that closes because a limit has run out calls once more in that instant" {
  script = morning + `officer Ana at 06:00 { open booth { wait until waiting(all) == 0 by 06:04 } }`
  expect story(script, "F-2")[2] == "06:04:00 is called to booth after 4m"
}

test "a relief officer takes over once the desk has finished" {
  script =
    morning + `officer team count 2 at 06:00 { wait (member - 1) * 1s; open booth { wait 5m } }`
  expect story(script, "team-2")[2..6] == [
    "06:00:01 asks for a free booth desk",
    "06:08:00 opens booth",
    "06:08:00 spends 5m",
    "06:08:00 calls F-3",
  ]
}

test "each step is for travelers or for officers" {
  expect complaint(morning + `officer A at 06:00 { claim all { } }`)
    == "only a traveler can do this"
  expect complaint(morning + `traveler u { open booth { } }`) == "only an officer can do this"
  expect complaint(morning + `officer A at 06:00 { open booth { open booth { } } }`)
    == "this can't be done while at a desk"
  expect complaint(morning + `desk gate serves all automatic; officer A at 06:00 { open gate { } }`)
    == "gate is automatic, and always open (A, at 06:00:00)"
}
