import server/scenarios { CommandResult, run_command }
import ./tool { expect_output, with_scripts }

test "run reports those who were held, and rounds a share that's halfway up" with scenarios {
  hall = `
    area room
    line q
    desk gate serves q capacity 2 automatic
    traveler t {
      wait until crowd(room) < 3 within 3m else { leave }
      enter room
      claim q { wait 2m }
    }
    flight F at 06:00 { 6 t }
    target lower = 66.664% within 0s
    target half = 66.665% within 0s
    `

  output = `
    From 06:00 to 06:06, when the last traveler left.
    6 arrived = 6 left + 0 still in the hall

    Targets  people  in time  % in time  met
      lower       6        4       66.6  yes
      half        6        4       66.6   no

    Time in the hall  people   mean  median  90%  worst
      t                    6  3m30s      3m   6m     6m

    Time in lines  people  mean  median  90%  worst
      t                 6   40s      0s   2m     2m

    Waits     done  gave up  unfinished   mean  median  90%  worst
      line q     5        0           0    48s      0s   2m     2m
      held       5        1           0  1m10s      0s   3m     3m

    Desks   parties  open  % busy
      gate        5    6m      83

    Crowding          mean  peak     at
      the whole hall   3.5     6  06:00
      room             2.3     3  06:00
      line q           0.7     1  06:00

    Timeline  officers  in the hall  in lines  █ in lines  ░ elsewhere
      06:00        0.0            6         1  ███████░░░░░░░░░░░░░░░░░░░░░░░░░░░░░░░░░
      06:01        0.0            6         1  ███████░░░░░░░░░░░░░░░░░░░░░░░░░░░░░░░░░
      06:02        0.0            4         1  ███████░░░░░░░░░░░░░░░░░░░░
      06:03        0.0            3         1  ███████░░░░░░░░░░░░░
      06:04        0.0            1         0  ░░░░░░░
      06:05        0.0            1         0  ░░░░░░░

    Longest stays  in the hall  in lines
      F-5 (t)               6m        2m
      F-3 (t)               4m        2m
      F-4 (t)               4m        0s
      F-6 (t)               3m        0s
      F-1 (t)               2m        0s

    `

  expect_output([("hall.hall", hall)], "run hall.hall", output)
}

test "a time before the first midnight is a mistake, even in a wait until" with scenarios {
  hall = `traveler t { wait until 00:20 - 30m }; flight F at 00:05 { 1 t }`
  with_scripts([("hall.hall", hall)], () => {
    result = run_command("run hall.hall")
    expect result.exit_code == 1 and result.stdout == ""
    expect result.stderr.starts_with("hall.hall:1:14: a time or a duration can't be negative here")
  })
}
