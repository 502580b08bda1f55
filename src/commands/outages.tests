// What an outage does to the figures of `compare` and `search`.
import server/scenarios
import ./tool { expect_output }

const mixed_hall = `
  line passports
  desk gate count 2 serves passports automatic
  desk booth count 3 serves passports
  setting staff = 1
  traveler resident { claim passports { wait 5m } }
  officer team count staff at 06:00 { open booth { wait until 08:00 } }
  flight A at 06:30 { 4 resident }
  target quick = 100% within 5m
  stop at 08:00

  `

test "compare charges no officer hours for an outage" with scenarios {
  output = `
    Mean of 2 days              fine.hall  failure.hall
      mean time in lines            1m15s         7m30s
      90% of people within             5m           15m
        on the worst day      5m (seed 1)  15m (seed 1)
      mean time in the hall         6m15s        12m30s
      peak crowd                      4.0           4.0
      gave up on a line               0.0           0.0
      still in the hall               0.0           0.0
      officer hours at desks          2.0           2.0
      officer hours on duty           2.0           2.0
      days that met quick               2             0

    `

  expect_output(
    [
      ("hall.hall", mixed_hall),
      ("fine.hall", "outage gate from 06:30 to 06:30"),
      ("failure.hall", "outage gate from 06:20 to 07:20"),
    ],
    "compare hall.hall -p fine.hall -p failure.hall --days 2",
    output,
  )
}

test "search finds the staffing that gets through an outage" with scenarios {
  output = `
    Over 2 days  hours on duty  days met
      staff=0              0.0         0
      staff=1              2.0         0
      staff=2              4.0         2
      staff=3              6.0         2

    Cheapest with 2 or more days met: staff=2

    `

  expect_output(
    [("hall.hall", mixed_hall), ("failure.hall", "outage gate from 06:20 to 07:20")],
    "search hall.hall failure.hall --vary staff=0..3 --days 2",
    output,
  )
}
