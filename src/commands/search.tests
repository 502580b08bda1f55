import server/scenarios { run_command }
import ./tool { with_scripts }

test "search names the choice whose retries go over the shared limit" with scenarios {
  hall = `
    line q
    setting retries = 0
    traveler t {
      let n = 0
      claim q within 0s { } else { n = n + 1; if n <= retries { retry } }
    }
    flight F at 06:00 { 100 t of 100 }
    target quick = 100% within 1m
    stop at 07:00
    `

  with_scripts([("hall.hall", hall)], () => {
    result = run_command("search hall.hall --vary retries=120..121 --days 1")
    expect result.exit_code == 1 and result.stdout == ""
    expect result.stderr.ends_with("\nThat was with retries=121, on the day with seed 1.\n")
  })
}
