import ./stories { play, story }

test "bags come at their time, however often their owner gives up on them" {
  script = `
    traveler t { wait 4m; collect bags within 10m else { wait 1m; retry } }
    flight F at 06:00 bags after 25m { 1 t }
    `

  expect story(script, "F-1")[2..] == [
    "06:04:00 waits for the bags",
    "06:14:00 gives up on the bags after 10m",
    "06:14:00 spends 1m",
    "06:15:00 waits for the bags",
    "06:25:00 is done waiting for the bags after 10m",
    "06:25:00 leaves the hall",
  ]
}

test "a family together waits for the last of its members' bags" (seed: u32) {
  flight = `; flight F at 06:00 bags after uniform(5m, 50m) { 1 t of 4 }`
  together = play(`traveler t { collect bags }` + flight, seed).hall.bag_waits.durations
  apart = play(`traveler t { split { collect bags } regroup }` + flight, seed).hall.bag_waits
  expect together == List.filled(4, try apart.durations.max())
}
