import ./stories { complaint, play, story }

test "one reserve officer answers a long line, and the other stands down" {
  script = `
    line all; desk booth count 2 serves all
    traveler t { claim all { wait 10m } }
    flight F at 06:10 { 2 t }; flight G at 06:20 { 2 t }
    officer reserve count 2 at 06:00 {
      wait until waiting(all) > 2 and staffed(booth) == 0 by 06:30 else { leave }
      open booth { wait until waiting(all) == 0 }
    }
    `

  expect story(script, "reserve-1").has("06:20:00 opens booth-1")
  expect story(script, "reserve-1").has("06:50:00 stops calling, and stays to finish at booth-1")
  expect story(script, "reserve-2")[2..]
    == ["06:30:00 gives up on the right moment after 30m", "06:30:00 goes off duty"]
}

test "travelers who are held go in as there's room, oldest first, if they fit" {
  script = `
    area room
    traveler t { wait until crowd(room) + size <= 3; enter room; wait 5m }
    flight F at 06:00 { 1 t of 2; 1 t of 3; 2 t }
    `

  entries = ["F-1", "F-3", "F-6", "F-7"].map(name => story(script, name)[3])
  expect entries == [
    "06:00:00 enters room",
    "06:05:00 enters room",
    "06:00:00 enters room",
    "06:10:00 enters room",
  ]
}

test "a test that everyone shares lets them through one at a time" {
  day = play(`
    area room
    traveler t { wait until crowd(room) < 2 within 7m else { leave }; enter room; wait 5m }
    flight F at 06:00 { 5 t }
    `)

  expect day.hall.condition_waits.durations == [0, 0, 300_000, 300_000, 420_000]
  expect day.hall.condition_waits.gave_up == 1
}

test "a test that's waited for can't use the clock or chance, and its mistakes are reported" {
  expect complaint(`traveler t { wait until now > 06:00 }`)
    == `"now" can't be used in a test that's waited for`
  expect complaint(`traveler t { wait until chance(50%) }`)
    == `"chance" can't be used in a test that's waited for`
  expect complaint(`area a; traveler t { wait until 1 / crowd(a) > 0 }; flight F at 06:00 { 1 t }`)
    == "this divides by zero (F-1, at 06:00:00)"
}

test "two who wait at the same step each use their own variables" {
  script = `
    area room
    traveler t { enter room; wait 1h }; flight F at 06:10 { 1 t }; flight G at 06:20 { 1 t }
    officer team count 2 at 06:00 { let enough = 3 - member; wait until crowd(room) >= enough }
    `

  expect story(script, "team-1").last() == "06:20:00 goes off duty"
  expect story(script, "team-2").last() == "06:10:00 goes off duty"
}
