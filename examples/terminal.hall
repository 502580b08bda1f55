# The hall, and the kinds of traveler who pass through it.
# Run it with a timetable and a staffing plan.

area corridor
area passports
area baggage
area restrooms

line gates
line north
line south
line customs

setting gate_count = 3

desk gate count gate_count serves gates automatic
desk north_booth count 4 serves north
desk south_booth count 4 serves south
desk red_channel serves customs capacity 2

routine walk_in(pace: number) {
  enter corridor
  wait pace * triangular(3m, 4m, 8m)
  enter passports
}

# Take the shorter line, and try the other if this one stops moving.
routine see_an_officer(each: duration) {
  let mine = shortest(north, south)
  claim mine unless stalled 4m {
    wait size * about(each, each / 3)
    if chance(3%) {
      note "is asked more questions"
      wait uniform(3m, 9m)
    }
  } else {
    mine = shortest(north, south except mine)
    retry
  }
}

routine bags_and_customs {
  enter baggage
  collect bags within 25m else {
    note "reports a missing bag"
    wait 5m
  }
  if chance(6%) {
    claim customs { wait about(3m, 1m) }
  }
}

traveler resident {
  do walk_in(1)
  claim gates within 12m {
    wait about(22s, 6s)
  } else {
    do see_an_officer(25s)
  }
  if chance(60%) { do bags_and_customs }
}

traveler visitor {
  do walk_in(1.1)
  do see_an_officer(55s)
  do bags_and_customs
}

traveler family {
  do walk_in(1.4)
  do see_an_officer(35s)
  enter baggage
  split {
    if member > 1 and chance(40%) {
      enter restrooms
      wait about(6m, 4m)
      enter baggage
    }
    collect bags
  } regroup within 15m else {
    note "will meet the others outside"
  }
  wait 2m
}
