# A staffing plan for a bad morning: the officers of fixed.hall, while the e-gates fail for a time.

setting down = 40m

outage gate from 07:00 to 07:00 + down

routine shift(booth: desk, break_at: time) {
  open booth { wait until break_at }
  note "takes a break"
  wait 20m
  open booth { wait until 10:00 }
}

officer north_team count 3 at 06:00 { do shift(north_booth, 07:00 + member * 20m) }
officer south_team count 3 at 06:00 { do shift(south_booth, 07:10 + member * 20m) }

officer Ana at 06:00 {
  open red_channel { wait until 10:00 }
}
