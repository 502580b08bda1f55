# A staffing plan: one officer on each side, and others who come out when a line grows.

setting long_line = 8

# Nobody stays at a desk for more than an hour without a break.
routine help_out(booth: desk, queue: line) {
  while now < 10:00 {
    wait until waiting(queue) > long_line by 10:00 else { leave }
    wait 2m
    open booth {
      wait until waiting(queue) == 0 within 1h
    }
    note "takes a break"
    wait 10m
  }
}

officer Ben at 06:00 { open north_booth { wait until 10:00 } }
officer Chloé at 06:00 { open south_booth { wait until 10:00 } }

officer north_reserve count 3 at 06:00 { do help_out(north_booth, north) }
officer south_reserve count 3 at 06:00 { do help_out(south_booth, south) }

officer Ana at 06:00 {
  open red_channel { wait until 10:00 }
}
