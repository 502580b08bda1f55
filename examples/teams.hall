# A staffing plan whose team sizes are left for a search to choose.

setting north_staff = 3
setting south_staff = 3

officer north_team count north_staff at 06:00 { open north_booth { wait until 10:00 } }
officer south_team count south_staff at 06:00 { open south_booth { wait until 10:00 } }

officer Ana at 06:00 {
  open red_channel { wait until 10:00 }
}
