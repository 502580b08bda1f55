# One flight of families, and one officer who takes a break.

line passports
desk booth count 2 serves passports

traveler family {
  claim passports { wait size * about(40s, 15s) }
  split { collect bags } regroup within 10m else { note "goes on without the others" }
}

officer Ana at 06:00 {
  open booth { wait until 06:30 }
  wait 15m    # a break
  open booth { wait until 08:00 }
}

flight BA117 at 06:10 over 10m bags after uniform(15m, 40m) { 30 family of pick(1, 2, 4) }
