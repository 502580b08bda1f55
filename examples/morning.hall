# The morning's flights. Each is up to 5 minutes early, or 20 late.

setting load = 100%

stop at 10:00

flight BA117 at triangular(06:10, 06:15, 06:35) over 12m bags after triangular(14m, 22m, 40m) {
  load * 110 resident
  load * 70 visitor
  load * 12 family of pick(2, 3, 3, 4, 5)
}

flight EK29 at triangular(06:50, 06:55, 07:15) over 18m bags after triangular(18m, 30m, 55m) {
  load * 130 resident
  load * 160 visitor
  load * 30 family of pick(2, 3, 3, 4, 5)
}

flight AF1680 at triangular(07:20, 07:25, 07:45) over 8m bags after triangular(10m, 15m, 25m) {
  load * 80 resident
  load * 50 visitor
  load * 4 family of pick(2, 3, 4)
}

flight SQ306 at triangular(08:10, 08:15, 08:35) over 14m bags after triangular(15m, 25m, 45m) {
  load * 90 resident
  load * 110 visitor
  load * 18 family of pick(2, 3, 3, 4, 5)
}
