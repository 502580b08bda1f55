#!/bin/sh
# A script that comes from a pipe gives the same answers as a file with that text.
set -eu

cat > hall.hall <<'END'
line q
desk booth count 2 serves q
traveler t { claim q { wait 2m } }
target quick = 100% within 1m
stop at 07:00
END
echo 'flight F at 06:10 { 4 t }' > flights.hall
echo 'officer Ana at 06:00 { open booth { wait until 07:00 } }' > one.hall
echo 'officer team count 2 at 06:00 { open booth { wait until 07:00 } }' > two.hall

cat > expected <<'END'
Mean of 2 days               one.hall     two.hall
  mean time in lines               3m           1m
  90% of people within             6m           2m
    on the worst day      6m (seed 1)  2m (seed 1)
  mean time in the hall            5m           3m
  peak crowd                      4.0          4.0
  gave up on a line               0.0          0.0
  still in the hall               0.0          0.0
  officer hours at desks          1.0          2.0
  officer hours on duty           1.0          2.0
  days that met quick               0            0
END
cat flights.hall | "$PROGRAM" compare hall.hall /dev/stdin -p one.hall -p two.hall --days 2 > actual
diff expected actual
