# customs

customs lets the manager of an airport customs hall try staffing plans on paper. You write scripts
for the flights, the travelers and the officers. It runs them together, and reports how long people
waited, how crowded the hall was, and how many officer hours that took.

This builds it, and compares two plans for the same morning. In one, the officers work fixed shifts.
In the other, most of them wait until a line grows.

    stet build -o tmp/customs
    cd examples
    ../tmp/customs compare terminal.hall morning.hall --plan fixed.hall --plan on_call.hall

```
Mean of 20 days                fixed.hall     on_call.hall
  mean time in lines                6m38s            3m40s
  90% of people within             22m27s            9m45s
    on the worst day      35m42s (seed 7)  13m45s (seed 6)
  mean time in the hall            23m42s           21m23s
  peak crowd                        382.8            378.6
  gave up on a line                  11.5              0.5
  still in the hall                   0.0              0.0
  officer hours at desks             26.0             18.5
  officer hours on duty              28.0             36.0
```

So officers on call make the lines shorter, but this plan pays for eight more hours of duty.

## Writing a script

terminal.hall describes the hall and its travelers, morning.hall has the flights, and each plan has
the officers. A script can also be a single file, as examples/small.hall is:

```
# One flight of families, and one officer who takes a break.

line passports
desk booth count 2 serves passports

traveler family {
  claim passports { wait size * about(40s, 15s) }
  split { collect bags } regroup within 10m else { note "goes on without the others" }
}

officer Ana at 06:00 {
  open booth { wait until 06:30 }
  wait 15m    # a break
  open booth { wait until 08:00 }
}

flight BA117 at 06:10 over 10m bags after uniform(15m, 40m) { 30 family of pick(1, 2, 4) }
```

[LANGUAGE.md](LANGUAGE.md) has the whole language, and [NOTES.md](NOTES.md) has the finer rules.

## Running it

The commands below are run in examples/. Each reads all the files that it's given as one script, and
any of them can be a pipe, such as /dev/stdin. The same scripts and seed always give the same day.
`--seed` chooses another day, and `--set` changes one of the scripts' settings.

### One day

    ../tmp/customs run small.hall
    ../tmp/customs run terminal.hall morning.hall on_call.hall --seed 7 --set load=120%

`run` reports waiting times, how busy each desk was, crowding by place and over time, and the names
of those who stayed longest. If the scripts declare [targets](LANGUAGE.md#targets), it begins with
whether each was met. Their percentages are rounded down.

`diary` prints all that happened to one traveler or officer. It says so if they're still in the
hall, or still on duty, when the run ends.

    ../tmp/customs diary BA117-1 small.hall

```
BA117-1: family, from BA117, with BA117-2, BA117-3, BA117-4
06:12:28  arrives in a party of 4
06:12:28  joins line passports, with 12 ahead
06:21:53  is called to booth-1 after 9m25s
06:21:53  spends 2m41s
06:24:34  is done at booth-1
06:24:34  splits off from the family
06:24:34  waits for the bags
06:45:29  is done waiting for the bags after 20m55s
06:45:29  waits for the family
06:47:55  gives up on the family after 2m26s
06:47:55  goes on in a party of 3
06:47:55  "goes on without the others"
06:47:55  leaves the hall
```

### Comparing plans

`compare` runs each plan on the same 20 days, or as many as `--days` says, and sets them side by
side, as in the first example. Each plan needs its own `--plan`. A second file after it joins every
plan, so `--plan plans/*.hall` gives just one column.

- The row "gave up on a line" counts each person's every try, so three people who each give up ten
  times show as 30.
- Duty runs from coming on until going off or the run's end, so it includes breaks and all waiting.
  Time at desks also stops when the run ends, so use `stop at` to compare the cost of whole shifts.
- Each target adds a row, `days that met NAME`, with `-` for a plan that lacks it.

If a plan left anyone in the hall, a warning follows. Waits are only counted until the run ends, so
such a plan can show the shortest times. If a mistake stops one of the days, the message names the
plan and the seed, so that you can `run` that day.

A plan can also take automatic desks out of service, with an [outage](LANGUAGE.md#outages). This
shows what 40 minutes without the e-gates does to the same officers' morning:

    ../tmp/customs compare terminal.hall morning.hall --plan fixed.hall --plan gates_down.hall

A `--set` applies with each plan that has the setting, such as `--set down=1h` here, and the other
plans run without it. It's refused if no plan has it. A `set` in a file always has to name a setting
that's there.

### Finding the cheapest staffing

`search` finds the cheapest staffing that keeps your promises. The scripts need a `target` and a
`stop at`. Each `--vary` tries every whole number in its range as that setting, and each combination
is a choice, of which there can be 1000. They all run on the same days, with `--days`, `--seed` and
`--set` as in `compare`. A day is met if all targets are, and `--meet` says how many days have to
be, by default all.

    ../tmp/customs search terminal.hall morning.hall promises.hall teams.hall --vary north_staff=1..3 --vary south_staff=2..3 --meet 18

```
Over 20 days                   hours on duty  days met
  north_staff=1 south_staff=2           16.0         0
  north_staff=1 south_staff=3           20.0         5
  north_staff=2 south_staff=2           20.0        15
  north_staff=2 south_staff=3           24.0        20
  north_staff=3 south_staff=2           24.0        19
  north_staff=3 south_staff=3           28.0        20

Cheapest with 18 or more days met: north_staff=2 south_staff=3
```

Hours are the mean per day. The cheapest has the least time on duty, before rounding. A tie goes to
more days met, and then to the first listed. If no choice qualifies, it says so, and still exits
with 0. A mistake that may depend on the choice or the day names the choice and the seed.

A choice can meet its targets and still strand people whom they don't count. So if the cheapest left
anyone in the hall on any day, met or not, a warning follows, as in `compare`:

```
With north_staff=0, the hall didn't empty on 20 of 20 days.
```

### Exit codes

Every command exits with 1 for a mistake in a script, 2 for a bad command line, file or name, 3 if
the output couldn't be written, 102 if memory ran out, and 141 if the output's reader went away.

## Limits

A day may have at most 2,000,000 travelers, 100,000 officers and 100,000 desks. Each is a total over
all declarations, and every member of a family counts. More is a mistake in the script.

So is a loop that never lets time pass. In one instant, nobody may go around loops more than 10,000
times. After a person's first 20, each turn that follows a wait also counts toward a limit of
1,000,000 that everyone shares, once for each member of the party. A `retry` is such a turn. So
anyone can give up and `retry` 20 times in an instant, and each of 40,000 travelers can 45 times.

An error below a trillionth is ignored wherever a script's number is compared, checked against a
range, or rounded to a whole number. So `10% + 20% == 30%`, `chance(100% - 80% - 20%)` is never, and
`115% * 110 t` brings 127 travelers. Numbers are kept to about 16 digits, so one in the thousands
can be off by more than that limit.

## Speed and memory

The examples' morning has about a thousand travelers, and takes a few milliseconds. A search runs
every day of every choice, one at a time, so 1000 choices for that morning take about half a minute.
A million travelers with a simple script take about 3 seconds and 600 MB, or 650 MB with a target. A
day at all three limits takes about 20 seconds and 1.1 GB, if nobody has to queue.

These cases are much slower, or need much more memory:
- A day at all three limits takes many minutes if people have to queue. It takes about seven if
  2,000,000 arrive within ten minutes, and each needs about a minute at a desk.
- The examples with fixed.hall and `--set load=1000` take 46 seconds, as a million people keep
  giving up on lines that have stalled.
- Thousands of people are slow to hold at a `wait until` whose test differs for each of them. 2,000
  take a quarter of a second, and 16,000 take over 20 seconds.
- Every routine's variables take room in each traveler who has a variable, even if nobody uses the
  routine. 100 unused routines with variables take a million travelers from 600 MB to 4 GB.
- Every try at a line is kept for the report. 1,000 stranded people who retry each second take
  3.1 GB and 12 seconds.
- An endless `retry` by 40,000 travelers is reported in about 2 seconds and 60 MB, but one by
  2,000,000 takes two minutes and 2 GB.
- Each desk keeps its own record of its outages, so 100 outages of 100,000 desks take 470 MB. 10,000
  desks that are each declared with their own outage take about 2 seconds. But 200,000 outages of
  two desks add under a second.

## What's proved, and what's tested

The rules below are proved for any script and seed. They're about what happens in a run, and how
people are counted. Each group ends by saying what's only tested.

No proof covers reading the files, or turning the scripts into the day that's run. Nor does one
cover the waiting times and hours in the reports, printing any result, or that a run ends and never
panics. Those are only tested.

**Desks** (src/desk.stet, src/post.stet, and the claims in src/engine/simulation.stet)
- At no moment does a desk serve more parties than the capacity that it was declared with, or any
  while it's shut. That goes for the record of how busy it was, too.
- Only an open desk takes a new party. A closing desk finishes the parties that it has, and then
  shuts, unless its outage ends first.
- It's only tested that a desk calls from its own lines, first come, first served, and that its
  officer stays until it has shut.

**Outages** (src/outages.stet, src/engine/automatic.stet, src/engine/lines.stet)
- Given a desk's outages, in any order, it's out while any of them lasts, and at no other time.
- No party is called to it while it's out, from the outage's first instant. It still finishes the
  parties that it has.
- It's only tested that each outage goes to the desks that it names, and that they open again and
  call on time. So is how long the report says they were open, and when a run with outages starts
  and ends.

**Waits** (src/waits.stet, src/engine/waiting.stet)
- Every wait ends exactly once. In each row of the table of waits, those who are done, gave up or
  are unfinished add up to those who began.
- No wait ends both ways: a party that has been called, or an officer who has got a desk, can't then
  time out. One who has given up isn't called or given a desk for that wait.
- Nobody waits past a `within` or a `by`, even at the end of the run. Nobody gives up before it,
  except on a line that has stalled, or in a `regroup`, where the family gives up together.
- A line's length is those who have joined it, less those who were called or gave up.
- Working out the limit from the script is only tested, as is when a stall or a `regroup` runs out,
  and who wins a tie. It's also only tested that a wait is met as soon as it can be and no sooner,
  that people go on with their steps afterward, and that nobody is in two waits at once.

**Choosing a line** (src/expression/shortest.stet)
- `shortest` picks one of the listed lines, and never one with no open desk while another has one.
  It only picks the `except` line over another if it has an open desk and the other doesn't.
- It's only tested which desks serve a line, that the line that's picked has the fewest people, and
  that the script's lines are passed on as it lists them.

**The head count** (src/census.stet, src/engine/people.stet, src/gauge.stet)
- Arrivals always equal departures plus those inside.
- All of a party's members are counted in when it arrives, and out when it leaves. Until then each
  traveler is in exactly one party, however the family splits and regroups.
- At every moment, the crowd in the whole hall is those who had arrived and not yet left. A peak is
  the highest level in its period. Means, and the crowds in areas, are only tested.

**The limits** (src/cap.stet, src/script/compiler.stet, src/engine/simulation.stet)
- No day is run with more than 100,000 desks or 100,000 officers.
- No run makes more than 2,000,000 travelers, even on its way to being refused.
- It's only tested that a larger day is refused and not cut down to fit, that a day at the limits is
  accepted, and which declaration is blamed.

**The clock** (src/agenda.stet) never runs backward or passes an event. It gives out the event that
was due first, and loses none. That steps and arrivals are scheduled for the right times is only
tested.

**Targets** (src/output/targets.stet)
- Only those who have left the hall are in time. Everyone of a target's kinds who is still there
  counts against it.
- Given how many count and how many are in time, it's met exactly when they make up its share.
- Reading and rounding the share is only tested, as is how those who left are judged by their tries.
  It's also only tested that a target doesn't change the day, and that `run`, `compare` and `search`
  agree.

**The search** (src/output/ranking.stet)
- Given each choice's time on duty and days met, the cheapest has enough days met, and no choice
  that has enough costs less. A tie goes to more days met, and then to the first listed. There is a
  cheapest whenever any choice has enough.
- It's only tested that every choice is tried on the same days. So are adding up its duty and its
  days met, and the warning that the hall didn't empty.

Stet checks that a run can't read the real clock, real randomness or anything else outside.

**Some rules are checked as it runs,** and it panics if one is broken. Nobody is counted in or out
twice, or leaves without arriving. Nothing is scheduled in the past. An officer only opens a desk
that's shut, and the end of an outage only one that's shut or closing. A desk is only closed if it's
open, and only finishes a party that it has.

**Everything else is only tested,** including the language, the diaries and the reports. In
src/engine:
- model.tests compares the engine with a minute-by-minute model, which has families, desks with two
  lines, outages, `shortest`, limits and stalls.
- outcomes.tests reads the diaries of made-up scripts, and checks that each kind of wait ends in the
  right way at the right time, and that whoever gives up takes the `else` steps.
- audit.tests checks the same diaries for the order of lines and for idle desks, and against the
  figures behind the report. It also checks that reading a diary doesn't change the day.
- fairness.tests checks that made-up staffing plans all face the same flights, families and bags.
- rounding.tests checks that a script and the clock agree about made-up times and durations.
- percentages.tests checks that a made-up sum does what its total does, wherever a number can go.

src/output/targets.tests works out made-up targets from the diaries, and compares the figures. The
tests in src/commands run each command on a simulated machine, including those that this page shows.

test/large.sh compares a million travelers with queueing theory, and runs a search of 1000 choices
and a day of 200,000 outages. test/deep.sh checks that very long or deep scripts are run or refused,
and test/limits.sh does so for days at and over the limits. test/pipes.sh checks that each command
says the same of a pipe as of a file, and test/endless.sh that a crowd's endless loop is soon
reported.
