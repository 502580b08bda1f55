# customs

Tries staffing plans for an airport customs hall on paper. You script the flights, the travelers and
the officers, and it runs them together, jumping from one event to the next. The same scripts and
seed always give the same day.

```
line passports
desk booth count 2 serves passports

traveler family {
  claim passports { wait size * about(40s, 15s) }
  split { collect bags } regroup within 10m else { note "goes on without the others" }
}

officer Ana at 06:00 {
  open booth { wait until 06:30 }
  wait 15m    # a break
  open booth { wait until 08:00 }
}

flight BA117 at 06:10 over 10m bags after uniform(15m, 40m) { 30 family of pick(1, 2, 4) }
```

[LANGUAGE.md](LANGUAGE.md) has the whole language, and [NOTES.md](NOTES.md) the fine print.

## Running it

    stet build -o tmp/customs
    cd examples
    ../tmp/customs run terminal.hall morning.hall fixed.hall
    ../tmp/customs run terminal.hall morning.hall on_call.hall --seed 7 --set load=120%
    ../tmp/customs diary EK29-300 terminal.hall morning.hall fixed.hall
    ../tmp/customs compare terminal.hall morning.hall --plan fixed.hall --plan on_call.hall

- `run` reports waiting times, how busy each desk was, crowding by place and over time, and the
  names of those who stayed longest.
- `diary` prints all that happened to one traveler or officer.
- `compare` runs each plan on the same 20 days (or `--days N`), and sets them side by side:

```
Mean of 20 days                fixed.hall     on_call.hall
  mean time in lines                6m38s            3m40s
  90% of people within             22m27s            9m45s
    on the worst day      35m42s (seed 7)  13m45s (seed 6)
  mean time in the hall            23m42s           21m23s
  peak crowd                        382.8            378.6
  gave up on a line                  11.5              0.5
  still in the hall                   0.0              0.0
  officer hours at desks             26.0             18.5
```

It exits with 1 for a mistake in a script, 2 for a bad command line, file or name, and 3 if the
output couldn't be written. A million travelers take about 7 seconds and 650 MB.

## What's proved, and what's tested

Proved, of the four small modules that keep the hall's books:

- A desk never holds more parties than its capacity, and only takes one while it's open. A closing
  desk keeps each party until it's done, and shuts with the last one (src/desk.stet).
- A wait is either still going on or has ended exactly once, however many things race to end it
  (src/waits.stet).
- Arrivals always equal departures plus those inside, and nobody is counted twice (src/census.stet).
- The clock never runs backward, and never passes an event that's due (src/agenda.stet).

Checked as it runs: nobody arrives or leaves twice, and at the end, the count of those inside matches
the parties that are still following their scripts.

Everything else is only tested, including that the engine tells those modules the truth and acts on
their answers, that a timeout does come, the order of lines, repeatability, the language and the
reports. The tests compare the engine with a minute-by-minute model and with queueing theory, and
audit the diaries of made-up scripts against each rule in NOTES.md.
