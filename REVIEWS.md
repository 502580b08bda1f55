# Reviews

## 2027-01-07, at 71ab553

One bug is still open. It isn't in the engine's rules for desks, waits, families or outages.

**Tried:** README.md's examples. 6,000 made-up scripts with outages, families, limits and stalls,
whose diaries were checked against the outages, the head count, the waits, a target and the duty
hours in `run`, `compare` and `search`: all agreed, and none panicked. Ties at an outage's two ends.
Files that are piped, linked, empty, repeated or cut short, CR LF, a byte order mark, and a full
disk. Very large times and capacities, bad ranges, and days at the limits.

The commands below are run in examples/.

### 1. A day at the limits takes 7 minutes if people have to queue

    line q
    desk b count 100000 serves q
    officer o count 100000 at 06:00 { open b { wait until 20:00 } }
    traveler t { claim q { wait about(1m, 20s) } }
    flight F at 06:00 over 10m { 2000000 t }

- **Right:** README.md says that a day at all three limits, with every officer at a desk, takes about
  20 seconds. The one slow case that it names is `wait until TEST`, which this doesn't use.
- **It did:** `run` took 435 seconds. With `wait 1m` and no `over 10m`, it takes 8. Only very large
  halls suffer: a million travelers who queue for 1,000 desks take 6 seconds.

### For the owner to decide

These aren't counted as bugs, but each could mislead or stop a user.

- **Flights after `stop at` are left out without a word.** Targets don't count their travelers, and
  a target that counts nobody is met. So `stop at 05:00`, with one flight at 06:00, meets every one.
- **A night shift can vanish.** `officer night at 22:00 { open b { wait until 06:00 } }` goes off
  duty at 22:00, since a time that has passed means now. It needs `30:00`. The same slip in an outage
  is reported as a mistake.
- **Stranded people who keep retrying use a lot of memory.** 1,000 travelers in a line that nobody
  serves, with `within 1s` and `retry`, take 3.1 GB and 12 seconds. A day at the limits takes 1.1 GB.
- **Some names are refused:** Chloé with its accent as a separate character, and राहुल.
- **A file whose lines end in CR alone is read as empty** if it begins with a comment.

## 2027-01-07, a second review, at c830415

Three bugs are still open, worst first. None gives a wrong figure, and the first two need a very
large day.

**Tried:** 3,000 made-up scripts with routines, variables, `repeat`, `retry`, `leave`, areas, split
families and `wait until TEST`, against a separate model, without chance or outages. The times,
waits, desks, crowding and timeline in `run` all agreed, as did the notes in four diaries from each.
The shapes of `uniform`, `triangular`, `about` and `exponential`, and whether people and seeds draw
independently: no fault. Operator precedence, odd options, control characters, and text and file names
that aren't UTF-8. Scripts with 2,000,000 flights, 50,000 officers declared one by one, 20,000 settings,
a desk for 300,000 at once, and a family of 500,000.

### 1. Routines that nobody uses multiply a day's memory

    line q
    desk b count 100 serves q automatic
    traveler t { let z = 1s; claim q { wait z } }
    flight F at 06:00 over 3h { 1000000 t }

Run that with a second file of 100 routines, r1 to r100, none of which is called:

    routine r1(a: number, d: duration) { let n = a; repeat n { wait d } }

- **Right:** about 600 MB, as without the second file. README.md says 550 MB for a million travelers,
  and 1.1 GB for a day at all three limits.
- **It did:** take 3.9 GB, for the same report. With 200 such routines, it takes 7.2 GB.

### 2. A million travelers in the examples' own hall take 14 times as long as README.md says

    customs run terminal.hall morning.hall fixed.hall --set load=1000

- **Right:** about 3 seconds, by README.md, whose one slow case is `wait until TEST`. This has none.
- **It did:** take 42 seconds, so a `compare` would take 14 minutes for each plan. With `within 9h` in
  place of terminal.hall's `unless stalled 4m`, it takes 5 seconds.

### 3. Waiting until a time that has passed stops the run, if it was before the first midnight

    traveler t { wait until 00:20 - 30m }
    flight F at 00:05 { 1 t }

- **Right:** the traveler goes straight on, as happens with 01:20 and 01:05. NOTES.md says that a time
  that has passed means now, and only names a negative duration or count as a mistake.
- **It did:** exit 1, with "a time or a duration can't be negative here".

### For the owner to decide

- **A second file after one `--plan` is added to every plan,** as with `--plan plans/*.hall`. Say that
  two_gates.hall has `set gate_count = 2`, and busy.hall has `set load = 150%`. With terminal.hall,
  morning.hall and fixed.hall, `--plan two_gates.hall busy.hall` gives one column, headed
  two_gates.hall, with a mean time in lines of 22m48s. That plan's own is 7m42s.
- **`compare`'s "gave up on a line" counts tries, and not people.** Three travelers who each give up
  ten times show as 30.0. NOTES.md only says so of the "Waits" table in `run`.
- **A flight can't land before the first midnight.** `flight F at 00:05 + uniform(-10m, 20m)` runs on
  some days, but stops a `compare` at seed 3. Writing the night as `24:05` would avoid that.
- **A flight number can't begin with a digit,** though real ones such as 6E204 do. The message is
  "write a duration as 90s, 5m, 2h or 1h30m", and LANGUAGE.md doesn't say what a name may be.
