# Notes

## Open questions
None.

## Rules that must always hold
1. A desk never serves more parties than its capacity.
2. No party is called to a desk that its officer is closing, or during its outage. The desk still
   finishes the parties that it has.
3. A wait that races a timeout has exactly one outcome: nobody is both served and gives up. Nobody
   waits past their limit or gives up before it, except that all who are waiting at a `regroup` give
   up with the first. Nobody gives up while what they wait for can be had.
4. Arrivals always equal departures plus the people still in the hall.
5. The clock never runs backward, and never jumps over an event.
6. The same scripts and seed give the same day, whoever's diary is being read, and whatever targets
   are declared.
7. A line is first come, first served, and nobody stands in it while one of its desks is free.
8. Every plan faces the same shared scripts, and so the same flights, families and bags, unless it
   changes the flights itself or a setting that they use. A script from a pipe gives the same
   answers as a file with that text, even if the pipe is named twice.
9. `shortest` never picks a line with no open desk while a listed line has one.
10. A day that's over README.md's limits is refused, in no more memory than a day at the limits.
11. The choice that `search` names cheapest meets every target on enough days, and no choice that
    does so costs less, even where more officers do worse.
12. Nobody who's still in the hall when the run ends is in time for a target.
13. `run`, `compare` and `search` agree on whether a target was met. `search` warns of people left
    in the hall exactly when `compare` would for the choice that it names.
14. Reordering files or declarations never changes whether a variable's name is allowed.

## Other rules
LANGUAGE.md gives the language. These are the rest.

- A party is a lone traveler, or a family that's moving together. A desk's capacity and its row in
  the report count parties. All else counts people.
- If the hall never empties, a run ends at `stop at`. Without that, it ends when nothing more can
  happen, or 24 hours after the last arrival. The report says which.
- Within an instant, outages begin and end first, all together. Then people take their steps,
  officers get desks, desks call parties, and tests that are waited for are tried. Only when none of
  those can happen does a deadline pass.
- So a wait beats its timeout in a tie: a party whose desk comes free just as its patience runs out
  is served, and `within 0s` gets a desk that's free.
- Deadlines pass one at a time, oldest wait first, except that a `regroup`'s only passes when no
  other kind is due. So a straggler who gives up on a bag just as the `regroup` runs out is in time.
- A desk whose officer's `wait` ends just as it comes free calls nobody. If the officer is waiting
  for a test, with a limit or not, the desk calls first.
- Of the steps in one instant, officers come on duty first, and then parties arrive. The rest are
  taken in the order that they were scheduled.
- Officers who want the same kind of desk get one in the order that they asked.
- Every desk calls from its first line before any calls from its second. The desk that was declared
  first calls first.
- Those whose tests hold are woken one at a time, oldest first, and the rest are then tried again.
- A stall is timed from joining the line or its last call, whichever is later. Whoever gives up loses
  their place, even if they `retry` the same line.
- `shortest` counts each free place at a line's desks as one person fewer. A tie goes to the line
  that's listed first. A desk that's closing isn't open.
- A family regroups in the area where the first of them waits. Nobody waits for one who has left.
- Each flight and person draws from a stream of their own, chosen by the seed and their name, and a
  party draws from its first member's.
- A time or a duration is rounded to the millisecond before it's waited for, kept, compared, added or
  subtracted. So after `wait until t`, `now == t`. Counts are rounded to the nearest whole number,
  and a half away from zero.
- A number within a trillionth of zero can't be a divisor, or the mean of `about`.
- Where a duration is a divisor, or is checked for a random draw's range, the error that's ignored is
  a trillionth of an hour. So `uniform((10% + 20%) * 8h, 30% * 8h)` is allowed.
- A `by` whose time has passed means now. A negative duration or count stops the run as a mistake.
- A mistake about README.md's limits on loops names whoever's turn went over. `wait 0s` doesn't
  count as a wait before a turn.
- Blocks and parentheses nest up to 200 deep, and a chain such as `a + b + c` up to 1,000 operators.
- A day's limits count all who are declared, even those who would come after `stop at`. The mistake
  is at the name of the first flight, desk or officer that goes over, in the order of the files.
- What's due exactly at `stop at` still happens.
- A wait's limit or a late bag that nobody is waiting for any more doesn't keep a run going.
- The report's times include those who gave up, and those who were still waiting, up to the end.
  "Waits" counts each try, "Time in lines" adds up a person's tries, and "held" is `wait until TEST`.
- Of relatives whose stays were the same, only the first is named among the longest stays.
- Crowds are counted at the end of each instant. The timeline has each period's peaks, and its mean
  number of officers at desks.
- `compare` takes one seed after another, and goes on from 0 after 4294967295.
- It reads every plan's file first. Then it tries the plans in order, and stops at the first mistake.
  One that's found while compiling a plan names no plan or seed.
- `target`, `in`, `outage`, `from` and `to` aren't reserved, so they can be names.
- A target can't share its name with another declaration.
- A share that's halfway between two hundredths of a percent is rounded up. One over 100% is a mistake,
  even `100.004%`.
- A kind or a line that a target lists twice counts once.
- In `compare`, targets with the same name share a row, and each plan is judged by its own.
- `search` checks its command line before it reads a file. Then it tries the choices in order, and
  stops at the first mistake. One in a value names the choice and the seed, which is the first if no
  day could begin. One in the scripts' wording, names or types names neither.
- A `--vary` wins over a `set` in a file. Its ends are written in digits, and have to be below 2^63.
- A desk that's finishing its parties in an outage counts as open in the report until they're done,
  but not for `staffed` or `shortest`. If the outage ends first, it's open again with those parties.
- A run in which people are stranded ends at the last step that anyone takes, whatever outages follow.
  But it goes on for its 24 hours if a desk has an outage to begin or end after those, and someone is
  in one of that desk's lines, or is waiting for a test that uses `staffed` or `shortest`.
- An outage's desk can be given by a setting.
- In `search`, an outage that ends before it begins is a mistake in a value. One at the wrong desk is
  a mistake in a name.
