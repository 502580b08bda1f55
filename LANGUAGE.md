# The script language

A run reads any number of files as one script, and declarations can be in any order. Each declaration
or step has a line to itself, or ends with `;`. A line can go on inside parentheses, and `#` begins
a comment. Names and types are checked before anything runs. examples/ has a whole terminal.

A line ends with LF or CR LF. CR alone doesn't end one, so a file that's saved that way is one long
line, and is read as empty if it begins with a comment.

A name is made of letters, digits and `_`, and can't begin with a digit. So flight 6E204 needs
another name, such as `_6E204`. The letters can be from any alphabet, but an accent or a vowel sign
that's a separate character isn't one. Most words of the language, such as `wait` and `size`, can't
be names.

## Declarations

Parts in [brackets] can be left out.

| Write | For |
|-|-|
| `area NAME` | A part of the hall whose crowding is reported. |
| `line NAME` | A line. |
| `desk NAME [count N] serves LINE, … [capacity N] [automatic]` | N desks, each serving `capacity` parties at once (1 by default) from the first of its lines that has anyone. An automatic desk is open except in an outage, and any other needs an officer. |
| `traveler NAME { STEPS }` | A kind of traveler, who leaves the hall after the last step. |
| `officer NAME [count N] at TIME { STEPS }` | An officer, or a team named NAME-1, NAME-2 and so on. A team of one is just NAME. |
| `flight NAME at TIME [over DURATION] [bags after DURATION] { GROUPS }` | A flight. Its parties get off at random moments `over` that long. `bags after` counts from the landing, and is drawn for each traveler. |
| `routine NAME [(NAME: TYPE, …)] { STEPS }` | Steps to share. A routine can only use those that come before it. |
| `setting NAME = VALUE` | A named value of any type, which can use the settings before it. |
| `set NAME = VALUE` | Another value for a setting, as in a plan. It too can only use the settings before that `setting`. The last wins, and `--set` comes after every file. |
| `stop at TIME` | The end of the run, which is otherwise when the last traveler leaves. |
| `target NAME = SHARE [of KIND, …] within DURATION [in LINE, …]` | A promise about time in lines, which the reports check. |
| `outage DESK from TIME to TIME` | A time when the automatic desks of that name are out of order. |

A group is `120 resident`, for lone travelers, or `15 family of pick(2, 3, 4)`, where each family
draws its size. A family follows its script as one party. Travelers are numbered in the order that
their flight lists them, from BA117-1.

## Targets

```
target border = 95% of visitor, family within 45m in north, south
```

- Without `of` it covers every kind, and without `in` every line.
- It counts each person of those kinds who arrived. With `in`, it omits those who left the hall
  without joining one of those lines.
- A person is in time if their tries at those lines add up to at most DURATION. But anyone still in
  the hall when the run ends is late, as is anyone who gave up their last try at those lines.
- Travelers who would come after `stop at` never arrive, so they count toward no target.
- It's met if at least SHARE are in time, or nobody counts. SHARE runs from 0% to 100%. It's rounded
  to a hundredth of a percent, and then compared exactly.
- SHARE and DURATION can use settings, but not chance.

## Outages

```
outage gate from 07:00 to 07:40
```

- All desks of that name close at the first time. They call nobody new, but finish the parties that
  they have. At the second they open again, and call whoever is waiting. Both happen before anything
  else in that instant, so someone who joins at exactly 07:00 isn't called.
- Meanwhile `staffed` and `shortest` don't count them, and the report doesn't count a desk as open
  once its last party is done. An outage costs no officer hours.
- A desk can have any number of outages, in any order. It's out while any of them lasts, so those
  that overlap or touch act as one. One whose two times are equal does nothing.
- The times can use settings, but not chance. The second can't be before the first, so one that goes
  past midnight is `from 22:00 to 26:00`.
- Only an automatic desk can have one.
- It doesn't make a run start earlier, or keep it going once the last traveler has left.

examples/gates_down.hall is a plan that has one.

## Steps

| Anyone can | |
|-|-|
| `wait DURATION`, `wait until TIME` | Let time pass. |
| `wait until TEST` | Wait for the hall to change, as in `waiting(north) > 20`. The test can't use `now` or chance. |
| `let NAME = VALUE`, `NAME = VALUE` | Make a variable, which lasts to the end of its block, or change one. |
| `if TEST { … } else if TEST { … } else { … }` | Choose. |
| `while TEST { … }`, `repeat [N] { … }` | Loop. |
| `do ROUTINE [(VALUE, …)]` | Take a routine's steps. |
| `note "words", VALUE, …` | Write in the diary. |
| `leave` | Leave the hall, or close the desk and go off duty. |

A variable, or a routine's parameter, can share its name with a kind of traveler, an officer, a
routine, a flight or a target. It can't with a setting, a line, a desk, an area or another variable
that's in scope.

| A traveler can | |
|-|-|
| `enter AREA` | Move to another area. |
| `claim LINE { … }` | Join the line, and once called, take these steps at the desk. |
| `collect bags` | Wait until all of the party's bags are out. |
| `split { … } regroup` | Have each member take these steps alone, and then wait for the others. They can't change a variable from outside the block. |

| An officer can | |
|-|-|
| `open DESK { … }` | Wait for a free desk of that name, and keep it open for these steps. It then calls nobody new, and the officer stays until its parties are done. A break is a `wait` between two `open`s. |

Nobody can `claim`, `open` or `split` while at a desk.

## Giving up

`claim`, `open`, `collect bags`, `regroup` and `wait until TEST` can each have a limit, either
`within DURATION` or `by TIME`. After that, a `claim` can also have `unless stalled DURATION`, to give
up once nobody has been called from the line for that long. Whoever gives up takes the `else` steps,
if there are any, and carries on. There, `retry` starts the wait again, except for a `regroup`.

```
let mine = shortest(north, south)
claim mine within 30m unless stalled 4m {
  wait about(50s, 20s)
} else {
  mine = shortest(north, south except mine)
  retry
}
```

When a `regroup` runs out, all who are waiting go on as one party. Those who come later wait only
for each other. A member whose own wait runs out in that same instant gives up first, and so may
still be in time.

## Values

| Type | Such as |
|-|-|
| `number` | `3`, `2.5`, `30%` |
| `duration` | `90s`, `5m`, `1h30m` |
| `time` | `06:40`, `06:40:30`, or `25:10` for the next day |
| `test` | `true`, `false`, `size > 2` |
| `line`, `desk`, `area` | One that's declared |

Times count from the midnight that begins the first day, and don't start again at 24:00. Waiting
until a time that has passed takes no time at all. So a night shift that starts at 22:00 ends at
`30:00`, since `06:00` has passed.

A time before that first midnight, such as `00:20 - 30m`, is a mistake, even in `wait until`. If a
flight that's due at 00:05 may land early, write its time as `24:05`.

The operators are `+ - * /`, `== != < <= > >=`, `and`, `or` and `not`.

| | |
|-|-|
| `now` | The time. |
| `size` | How many are in the party. |
| `member` | Which of the family or team this is, from 1. For a party, it's the lowest. |
| `waiting(LINE)`, `crowd(AREA)` | How many people are there. |
| `staffed(DESK)` | How many of those desks are open, and not closing. |
| `shortest(LINE, … [except LINE])` | The line with the fewest people. If any listed line has an open desk, it chooses only among those that do. Of the lines that are left, the `except` line is only chosen if there is no other. |
| `min(a, b)`, `max(a, b)`, `round(n)` | |
| `chance(30%)` | True that often. |
| `pick(a, b, …)` | Any one of them. |
| `uniform(low, high)` | Anything between the two. |
| `triangular(low, likeliest, high)` | The same, but most often near the likeliest. |
| `about(mean, spread)` | Log-normal, with that mean and standard deviation. It suits how long a task takes. |
| `exponential(mean)` | The gap between events that come at random. |
