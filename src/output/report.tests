import /src/engine/made_up
import /src/engine/simulation
import /src/script/samples { compiled }

fn report_on(script: Str) -> Text {
  program = compiled(script)
  text(program, simulation.run(program, 1, :nobody))
}

// The families reach the line at 06:02, and the first two are called at 06:02 and 06:06. The desk
// stops calling at 06:07 and shuts at 06:10. The loner gives up at 06:08.
const small_day = `
  area passports; line all; line unused; desk booth count 2 serves all
  traveler family { collect bags; enter passports; claim all { wait 4m } }
  traveler loner { wait 3m; claim all within 5m { } }
  officer Ana at 06:00 { open booth { wait 7m } }
  flight F at 06:00 bags after 2m { 3 family of 2; 1 loner }
  stop at 06:20
  `

test "every figure of a day that was worked out by hand" {
  expect report_on(small_day) == `
    From 06:00 to 06:20, when the scripts say to stop.
    7 arrived = 5 left + 2 still in the hall
    The times of those who are still there only run to the end.

    Time in the hall  people    mean  median  90%  worst
      family               6     12m     10m  20m    20m
      loner                1      8m      8m   8m     8m
      everyone             7  11m26s     10m  20m    20m

    Time in lines  people   mean  median  90%  worst
      family            6  7m20s      4m  18m    18m
      loner             1     5m      5m   5m     5m
      everyone          7     7m      4m  18m    18m

    Waits          done  gave up  unfinished  mean  median  90%  worst
      line all        4        1           2    7m      4m  18m    18m
      line unused     0        0           0     -       -    -      -
      bags            6        0           0    2m      2m   2m     2m

    Desks      parties  open  % busy
      booth-1        2   10m      80
      booth-2        0    0s       -

    Crowding          mean  peak     at
      the whole hall   4.0     7  06:00
      passports        3.0     6  06:02
      line all         2.5     5  06:03
      line unused      0.0     0      -

    Timeline  officers  in the hall  in lines  █ in lines  ░ elsewhere
      06:00        1.0            7         0  ░░░░░░░░░░░░░░░░░░░░░░░░░░░░░░░░░░░░░░░░
      06:01        1.0            7         0  ░░░░░░░░░░░░░░░░░░░░░░░░░░░░░░░░░░░░░░░░
      06:02        1.0            7         4  ███████████████████████░░░░░░░░░░░░░░░░░
      06:03        1.0            7         5  █████████████████████████████░░░░░░░░░░░
      06:04        1.0            7         5  █████████████████████████████░░░░░░░░░░░
      06:05        1.0            7         5  █████████████████████████████░░░░░░░░░░░
      06:06        1.0            5         3  ██████████████████░░░░░░░░░░░
      06:07        1.0            5         3  ██████████████████░░░░░░░░░░░
      06:08        1.0            4         2  ████████████░░░░░░░░░░░
      06:09        1.0            4         2  ████████████░░░░░░░░░░░
      06:10        0.0            2         2  ████████████
      06:11        0.0            2         2  ████████████
      06:12        0.0            2         2  ████████████
      06:13        0.0            2         2  ████████████
      06:14        0.0            2         2  ████████████
      06:15        0.0            2         2  ████████████
      06:16        0.0            2         2  ████████████
      06:17        0.0            2         2  ████████████
      06:18        0.0            2         2  ████████████
      06:19        0.0            2         2  ████████████

    Longest stays                in the hall  in lines
      F-5 (family, still there)          20m       18m
      F-3 (family)                       10m        4m
      F-7 (loner)                         8m        5m
      F-1 (family)                        6m        0s

    `
}

test "a desk is as busy as the share of its places that are taken" {
  script = `
    line all; desk gate serves all capacity 4 automatic
    traveler t { claim all { wait 10m } }; flight F at 06:00 { 1 t of 3 }
    `

  expect report_on(script).contains("\n  gate        1   10m      25\n")
}

test "targets come after the summary, and their shares are compared exactly" {
  script = `
    line q
    line red
    desk booth serves q automatic
    desk channel serves red automatic
    traveler resident { claim q { wait 2m } }
    traveler family { claim q { wait 2m }; claim red { wait 3m } }
    flight F at 06:00 { 2 resident; 2 family of 2 }
    target strict = 66.67% within 4m
    target looser = 66.66% within 4m
    target passports = 100% of family within 6m in q
    target customs = 75% of resident, family within 0s in red
    target unused = 100% of resident within 0s in red
    `

  expect report_on(script).starts_with(`
    From 06:00 to 06:12, when the last traveler left.
    6 arrived = 6 left + 0 still in the hall

    Targets      people  in time  % in time  met
      strict          6        4       66.6   no
      looser          6        4       66.6  yes
      passports       4        4      100.0  yes
      customs         4        2       50.0   no
      unused          0        0          -  yes

    Time in the hall
    `)
}

test "those who gave up or are still in the hall are late" {
  script = `
    line gates
    line q
    desk gate serves gates
    desk booth serves q automatic
    traveler patient { claim gates within 1m { wait 1m } else { claim q { wait 1m } } }
    traveler hasty { claim gates within 1m { wait 1m } }
    traveler slow { wait 1h; claim q { wait 1m } }
    flight F at 06:00 { 1 patient; 1 hasty; 1 slow }
    stop at 06:05
    target anywhere = 50% within 30m
    target booths = 50% within 0s in q
    target egates = 1% within 30m in gates
    `

  expect report_on(script).starts_with(`
    From 06:00 to 06:05, when the scripts say to stop.
    3 arrived = 2 left + 1 still in the hall
    The times of those who are still there only run to the end.

    Targets     people  in time  % in time  met
      anywhere       3        1       33.3   no
      booths         2        1       50.0  yes
      egates         3        0        0.0   no

    Time in the hall
    `)
}

test "a day with nobody in it" {
  expect report_on("")
    == "From 00:00 to 00:00, when the last traveler left.\n0 arrived = 0 left + 0 still in the hall\n"
}

test "strangers who stayed equally long are all among the longest stays" {
  script = `traveler t { wait 5m }; traveler u { wait 1m }; flight F at 06:00 { 3 t; 1 u }`
  expect report_on(script).ends_with(`
    Longest stays  in the hall  in lines
      F-1 (t)               5m        0s
      F-2 (t)               5m        0s
      F-3 (t)               5m        0s
      F-4 (u)               1m        0s

    `)
}

// Relatives whose stays were the same share one of these, and nobody else does.
data Stay { family: Size, length: Int, has_left: Bool }

fn stays_by_name(day: Day) -> Map<Text, Stay> {
  var stays = Map<Text, Stay>(), family: Size = 0, to_come = 0
  for entry in day.journal {
    :arrived(size) = entry.event else continue
    if to_come == 0 {
      family = entry.person
      to_come = size
    }

    to_come -= 1
    left = day.census.stays[entry.person].left
    stays[day.people[entry.person].name] = Stay {
      family,
      length: (left else day.end) - entry.time,
      has_left: left is not none,
    }
  }

  stays
}

test "the longest stays of any day are the five longest, with none twice" (seed: u32) {
  program = made_up.program(seed)
  day = simulation.run(program, seed, :everybody)
  stays = stays_by_name(day)
  report = text(program, day)
  (_, some(table)) = report.cut_text("Longest stays") else panic("someone came")
  shown = table.lines()[1..].map(row => stays[row.words().list()[0]])
  longest = Set.of(stays.values()).map(stay => stay.length).sorted().reversed()
  expect shown.map(stay => stay.length) == longest.first_items(5)
  expect Set.of(shown).size == shown.size
}
