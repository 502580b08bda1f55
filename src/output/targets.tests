import random { Rng }
import /src/engine/made_up
import /src/engine/simulation
import /src/program { Program }
import /src/script/samples { compiled }
import /src/time
import ./report

// Nobody is ever called from `shut`, nor from `later` until 06:05.
const hall = `
  line shut; line later; line free
  desk booth serves later capacity 9; desk gate serves free capacity 9 automatic
  officer Ana at 06:05 { open booth { wait 1h } }
  flight F at 06:00 { 1 t of 2 }; flight G at 08:00 { 1 t }; stop at 07:00

  `

test "who counts, and who is in time" {
  (steps, terms, people, in_time) = each(
    (`claim later { }`, "5m", 2, 2),
    (`claim later { }`, "4m59.999s", 2, 0),
    (`claim later { }`, "5m in later, later", 2, 2),
    (`wait 30m`, "0s", 2, 2),
    (`wait 30m`, "0s in shut, later, free", 0, 0),
    (`claim free { wait 2h }`, "9h", 2, 0),
    (`wait 2h`, "9h in free", 2, 0),
    (`claim later within 2m { } else { retry }`, "5m", 2, 2),
    (`claim later within 2m { } else { retry }`, "4m", 2, 0),
    (`claim shut unless stalled 1m { }`, "9h", 2, 0),
    (`claim shut within 0s { }; claim free { }`, "0s", 2, 2),
    (`claim shut within 0s { }; claim free { }`, "9h in shut", 2, 0),
    (`claim free { }; claim shut within 0s { }`, "9h", 2, 0),
    (`claim free { }; claim shut within 0s { }`, "0s in free", 2, 2),
    (`claim free { }; claim shut within 0s { }; claim free { }`, "0s", 2, 2),
    (`claim free { }; wait until false within 1m`, "0s", 2, 2),
    (`split { if member == 2 { claim later { } } } regroup`, "1m", 2, 1),
    (`split { if member == 2 { claim later { } } } regroup`, "5m in later", 1, 1),
  )

  program = compiled("{hall}traveler t \{ {steps} }; target x = 1 within {terms}")
  expect attainment(program.targets[0], simulation.run(program, 1, :nobody))
    == Attainment { people, in_time }
}

fn some_of(count: Size, edit rng: Rng) -> List<Size>? {
  if rng.chance(0.3) { return none }

  List.filled_by(rng.between(1, count), _ => Size(rng.below(count)))
}

fn with_targets(take program: Program, seed: Int) -> Program {
  var rng = random.new(seed)
  program.targets = List.filled_by(8, index => Target {
    name: "x{index}",
    share: rng.below(10_001),
    kinds: some_of(program.kinds.size, edit rng),
    within: rng.below(8) * time.minute,
    lines: some_of(program.lines.size, edit rng),
  })

  program
}

// Follows the words of LANGUAGE.md, one try at a time.
fn from_diaries(target: Target, day: Day) -> Attainment {
  var people = 0, in_time = 0
  for who, person in day.people {
    diary = day.journal.filter(entry => entry.person == who)
    :traveler(kind, _) = person.role else continue
    if diary.is_empty() or (target.kinds is some(kinds) and not kinds.has(kind)) { continue }

    var since: Int? = none, total = 0, has_joined = false, gave_up = false
    for entry in diary {
      if entry.event is :joined(line, _) and (target.lines else [line]).has(line) {
        since = entry.time
        has_joined = true
      } else if entry.event is :called(_, _) | :gave_up(_, _, _) and since.take() is some(start) {
        total += entry.time - start
        gave_up = entry.event is :gave_up(_, _, _)
      }
    }

    has_left = diary.any(entry => entry.event is :left)
    if target.lines is not none and has_left and not has_joined { continue }

    people += 1
    if has_left and not gave_up and total <= target.within { in_time += 1 }
  }

  Attainment { people, in_time }
}

test "any target's figures are those that the diaries give" (seed: u32) {
  program = with_targets(made_up.program(seed), seed)
  with_diaries = simulation.run(program, seed, :everybody)
  without_diaries = simulation.run(program, seed, :nobody)
  for target in program.targets {
    expect attainment(target, without_diaries) == from_diaries(target, with_diaries)
  }
}

test "targets don't change the day, or the rest of its report" (seed: u32) {
  plain = made_up.program(seed)
  judged = with_targets(plain, seed)
  plain_day = simulation.run(plain, seed, :everybody)
  judged_day = simulation.run(judged, seed, :everybody)
  expect judged_day.journal == plain_day.journal
  expect report.text(plain, judged_day) == report.text(plain, plain_day)
}
