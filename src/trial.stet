// Tries one plan, or one of a search's choices, on many days. `compare` and `search` both take
// their figures from a Trial, so they agree.
import ./engine/simulation { Day }
import ./failure { Failure }
import ./output/figures { Spread }
import ./output/targets
import ./program { Program }
import ./script/source { Source }

// The days to try, with one seed after another.
pub data Seeds { first: u32, count: u32 }

// How much a trial finds out. A search may run many thousands of days, and only needs the totals.
pub type Detail = totals | full

pub data Trial {
  label: Text,  // the plan's file, or the choice's settings
  days: Int = 0,
  duty_time: i128 = 0,
  days_met: Int = 0,  // on which every target was met
  days_not_emptied: Int = 0,
  // These two are empty without full detail.
  days_met_by_target: Map<Text, Int> = Map(),
  scores: List<Score> = [],
}

// The other figures of one day.
pub data Score {
  seed: u32,
  in_lines: Spread?,  // none if nobody came
  in_hall: Spread?,
  peak_crowd: Int,
  gave_up: Int,
  still_inside: Int,
  officer_time: i128,
}

// `sources` are those that the program was compiled from, to show any mistake in.
pub fn run(label: Str, program: Program, sources: [Source], seeds: Seeds, detail: Detail) -> Trial {
  var trial = Trial { label }
  for index in 0..seeds.count {
    // The seeds go on from 0 after the last, so that each is one that the command line accepts.
    seed = seeds.first +% u32(index)
    day = simulation.run(program, seed, :nobody) catch mistake {
      fail Failure.of(mistake, sources, occasion(label, seed))
    }

    trial.add_day(program, day, seed, detail)
  }

  trial
}

// Says which of many days a mistake stopped, so that the reader can run that day by itself.
pub fn occasion(label: Str, seed: u32) -> Text {
  "That was with {label}, on the day with seed {seed}."
}

pub fn Trial.add_day(edit self, program: Program, day: Day, seed: u32, detail: Detail) {
  @days += 1
  @duty_time += figures.duty_time(day)
  if day.census.inside > 0 { @days_not_emptied += 1 }
  @judge_targets(program, day, detail)
  if detail is :full { @scores.push(score(program, day, seed)) }
}

fn Trial.judge_targets(edit self, program: Program, day: Day, detail: Detail) {
  var has_met_all = true
  for target in program.targets {
    is_met = targets.is_met(target, day)
    if not is_met { has_met_all = false }
    match detail {
      :totals => if not is_met { break }  // Judging a target takes a look at every traveler.
      :full => @days_met_by_target.get_or_insert(target.name, 0) += if is_met { 1 } else { 0 }
    }
  }

  if has_met_all { @days_met += 1 }
}

fn score(program: Program, day: Day, seed: u32) -> Score {
  visits = figures.visits(day)
  Score {
    seed,
    in_lines: figures.spread(visits.map(visit => visit.in_lines)),
    in_hall: figures.spread(visits.map(visit => visit.in_hall)),
    peak_crowd: day.census.crowd.peak(day.start, day.end + 1).level,
    gave_up: day.hall.lines.sum(line => line.tally.gave_up),
    still_inside: day.census.inside,
    officer_time: figures.officer_time(program, day, day.start, day.end),
  }
}
