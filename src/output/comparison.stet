// Sets staffing plans side by side, over many days.
import /src/engine/simulation { Day }
import /src/program { Program }
import /src/time
import ./figures { Spread }
import ./layout { Row, cut_short_warning, mean_hours, ratio, stranding_warning, table_text }
import ./targets

// What is kept of each day.
pub type Score {
  in_lines: Spread?,  // none if nobody came
  in_hall: Spread?,
  peak_crowd: Int,
  gave_up: Int,
  still_inside: Int,
  officer_time: i128,
  duty_time: i128,
  met: List<Bool>,  // for each of the plan's targets
}

pub data Trial { plan: Text, targets: List<Text>, days: List<Score> }

// The seeds go on from 0 after the last, so that each is one that the command line accepts.
pub fn seed_of_day(first_seed: u32, index: Int) -> u32 { first_seed +% u32.wrap(index) }

pub fn score(program: Program, day: Day) -> Score {
  visits = figures.visits(day)
  Score {
    in_lines: figures.spread(visits.map(visit => visit.in_lines)),
    in_hall: figures.spread(visits.map(visit => visit.in_hall)),
    peak_crowd: day.census.crowd.peak(day.start, day.end + 1).level,
    gave_up: day.hall.lines.sum(line => line.tally.gave_up),
    still_inside: day.census.inside,
    officer_time: figures.officer_time(program, day, day.start, day.end),
    duty_time: figures.duty_time(day),
    met: program.targets.map(target => targets.is_met(target, day)),
  }
}

pub fn text(trials: [Trial], first_seed: u32, days: Int) -> Text {
  rows = [
    row("mean time in lines", trials, scores => mean_time(scores, day => day.in_lines?.mean)),
    row(
      "90% of people within",
      trials,
      scores => mean_time(scores, day => day.in_lines?.ninetieth),
    ),
    row("  on the worst day", trials, scores => worst_day(scores, first_seed)),
    row("mean time in the hall", trials, scores => mean_time(scores, day => day.in_hall?.mean)),
    row("peak crowd", trials, scores => mean(scores, day => day.peak_crowd)),
    row("gave up on a line", trials, scores => mean(scores, day => day.gave_up)),
    row("still in the hall", trials, scores => mean(scores, day => day.still_inside)),
    row("officer hours at desks", trials, scores => {
      mean_hours(scores.sum(day => day.officer_time), scores.size)
    }),
    row("officer hours on duty", trials, scores => {
      mean_hours(scores.sum(day => day.duty_time), scores.size)
    }),
  ] + target_rows(trials)

  heading = ["Mean of {days.with_noun("day", "days")}"] + trials.map(trial => trial.plan)
  "{(table_text(heading, rows) + warning(trials)).trim_end()}\n"
}

fn target_rows(trials: [Trial]) -> List<Row> {
  names = Set.of(trials.flat_map(trial => trial.targets))
  names.map(name => ["days that met {name}"] + trials.map(trial => days_that_met(trial, name)))
}

fn days_that_met(trial: Trial, target: Text) -> Text {
  index = trial.targets.find(target) else return "-"
  "{trial.days.count(day => day.met[index])}"
}

// A plan that strands people can have the shortest times of all, as its runs end sooner.
fn warning(trials: [Trial]) -> Text {
  var out = ""
  for trial in trials {
    cut_short = trial.days.count(day => day.still_inside > 0)
    if stranding_warning(trial.plan, cut_short, trial.days.size) is some(line) { out.add(line) }
  }

  if out.is_empty() { "" } else { out + cut_short_warning }
}

fn row(label: Str, trials: [Trial], cell: fn([Score]) -> Text) -> Row {
  ["{label}"] + trials.map(trial => cell(trial.days))
}

fn mean(days: [Score], measure: fn(Score) -> Int) -> Text {
  ratio(days.sum(day => i128(measure(day))), days.size, 1)
}

fn mean_time(days: [Score], measure: fn(Score) -> Int?) -> Text {
  time.duration_text(figures.spread(days.filter_map(measure))?.mean else return "-")
}

// The seed lets the reader run that day by itself.
fn worst_day(days: [Score], first_seed: u32) -> Text {
  worst = days.filter_map(day => day.in_lines?.ninetieth).max() else return "-"
  index = days.find_where(day => day.in_lines?.ninetieth == worst) else panic("it came from a day")
  "{time.duration_text(worst)} (seed {seed_of_day(first_seed, index)})"
}
