// Sets staffing plans side by side, over many days.
import /src/time
import /src/trial { Score, Trial }
import ./figures
import ./layout { Row, still_inside_warning, mean_hours, ratio, stranding_warning, table_text }

// The trials have to have full detail.
pub fn text(trials: [Trial], days: Int) -> Text {
  rows = [
    row("mean time in lines", trials, trial => mean_time(trial, day => day.in_lines?.mean)),
    row("90% of people within", trials, trial => mean_time(trial, day => day.in_lines?.ninetieth)),
    row("  on the worst day", trials, trial => worst_day(trial.scores)),
    row("mean time in the hall", trials, trial => mean_time(trial, day => day.in_hall?.mean)),
    row("peak crowd", trials, trial => mean(trial, day => day.peak_crowd)),
    row("gave up on a line", trials, trial => mean(trial, day => day.gave_up)),
    row("still in the hall", trials, trial => mean(trial, day => day.still_inside)),
    row("officer hours at desks", trials, trial => {
      mean_hours(trial.scores.sum(day => day.officer_time), trial.days)
    }),
    row("officer hours on duty", trials, trial => mean_hours(trial.duty_time, trial.days)),
  ] + target_rows(trials)

  heading = ["Mean of {days.with_noun("day", "days")}"] + trials.map(trial => trial.label)
  "{(table_text(heading, rows) + warning(trials)).trim_end()}\n"
}

fn target_rows(trials: [Trial]) -> List<Row> {
  names = Set.of(trials.flat_map(trial => trial.days_met_by_target.keys()))
  names.map(name => row("days that met {name}", trials, trial => days_that_met(trial, name)))
}

fn days_that_met(trial: Trial, target: Text) -> Text {
  days = trial.days_met_by_target.get(target) else return "-"
  "{days}"
}

// A plan that strands people can have the shortest times of all, as its runs end sooner.
fn warning(trials: [Trial]) -> Text {
  lines = trials.filter_map(stranding_warning)
  if lines.is_empty() { "" } else { lines.join("") + still_inside_warning }
}

fn row(label: Str, trials: [Trial], cell: fn(Trial) -> Text) -> Row {
  ["{label}"] + trials.map(cell)
}

fn mean(trial: Trial, measure: fn(Score) -> Int) -> Text {
  ratio(trial.scores.sum(day => i128(measure(day))), trial.days, 1)
}

fn mean_time(trial: Trial, measure: fn(Score) -> Int?) -> Text {
  time.duration_text(figures.spread(trial.scores.filter_map(measure))?.mean else return "-")
}

// The seed lets the reader run that day by itself.
fn worst_day(days: [Score]) -> Text {
  worst = days.filter_map(day => day.in_lines?.ninetieth).max() else return "-"
  first = days.first_where(day => day.in_lines?.ninetieth == worst) else panic("it came from a day")
  "{time.duration_text(worst)} (seed {first.seed})"
}
