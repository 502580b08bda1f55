// Finds the cheapest of a search's choices that meets its targets.
import /src/engine/simulation { Day }
import /src/program { Program }
import ./figures
import ./layout { Row, mean_hours, stranding_warning, table_text }
import ./targets

// How a choice has done, over all of its days.
pub data Candidate { label: Text, duty_time: i128 = 0, days_met: Int = 0, days_cut_short: Int = 0 }

pub fn Candidate.add_day(edit self, program: Program, day: Day) {
  @duty_time += figures.duty_time(day)
  if program.targets.all(target => targets.is_met(target, day)) { @days_met += 1 }
  if day.census.inside > 0 { @days_cut_short += 1 }
}

// More officers can do worse, so this looks at every candidate.
fn cheapest(candidates: [Candidate], days_needed: Int) -> Size? {
  claim (result is none) == candidates.all(each => each.days_met < days_needed)

  // The one that's named qualifies, and none that qualifies costs less.
  claim if result is some(best) {
    best < candidates.size
      and candidates[best].days_met >= days_needed
      and every other in candidates {
        if other.days_met >= days_needed { candidates[best].duty_time <= other.duty_time }
      }
  }

  // A tie goes to more days met, and then to the first listed.
  claim if result is some(best) {
    every at, other in candidates {
      if other.duty_time == candidates[best].duty_time {
        other.days_met < candidates[best].days_met
          or (other.days_met == candidates[best].days_met and best <= at)
      }
    }
  }

  best = try candidates.find_min_by(each => {
    (each.days_met < days_needed, each.duty_time, -each.days_met)
  })

  if candidates[best].days_met >= days_needed { best } else { none }
}

pub fn text(candidates: [Candidate], days: Int, days_needed: Int) -> Text {
  rows = candidates.map(each => {
    row: Row = [each.label, mean_hours(each.duty_time, days), "{each.days_met}"]
    row
  })

  verdict = if cheapest(candidates, days_needed) is some(best) {
    chosen = candidates[best]
    warning = stranding_warning(chosen.label, chosen.days_cut_short, days).map(line => "\n{line}")
    "Cheapest with {days_needed} or more days met: {chosen.label}\n{warning else ""}"
  } else {
    "No choice has {days_needed} or more days met.\n"
  }

  table_text(["Over {days.with_noun("day", "days")}", "hours on duty", "days met"], rows) + verdict
}

test "the least time on duty wins, then more days met, and then the first listed" {
  candidates = [
    Candidate { label: "a", duty_time: 1, days_met: 1 },
    Candidate { label: "b", duty_time: 3, days_met: 5 },
    Candidate { label: "c", duty_time: 2, days_met: 2 },
    Candidate { label: "d", duty_time: 2, days_met: 3 },
    Candidate { label: "e", duty_time: 2, days_met: 3 },
  ]

  expect [1, 2, 3, 4, 5, 6].map(needed => cheapest(candidates, needed)) == [0, 3, 3, 1, 1, none]
}
