// Finds the cheapest of a search's choices that meets its targets.
import /src/trial { Trial }
import ./layout { Row, mean_hours, stranding_warning, table_text }

// More officers can do worse, so this looks at every candidate.
fn cheapest(candidates: [Trial], days_needed: Int) -> Size? {
  claim (result is none) == candidates.all(each => each.days_met < days_needed)

  // The one that's named qualifies, and none that qualifies costs less.
  claim if result is some(best) {
    best < candidates.size
      and candidates[best].days_met >= days_needed
      and every other in candidates {
        if other.days_met >= days_needed { candidates[best].duty_time <= other.duty_time }
      }
  }

  // A tie goes to more days met, and then to the first listed.
  claim if result is some(best) {
    every at, other in candidates {
      if other.duty_time == candidates[best].duty_time {
        other.days_met < candidates[best].days_met
          or (other.days_met == candidates[best].days_met and best <= at)
      }
    }
  }

  best = try candidates.find_min_by(each => {
    (each.days_met < days_needed, each.duty_time, -each.days_met)
  })

  if candidates[best].days_met >= days_needed { best } else { none }
}

pub fn text(candidates: [Trial], days: Int, days_needed: Int) -> Text {
  rows = candidates.map(each => {
    row: Row = [each.label, mean_hours(each.duty_time, days), "{each.days_met}"]
    row
  })

  verdict = if cheapest(candidates, days_needed) is some(best) {
    chosen = candidates[best]
    warning = stranding_warning(chosen).map(line => "\n{line}")
    "Cheapest with {days_needed} or more days met: {chosen.label}\n{warning else ""}"
  } else {
    "No choice has {days_needed} or more days met.\n"
  }

  table_text(["Over {days.with_noun("day", "days")}", "hours on duty", "days met"], rows) + verdict
}

test "the least time on duty wins, then more days met, and then the first listed" {
  candidates = [
    Trial { label: "a", duty_time: 1, days_met: 1 },
    Trial { label: "b", duty_time: 3, days_met: 5 },
    Trial { label: "c", duty_time: 2, days_met: 2 },
    Trial { label: "d", duty_time: 2, days_met: 3 },
    Trial { label: "e", duty_time: 2, days_met: 3 },
  ]

  expect [1, 2, 3, 4, 5, 6].map(needed => cheapest(candidates, needed)) == [0, 3, 3, 1, 1, none]
}
