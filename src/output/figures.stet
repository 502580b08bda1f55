// The figures that are worked out from a day.
import /src/engine/simulation { Day, Person }
import /src/program { Program }

// `ninetieth` is the shortest duration that at least 90% of them are within, and `median` the same
// for 50%.
pub data Spread { mean: Int, median: Int, ninetieth: Int, worst: Int }

// Returns none if there are no durations.
pub fn spread(take durations: List<Int>) -> Spread? {
  durations.sort_by_int(duration => duration)
  worst = try durations.last()
  Spread {
    mean: Int(durations.sum(duration => i128(duration)) / durations.size),
    median: percentile(durations, 50),
    ninetieth: percentile(durations, 90),
    worst,
  }
}

fn percentile(sorted: [Int], percent: Int) -> Int {
  sorted[(sorted.size * percent).ceil_div(100) - 1]
}

// One traveler's day. For someone who never left, the times run to the end of the day.
pub data Visit { person: Size, kind: Size, in_hall: Int, in_lines: Int, has_left: Bool }

// Returns a visit for each traveler who arrived.
pub fn visits(day: Day) -> List<Visit> {
  var found = List<Visit>()
  for index, person in day.people {
    :traveler(kind, _) = person.role else continue
    stay = day.census.stays.get(index) else continue
    found.push(Visit {
      person: index,
      kind,
      in_hall: (stay.left else day.end) - stay.arrived,
      in_lines: person.time_in_lines,
      has_left: stay.left is not none,
    })
  }

  found
}

// A family's members are next to each other, in order.
pub fn first_of_family(people: [Person], traveler: Size) -> Size {
  traveler - (people[traveler].member - 1)
}

// Returns the time that officers spent at desks between two moments, all added together.
pub fn officer_time(program: Program, day: Day, from: Int, to: Int) -> i128 {
  var total: i128 = 0
  for index, bank in day.hall.banks {
    if program.banks[index].is_automatic { continue }
    total += bank.posts.sum(post => post.staffed.total(from, to))
  }

  total
}

// Returns the time that officers were on duty, all added together.
pub fn duty_time(day: Day) -> i128 { day.on_duty.total(day.start, day.end) }

test "a spread" {
  expect spread([]) is none
  expect spread([7]) == Spread { mean: 7, median: 7, ninetieth: 7, worst: 7 }
  expect spread([100, 9, 8, 7, 6, 5, 4, 3, 2, 1])
    == Spread { mean: 14, median: 5, ninetieth: 9, worst: 100 }
}

test "nine in ten are within the ninetieth, and within no less" (samples: List<u16>) {
  ninetieth = spread(samples.map(sample => Int(sample)))?.ninetieth else return
  expect 10 * samples.count(sample => sample <= ninetieth) >= 9 * samples.size
  expect 10 * samples.count(sample => sample < ninetieth) < 9 * samples.size
}
