// Plans can only be compared if each faces the same flights, families and bags.
import random
import /src/time
import ./simulation { Day, Role }
import ./stories { play }

// Everything about the flights is drawn. How much more a traveler draws depends on the plan, and so
// does the order in which they do it. Everyone is through the lines before any bags come out.
const terminal = `
  line all
  traveler t {
    let tries = 0
    claim all within uniform(1m, 5m) { wait about(1m, 30s) } else {
      tries = tries + 1
      if tries < 3 and chance(80%) { retry }
    }
    split { wait exponential(1m); collect bags } regroup
  }
  traveler u { claim all within 20m { wait exponential(1m) }; collect bags }
  flight F at uniform(06:00, 06:10) over uniform(1m, 9m) bags after uniform(3h, 4h) {
    uniform(5, 9) t of pick(1, 2, 4); uniform(2, 6) u of pick(1, 3)
  }
  flight G at uniform(06:00, 06:10) over 5m bags after uniform(3h, 4h) { uniform(5, 9) t }

  `

fn made_up_plan(seed: Int) -> Text {
  var rng = random.new(seed)
  var plan = "desk gate count {rng.below(3)} serves all automatic\n"
  plan.add("desk booth count {rng.between(1, 4)} serves all capacity {rng.between(1, 2)}\n")
  for team in 0..rng.between(1, 3) {
    plan.add("""
      officer team{team} count {rng.between(1, 3)} at uniform(05:55, 06:15) \{
        repeat pick(1, 3) \{ open booth \{ wait exponential(9m) }; wait uniform(0m, 5m) }
      }

      """)
  }

  plan
}

data Traveler { name: Text, role: Role, member: Size, arrived: Int?, party: Size?, bags: Int? }

fn travelers(day: Day) -> List<Traveler> {
  var found = day.people.map(person => Traveler {
    name: person.name,
    role: person.role,
    member: person.member,
    arrived: none,
    party: none,
    bags: none,
  })

  for entry in day.journal {
    edit traveler = found[entry.person]
    match entry.event {
      :arrived(party) => traveler = Traveler { ..traveler, arrived: entry.time, party }
      :finished_waiting(:bags, _) => traveler.bags = entry.time
      else => {}
    }
  }

  found.filter(each => each.role is not :officer)
}

test "any plan faces the same flights, families and bags as no staff at all" (
  seed: u32,
  plan: u32,
) {
  unstaffed = travelers(play(terminal, seed))
  expect unstaffed.size >= 12
  expect unstaffed.all(each => each.bags is some(at) and at >= 9 * time.hour)

  // The plan's file may come before the others or after them.
  expect travelers(play(made_up_plan(plan) + terminal, seed)) == unstaffed
  expect travelers(play(terminal + made_up_plan(plan), seed)) == unstaffed
}

test "the plans do change the day, and another seed changes the travelers" {
  waits = [1, 2, 3].map(plan => play(terminal + made_up_plan(plan)).hall.lines[0].tally.durations)
  expect Set.of(waits).size == 3
  expect travelers(play(terminal, seed: 1)) != travelers(play(terminal, seed: 2))
}
