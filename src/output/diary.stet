// One person's diary.
import printf
import /src/engine/simulation { Day, Person }
import /src/program { Program }
import /src/time
import ./figures

pub const naming = "A traveler's name is a flight and a number, such as BA117-12, and an officer's is as declared, or like early-2 in a team."

// Returns none if nobody has this name. The run has to have kept their diary.
pub fn text(program: Program, day: Day, name: Str) -> Text? {
  who = try day.people.find_where(person => person.name == name)
  var out = "{name}: {introduction(program, day.people, who)}\n"
  for entry in day.journal {
    if entry.person != who { continue }

    event = printf.replace_control_chars(entry.event.describe(program))
    out.add("{time.to_second(entry.time)}  {event}\n")
  }

  end = time.to_second(day.end)
  if day.census.is_inside(who) { out.add("{end}  is still in the hall when the run ends\n") }
  if day.journal.last_where(entry => entry.person == who) is some(last) {
    if day.people[who].role is :officer and last.event is not :went_off_duty {
      out.add("{end}  is still on duty when the run ends\n")
    }
  } else {
    out.add("{end}  hasn't come yet when the run ends\n")
  }

  out
}

fn introduction(program: Program, people: [Person], who: Size) -> Text {
  :traveler(kind, flight) = people[who].role else return "officer"
  var out = "{program.kinds[kind].name}, from {program.flights[flight].name}"
  names = companions(people, who).map(other => people[other].name)
  if not names.is_empty() { out.add(", with {names.join(", ")}") }
  out
}

fn companions(people: [Person], traveler: Size) -> List<Int> {
  first = figures.first_of_family(people, traveler)
  var others = List<Int>()
  for other in first..people.size {
    if other > first and people[other].member == 1 { break }
    if other != traveler { others.push(other) }
  }

  others
}
