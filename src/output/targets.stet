// Judges a day by its targets. Every command asks here, so they agree on which were met.
import /src/engine/simulation { Day }
import /src/line_times { LineTime }
import /src/program { Target }

// How many people a target counts, and how many of those were in time.
pub data Attainment { people: Int, in_time: Int }

type Standing = uncounted | in_time | late

spec fn is_of_kind(target: Target, day: Day, who: Int) -> Bool {
  0 <= who < day.people.size
    and day.people[who].role is :traveler(kind, _)
    and if target.kinds is some(kinds) { kinds.has(kind) }
}

spec fn is_left_inside(target: Target, day: Day, who: Int) -> Bool {
  is_of_kind(target, day, who) and day.census.stays.has(who) and not day.census.has_left(who)
}

pub fn attainment(target: Target, day: Day) -> Attainment {
  // Only those who have left can be in time.
  claim result.in_time <= range_list(0, day.people.size)
    .count(who => { is_of_kind(target, day, who) and day.census.has_left(who) })

  // Everyone who is still in the hall counts against it.
  claim result.people - result.in_time
    >= range_list(0, day.people.size).count(who => is_left_inside(target, day, who))

  standings = List.filled_by(day.people.size, who => standing(target, day, who))
  Attainment {
    people: standings.count(each => each is not :uncounted),
    in_time: standings.count(each => each is :in_time),
  }
}

pub fn Attainment.meets(self, target: Target) -> Bool {
  // It takes the share of the people, with any part of a person counted as a whole one.
  claim result == (@in_time >= (target.share * @people).ceil_div(10_000))

  10_000 * @in_time >= target.share * @people
}

pub fn is_met(target: Target, day: Day) -> Bool { attainment(target, day).meets(target) }

fn standing(target: Target, day: Day, who: Size) -> Standing {
  claim if is_left_inside(target, day, who) { result is :late }
  claim if result is :in_time { is_of_kind(target, day, who) and day.census.has_left(who) }

  person = day.people[who]
  :traveler(kind, _) = person.role else return :uncounted
  if not covers(target.kinds, kind) { return :uncounted }

  stay = day.census.stays.get(who) else return :uncounted
  if stay.left is none { :late } else { standing_on_leaving(target, person.line_times) }
}

fn standing_on_leaving(target: Target, line_times: [LineTime]) -> Standing {
  times = line_times.filter(time => covers(target.lines, time.line))
  last = times.last() else return if target.lines is none { :in_time } else { :uncounted }
  if last.gave_up or times.sum(time => time.waited) > target.within { :late } else { :in_time }
}

fn covers(listed: List<Size>?, item: Size) -> Bool {
  if listed is some(items) { items.has(item) } else { true }
}
