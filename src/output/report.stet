// The report on one day.
import /src/engine/simulation { Day, Ending }
import /src/hall { Tally }
import /src/program { DeskId, Program }
import /src/time
import ./crowding
import ./figures { Visit }
import ./layout { Row, still_inside_warning, ratio, table_text }
import ./targets

const longest_stays_shown = 5
const spread_heading: Row = ["mean", "median", "90%", "worst"]

pub fn text(program: Program, day: Day) -> Text {
  visits = figures.visits(day)
  sections = [
    summary(day),
    target_table(program, day),
    by_kind("Time in the hall", program, visits, visit => visit.in_hall),
    by_kind("Time in lines", program, visits, visit => visit.in_lines),
    waits(program, day),
    desks(program, day),
    crowding.places(program, day),
    crowding.timeline(program, day),
    longest_stays(program, day, visits),
  ]

  "{sections.join("").trim_end()}\n"
}

table reason(ending: Ending) -> Str {
  :emptied     => "when the last traveler left"
  :stopped     => "when the scripts say to stop"
  :stuck       => "when nothing more could happen"
  :out_of_time => "a day after the last arrival"
}

fn summary(day: Day) -> Text {
  census = day.census
  var out = "From {time.to_minute(day.start)} to {time.to_minute(day.end)}, {reason(day.ending)}.\n"
  out.add("{census.arrivals} arrived = {census.departures} left")
  out.add(" + {census.inside} still in the hall\n")
  if census.inside > 0 { out.add(still_inside_warning) }

  out + "\n"
}

fn target_table(program: Program, day: Day) -> Text {
  rows = program.targets.map(target => {
    attained = targets.attainment(target, day)
    percent = percent_rounded_down(attained.in_time, attained.people)
    met = if attained.meets(target) { "yes" } else { "no" }
    row: Row = [target.name, "{attained.people}", "{attained.in_time}", percent, met]
    row
  })

  table_text(["Targets", "people", "in time", "% in time", "met"], rows)
}

fn percent_rounded_down(part: Int, whole: Int) -> Text {
  if whole == 0 { return "-" }

  tenths = 1000 * part / whole
  "{tenths / 10}.{tenths % 10}"
}

fn spread_cells(take durations: List<Int>) -> Row {
  spread = figures.spread(durations) else return spread_heading.map(_ => "-")
  [spread.mean, spread.median, spread.ninetieth, spread.worst].map(time.duration_text)
}

fn by_kind(title: Str, program: Program, visits: [Visit], measure: fn(Visit) -> Int) -> Text {
  var durations = program.kinds.map(_ => List<Int>()), rows = List<Row>()
  for visit in visits { durations[visit.kind].push(measure(visit)) }
  for index, kind in program.kinds {
    if durations[index].is_empty() { continue }
    rows.push([kind.name, "{durations[index].size}"] + spread_cells(durations[index]))
  }

  if rows.size > 1 {
    rows.push(["everyone", "{visits.size}"] + spread_cells(visits.map(measure)))
  }

  table_text(["{title}", "people"] + spread_heading, rows)
}

fn waits(program: Program, day: Day) -> Text {
  var rows = List<Row>()
  for index, line in day.hall.lines {
    rows.push(wait_row("line {program.lines[index]}", line.tally))
  }

  for (label, tally) in [
    ("bags", day.hall.bag_waits),
    ("family", day.hall.family_waits),
    ("held", day.hall.condition_waits),
  ] {
    if not tally.durations.is_empty() { rows.push(wait_row(label, tally)) }
  }

  table_text(["Waits", "done", "gave up", "unfinished"] + spread_heading, rows)
}

fn wait_row(label: Str, tally: Tally) -> Row {
  ["{label}", "{tally.met}", "{tally.gave_up}", "{tally.unfinished}"]
    + spread_cells(tally.durations)
}

fn desks(program: Program, day: Day) -> Text {
  var rows = List<Row>()
  for bank, state in day.hall.banks {
    for number, post in state.posts {
      open = post.staffed.total(day.start, day.end)
      busy = ratio(100 * post.serving.total(day.start, day.end), open * post.desk.capacity, 0)
      name = program.desk_name(DeskId { bank, number })
      rows.push([name, "{post.parties_called}", time.duration_text(Int(open)), busy])
    }
  }

  table_text(["Desks", "parties", "open", "% busy"], rows)
}

// These are the diaries that are most worth reading. Of relatives whose stays were the same, only
// the first is shown.
fn longest_stays(program: Program, day: Day, take visits: List<Visit>) -> Text {
  visits.sort_by_int(visit => -visit.in_hall)
  var shown = List<Visit>(), stays = Set<(Size, Int, Bool)>()
  for visit in visits {
    if shown.size == longest_stays_shown { break }

    family = figures.first_of_family(day.people, visit.person)
    if stays.add((family, visit.in_hall, visit.has_left)) { shown.push(visit) }
  }

  rows = shown.map(visit => {
    still = if visit.has_left { "" } else { ", still there" }
    label = "{day.people[visit.person].name} ({program.kinds[visit.kind].name}{still})"
    row: Row = [label, time.duration_text(visit.in_hall), time.duration_text(visit.in_lines)]
    row
  })

  table_text(["Longest stays", "in the hall", "in lines"], rows)
}
