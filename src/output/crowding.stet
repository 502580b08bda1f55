// The parts of the report that say how full the hall was, where and when.
import /src/engine/simulation { Day }
import /src/gauge { Gauge }
import /src/program { Program }
import /src/time
import ./figures
import ./layout { Row, ratio, table_text }

const max_rows = 24
const bar_width = 40

pub fn places(program: Program, day: Day) -> Text {
  if day.census.arrivals == 0 { return "" }

  var rows: List<Row> = [place_row("the whole hall", day.census.crowd, day)]
  for index, area in day.hall.areas { rows.push(place_row(program.areas[index], area, day)) }
  for index, line in day.hall.lines {
    rows.push(place_row("line {program.lines[index]}", line.length, day))
  }

  table_text(["Crowding", "mean", "peak", "at"], rows)
}

fn place_row(label: Str, gauge: Gauge, day: Day) -> Row {
  peak = gauge.peak(day.start, day.end + 1)
  mean = ratio(gauge.total(day.start, day.end), day.end - day.start, 1)
  ["{label}", mean, "{peak.level}", if peak.level == 0 { "-" } else { time.to_minute(peak.time) }]
}

// Returns a round length of time for each row of the timeline.
fn row_length(span: Int) -> Int {
  needed = span.ceil_div(max_rows)
  [1, 2, 5, 10, 15, 30]
      .map(minutes => minutes * time.minute)
      .first_where(length => length >= needed)
    else needed.round_up(time.hour)
}

// Each row has the peaks of its period, and the mean number of officers at desks.
pub fn timeline(program: Program, day: Day) -> Text {
  fullest = day.census.crowd.peak(day.start, day.end + 1).level
  if fullest == 0 { return "" }

  length = row_length(day.end - day.start)
  var rows = List<Row>(), bars: List<Text> = ["█ in lines  ░ elsewhere"]
  var from = day.start - day.start % length
  loop {
    to = min(from + length, day.end)
    peaks_to = if to == day.end { to + 1 } else { to }
    in_hall = day.census.crowd.peak(from, peaks_to).level
    in_lines = day.hall.in_lines.peak(from, peaks_to).level
    since = max(from, day.start)
    officers = ratio(figures.officer_time(program, day, since, to), to - since, 1)
    rows.push([time.to_minute(from), officers, "{in_hall}", "{in_lines}"])
    bars.push(bar(in_lines, in_hall, fullest))
    if to == day.end { break }
    from = to
  }

  var out = ""
  table = table_text(["Timeline", "officers", "in the hall", "in lines"], rows)
  for index, line in table.trim_end().lines() { out.add("{"{line}  {bars[index]}".trim_end()}\n") }
  out + "\n"
}

fn bar(in_lines: Int, in_hall: Int, fullest: Int) -> Text {
  dark = (in_lines * bar_width).ceil_div(fullest)
  "█".repeat(dark) + "░".repeat((in_hall * bar_width).ceil_div(fullest) - dark)
}

test row_length {
  0                    => 60_000
  24 * time.minute     => 60_000
  24 * time.minute + 1 => 120_000
  4 * time.hour        => 600_000
  25 * time.hour       => 7_200_000
}
