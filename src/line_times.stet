// How long one traveler has spent in each line. Their tries at a line are added up as they go, so
// someone who keeps rejoining takes no more memory.

// `gave_up` is about their last try at that line.
pub data LineTime { line: Size, waited: Int, gave_up: Bool }

// Keeps the lines in the order that they were last tried.
pub fn add_try(edit times: List<LineTime>, latest: LineTime) {
  earlier = times.find_where(time => time.line == latest.line).map(at => times.remove(at).waited)
  times.push(LineTime { ..latest, waited: (earlier else 0) + latest.waited })
}

test "another try at a line adds to its time, and makes it the last" {
  var times = List<LineTime>()
  add_try(edit times, LineTime { line: 0, waited: 5, gave_up: true })
  add_try(edit times, LineTime { line: 1, waited: 7, gave_up: true })
  add_try(edit times, LineTime { line: 0, waited: 2, gave_up: false })
  expect times == [
    LineTime { line: 1, waited: 7, gave_up: true },
    LineTime { line: 0, waited: 7, gave_up: false },
  ]
}
