type Small = Int where 0 <= it <= 5

test "a gauge agrees with a count for each millisecond" (
  changes: List<(Small, Small)>,
  from: Small,
  length: Small,
) {
  var gauge = Gauge.new(), levels = List.filled(5 * changes.size + 12, 0), now = 0
  for (delay, new_level) in changes {
    now += delay
    gauge.add(now, new_level - gauge.level())
    for edit level in levels[now..] { level = new_level }
  }

  expect gauge.total(from, from + length) == levels[from..from + length].sum()

  window = levels[from..=from + length]
  highest = try window.max()
  expect gauge.peak(from, from + length + 1)
    == Reading { time: from + try window.find(highest), level: highest }
}
