test "outages that overlap or touch act as one, and an empty one does nothing" {
  declared = [(30, 40), (50, 50), (10, 25), (12, 15), (20, 30), (41, 42)]
  expect Outages.of(declared.map(((from, to)) => Outage { from, to })).merged
    == [Outage { from: 10, to: 40 }, Outage { from: 41, to: 42 }]
}

type Minute = Int where 0 <= it <= 20
type Length = Int where 0 <= it <= 5

test "desks are out while any of their outages lasts" (spans: List<(Minute, Length)>) {
  outages = Outages.of(spans.map(((from, length)) => Outage { from, to: from + length }))
  var is_out = List.filled(30, false)
  for (from, length) in spans {
    for minute in from..from + length { is_out[minute] = true }
  }

  for now, is_out_now in is_out {
    expect outages.is_out(now) == is_out_now
    expect outages.next_change(now) == is_out[now..].find(not is_out_now).map(later => now + later)
  }
}
