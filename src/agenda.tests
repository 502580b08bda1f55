type Soon = Int where 0 <= it <= 3

test "events come out by time, stage and rank, and then as they were added" (
  dues: List<(Soon, Soon, Soon)>,
) {
  var agenda = Agenda<Int>.new()
  for index, (time, stage, rank) in dues { agenda.add(Due { time, stage, rank }, index) }

  for index in List.filled_by(dues.size, i => i).sorted_by(i => dues[i]) {
    expect agenda.advance() == index and agenda.now == dues[index].0
  }

  expect agenda.advance() is none
}
