// Travelers join lines, are called to desks, and step away from them.
part of simulation

fn Simulation.join_line(edit self, leader: Size, line: Size, patience: Patience) {
  people_ahead = @hall.lines[line].length.level()
  ticket = @begin_wait(leader, :line(line), patience)
  @record(leader, :joined(line, people_ahead))
  @hall.lines[line].queue.push_back(ticket)
}

// Fills the free places at desks, and returns whether anyone was called. Every desk tries its first
// line before any tries its second, so that a desk only helps out where it's needed.
fn Simulation.call_parties(edit self) -> Bool {
  program = @program
  var has_called = false
  choices = program.banks.max_by(bank => bank.lines.size)?.lines.size else 0
  for choice in 0..choices {
    for bank, declared in program.banks {
      line = declared.lines.get(choice) else continue
      for number in 0..declared.count {
        if @hall.lines[line].queue.is_empty() { break }
        while @call_party(line, DeskId { bank, number }) { has_called = true }
      }
    }
  }

  has_called
}

fn Simulation.call_party(edit self, line: Size, desk: DeskId) -> Bool {
  // A party is only served if its wait was still going on, and has now been met.
  claim before Post.admit(_, party, _) {
    any end_wait(_, _, _, how, _) returned some(wait) { how is :met and wait.leader == party }
  }

  claim Post.admit.calls.size <= 1

  // No party is called to a desk during its outage.
  claim if is_out(@program.banks[desk.bank], old @now()) { Post.admit never called }

  // It calls someone unless the desk has no room, or nobody is left in the line.
  claim if result {
    @hall.post(desk).desk.parties.size == (old @hall).post(desk).desk.parties.size + 1
  } else {
    not @hall.post(desk).desk.has_room() or @hall.lines[line].queue.is_empty()
  }

  now = @agenda.now
  if not @hall.post(desk).desk.has_room() { return false }

  ticket = next_in_turn(edit @hall.lines[line].queue, @waits) else return false
  wait = end_wait(edit @waits, edit @hall, ticket, :met, now) else panic("it's going on")
  @hall.post(desk).admit(wait.leader, now)
  @people[wait.leader].desk = desk
  @hall.lines[line].moved_at = now
  @add_time_in_line(wait, :met, now)
  @record(wait.leader, :called(desk, now - wait.since))
  if @hall.post(desk).officer is some(officer) and @people[officer].keeps_diary {
    @record(officer, :calls(@people[wait.leader].name, @people[wait.leader].party.size))
  }

  @schedule(now, :resume(wait.leader))
  true
}

fn Simulation.release_desk(edit self, leader: Size) {
  // This party is done, and everyone else who is being served still is.
  claim @people[leader].desk is none
  claim every other, person in old @people { other == leader or @people[other].desk == person.desk }

  desk = @people[leader].desk.take() else panic("only a party at a desk releases one")
  free = @hall.post(desk).finish(leader, @agenda.now)
  @record(leader, :released(desk))
  if free is some(officer) { @step_away(officer, desk) }
}
