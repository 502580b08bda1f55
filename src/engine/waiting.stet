// What every wait for something in the hall has in common.
part of simulation

pub type Wait { leader: Size, cause: Cause, since: Int }

// Puts a process aside until the ticket is handed in.
fn Simulation.begin_wait(edit self, leader: Size, cause: Cause) -> Ticket {
  @waits.begin(Wait { leader, cause, since: @agenda.now })
}

// Counts a wait that has ended.
fn Simulation.tally(edit self, wait: Wait, outcome: Outcome, ended_at: Int) {
  duration = ended_at - wait.since
  party = @people[wait.leader].party
  match wait.cause {
    :line(line) => {
      @hall.lines[line].tally.add(outcome, duration, party.size)
      for member in copy party { @people[member].time_in_lines += duration }
    }
    :desk(_) => {}  // The report is about travelers' waits.
  }
}

// Leaving these out would flatter a plan that never gets to some people at all.
fn Simulation.tally_unfinished_waits(edit self, end: Int) {
  for ticket in @waits.tickets() {
    @tally(@waits.end(ticket) else panic("the wait is pending"), :cut_short, end)
  }
}

// Ends and returns the first wait in a queue that hasn't ended some other way.
fn end_first(edit queue: Deque<Ticket>, edit waits: Waits<Wait>) -> Wait? {
  loop {
    if waits.end(try queue.pop_front()) is some(wait) { return wait }
  }
}
