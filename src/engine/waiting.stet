// What every wait for something in the hall has in common, and how one is given up.
part of simulation

pub type Wait {
  leader: Size,
  cause: Cause,
  since: Int,
  otherwise: Size,  // the step to go on from after giving up
}

// Puts a process aside until the ticket is handed in, by its cause or by one of its deadlines.
fn Simulation.begin_wait(edit self, leader: Size, cause: Cause, patience: Patience) -> Ticket {
  ticket = @waits.begin(Wait { leader, cause, since: @agenda.now, otherwise: patience.otherwise })
  match patience.limit {
    :unlimited => {}
    :within(duration) => @set_deadline(ticket, @time_after(leader, duration), :time_out(ticket))
    :by(moment) => @set_deadline(ticket, @time_from_now_on(leader, moment), :time_out(ticket))
  }

  if patience.stall is some(duration) {
    first_check = @time_after(leader, duration)
    @set_deadline(ticket, first_check, :check_for_stall(ticket, first_check - @now()))
  }

  ticket
}

// Deadlines come after everything else in their instant, so that a wait which ends just as its
// time runs out is a success. The oldest wait's is first, so those who switch lines together keep
// their order.
fn Simulation.set_deadline(edit self, ticket: Ticket, at: Int, happening: Happening) {
  @agenda.add(Due { time: at, rank: 1 + ticket }, happening)
}

// Does nothing if the wait has already ended.
fn Simulation.satisfy(edit self, ticket: Ticket) {
  wait = @waits.end(ticket) else return
  @conclude(wait, :met)
  @resume(wait.leader)
}

// Does nothing if the wait has already ended.
fn Simulation.give_up(edit self, ticket: Ticket, outcome: Outcome) {
  wait = @waits.end(ticket) else return
  if wait.cause is :line(line) {
    @hall.change_length(line, @agenda.now, -@people[wait.leader].party.size)
  }

  @conclude(wait, outcome)
  leader = if wait.cause is :family(reunion) { @gather(reunion, outcome) } else { wait.leader }
  @people[leader].thread.step = wait.otherwise
  @resume(leader)
}

// Counts a wait that has just ended, and writes it in the diaries.
fn Simulation.conclude(edit self, wait: Wait, outcome: Outcome) {
  waited = @now() - wait.since
  @tally(wait, outcome, @now())
  @record(
    wait.leader,
    if outcome is :met {
      :finished_waiting(wait.cause, waited)
    } else {
      :gave_up(wait.cause, outcome is :stalled, waited)
    },
  )
}

// Resetting everyone's deadline each time that a line moves would be slow. So a deadline is left
// where it is, and is put back when it comes if the line has moved since.
fn Simulation.check_for_stall(edit self, ticket: Ticket, tolerance: Int) {
  wait = @waits.get(ticket) else return
  :line(line) = wait.cause else panic("only a line can stall")
  deadline = @hall.lines[line].moved_at + tolerance
  if deadline > @now() {
    @set_deadline(ticket, deadline, :check_for_stall(ticket, tolerance))
  } else {
    @give_up(ticket, :stalled)
  }
}

// Counts a wait that has ended.
fn Simulation.tally(edit self, wait: Wait, outcome: Outcome, ended_at: Int) {
  duration = ended_at - wait.since
  party = @people[wait.leader].party
  match wait.cause {
    :line(line) => {
      @hall.lines[line].tally.add(outcome, duration, party.size)
      for member in copy party { @people[member].time_in_lines += duration }
    }
    :family(_) => @hall.family_waits.add(outcome, duration, party.size)
    :bags => @hall.bag_waits.add(outcome, duration, party.size)
    :condition if @people[wait.leader].role is not :officer =>
      @hall.other_waits.add(outcome, duration, party.size)
    :condition | :desk(_) => {}  // The report is about travelers' waits.
  }
}

// Leaving these out would flatter a plan that never gets to some people at all.
fn Simulation.tally_unfinished_waits(edit self, end: Int) {
  for ticket in @waits.tickets() {
    @tally(@waits.end(ticket) else panic("the wait is pending"), :cut_short, end)
  }
}

// Ends and returns the first wait in a queue that hasn't ended some other way.
fn end_first(edit queue: Deque<Ticket>, edit waits: Waits<Wait>) -> Wait? {
  loop {
    if waits.end(try queue.pop_front()) is some(wait) { return wait }
  }
}
