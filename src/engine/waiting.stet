// What every wait for something in the hall has in common, and how one is given up.
part of simulation

pub type Wait {
  leader: Size,
  travelers: Size,  // 0 for an officer, since the report is about travelers' waits
  cause: Cause,
  since: Int,
  deadline: Int?,   // from `within` or `by`
  otherwise: Size,  // the step to go on from after giving up
}

fn Wait.topic(self) -> Topic {
  match @cause {
    :line(line) => :line(line)
    :bags => :bags
    :family(_) => :family
    :condition => :condition
    :desk(_) => :condition  // An officer's wait has no travelers, so it adds nothing to any tally.
  }
}

// Nobody waits past their limit, or times out before it. The exception is a family that's
// regrouping, who all give up when the first one's limit comes. Only a line can stall.
spec fn Wait.may_end(self, outcome: Outcome, now: Int) -> Bool {
  is_within_limit = if @deadline is some(at) { now <= at } else { true }
  is_within_limit and match outcome {
    :met => true
    :stalled => @cause is :line(_)
    :timed_out => @deadline == now or @cause is :family(_)
    :unfinished => @deadline != now
  }
}

// Everyone who has begun a wait is either still in it, or has been counted under one outcome.
spec fn is_all_counted(waits: Waits<Wait>, hall: Hall) -> Bool {
  every topic: Topic {
    waiting =
      waits.pending.values().sum(wait => if wait.topic() == topic { wait.travelers } else { 0 })
    if hall.has_topic(topic) {
      hall.tally(topic).began == hall.tally(topic).outcomes() + waiting
    }
  }
}

// Puts a process aside until the ticket is handed in, by its cause or by one of its deadlines.
fn Simulation.begin_wait(edit self, leader: Size, cause: Cause, patience: Patience) -> Ticket {
  // The wait has a limit if its step does, and the whole party is counted as waiting.
  claim if succeeds {
    @waits.pending.get(result) is some(wait)
      and (wait.leader, wait.cause, wait.since) == (leader, cause, @now())
      and (wait.deadline is none) == (patience.limit is :unlimited)
      and (@people[leader].role is :officer or wait.travelers == @people[leader].party.size)
  }

  now = @now()
  deadline: Int? = match patience.limit {
    :unlimited => none
    :within(duration) => @time_after(leader, duration)
    :by(moment) => @time_from_now_on(leader, moment)
  }

  first_check = patience.stall.map(duration => @time_after(leader, duration))
  travelers = if @people[leader].role is :officer { 0 } else { @people[leader].party.size }
  wait = Wait { leader, travelers, cause, since: now, deadline, otherwise: patience.otherwise }
  @hall.begin_wait(wait.topic(), travelers, now)
  ticket = @waits.begin(wait)
  if deadline is some(at) {
    set_deadline(edit @agenda, ticket, cause, at, :time_out(ticket))
  }

  if first_check is some(at) {
    set_deadline(edit @agenda, ticket, cause, at, :check_for_stall(ticket, at - now))
  }

  ticket
}

// Every wait ends here, and is counted. Returns none if it has already ended.
fn end_wait(
  edit waits: Waits<Wait>,
  edit hall: Hall,
  ticket: Ticket,
  outcome: Outcome,
  now: Int,
) -> Wait? {
  proved require if waits.pending.get(ticket) is some(wait) { wait.may_end(outcome, now) }
  claim identical(result, (old waits).pending.get(ticket)) and not waits.pending.has(ticket)

  claim every other, wait in waits.pending { (old waits).pending.get(other) == wait }
  claim if is_all_counted(old waits, old hall) { is_all_counted(waits, hall) }
  claim if (old hall).lines_add_up() { hall.lines_add_up() }

  // It's counted under the outcome that it had.
  claim if result is some(wait) {
    before = (old hall).tally(wait.topic())
    after = hall.tally(wait.topic())
    after.met - before.met == if outcome is :met { wait.travelers } else { 0 }
      and after.gave_up - before.gave_up
        == if outcome is :timed_out | :stalled { wait.travelers } else { 0 }
  }

  wait = try waits.end(ticket)
  hall.end_wait(wait.topic(), wait.travelers, outcome, wait.since, now)
  wait
}

// Deadlines come after everything else in their instant, so that a wait which ends just as its
// time runs out is a success. A regroup's comes last of all, since a straggler who gives up on
// something else may yet be back in time. Otherwise the oldest wait's is first, so those who switch
// lines together keep their order.
fn set_deadline(
  edit agenda: Agenda<Happening>,
  ticket: Ticket,
  cause: Cause,
  at: Int,
  happening: Happening,
) {
  stage = if cause is :family(_) { 2 } else { 1 }
  agenda.add(Due { time: at, stage, rank: ticket }, happening)
}

fn Simulation.satisfy(edit self, ticket: Ticket) {
  claim (old @waits.pending).has(ticket) or identical(self, old self)

  // Whoever goes on as if their wait was met has been counted that way.
  claim before Simulation.resume(_, who) {
    any end_wait(_, _, _, how, _) returned some(ended) { how is :met and ended.leader == who }
  }

  wait = end_wait(edit @waits, edit @hall, ticket, :met, @agenda.now) else return
  @conclude(wait, :met)
  @resume(wait.leader)
}

// Sends a process to its `else` steps, once its wait has ended.
fn Simulation.give_up(edit self, wait: Wait, outcome: Outcome) {
  // Even at a `regroup`, this is the wait whose own limit has come.
  proved require if outcome is :timed_out { wait.deadline == @now() }
  proved require outcome is :timed_out or (outcome is :stalled and wait.cause is :line(_))
  claim Simulation.resume.calls.size == 1 and @now() == old @now()
  claim before Simulation.resume(simulation, who) {
    simulation.people[who].thread.step == wait.otherwise
  }

  @conclude(wait, outcome)
  leader = if wait.cause is :family(reunion) { @gather(reunion, outcome) } else { wait.leader }
  @people[leader].thread.step = wait.otherwise
  @resume(leader)
}

// Writes in the diaries how a wait has just ended.
fn Simulation.conclude(edit self, wait: Wait, outcome: Outcome) {
  waited = @now() - wait.since
  @add_time_in_line(wait, outcome, @now())
  @record(
    wait.leader,
    if outcome is :met {
      :finished_waiting(wait.cause, waited)
    } else {
      :gave_up(wait.cause, outcome is :stalled, waited)
    },
  )
}

// Resetting everyone's deadline each time that a line moves would be slow. So a deadline is left
// where it is, and is put back when it comes if the line has moved since.
fn Simulation.check_for_stall(edit self, ticket: Ticket, tolerance: Int) {
  claim (old @waits.pending).has(ticket) or identical(self, old self)

  wait = @waits.get(ticket) else return
  :line(line) = wait.cause else panic("only a line can stall")
  deadline = @hall.lines[line].moved_at + tolerance
  if deadline > @now() {
    set_deadline(edit @agenda, ticket, wait.cause, deadline, :check_for_stall(ticket, tolerance))
  } else if end_wait(edit @waits, edit @hall, ticket, :stalled, @agenda.now) is some(ended) {
    @give_up(ended, :stalled)
  }
}

fn Simulation.add_time_in_line(edit self, wait: Wait, outcome: Outcome, ended_at: Int) {
  :line(line) = wait.cause else return
  spent = LineTime {
    line,
    waited: ended_at - wait.since,
    gave_up: outcome is :timed_out | :stalled,
  }

  for member in copy @people[wait.leader].party {
    @people[member].time_in_lines += spent.waited
    if not @program.targets.is_empty() { add_try(edit @people[member].line_times, spent) }
  }
}

spec fn Simulation.limits_are_after(self, moment: Int) -> Bool {
  every _, wait in @waits.pending {
    if wait.deadline is some(at) { at > moment }
  }
}

// Leaving these out would flatter a plan that never gets to some people at all.
fn Simulation.tally_unfinished_waits(edit self, end: Int) {
  proved require @limits_are_after(end)
  claim @waits.pending.is_empty()

  tickets = @waits.tickets()
  for at, ticket in tickets {
    invariant every other, _ in @waits.pending { tickets[at..].has(other) }

    wait = end_wait(edit @waits, edit @hall, ticket, :unfinished, end) else panic("it's going on")
    @add_time_in_line(wait, :unfinished, end)
  }
}

// Takes from a queue the first ticket whose wait hasn't ended some other way.
fn next_in_turn(edit queue: Deque<Ticket>, waits: Waits<Wait>) -> Ticket? {
  loop {
    ticket = try queue.pop_front()
    if waits.get(ticket) is not none { return ticket }
  }
}
