// Processes wait until something is true of the hall. A script's `wait until TEST` is a wait for a
// condition.
part of simulation

// Those who are at one `wait until`, and whose tests are sure to agree. Only the first has to be
// tried, so a whole flight that's held at a door costs no more than one officer does.
type ConditionQueue {
  step: Size,
  // what they all have for the variables, `size` and `member` in the test
  particulars: List<Value>,
  tickets: Deque<Ticket>,
}

fn Simulation.wait_for_condition(edit self, leader: Size, test: Expression, patience: Patience) {
  step = @people[leader].thread.step - 1
  ticket = @begin_wait(leader, :condition, patience)
  @record(leader, :began_waiting(:condition))
  particulars = test.personal_parts().map(part => @evaluate(leader, part))
  found =
    @condition_queues.find_where(queue => queue.step == step and queue.particulars == particulars)
  if found is some(index) {
    @condition_queues[index].tickets.push_back(ticket)
  } else {
    @condition_queues.push(ConditionQueue { step, particulars, tickets: Deque.of([ticket]) })
  }
}

// Wakes whoever has waited longest of those whose tests hold, and returns whether anyone was woken.
// It only wakes one, since what they do next may make the others' tests false again.
fn Simulation.wake_on_condition(edit self) -> Bool {
  for edit queue in @condition_queues {
    while queue.tickets.first() is some(ticket) and @waits.get(ticket) is none {
      queue.tickets.pop_front()
    }
  }

  @condition_queues.retain(queue => not queue.tickets.is_empty())
  var oldest: Ticket? = none
  for index in 0..@condition_queues.size {
    ticket = @condition_queues[index].tickets[0]
    if oldest is some(other) and other < ticket { continue }
    if @test_holds(@condition_queues[index].step, ticket) { oldest = ticket }
  }

  @satisfy(oldest else return false)
  true
}

fn Simulation.test_holds(edit self, step: Size, ticket: Ticket) -> Bool {
  program = @program
  test = test_at(program, step)
  leader = @waits.get(ticket)?.leader else panic("waits that have ended were just removed")
  @evaluate(leader, test).as_truth() catch problem { fail @blame(leader, step, problem) }
}

fn test_at(program: Program, step: Size) -> read Expression {
  :wait_for_condition(test, _) =
    program.code[step].action else panic("the queue is at a `wait until`")
  test
}
