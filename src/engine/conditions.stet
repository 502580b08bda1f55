// Processes wait until something is true of the hall.
part of simulation

// Those who are at one `wait until`, and whose tests are sure to agree. Only the first has to be
// tried, so a whole flight that's held at a door costs no more than one officer does.
type Vigil {
  step: Size,
  // what they all have for the variables, `size` and `member` in the test
  particulars: List<Value>,
  queue: Deque<Ticket>,
}

fn Simulation.wait_for_condition(edit self, leader: Size, test: Expression, patience: Patience) {
  step = @people[leader].thread.step - 1
  ticket = @begin_wait(leader, :condition, patience)
  @record(leader, :began_waiting(:condition))
  particulars = test.personal_parts().map(part => @evaluate(leader, part))
  found = @vigils.find_where(vigil => vigil.step == step and vigil.particulars == particulars)
  if found is some(index) {
    @vigils[index].queue.push_back(ticket)
  } else {
    @vigils.push(Vigil { step, particulars, queue: Deque.of([ticket]) })
  }
}

// Wakes whoever has waited longest of those whose tests hold, and returns whether anyone was woken.
// It only wakes one, since what they do next may make the others' tests false again.
fn Simulation.wake_watcher(edit self) -> Bool {
  for edit vigil in @vigils {
    while vigil.queue.first() is some(ticket) and @waits.get(ticket) is none {
      vigil.queue.pop_front()
    }
  }

  @vigils.retain(vigil => not vigil.queue.is_empty())
  var oldest: Ticket? = none
  for index in 0..@vigils.size {
    ticket = @vigils[index].queue[0]
    if oldest is some(other) and other < ticket { continue }
    if @test_holds(@vigils[index].step, ticket) { oldest = ticket }
  }

  @satisfy(oldest else return false)
  true
}

fn Simulation.test_holds(edit self, step: Size, ticket: Ticket) -> Bool {
  program = @program
  test = test_at(program, step)
  leader = @waits.get(ticket)?.leader else panic("waits that have ended were just removed")
  @evaluate(leader, test).as_truth() catch problem { fail @blame(leader, step, problem) }
}

fn test_at(program: Program, step: Size) -> read Expression {
  :await(test, _) = program.code[step].action else panic("a vigil is at a `wait until`")
  test
}
