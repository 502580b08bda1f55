// Automatic desks are open all day, except in their outages.
//
// Outages aren't on the agenda. They're nobody's step, so they don't decide when a run starts or
// ends, and all that begin or end in one instant do so together.
part of simulation

spec fn is_out(declared: Bank, time: Int) -> Bool {
  declared.is_automatic and declared.outages.covers(time)
}

// Whether just the same desks are out at some other time as are out now.
spec fn Simulation.has_same_outages_at(self, time: Int) -> Bool {
  every declared in @program.banks {
    declared.outages.covers(time) == declared.outages.covers(@agenda.now)
  }
}

fn Simulation.open_automatic_desks(edit self) {
  for index, declared in @program.banks {
    if not declared.is_automatic or declared.outages.is_out(@agenda.now) { continue }
    for edit post in @hall.banks[index].posts { post.switch_on(@agenda.now) }
  }
}

// Returns when any desk's outage next begins or ends.
fn Simulation.next_outage_change(self) -> Int? {
  claim if result is some(change) { change > @now() }
  claim every time: Int {
    if @now() <= time and (if result is some(change) { time < change } else { true }) {
      @has_same_outages_at(time)
    }
  }

  @program.banks.filter_map(declared => declared.outages.next_change(@now())).min()
}

// Moves the clock on, and closes or opens the desks whose outages begin or end then.
fn Simulation.follow_outages(edit self, at: Int) {
  proved require at >= @now() and at <= (@agenda.next_due()?.time else at)

  // The desks whose outage has ended are all open.
  claim every index, declared in @program.banks {
    if declared.outages.covers(old @now()) and not declared.outages.covers(at) {
      every post in @hall.banks[index].posts { post.desk.state is :open }
    }
  }

  for index, declared in @program.banks {
    invariant every other, bank in @hall.banks {
      if is_out(@program.banks[other], if other < index { at } else { @agenda.now }) {
        every post in bank.posts { post.desk.state is not :open }
      }
    }

    goes_out = declared.outages.is_out(at)
    if goes_out == declared.outages.is_out(@agenda.now) { continue }

    for number in 0..declared.count {
      invariant every done in 0..number {
        (@hall.banks[index].posts[done].desk.state is :open) == not goes_out
      }

      edit post = @hall.banks[index].posts[number]
      if goes_out { _ = post.close(at) } else { post.switch_on(at) }
    }
  }

  @agenda.skip_to(at)
}

// Whether an outage that has yet to begin or end could let anyone go on.
fn Simulation.outages_still_matter(self) -> Bool {
  has_condition_on_desks =
    @condition_queues.any(queue => test_at(@program, queue.step).asks_about_desks())
  @program.banks.any(declared => {
    is_wanted = declared.lines.any(line => @hall.lines[line].length.level() > 0)
    declared.count > 0
      and declared.outages.next_change(@now()) is not none
      and (is_wanted or has_condition_on_desks)
  })
}
