// Automatic desks are open all day, except in their outages.
//
// Outages aren't on the agenda. They're nobody's step, so they don't decide when a run starts or
// ends, and all that begin or end in one instant do so together.
part of simulation

fn Simulation.open_automatic_desks(edit self) {
  for index, plan in @program.banks {
    if not plan.is_automatic or plan.outages.is_out(@agenda.now) { continue }
    for edit post in @hall.banks[index].posts { post.switch_on(@agenda.now) }
  }
}

// Returns when any desk's outage next begins or ends.
fn Simulation.next_outage_change(self) -> Int? {
  @program.banks.filter_map(plan => plan.outages.next_change(@now())).min()
}

// Moves the clock on, and closes or opens the desks whose outages begin or end then.
fn Simulation.follow_outages(edit self, at: Int) {
  for index, plan in @program.banks {
    is_out = plan.outages.is_out(at)
    if is_out == plan.outages.is_out(@agenda.now) { continue }

    for edit post in @hall.banks[index].posts {
      if is_out { _ = post.close(at) } else { post.switch_on(at) }
    }
  }

  @agenda.skip_to(at)
}

// Whether an outage that has yet to begin or end could let anyone go on.
fn Simulation.outages_still_matter(self) -> Bool {
  is_watched = @vigils.any(vigil => test_at(@program, vigil.step).asks_about_desks())
  @program.banks.any(plan => {
    is_wanted = plan.lines.any(line => @hall.lines[line].length.level() > 0)
    plan.count > 0 and plan.outages.next_change(@now()) is not none and (is_wanted or is_watched)
  })
}
