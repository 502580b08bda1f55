// Officers come on duty, and open and close desks.
part of simulation

// Creates a team's officers, and schedules the start of their shifts.
fn Simulation.book_team(edit self, team: Team, seed: Int) {
  for index in 0..team.count {
    name = numbered(team.name, index, team.count)
    var rng = stream_for(seed, name)
    start = team.start.draw(edit rng, value => value.as_milliseconds())
    officer = @people.size
    thread = Thread { step: team.entry }
    @people.push(Person { name, role: :officer, member: index + 1, rng, party: [officer], thread })
    @schedule(start, :report_for_duty(officer))
  }
}

fn Simulation.ask_for_desk(edit self, officer: Size, bank: Size, patience: Patience) {
  declared = @program.banks[bank]
  if declared.is_automatic {
    fail BadValue { message: "{declared.name} is automatic, and always open" }
  }

  ticket = @begin_wait(officer, :desk(bank), patience)
  @hall.banks[bank].officers.push_back(ticket)
  @record(officer, :began_waiting(:desk(bank)))
}

// Gives closed desks to the officers who want one, and returns whether any opened.
fn Simulation.seat_officers(edit self) -> Bool {
  // An officer only gets a desk if their wait was still going on, and has now been met.
  claim before Post.open(_, officer, _) {
    any end_wait(_, _, _, how, _) returned some(wait) { how is :met and officer == wait.leader }
  }

  now = @agenda.now
  var has_opened = false
  for bank in 0..@hall.banks.size {
    while not @hall.banks[bank].officers.is_empty() {
      number = @hall.banks[bank].posts.find_where(post => post.desk.state is :closed) else break
      ticket = next_in_turn(edit @hall.banks[bank].officers, @waits) else break
      wait = end_wait(edit @waits, edit @hall, ticket, :met, now) else panic("it's going on")
      desk = DeskId { bank, number }
      @hall.post(desk).open(wait.leader, now)
      @people[wait.leader].post = desk
      @record(wait.leader, :opened(desk))
      @schedule(now, :resume(wait.leader))
      has_opened = true
    }
  }

  has_opened
}

// The officer stays until the desk has finished its parties.
fn Simulation.close_desk(edit self, officer: Size) -> Flow {
  // The desk stops calling, and everyone who is being served still is.
  claim (old @people[officer].post) is some(id) and @hall.post(id).desk.state is not :open
  claim every who, person in old @people { @people[who].desk == person.desk }

  desk = @people[officer].post else panic("only an officer at a desk closes one")
  if @hall.post(desk).close(@agenda.now) is some(free) {
    @step_away(free, desk)
  } else {
    @record(officer, :closing(desk))
  }

  :yield
}

// Lets an officer go on, now that the desk has shut.
fn Simulation.step_away(edit self, officer: Size, desk: DeskId) {
  @people[officer].post = none
  @record(officer, :closed(desk))
  @schedule(@agenda.now, :resume(officer))
}

fn Simulation.go_off_duty(edit self, officer: Size) -> Flow {
  if @people[officer].post is not none {
    @people[officer].thread.step -= 1  // Come back to this step once the desk is closed.
    return @close_desk(officer)
  }

  @on_duty.add(@agenda.now, -1)
  @record(officer, :went_off_duty)
  :yield
}
