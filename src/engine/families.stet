// Families split up, and regroup.
part of simulation

// The members of a party that has split up. They only ever wait for those who are `away`, so
// nobody waits for someone who has gone on ahead, or has left the hall.
type Reunion {
  away: Size,                           // how many are still inside the `split` block
  gathered: List<(Size, Ticket)> = [],  // who is waiting at its end, earliest first
}

spec fn is_for_regrouping(waits: Waits<Wait>, ticket: Ticket) -> Bool {
  ticket < waits.issued and if waits.pending.get(ticket) is some(wait) { wait.cause is :family(_) }
}

// Makes each member a party of one, with a copy of the script's variables.
fn Simulation.split(edit self, leader: Size) -> Flow {
  if @people[leader].party.size == 1 { return :carry_on }

  @record(leader, :split_up)
  thread = copy @people[leader].thread
  area = @people[leader].area
  members = replace(edit @people[leader].party, [])
  for at, member in members {
    invariant every who: Int {
      places_in_parties(@people, who) + members[at..].count(each => each == who)
        == places_due(@people.size, @census, who)
    }

    @people[member].party.push(member)
  }

  for member in members {
    edit person = @people[member]
    person.thread = thread
    person.area = area
    person.reunion = @reunions.size
    @schedule(@agenda.now, :resume(member))
  }

  @reunions.push(Reunion { away: members.size })
  :yield
}

fn Simulation.regroup(edit self, member: Size, patience: Patience) -> Flow {
  reunion = @people[member].reunion else return :carry_on  // A lone traveler never split.
  ticket = @begin_wait(member, :family(reunion), patience)
  @reunions[reunion].gathered.push((member, ticket))
  @record(member, :began_waiting(:family(reunion)))
  @stop_being_away(member)
  :yield
}

fn Simulation.stop_being_away(edit self, member: Size) {
  // Nobody gives up because someone has come back or has left.
  claim before Simulation.gather(_, _, outcome) { outcome is :met }

  reunion = @people[member].reunion.take() else return
  @reunions[reunion].away -= 1
  if @reunions[reunion].away == 0 and not @reunions[reunion].gathered.is_empty() {
    leader = @gather(reunion, :met)
    @schedule(@agenda.now, :resume(leader))
  }
}

// Makes one party of all who are waiting, where the first of them stands, and returns its leader.
// Their threads are alike, since a `split` block can't change the variables from outside it.
fn Simulation.gather(edit self, reunion: Size, outcome: Outcome) -> Size {
  // A family's wait is only met once nobody is away.
  proved require outcome is :timed_out or (outcome is :met and @reunions[reunion].away == 0)

  gathered = replace(edit @reunions[reunion].gathered, [])
  area = @people[gathered[0].0].area
  for (member, ticket) in gathered {
    invariant every (_, each) in gathered { is_for_regrouping(@waits, each) }

    // One has already ended if it was that member's deadline that passed.
    ended = end_wait(edit @waits, edit @hall, ticket, outcome, @agenda.now)
    if ended is some(wait) { @conclude(wait, outcome) }
    @move_party(member, area)
  }

  var party = List<Size>()
  for (member, _) in gathered {
    invariant every who: Int {
      places_in_parties(@people, who) + party.count(each => each == who)
        == places_due(@people.size, @census, who)
    }

    party.append(replace(edit @people[member].party, []))
  }

  party.sort()
  leader = party[0]
  @people[leader].party.append(party)
  @record(leader, :regrouped(@people[leader].party.size))
  leader
}
