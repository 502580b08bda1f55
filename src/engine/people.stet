// The people of a run, and how they come and go. A person is known by a position in `people`.
part of simulation

pub type Role = traveler(kind: Size, flight: Size) | officer

pub type Person {
  pub readonly name: Text,
  pub readonly role: Role,
  pub readonly time_in_lines: Int = 0,
  pub readonly line_times: List<LineTime> = [],  // only kept if there are targets
  pub readonly member: Size,                     // which of the family this is, from 1
  rng: random.Rng,
  bags_at: Int = 0,
  keeps_diary: Bool = false,
  // A party runs one script, as its first member, the leader. The others' lists are empty. An
  // officer is a party of one.
  party: List<Size> = [],
  thread: Thread,
  area: Size? = none,
  desk: DeskId? = none,   // where the party is being served
  post: DeskId? = none,   // where the officer is working
  reunion: Size? = none,  // while inside a `split` block
}

spec fn places_in_parties(people: [Person], who: Int) -> Int {
  people.sum(person => person.party.count(member => member == who))
}

spec fn places_due(people: Int, census: Census, who: Int) -> Int {
  if 0 <= who < people and not census.has_left(who) { 1 } else { 0 }
}

// Everyone is in exactly one party until the census says that they've left, and then in none. So
// nobody is lost or doubled when a family splits up, regroups or leaves.
spec fn is_everyone_in_a_party(people: [Person], census: Census) -> Bool {
  every who: Int {
    places_in_parties(people, who) == places_due(people.size, census, who)
  } and every who, _ in census.stays { 0 <= who < people.size }
}

// Everyone draws from a stream that depends only on the seed and their name. So a change of
// staffing plan, or another flight, doesn't change who is on this one.
fn stream_for(seed: Int, name: Str) -> random.Rng {
  random.stream(seed, Int(fnv.hash_64(name) >> 1))
}

// Creates a flight's travelers, and schedules their arrivals.
fn Simulation.book_flight(edit self, index: Size, seed: Int) {
  flight = @program.flights[index]
  var rng = stream_for(seed, flight.name)
  landing = flight.landing.draw(edit rng, value => value.as_milliseconds())
  unloading = draw_delay(flight.unloading, edit rng)
  first_seat = @people.size
  for group in flight.groups {
    for _ in 0..draw_travelers(flight, @travelers, group.count, 0, edit rng) {
      size = draw_travelers(flight, @travelers, group.size, 1, edit rng)
      @travelers += size
      leader = @people.size
      for member in 1..=size {
        name = "{flight.name}-{@people.size - first_seat + 1}"
        var luck = stream_for(seed, name)
        bags_at = landing + draw_delay(flight.bags, edit luck)
        role = Role.traveler(group.kind, index)
        thread = Thread { step: @program.kinds[group.kind].entry }
        @people.push(Person { name, role, member, rng: luck, bags_at, thread })
        @people[leader].party.push(@people.size - 1)
      }

      arrival = landing + @people[leader].rng.between(0, unloading)
      @schedule(arrival, :arrive(leader))
      @last_arrival = max(@last_arrival, arrival)
    }
  }
}

// Draws a number of parties or a party's size, and refuses it before anyone is made if the day has
// no room for that many more travelers.
fn draw_travelers(
  flight: Flight,
  so_far: Size,
  formula: Formula?,
  least: Size,
  edit rng: random.Rng,
) -> Size {
  Cap.travelers.draw_count(so_far, formula, least, edit rng)
    else fail Cap.travelers.exceeded(flight.name, flight.place)
}

// A flight that doesn't mention a delay has none.
fn draw_delay(formula: Formula?, edit rng: random.Rng) -> Int {
  if formula is some(delay) { delay.draw(edit rng, value => value.as_milliseconds()) } else { 0 }
}

fn Simulation.arrive(edit self, leader: Size) {
  // The whole party is counted in, at this time, before it takes a step.
  claim before Simulation.resume(simulation, _) {
    every member in old @people[leader].party {
      simulation.census.stays.get(member) == Stay { arrived: old @now() }
    }
  }

  for member in @people[leader].party {
    invariant is_everyone_in_a_party(@people, @census)

    prove places_in_parties(@people, member) >= 1
    @census.arrive(member, @agenda.now)
  }

  @record(leader, :arrived(@people[leader].party.size))
  @resume(leader)
}

fn Simulation.leave(edit self, leader: Size) -> Flow {
  // The whole party is counted out.
  claim if old @people[leader].role is not :officer {
    every member in old @people[leader].party { @census.stays.get(member)?.left == @now() }
  }

  if @people[leader].role is :officer { return @go_off_duty(leader) }
  if @people[leader].desk is not none { @release_desk(leader) }
  @hall.change_area(@people[leader].area, none, @agenda.now, @people[leader].party.size)
  @record(leader, :left)
  members = replace(edit @people[leader].party, [])
  for at, member in members {
    invariant every who: Int {
      places_in_parties(@people, who) + members[at..].count(each => each == who)
        == places_due(@people.size, @census, who)
    }

    invariant every who, _ in @census.stays { 0 <= who < @people.size }

    @census.depart(member, @agenda.now)
  }

  @stop_being_away(leader)
  :yield
}

// A traveler is in at most one area, and is in none on arriving.
fn Simulation.move_party(edit self, leader: Size, to: Size?) {
  from = replace(edit @people[leader].area, to)
  if from == to { return }

  @hall.change_area(from, to, @agenda.now, @people[leader].party.size)
  @record(leader, :entered(to))
}

// Writes an event in the diary of each member of a party.
fn Simulation.record(edit self, leader: Size, event: Event) {
  for person in @people[leader].party {
    if @people[person].keeps_diary { @journal.push(Entry { time: @agenda.now, person, event }) }
  }
}
