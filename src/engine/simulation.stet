// Runs a Program, by jumping from one event to the next.
part automatic, bags, conditions, families, lines, officers, people, steps, waiting

import fnv
import random
import /src/agenda { Agenda, Due }
import /src/cap { Cap }
import /src/census { Census, Stay }
import /src/expression/expression { Expression, Scene }
import /src/expression/value { BadValue, Type, Value }
import /src/gauge { Gauge }
import /src/hall { Hall, Outcome, Topic, has_desks_of }
import /src/journal { Cause, Entry, Event }
import /src/line_times { LineTime, add_try }
import /src/post { Post }
import /src/program {
  Action, Bank, DeskId, Flight, Formula, Patience, Piece, Program, Team, numbered,
}
import /src/script/source { Mistake }
import /src/time
import /src/waits { Ticket, Waits }

// How long a run goes on after the last arrival, if the scripts don't say when to stop.
pub const overtime = 24 * time.hour

// Whose diaries to keep.
pub type Diaries = nobody | everybody | person(name: Text)

pub type Ending =
  | emptied  // the last traveler left
  | stopped  // the scripts' time to stop came
  | stuck    // nothing more could happen
  | out_of_time

// The record of a run.
pub data Day {
  start: Int,
  end: Int,
  ending: Ending,
  people: List<Person>,
  census: Census,
  hall: Hall,
  on_duty: Gauge,  // how many officers, whether or not they're at a desk
  journal: List<Entry>,
}

type Happening =
  | arrive(leader: Size)
  | report_for_duty(officer: Size)
  | resume(leader: Size)
  | bags_out(Ticket)
  | time_out(Ticket)
  | check_for_stall(Ticket, tolerance: Int)

type Simulation {
  program: read Program,
  hall: Hall,
  waits: Waits<Wait> = Waits<Wait>.new(),
  agenda: Agenda<Happening> = Agenda<Happening>.new(),
  people: List<Person> = [],
  condition_queues: List<ConditionQueue> = [],
  reunions: List<Reunion> = [],
  census: Census = Census.new(),
  on_duty: Gauge = Gauge.new(),
  journal: List<Entry> = [],
  travelers: Size = 0,  // how many the flights bring in all
  last_arrival: Int = 0,
  last_activity: Int = 0,  // when someone last took a step
  shared_laps: Laps = Laps {},
  has_just_waited: Bool = false,  // Whoever is taking steps hasn't gone around since they resumed.
}
  claim has_desks_of(@hall.banks, @program)

  // Whoever is being served is on that desk's list, so the desk can't have shut on them.
  claim every leader, person in @people {
    if person.desk is some(id) {
      @hall.has_desk(id) and @hall.post(id).desk.parties.has(leader)
    }
  }

  // No desk is serving more parties than it has on its list, which is within its capacity.
  claim every id: DeskId {
    if @hall.has_desk(id) {
      @people.count(person => person.desk == id) <= @hall.post(id).desk.parties.size
    }
  }

  // No desk is open during its outage.
  claim every index, bank in @hall.banks {
    if is_out(@program.banks[index], @agenda.now) {
      every post in bank.posts { post.desk.state is not :open }
    }
  }

  // No officer can be given a desk that may be in an outage.
  claim every index, bank in @hall.banks {
    if @program.banks[index].is_automatic { bank.officers.is_empty() }
  }

  claim is_all_counted(@waits, @hall) and @hall.lines_add_up()

  // Each wait's limit is on the agenda, so the clock can't pass it.
  claim every ticket, wait in @waits.pending {
    if wait.deadline is some(at) { @agenda.has(at, :time_out(ticket)) }
  }

  // A timeout can only end the wait that it was set for, at that wait's limit.
  claim every ticket: Ticket, at: Int {
    if @agenda.has(at, :time_out(ticket)) {
      ticket < @waits.issued and if @waits.pending.get(ticket) is some(wait) { wait.deadline == at }
    }
  }

  // Only those who are regrouping give up along with someone else.
  claim every reunion in @reunions {
    every (_, ticket) in reunion.gathered { is_for_regrouping(@waits, ticket) }
  }

  claim @last_activity <= @agenda.now

  claim is_everyone_in_a_party(@people, @census)

  // Even a run that's refused never makes more travelers than a day may have.
  claim @people.count(person => person.role is not :officer) <= @travelers <= 2_000_000

// It can't read the real clock or real randomness, so the same arguments always give the same day.
pub fn run(program: Program, seed: Int, diaries: Diaries) -> Day uses nothing {
  // At no moment does the record show a desk with more parties than the scripts allow it.
  claim if succeeds {
    has_desks_of(result.hall.banks, program) and every index, bank in result.hall.banks {
      every post in bank.posts {
        every time: Int { post.serving.at(time) <= program.banks[index].capacity }
      }
    }
  }

  // Those whom the census has inside are those who are still following their scripts.
  claim if succeeds { is_everyone_in_a_party(result.people, result.census) }

  // Each wait that was begun has exactly one outcome in the record.
  claim if succeeds {
    every topic: Topic {
      if result.hall.has_topic(topic) {
        result.hall.tally(topic).outcomes() == result.hall.tally(topic).began
      }
    }
  }

  claim never uses Waits.end except [end_wait]
  claim never uses Simulation.give_up except [Simulation.handle_next]
  claim never uses Post.admit except [Simulation.call_party]

  // A desk that has shut stays shut until an officer is given it, or its outage ends.
  claim never uses Post.open except [Simulation.seat_officers]
  claim never uses Post.switch_on except [
    Simulation.open_automatic_desks,
    Simulation.follow_outages,
  ]

  // A party's turn at a desk only ends by a step in its own script.
  claim never uses Post.finish except [Simulation.release_desk]
  claim never uses Simulation.release_desk except [Simulation.perform]

  var simulation = Simulation { program, hall: Hall.new(program) }
  simulation.open_automatic_desks()
  for team in program.teams { simulation.book_team(team, seed) }
  for index in 0..program.flights.size { simulation.book_flight(index, seed) }
  for edit person in simulation.people {
    person.keeps_diary = diaries is :everybody or (diaries is :person(name) and name == person.name)
  }

  first_event = simulation.agenda.next_due()?.time else 0
  (ending, end) = simulation.run_to_end()
  simulation.tally_unfinished_waits(end)
  simulation.check_head_count()
  Simulation { people, census, hall, on_duty, journal, .. } = take simulation
  Day { start: min(first_event, end), end, ending, people, census, hall, on_duty, journal }
}

fn Simulation.now(self) -> Int { @agenda.now }

fn Simulation.schedule(edit self, at: Int, happening: Happening) {
  proved require happening is not :time_out(_)

  @agenda.add(Due { time: at }, happening)
}

// Returns why the run ended, and when.
fn Simulation.run_to_end(edit self) -> (Ending, Int) {
  claim if succeeds { @limits_are_after(result.1) }

  limit = @program.stop else (@last_arrival + overtime)
  var outage_change = @next_outage_change()
  loop {
    invariant every time: Int {
      if @now() <= time and (if outage_change is some(change) { time < change } else { true }) {
        @has_same_outages_at(time)
      }
    }

    @finish_instant()
    if @program.stop is none and @census.departures == @travelers { return (:emptied, @now()) }

    next = @agenda.next_due()?.time
    if outage_change is some(at) and at <= limit and at <= (next else limit) {
      @follow_outages(at)
      outage_change = @next_outage_change()
    } else if next is some(at) and at <= limit {
      @handle_next()
    } else {
      break
    }
  }

  if @program.stop is not none { return (:stopped, limit) }
  if @agenda.any(happening => @still_matters(happening)) or @outages_still_matter() {
    return (:out_of_time, limit)
  }

  (:stuck, @last_activity)
}

// What was scheduled for a wait stays on the agenda after that wait has ended.
fn Simulation.still_matters(self, happening: Happening) -> Bool {
  match happening {
    :arrive(_) | :report_for_duty(_) | :resume(_) => true
    :bags_out(ticket) | :time_out(ticket) | :check_for_stall(ticket, _) =>
      @waits.get(ticket) is not none
  }
}

// Everyone takes their steps before any desk calls, so that who is called doesn't depend on the
// order of events within the instant. A deadline only passes when nothing else can happen.
fn Simulation.finish_instant(edit self) {
  claim if succeeds { @limits_are_after(@now()) }
  claim @now() == old @now()

  loop {
    if @agenda.next_due() == Due { time: @now() } {
      @handle_next()
    } else if not (@seat_officers() or @call_parties() or @wake_on_condition()) {
      if @agenda.next_due()?.time != @now() { return }
      @handle_next()
    }
  }
}

fn Simulation.handle_next(edit self) {
  // Any outage that affects the next event has already begun or ended.
  proved require if @agenda.next_due() is some(due) { @has_same_outages_at(due.time) }
  claim if (old @agenda).next_due() is some(due) { @now() == due.time }

  // A timeout, or anything else that comes too late to end its wait, does nothing at all.
  claim if (old @agenda).next_event() is some(next) and not (old self).still_matters(next) {
    identical(self, Simulation { ..old self, agenda: @agenda })
      and @agenda.size() == (old @agenda).size() - 1
  }

  // Nobody takes their `else` steps unless their wait has just been ended that way.
  claim before Simulation.give_up(_, wait, outcome) {
    any end_wait(_, _, _, how, _) returned some(ended) { ended == wait and how == outcome }
  }

  claim Simulation.give_up.calls.size <= 1

  match @agenda.advance() else panic("an event is due") {
    :arrive(leader) => @arrive(leader)
    :report_for_duty(officer) => {
      @on_duty.add(@agenda.now, 1)
      @record(officer, :came_on_duty)
      @resume(officer)
    }
    :resume(leader) => @resume(leader)
    :bags_out(ticket) => @satisfy(ticket)
    :time_out(ticket) => {
      // Only this wait's limit has come off the agenda.
      prove every other, wait in @waits.pending {
        if other != ticket and wait.deadline is some(at) { @agenda.has(at, :time_out(other)) }
      }

      prove if @waits.pending.get(ticket) is some(wait) { wait.deadline == @agenda.now }

      wait = end_wait(edit @waits, edit @hall, ticket, :timed_out, @agenda.now) else return
      @give_up(wait, :timed_out)
    }
    :check_for_stall(ticket, tolerance) => @check_for_stall(ticket, tolerance)
  }
}

// Compares the census with the parties that are still following their scripts. The claims above
// show this of each traveler, and this checks the total.
fn Simulation.check_head_count(self) {
  in_parties = @people.sum(person => person.party.count(member => @census.is_inside(member)))
  if in_parties != @census.inside { panic("someone in the hall belongs to no party, or to two") }
}
