// Checks from the diaries of made-up scripts that every wait ends in the right way, at the right
// time, and that whoever isn't waiting takes their next step exactly when it's due.
import /src/journal { Cause, Entry, Event }
import /src/outages { Outage }
import /src/program { DeskId, Program }
import ./made_up { Terms, Test }
import ./simulation { Day }

data Waiter {
  cause: Cause,
  since: Int,
  turn: Int,  // lower for a wait that began earlier, even in the same instant
  deadline: Int?,
  terms: Terms,
}

// Each person is in one of these at a time, so nobody can be woken twice or do two things at once.
type State = expected | acts_at(Int) | waits(Waiter) | finishes_at_desk | gone

data Figure {
  member: Size,
  bags_at: Int,
  state: State = :expected,
  party: List<Size>,
  terms: Terms? = none,  // of the next wait
  area: Size? = none,
  split: Int? = none,  // which `split` they're in, until they've regrouped
  desk: DeskId? = none,
  owes_else: Bool = false,  // has given up, and not yet begun the `else` steps
}

// The hall as the diaries tell it.
type Referee {
  program: read Program,
  outages: List<Outage>,  // of the gate
  people: List<Figure>,
  now: Int = 0,
  turns: Int = 0,
  forming: List<Size> = [],  // the members so far of a party that's arriving or regrouping
  leaving_together: Set<Size> = Set(),  // those who have yet to end a `regroup` that's over
  are_together_in_time: Bool = false,
  open: Set<DeskId> = Set(),
  manned: Set<DeskId> = Set(),  // open or closing
  moved_at: List<Int> = [0, 0, 0],
  last_deadline: Int? = none,
}

fn Referee.new(program: Program, day: Day, seed: Int) -> Referee {
  var bags_at = List.filled(day.people.size, 0)
  for entry in simulation.run(made_up.bags_only(seed), seed, :everybody).journal {
    if entry.event is :finished_waiting(:bags, _) { bags_at[entry.person] = entry.time }
  }

  people = List.filled_by(day.people.size, who => {
    Figure { member: day.people[who].member, bags_at: bags_at[who], party: [who] }
  })

  Referee { program, outages: made_up.outages(seed), people }
}

fn Figure.is_waiting_for(self, cause: Cause) -> Bool {
  @state is :waits(waiter) and waiter.cause == cause
}

fn Figure.is_regrouping(self) -> Bool { @state is :waits(waiter) and waiter.cause is :family(_) }

const gate = 2  // its bank

fn Referee.is_gate_open(self, now: Int) -> Bool {
  @program.banks[gate].count > 0 and not made_up.is_out(@outages, now)
}

fn Referee.has_room(self, desk: DeskId) -> Bool {
  bank = @program.banks[desk.bank]
  parties = @people.filter_map(figure => if figure.desk == desk { figure.party[0] } else { none })
  is_open = if bank.is_automatic { @is_gate_open(@now) } else { @open.has(desk) }
  is_open and Set.of(parties).size < bank.capacity
}

fn Referee.desks(self, bank: Size) -> List<DeskId> {
  List.filled_by(@program.banks[bank].count, number => DeskId { bank, number })
}

fn Referee.holds(self, test: Test, figure: Figure) -> Bool {
  match test {
    :room => @people.count(other => other.area == 0) < 3 + figure.party.size
    :staffed => @open.count(desk => desk.bank == 0) >= @people[figure.party[0]].member
    :quiet => not @people.any(other => other.is_waiting_for(:line(0)))
    :gate_open => @is_gate_open(@now)
  }
}

// Whether what someone is waiting for is there to be had.
fn Referee.can_be_met(self, figure: Figure) -> Bool {
  :waits(waiter) = figure.state else return false
  match waiter.cause {
    :line(line) =>
      @program.banks_serving(line).flat_map(bank => @desks(bank)).any(d => @has_room(d))
    :desk(bank) => @desks(bank).any(desk => not @manned.has(desk))
    :bags => figure.party.all(member => @people[member].bags_at <= @now)
    :family(_) => @people.all(other => other.split != figure.split or other.is_regrouping())
    :condition => @holds(waiter.terms.test else panic("the test was noted"), figure)
  }
}

fn Referee.stalls_at(self, waiter: Waiter) -> Int? {
  :line(line) = waiter.cause else return none
  max(waiter.since, @moved_at[line]) + try waiter.terms.stall
}

// Returns the first time at which something has to happen to this person, whatever the others do.
fn Referee.due_at(self, figure: Figure) -> Int? {
  if figure.state is :acts_at(time) { return time }

  :waits(waiter) = figure.state else return none
  var times: List<Int?> = [waiter.deadline, @stalls_at(waiter)]
  if waiter.cause is :bags {
    times.push(max(waiter.since, try figure.party.map(member => @people[member].bags_at).max()))
  }

  times.filter_map(time => time).min()
}

fn Referee.is_due(self, figure: Figure) -> Bool { @due_at(figure) is some(time) and time <= @now }

// Whether only a deadline could make anything more happen in this instant.
fn Referee.is_settled(self) -> Bool {
  @people.all(figure => figure.state != :acts_at(@now) and not @can_be_met(figure))
}

// Returns whoever has waited longest, of those who pass a test.
fn Referee.oldest(self, passes: fn(Figure) -> Bool) -> Size? {
  @people.find_min_by(figure => {
    if figure.state is :waits(waiter) and passes(figure) { waiter.turn } else { @turns + 1 }
  })
}

fn Referee.move_clock(edit self, to: Int) {
  expect to >= @now
  if to == @now { return }

  expect @is_settled()
  expect @people.filter_map(figure => @due_at(figure)).all(time => time >= to)
  for at in made_up.outage_times(@outages, @now, to) {
    @now = at
    expect @is_settled()
  }

  @now = to
}

// Whether someone is in one of the gate's lines, and it has yet to close or open again.
fn Referee.may_be_waiting_on_outage(self) -> Bool {
  later = made_up.outage_times(@outages, @now, Int.max_value())
  later.any(at => @is_gate_open(at) != @is_gate_open(@now))
    and @program.banks[gate].lines.any(
      line => @people.any(each => each.is_waiting_for(:line(line)))
    )
}

fn Referee.begin(edit self, who: Size, cause: Cause) {
  terms = @people[who].terms.take() else panic("a wait began with no note of its terms")
  deadline = terms.within.map(within => @now + within) else terms.by.map(by => max(by, @now))
  @turns += 1
  @people[who].state = :waits(Waiter { cause, since: @now, turn: @turns, deadline, terms })
}

// A party's members are written down one after another, so it's judged by the first of them.
fn Referee.end(edit self, who: Size, event: Event) {
  figure = copy @people[who]
  :waits(waiter) = figure.state else panic("a wait ended that wasn't going on")
  is_met = event is not :gave_up(_, _, _)
  if event is :called(_, waited) | :finished_waiting(_, waited) | :gave_up(_, _, waited) {
    expect waited == @now - waiter.since
  }

  @people[who].owes_else = not is_met and waiter.terms.has_else
  if @leaving_together.has(who) {
    expect is_met == @are_together_in_time
  } else if figure.party[0] == who {
    if event is :gave_up(_, is_stalled, _) {
      @judge_giving_up(who, waiter, is_stalled)
    } else {
      @judge_success(who, waiter)
    }

    if waiter.cause is :family(_) {
      @are_together_in_time = is_met
      for other, each in @people {
        if each.split == figure.split and each.is_regrouping() { @leaving_together.add(other) }
      }
    }
  }

  @people[who].state = :acts_at(@now)
}

fn Referee.judge_giving_up(edit self, who: Size, waiter: Waiter, is_stalled: Bool) {
  expect @now == if is_stalled { @stalls_at(waiter) } else { waiter.deadline }
  expect @is_settled()

  // A regroup only runs out once no other kind of wait is due to.
  are_others_due = @people.any(figure => @is_due(figure) and not figure.is_regrouping())
  expect @oldest(figure => @is_due(figure) and figure.is_regrouping() != are_others_due) == who
  @last_deadline = @now
}

fn Referee.judge_success(self, who: Size, waiter: Waiter) {
  expect @can_be_met(@people[who])
  match waiter.cause {
    :line(_) | :desk(_) => expect @oldest(figure => figure.is_waiting_for(waiter.cause)) == who
    :condition => {
      expect @oldest(figure => @can_be_met(figure)) == who
      expect @people.all(figure => {
        figure.is_waiting_for(:condition)
          or (figure.state != :acts_at(@now) and not @can_be_met(figure))
      })
    }
    :bags | :family(_) => {}
  }
}

fn Referee.form_party(edit self, who: Size, size: Size) {
  @forming.push(who)
  if @forming.size < size { return }

  party = replace(edit @forming, [])
  expect party.is_sorted()
  for member in party { @people[member].party = party }
}

fn Referee.read(edit self, entry: Entry) {
  @move_clock(entry.time)
  who = entry.person
  state = copy @people[who].state
  match entry.event {
    :arrived(_) | :came_on_duty => {
      expect state is :expected and @last_deadline != @now
      @people[who].state = :acts_at(@now)
    }
    :called(_, _) | :opened(_) | :finished_waiting(_, _) | :gave_up(_, _, _) =>
      @end(who, entry.event)
    :closed(_) if state is :finishes_at_desk => @people[who].state = :acts_at(@now)
    :calls(_, _) => {}
    else => expect state == :acts_at(@now)
  }

  // Whoever gives up takes the `else` steps next, and nobody else takes them.
  if entry.event is not :gave_up(_, _, _) | :entered(_) | :regrouped(_) {
    expect replace(edit @people[who].owes_else, false)
      == (entry.event is :noted(text) and text == made_up.giving_up)
  }

  match entry.event {
    :arrived(size) => @form_party(who, size)
    :noted(text) => @people[who].terms = made_up.read_terms(text)
    :paused(duration) => @people[who].state = :acts_at(@now + duration)
    :entered(area) => @people[who].area = area
    :joined(line, _) => @begin(who, :line(line))
    :began_waiting(cause) => @begin(who, cause)
    :called(desk, _) => {
      if state is :waits(waiter) and waiter.cause is :line(line) { @moved_at[line] = @now }
      @people[who].desk = desk
    }
    :released(desk) => expect @people[who].desk.take() == desk
    :split_up => {
      if @people[who].party[0] == who { @turns += 1 }
      @people[who].split = @turns
      @people[who].party = [who]
    }
    :regrouped(size) => {
      if @forming.is_empty() { expect size == @leaving_together.size }
      expect @leaving_together.swap_remove(who)
      @people[who].split = none
      @form_party(who, size)
    }
    :opened(desk) => expect @open.add(desk) and @manned.add(desk)
    :closing(desk) => {
      _ = @open.swap_remove(desk)
      @people[who].state = :finishes_at_desk
    }
    :closed(desk) => {
      _ = @open.swap_remove(desk)
      expect @manned.swap_remove(desk)
    }
    :left | :went_off_duty => {
      expect @people[who].desk is none
      @people[who] = Figure { ..@people[who], state: :gone, area: none, split: none }
    }
    :came_on_duty | :calls(_, _) | :finished_waiting(_, _) | :gave_up(_, _, _) => {}
  }
}

fn referee_day(seed: Int) -> Day {
  program = made_up.program(seed)
  day = simulation.run(program, seed, :everybody)
  var referee = Referee(program, day, seed)
  for entry in day.journal { referee.read(entry) }

  // What's due just as the run ends still happens.
  referee.move_clock(day.end)
  expect referee.is_settled() and not referee.people.any(figure => referee.is_due(figure))
  if day.ending is :stuck | :out_of_time {
    has_more_to_come = referee.people.any(figure => referee.due_at(figure) is not none)
      or referee.may_be_waiting_on_outage()
    expect has_more_to_come == (day.ending is :out_of_time)
  }

  if day.ending is :stuck | :emptied { expect day.end == day.journal.last()?.time }
  day
}

test "every wait ends in the right way, at the right time" (seed: u32) { _ = referee_day(seed) }

test "the made-up scripts end each kind of wait both ways" {
  set_time_limit(120s)
  var seen = Set<Text>()
  for seed in 0..12 {
    for entry in referee_day(seed).journal {
      _ = seen.add(match entry.event {
        :called(_, _) => "line met"
        :opened(_) => "desk met"
        :finished_waiting(cause, _) => "{kind_of(cause)} met"
        :gave_up(cause, is_stalled, _) =>
          "{kind_of(cause)} {if is_stalled { "stalled" } else { "timed out" }}"
        else => continue
      })
    }
  }

  expect seen.has("line stalled")
  for kind in ["line", "desk", "bags", "family", "condition"] {
    expect seen.has("{kind} met") and seen.has("{kind} timed out")
  }
}

table kind_of(cause: Cause) -> Str {
  :line(_)   => "line"
  :desk(_)   => "desk"
  :bags      => "bags"
  :family(_) => "family"
  :condition => "condition"
}
