// Runs made-up scripts, and checks the rules in NOTES.md against
// nothing but the diaries.
import /src/hall { Outcome, Tally, Topic }
import /src/journal { Cause, Entry }
import /src/outages { Outage }
import /src/output/figures
import /src/output/report
import /src/program { DeskId, Program }
import ./made_up
import ./simulation { Day }

// A party has one to four people, who each take up their share of this much of a desk.
const whole_party = 12

// The hall as the diaries tell it.
type Audit {
  program: read Program,
  outages: List<Outage>,  // of the automatic desks
  inside: Set<Size> = Set(),
  party_sizes: Map<Size, Int> = Map(),
  waiting: Map<Size, Cause> = Map(),
  lines: List<List<Size>> = [[], [], []],
  areas: Map<Size, Size?> = Map(),
  open: Set<DeskId> = Set(),
  loads: Map<DeskId, Int> = Map(),
  manned: Set<DeskId> = Set(),  // open or closing
  calls: Map<DeskId, Int> = Map(),
  since: Map<Size, Int> = Map(),
  finished: List<Finished> = [],
}

// One traveler's wait.
data Finished { person: Size, topic: Topic, outcome: Outcome, duration: Int }

fn Audit.is_open(self, desk: DeskId, now: Int) -> Bool {
  if @program.banks[desk.bank].is_automatic { return not made_up.is_out(@outages, now) }

  @open.has(desk)
}

fn Audit.has_room(self, desk: DeskId, now: Int) -> Bool {
  capacity = @program.banks[desk.bank].capacity
  @is_open(desk, now) and (@loads.get(desk) else 0) < capacity * whole_party
}

fn Audit.begin(edit self, person: Size, cause: Cause) {
  expect not @waiting.has(person)
  @waiting[person] = cause
}

// A second outcome would find no wait here.
fn Audit.end(edit self, person: Size) -> Cause {
  cause = @waiting.swap_remove(person) else panic("a wait ended that wasn't going on")
  if cause is :line(line) { @lines[line].retain(other => other != person) }
  cause
}

fn Audit.count(edit self, person: Size, outcome: Outcome, now: Int) {
  if not @inside.has(person) { return }

  topic: Topic = match @waiting[person] {
    :line(line) => :line(line)
    :bags => :bags
    :family(_) => :family
    :condition | :desk(_) => :condition
  }

  @finished.push(Finished { person, topic, outcome, duration: now - @since[person] })
}

fn Audit.keep_figures(edit self, entry: Entry) {
  match entry.event {
    :joined(_, _) | :began_waiting(_) => @since[entry.person] = entry.time
    :called(_, _) | :finished_waiting(_, _) => @count(entry.person, :met, entry.time)
    :gave_up(_, _, _) => @count(entry.person, :timed_out, entry.time)
    :opened(desk) => _ = @manned.add(desk)
    :closed(desk) => _ = @manned.swap_remove(desk)
    else => {}
  }
}

// The report's figures are those that anyone could work out from the diaries.
fn Audit.check_figures(edit self, day: Day) {
  for person in @waiting.keys() { @count(person, :unfinished, day.end) }

  topics: List<Topic> = [:line(0), :line(1), :line(2), :bags, :family, :condition]
  for topic in topics {
    waits = @finished.filter(wait => wait.topic == topic)
    tally = day.hall.tally(topic)
    expect Tally { ..tally, durations: tally.durations.sorted() } == Tally {
      durations: waits.map(wait => wait.duration).sorted(),
      began: waits.size,
      met: waits.count(wait => wait.outcome is :met),
      gave_up: waits.count(wait => wait.outcome is :timed_out),
      unfinished: waits.count(wait => wait.outcome is :unfinished),
    }
  }

  in_lines = @finished.filter(wait => wait.topic is :line(_))
  for who, person in day.people {
    expect person.time_in_lines
      == in_lines.filter(wait => wait.person == who).sum(wait => wait.duration)
  }

  for desk, calls in @calls {
    expect day.hall.post(desk).parties_called * whole_party == calls
  }
}

fn Audit.read(edit self, entry: Entry) {
  @keep_figures(entry)
  person = entry.person
  share = whole_party / (@party_sizes.get(person) else 1)
  match entry.event {
    :arrived(size) => {
      expect not @party_sizes.has(person) and @inside.add(person)
      @party_sizes[person] = size
    }
    :split_up => @party_sizes[person] = 1
    :regrouped(size) => @party_sizes[person] = size
    :left => {
      expect @inside.swap_remove(person) and not @waiting.has(person)
      _ = @areas.swap_remove(person)
    }
    :joined(line, ahead) => {
      expect ahead <= @lines[line].size
      @begin(person, :line(line))
      @lines[line].push(person)
    }
    :called(desk, _) => {
      some(:line(line)) = @waiting.get(person) else panic("someone was called from no line")
      expect @lines[line][0] == person and @program.banks[desk.bank].lines.has(line)
      expect @has_room(desk, entry.time)
      _ = @end(person)
      @loads.get_or_insert(desk, 0) += share
      @calls.get_or_insert(desk, 0) += share
    }
    :released(desk) => @loads.get_or_insert(desk, 0) -= share
    :began_waiting(cause) => @begin(person, cause)
    :finished_waiting(cause, _) | :gave_up(cause, _, _) => expect @end(person) == cause
    :opened(desk) => expect @end(person) == :desk(desk.bank) and @open.add(desk)
    :closing(desk) => expect @open.swap_remove(desk)
    :closed(desk) => {
      _ = @open.swap_remove(desk)
      expect (@loads.get(desk) else 0) == 0
    }
    :paused(_) | :went_off_duty => expect not @waiting.has(person)
    :entered(area) => @areas[person] = area
    :noted(_) | :came_on_duty | :calls(_, _) => {}
  }
}

fn Audit.check_end_of_instant(self, day: Day, now: Int) {
  expect day.census.crowd.peak(now, now).level == @inside.size
  expect day.hall.in_lines.peak(now, now).level == @lines.sum(line => line.size)
  for area, gauge in day.hall.areas {
    expect gauge.peak(now, now).level == @areas.count((_, place) => place == area)
  }

  for bank, declared in @program.banks {
    for number in 0..declared.count {
      desk = DeskId { bank, number }
      if @has_room(desk, now) { expect declared.lines.all(line => @lines[line].is_empty()) }

      post = day.hall.post(desk)
      load = @loads.get(desk) else 0
      expect post.serving.peak(now, now).level * whole_party == load
      expect (post.staffed.peak(now, now).level == 1)
        == if declared.is_automatic { @is_open(desk, now) or load > 0 } else { @manned.has(desk) }
    }
  }

  for line, people in @lines {
    expect day.hall.lines[line].length.peak(now, now).level == people.size
  }
}

test "the diaries of any script keep the rules" (seed: u32) {
  program = made_up.program(seed)
  day = simulation.run(program, seed, :everybody)
  var audit = Audit { program, outages: made_up.outages(seed) }
  for index, entry in day.journal {
    audit.read(entry)
    next = day.journal.get(index + 1)?.time else day.end
    expect next >= entry.time
    if next > entry.time { audit.check_end_of_instant(day, entry.time) }
    for at in made_up.outage_times(audit.outages, entry.time, next) {
      audit.check_end_of_instant(day, at)
    }
  }

  audit.check_end_of_instant(day, day.end)
  expect day.census.inside == audit.inside.size
  expect day.census.arrivals == audit.party_sizes.size
  expect day.census.departures == day.journal.count(entry => entry.event is :left)

  // Only a line with no desk left can hold anyone for good, along with the family who wait for
  // them.
  if day.ending is :stuck {
    expect audit.inside.all(person => audit.waiting.has(person))
    expect audit.lines.any(line => not line.is_empty())
  }

  for line, state in day.hall.lines {
    joined = day.journal.count(entry => entry.event is :joined(which, _) and which == line)
    expect state.tally.met + state.tally.gave_up + state.tally.unfinished == joined
    expect state.tally.unfinished == audit.lines[line].size
  }

  audit.check_figures(day)
}

test "the time on duty is what the officers' diaries add up to" (seed: u32) {
  day = simulation.run(made_up.program(seed), seed, :everybody)
  shifts = day.journal.filter(entry => entry.event is :came_on_duty).map(came => {
    went = day.journal.first_where(entry => {
      entry.person == came.person and entry.event is :went_off_duty
    })

    (went?.time else day.end) - came.time
  })

  expect figures.duty_time(day) == shifts.sum()
}

test "reading a diary doesn't change the day" (seed: u32, chosen: u8) {
  program = made_up.program(seed)
  with_diaries = simulation.run(program, seed, :everybody)
  without_diaries = simulation.run(program, seed, :nobody)
  expect without_diaries.census.stays == with_diaries.census.stays
  expect report.text(program, without_diaries) == report.text(program, with_diaries)

  who = Int(chosen) % with_diaries.people.size
  expect simulation.run(program, seed, :person(with_diaries.people[who].name)).journal
    == with_diaries.journal.filter(entry => entry.person == who)
}
