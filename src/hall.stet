// The lines and desks as they stand during a run, and the figures that are kept on them. Each list
// is in the same order as the Program's.
import ./gauge { Gauge }
import ./post { Post }
import ./program { DeskId, Program }
import ./waits { Ticket }

pub data Hall {
  lines: List<Line>,
  banks: List<BankState>,
  areas: List<Gauge>,
  in_lines: Gauge = Gauge.new(),
  bag_waits: Tally = Tally {},
  family_waits: Tally = Tally {},
  condition_waits: Tally = Tally {},  // at a `wait until TEST`, which the report calls "held"
}

pub data Line {
  banks: List<Size>,  // those that serve it
  // Those who gave up are left here until they reach the front, where their tickets are void.
  queue: Deque<Ticket> = Deque(),
  length: Gauge = Gauge.new(),  // in people
  moved_at: Int = 0,            // when a desk last called from it
  tally: Tally = Tally {},
}

// How the desks of one of the Program's banks stand.
pub data BankState {
  posts: List<Post>,
  officers: Deque<Ticket> = Deque(),  // those who are waiting to open one
}

// How one kind of wait went. A party counts once for each of its members.
pub data Tally {
  durations: List<Int> = [],
  began: Int = 0,
  met: Int = 0,
  gave_up: Int = 0,
  unfinished: Int = 0,
}

pub spec fn Tally.outcomes(self) -> Int { @met + @gave_up + @unfinished }

// A kind of wait, which has a tally of its own.
pub type Topic = line(Size) | bags | family | condition

pub type Outcome =
  | met
  | timed_out
  | stalled
  | unfinished  // The run ended first.

// Whether there are as many desks as the scripts declare, each with the capacity that they give it.
pub spec fn has_desks_of(banks: [BankState], program: Program) -> Bool {
  banks.size == program.banks.size and every index, bank in banks {
    bank.posts.size == program.banks[index].count
      and every post in bank.posts { post.desk.capacity == program.banks[index].capacity }
  }
}

pub fn Hall.new(program: Program) -> Hall {
  claim has_desks_of(result.banks, program)

  Hall {
    lines: List.filled_by(program.lines.size, line => Line { banks: program.banks_serving(line) }),
    areas: program.areas.map(_ => Gauge.new()),
    banks: program.banks.map(bank => BankState {
      posts: List.filled_by(bank.count, _ => Post.new(bank.capacity)),
    }),
  }
}

pub spec fn Hall.has_desk(self, id: DeskId) -> Bool {
  id.bank < @banks.size and id.number < @banks[id.bank].posts.size
}

pub fn Hall.post(self, id: DeskId) -> edit Post { @banks[id.bank].posts[id.number] }

pub spec fn Hall.has_topic(self, topic: Topic) -> Bool {
  if topic is :line(line) { line < @lines.size } else { true }
}

pub fn Hall.tally(self, topic: Topic) -> edit Tally {
  match topic {
    :line(line) => @lines[line].tally
    :bags => @bag_waits
    :family => @family_waits
    :condition => @condition_waits
  }
}

// A line's length is those who have joined it, and have neither been called nor given up.
pub spec fn Hall.lines_add_up(self) -> Bool {
  @in_lines.level() == @lines.sum(line => line.length.level()) and every line in @lines {
    line.length.level() == line.tally.began - line.tally.met - line.tally.gave_up
  }
}

pub fn Hall.begin_wait(edit self, topic: Topic, people: Size, now: Int) {
  @tally(topic).began += people
  if topic is :line(line) { @change_length(line, now, people) }
}

// Those whose wait is unfinished are still in their line.
pub fn Hall.end_wait(
  edit self,
  topic: Topic,
  people: Size,
  outcome: Outcome,
  since: Int,
  now: Int,
) {
  @tally(topic).add(outcome, now - since, people)
  if topic is :line(line) and outcome is not :unfinished { @change_length(line, now, -people) }
}

fn Hall.change_length(edit self, line: Size, now: Int, people: Int) {
  @lines[line].length.add(now, people)
  @in_lines.add(now, people)
}

pub fn Hall.change_area(edit self, from: Size?, to: Size?, now: Int, people: Int) {
  if from is some(area) { @areas[area].add(now, -people) }
  if to is some(area) { @areas[area].add(now, people) }
}

pub spec fn Hall.has_open_desk(self, line: Size) -> Bool {
  line < @lines.size and any bank in @lines[line].banks {
    bank < @banks.size and any post in @banks[bank].posts { post.desk.state is :open }
  }
}

// Returns whether a line has no open desk, and its length as a newcomer would judge it: of two
// empty lines, the shorter is the one with a desk standing free.
pub fn Hall.prospect(self, line: Size) -> (Bool, i128) {
  claim result.0 == not @has_open_desk(line)

  var is_unstaffed = true, free_places: i128 = 0
  for bank in @lines[line].banks {
    for post in @banks[bank].posts {
      if post.desk.state is not :open { continue }

      is_unstaffed = false
      free_places += post.desk.capacity - post.desk.parties.size
    }
  }

  (is_unstaffed, i128(@lines[line].length.level()) - free_places)
}

pub fn BankState.open_desks(self) -> Int { @posts.count(post => post.desk.state is :open) }

fn Tally.add(edit self, outcome: Outcome, duration: Int, people: Size) {
  @durations.grow_by(people, duration)
  match outcome {
    :met => @met += people
    :timed_out | :stalled => @gave_up += people
    :unfinished => @unfinished += people
  }
}
