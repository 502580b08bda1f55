// Compares the engine with a model that looks at the whole hall once a minute, and has no events,
// tickets or scripts.
import random { Rng }
import /src/time
import ./stories { play }

type Minute = Int where 0 <= it <= 8
type Span = Int where 1 <= it <= 5
type OneOrTwo = Int where 1 <= it <= 2
type FamilySize = Int where 1 <= it <= 3
type Side = east | west | north

data Downtime { from: Minute, length: Minute }
type Downtimes = List<Downtime> where it.size <= 4

// An officer opens a desk for two stints, with a break between them.
type Staffing = officer(start: Minute, stint: Span, rest: Span) | automatic(Downtimes)

data Booth { side: Side, backup: Side?, capacity: OneOrTwo, staffing: Staffing }

type Choice = line(Side) | shortest
type Limit = unlimited | within(Minute) | by(Minute)

// A family that splits goes through the lines one by one, and then regroups to leave.
type Style = together | split(regroup: Limit)

// Whoever gives up tries their second choice, and then walks out.
data Party {
  arrival: Minute,
  size: FamilySize,
  style: Style,
  first: Choice,
  second: Choice,
  service: Span,  // for the first member. Each later one who comes alone takes a minute more.
  limit: Limit,
  stall: Span?,
}

type Booths = List<Booth> where it.size <= 5
type Parties = List<Party> where it.size <= 14

const last_minute = 59

fn Limit.words(self) -> Text {
  match self {
    :unlimited => ""
    :within(minutes) => " within {minutes}m"
    :by(minute) => " by 00:0{minute}"
  }
}

fn Choice.words(self, exception: Str) -> Text {
  if self is :line(side) { "{side}" } else { "shortest(east, west, north{exception})" }
}

fn Party.steps(self) -> Text {
  patience = @limit.words() + (@stall.map(stall => " unless stalled {stall}m") else "")
  rest = "{patience} \{ wait {@service - 1}m + member * 1m }"
  var steps = "let mine = {@first.words("")}; claim mine{rest}"
  if not patience.is_empty() {
    steps.add(" else \{ claim {@second.words(" except mine")}{rest} }")
  }

  if @style is :split(limit) { "split \{ {steps} } regroup{limit.words()}" } else { steps }
}

fn script_for(booths: [Booth], parties: [Party]) -> Text {
  var script = "line east; line west; line north; stop at 00:{last_minute}\n"
  for index, booth in booths {
    backup = booth.backup.map(side => ", {side}") else ""
    script.add("desk d{index} serves {booth.side}{backup} capacity {booth.capacity}")
    match booth.staffing {
      :officer(start, stint, rest) => {
        open = "open d{index} \{ wait {stint}m }"
        script.add("\nofficer o{index} at 00:0{start} \{ {open}; wait {rest}m; {open} }\n")
      }
      :automatic(downtimes) => {
        script.add(" automatic\n")
        for down in downtimes {
          script.add("outage d{index} from 00:0{down.from} to 00:0{down.from} + {down.length}m\n")
        }
      }
    }
  }

  for index, party in parties {
    script.add("traveler t{index} \{ {party.steps()} }\n")
    script.add("flight f{index} at 00:0{party.arrival} \{ 1 t{index} of {party.size} }\n")
  }

  script
}

// What becomes of one traveler. The times are in minutes.
data Fate { lines: List<Side> = [], booth: Int? = none, called: Int? = none, left: Int? = none }

// Those of a party who are moving together. Its members count from 0.
data Group { party: Int, members: List<Int> }

// One with no `line` is waiting for the family.
data Waiter { group: Group, line: Side?, since: Int, is_second_try: Bool = false }

type Duty = off(until: Int) | on(until: Int) | finishing | home | working | out
data Counter { booth: Booth, duty: Duty, stints: Int = 0, serving: List<(Group, Int)> = [] }

fn Counter.new(booth: Booth) -> Counter {
  Counter { booth, duty: if booth.staffing is :officer(start, _, _) { :off(start) } else { :out } }
}

fn Counter.is_open(self) -> Bool { @duty is :on(_) | :working }

fn Counter.room(self) -> Int {
  if @is_open() { @booth.capacity - @serving.size } else { 0 }
}

fn Counter.check_for_outage(edit self, now: Int) {
  :automatic(downtimes) = @booth.staffing else return
  is_out = downtimes.any(down => down.from <= now < down.from + down.length)
  @duty = if is_out { :out } else { :working }
}

fn Counter.open_if_due(edit self, now: Int) {
  :officer(_, stint, _) = @booth.staffing else return
  if @duty == :off(now) { @duty = :on(now + stint) }
}

fn Counter.close_if_due(edit self, now: Int) {
  :officer(_, _, rest) = @booth.staffing else return
  if @duty == :on(now) { @duty = :finishing }
  if @duty is :finishing and @serving.is_empty() {
    @stints += 1
    @duty = if @stints == 2 { :home } else { :off(now + rest) }
  }
}

type Model {
  parties: [Party],
  counters: List<Counter>,
  fates: List<List<Fate>>,  // by party, and then by member
  away: List<Int>,          // how many of each party have yet to come and regroup
  waiters: List<Waiter> = [],
  moved_at: List<Int> = [0, 0, 0],
  now: Int = 0,
}

fn Party.splits(self) -> Bool { @style is :split(_) and @size > 1 }

fn Model.choose(self, choice: Choice, avoided: Side?) -> Side {
  if choice is :line(side) { return side }

  staffed = Side.all.filter(side => @counters_for(side).any(counter => counter.is_open()))
  eligible = Side.all.filter(side => staffed.is_empty() or staffed.has(side))
  others = eligible.filter(side => side != avoided)
  candidates = if others.is_empty() { eligible } else { others }
  lengths = candidates.map(side => {
    people = @waiters.filter(waiter => waiter.line == side).sum(waiter => waiter.group.members.size)
    people - @counters_for(side).sum(counter => counter.room())
  })

  candidates[lengths.find_where(length => length == lengths.min()) else panic("one is the least")]
}

fn Model.counters_for(self, side: Side) -> List<Counter> {
  @counters.filter(counter => counter.booth.side == side or counter.booth.backup == side)
}

// `after` is the line that they've just given up on.
fn Model.join(edit self, group: Group, after: Side? = none) {
  party = @parties[group.party]
  side = @choose(if after is none { party.first } else { party.second }, after)
  for member in group.members { @fates[group.party][member].lines.push(side) }
  @waiters.push(Waiter { group, line: side, since: @now, is_second_try: after is not none })
}

fn Model.be_done_with_lines(edit self, group: Group) {
  if not @parties[group.party].splits() {
    for edit fate in @fates[group.party] { fate.left = @now }
    return
  }

  @waiters.push(Waiter { group, line: none, since: @now })
  @away[group.party] -= 1
  if @away[group.party] == 0 { @leave_together(group.party) }
}

fn Model.leave_together(edit self, party: Int) {
  while @waiters.find_where(each => each.line is none and each.group.party == party) is some(at) {
    @fates[party][@waiters.remove(at).group.members[0]].left = @now
  }
}

fn Model.call_from(edit self, side: Side?, booth: Int) {
  line = side else return
  while @counters[booth].room() > 0 {
    group = @waiters.remove(@waiters.find_where(waiter => waiter.line == line) else return).group
    until = @now + @parties[group.party].service + group.members[0]
    @counters[booth].serving.push((group, until))
    @moved_at[Int(line)] = @now
    for member in group.members {
      edit fate = @fates[group.party][member]
      fate = Fate { ..fate, booth, called: @now }
    }
  }
}

fn Limit.has_passed(self, since: Int, now: Int) -> Bool {
  match self {
    :unlimited => false
    :within(minutes) => now - since >= minutes
    :by(minute) => now >= minute
  }
}

fn Model.is_fed_up(self, waiter: Waiter) -> Bool {
  party = @parties[waiter.group.party]
  line =
    waiter.line else return party.style is :split(limit) and limit.has_passed(waiter.since, @now)

  party.limit.has_passed(waiter.since, @now)
    or (party.stall is some(stall) and @now - max(waiter.since, @moved_at[Int(line)]) >= stall)
}

fn Model.play_minute(edit self) {
  for edit counter in @counters { counter.check_for_outage(@now) }

  parties = @parties
  for index, party in parties {
    if party.arrival != @now or party.splits() { continue }
    @join(Group { party: index, members: List.filled_by(party.size, member => member) })
  }

  for booth in 0..@counters.size {
    while @counters[booth].serving.find_where(((_, until)) => until == @now) is some(at) {
      (group, _) = @counters[booth].serving.remove(at)
      @be_done_with_lines(group)
    }

    @counters[booth].close_if_due(@now)
  }

  for index, party in parties {
    if party.arrival != @now or not party.splits() { continue }
    for member in 0..party.size { @join(Group { party: index, members: [member] }) }
  }

  for edit counter in @counters { counter.open_if_due(@now) }

  loop {
    for booth in 0..@counters.size { @call_from(@counters[booth].booth.side, booth) }
    for booth in 0..@counters.size { @call_from(@counters[booth].booth.backup, booth) }

    in_a_line = @waiters.find_where(waiter => waiter.line is not none and @is_fed_up(waiter))
    fed_up = in_a_line else @waiters.find_where(waiter => @is_fed_up(waiter)) else break
    if @waiters[fed_up].line is none {
      @leave_together(@waiters[fed_up].group.party)
      continue
    }

    Waiter { group, line, is_second_try, .. } = @waiters.remove(fed_up)
    if is_second_try { @be_done_with_lines(group) } else { @join(group, after: line) }
  }
}

fn modeled_fates(booths: [Booth], parties: [Party]) -> List<Fate> {
  var model = Model {
    parties,
    counters: booths.map(booth => Counter(booth)),
    fates: parties.map(party => List.filled(party.size, Fate {})),
    away: parties.map(party => Int(party.size)),
  }

  for now in 0..=last_minute {
    model.now = now
    model.play_minute()
  }

  model.fates.flat_map(family => family)
}

fn compare(booths: [Booth], parties: [Party]) {
  day = play(script_for(booths, parties))
  var fates = day.people.map(_ => Fate {})
  for entry in day.journal {
    edit fate = fates[entry.person]
    match entry.event {
      :joined(line, _) => fate.lines.push(Side.all[line])
      :called(desk, _) => fate = Fate { ..fate, booth: desk.bank, called: entry.time / time.minute }
      else => {}
    }
  }

  for who, stay in day.census.stays { fates[who].left = stay.left.map(left => left / time.minute) }
  officers = booths.count(booth => booth.staffing is :officer(_, _, _))
  expect fates[officers..] == modeled_fates(booths, parties)
}

test "everyone lines up, is called and leaves as the model says" (
  booths: Booths,
  parties: Parties,
) {
  compare(booths, parties)
}

fn any_limit(edit rng: Rng) -> Limit {
  match rng.below(10) {
    0..=3 => :within(rng.below(9))
    4 => :by(rng.below(9))
    else => :unlimited
  }
}

fn any_downtimes(edit rng: Rng) -> Downtimes {
  List.filled_by(rng.below(5), _ => Downtime { from: rng.below(9), length: rng.below(5) })
}

// Generated lists tend to be short, and these halls are always crowded.
test "a crowded hall does as the model says" (seed: u32) {
  var rng = random.new(seed)
  has_gates = each(false, true)
  for _ in 0..5 {
    sides = rng.between(2, 3)
    booths = List.filled_by(3, _ => Booth {
      side: Side.all[rng.below(sides)],
      backup: if rng.chance(0.5) { Side.all[rng.below(sides)] } else { none },
      capacity: rng.between(1, 2),
      staffing: if has_gates and rng.chance(0.6) {
        :automatic(any_downtimes(edit rng))
      } else {
        :officer(rng.below(9), rng.between(1, 5), rng.between(1, 5))
      },
    })

    parties = List.filled_by(14, _ => Party {
      arrival: rng.below(9),
      size: [1, 1, 2, 3][rng.below(4)],
      style: if rng.chance(0.5) { :split(any_limit(edit rng)) } else { :together },
      first: if rng.chance(0.5) { :line(Side.all[rng.below(sides)]) } else { :shortest },
      second: if rng.chance(0.5) { :line(Side.all[rng.below(sides)]) } else { :shortest },
      service: rng.between(1, 5),
      limit: any_limit(edit rng),
      stall: if rng.chance(0.7) { rng.between(1, 5) } else { none },
    })

    compare(booths, parties)
  }
}
