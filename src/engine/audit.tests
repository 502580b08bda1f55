// Runs made-up scripts that use the whole language, and checks the rules in NOTES.md against
// nothing but the diaries.
import random { Rng }
import /src/journal { Cause, Entry }
import /src/program { DeskId, Program }
import /src/script/compiler
import /src/script/source { Source }
import ./simulation { Day }

// Durations are a few whole minutes, so that many things happen in the same instant.
fn minutes(edit rng: Rng) -> Text { "pick(0m, {rng.below(3)}m, {rng.below(6)}m)" }

fn limit(edit rng: Rng) -> Text {
  if rng.chance(0.8) { "within {minutes(edit rng)}" } else { "by 00:{rng.between(10, 30)}" }
}

fn traveler_steps(edit rng: Rng, depth: Int, is_split: Bool) -> Text {
  var steps = "\{\n"
  for _ in 0..depth {
    line = ["a", "b", "pick(a, b, c)", "shortest(a, b, c except a)"][rng.below(4)]
    service = "\{ wait {minutes(edit rng)}; if chance(5%) \{ leave } }"
    kind = rng.below(9)
    inner = traveler_steps(edit rng, depth / 2, is_split or kind >= 7)
    again = "\{ if chance(50%) \{ retry }; if true {inner} }"
    steps.add(match kind {
      0 => "enter pick(x, y); wait {minutes(edit rng)}"
      1 => "claim {line} {service}"
      2 => "claim {line} {limit(edit rng)} {service} else {again}"
      3 => "claim {line} {limit(edit rng)} unless stalled 2m {service} else {again}"
      4 => "collect bags {limit(edit rng)} else {again}"
      5 => "wait until crowd(x) < 3 + size {limit(edit rng)} else {again}"
      7 if not is_split => "split {inner} regroup"
      8 if not is_split => "split {inner} regroup {limit(edit rng)} else {inner}"
      else => "if chance(10%) \{ leave } else {inner}"
    })

    steps.add("\n")
  }

  steps + "}"
}

fn made_up_program(seed: Int) -> Program {
  var rng = random.new(seed)
  text = """
    area x; area y; line a; line b; line c
    desk booth count 2 serves a, b capacity {rng.between(1, 3)}
    desk kiosk serves b, c capacity {rng.between(1, 2)}
    desk gate count {rng.below(2)} serves c, a automatic
    officer team count 4 at 00:00 + {minutes(edit rng)} \{
      repeat {rng.between(1, 9)} \{
        open pick(booth, kiosk) {limit(edit rng)} \{
          wait 1m; wait until waiting(a) == 0 within 5m; if chance(5%) \{ leave }
        }
        wait {minutes(edit rng)}
      }
    }
    traveler t {traveler_steps(edit rng, 5, false)}
    traveler u {traveler_steps(edit rng, 4, false)}
    flight F at 00:00 bags after 3 * {minutes(edit rng)} \{ 6 t of pick(1, 2, 4); 6 u of 3 }
    flight G at 00:04 bags after 5m \{ 8 t; 4 u of pick(1, 2) }
    {if rng.chance(0.3) { "stop at 00:12" } else { "" }}
    """

  compiler.compile([Source { name: "made up", text }])
}

// A party has one to four people, who each take up their share of this much of a desk.
const whole_party = 12

// The hall as the diaries tell it.
type Audit {
  program: read Program,
  inside: Set<Size> = Set(),
  party_sizes: Map<Size, Int> = Map(),
  waiting: Map<Size, Cause> = Map(),
  lines: List<List<Size>> = [[], [], []],
  areas: Map<Size, Size?> = Map(),
  open: Set<DeskId> = Set(),
  loads: Map<DeskId, Int> = Map(),
}

fn Audit.has_room(self, desk: DeskId) -> Bool {
  bank = @program.banks[desk.bank]
  (bank.is_automatic or @open.has(desk)) and (@loads.get(desk) else 0) < bank.capacity * whole_party
}

fn Audit.begin(edit self, person: Size, cause: Cause) {
  expect not @waiting.has(person)
  @waiting[person] = cause
}

// A second outcome would find no wait here.
fn Audit.end(edit self, person: Size) -> Cause {
  cause = @waiting.swap_remove(person) else panic("a wait ended that wasn't going on")
  if cause is :line(line) { @lines[line].retain(other => other != person) }
  cause
}

fn Audit.read(edit self, entry: Entry) {
  person = entry.person
  share = whole_party / (@party_sizes.get(person) else 1)
  match entry.event {
    :arrived(size) => {
      expect not @party_sizes.has(person) and @inside.add(person)
      @party_sizes[person] = size
    }
    :split_up => @party_sizes[person] = 1
    :regrouped(size) => @party_sizes[person] = size
    :left => {
      expect @inside.swap_remove(person) and not @waiting.has(person)
      _ = @areas.swap_remove(person)
    }
    :joined(line, ahead) => {
      expect ahead <= @lines[line].size
      @begin(person, :line(line))
      @lines[line].push(person)
    }
    :called(desk, _) => {
      some(:line(line)) = @waiting.get(person) else panic("someone was called from no line")
      expect @lines[line][0] == person and @program.banks[desk.bank].lines.has(line)
      expect @has_room(desk)
      _ = @end(person)
      @loads.get_or_insert(desk, 0) += share
    }
    :released(desk) => @loads.get_or_insert(desk, 0) -= share
    :began_waiting(cause) => @begin(person, cause)
    :finished_waiting(cause, _) | :gave_up(cause, _, _) => expect @end(person) == cause
    :opened(desk) => expect @end(person) == :desk(desk.bank) and @open.add(desk)
    :closing(desk) => expect @open.swap_remove(desk)
    :closed(desk) => {
      _ = @open.swap_remove(desk)
      expect (@loads.get(desk) else 0) == 0
    }
    :paused(_) | :went_off_duty => expect not @waiting.has(person)
    :entered(area) => @areas[person] = area
    :noted(_) | :came_on_duty | :calls(_, _) => {}
  }
}

fn Audit.check_end_of_instant(self, day: Day, now: Int) {
  expect day.hall.crowd.peak(now, now).level == @inside.size
  expect day.hall.in_lines.peak(now, now).level == @lines.sum(line => line.size)
  for area, gauge in day.hall.areas {
    expect gauge.peak(now, now).level == @areas.count((_, place) => place == area)
  }

  for bank, plan in @program.banks {
    for number in 0..plan.count {
      if @has_room(DeskId { bank, number }) {
        expect plan.lines.all(line => @lines[line].is_empty())
      }
    }
  }

  for line, people in @lines {
    expect day.hall.lines[line].length.peak(now, now).level == people.size
  }
}

test "the diaries of any script keep the rules" (seed: u32) {
  program = made_up_program(seed)
  day = simulation.run(program, seed, :everybody)
  var audit = Audit { program }
  for index, entry in day.journal {
    audit.read(entry)
    next = day.journal.get(index + 1)?.time else day.end
    expect next >= entry.time
    if next > entry.time { audit.check_end_of_instant(day, entry.time) }
  }

  audit.check_end_of_instant(day, day.end)
  expect day.census.inside == audit.inside.size
  expect day.census.arrivals == audit.party_sizes.size
  expect day.census.departures == day.journal.count(entry => entry.event is :left)

  // Only a line with no desk left can hold anyone for good, along with the family who wait for
  // them.
  if day.ending is :stuck {
    expect audit.inside.all(person => audit.waiting.has(person))
    expect audit.lines.any(line => not line.is_empty())
  }

  for line, state in day.hall.lines {
    joined = day.journal.count(entry => entry.event is :joined(which, _) and which == line)
    expect state.tally.met + state.tally.gave_up + state.tally.cut_short == joined
    expect state.tally.cut_short == audit.lines[line].size
  }
}

test "reading a diary doesn't change the day" (seed: u32, chosen: u8) {
  program = made_up_program(seed)
  watched = simulation.run(program, seed, :everybody)
  expect simulation.run(program, seed, :nobody).census.stays == watched.census.stays

  who = Int(chosen) % watched.people.size
  expect simulation.run(program, seed, :person(watched.people[who].name)).journal
    == watched.journal.filter(entry => entry.person == who)
}
