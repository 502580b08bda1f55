// A set of scripts after compiling. The steps of every process are in one list of instructions,
// so a process can be put aside as just a position in that list and its variables.
import random
import ./desk { Capacity }
import ./expression/expression { Expression, Scene }
import ./expression/value { BadValue, Share, Type, Value }
import ./outages { Outages }
import ./script/source { Mistake, Place }

pub data Program {
  code: List<Instruction> = [],
  areas: List<Text> = [],
  lines: List<Text> = [],
  banks: List<Bank> = [],
  kinds: List<Kind> = [],
  flights: List<Flight> = [],
  teams: List<Team> = [],
  targets: List<Target> = [],
  stop: Int? = none,
}

// An expression outside the code, with the place to blame if it has no value.
pub data Formula { expression: Expression, place: Place }

// Desks that are all alike. Each calls from the first of its lines that has anyone in it.
pub data Bank {
  name: Text,
  count: Size,
  capacity: Capacity,
  lines: List<Size>,
  is_automatic: Bool,
  outages: Outages = Outages.new(),  // Only automatic desks have any.
}

pub fn Program.banks_serving(self, line: Size) -> List<Size> {
  List.filled_by(@banks.size, bank => Size(bank)).filter(bank => @banks[bank].lines.has(line))
}

pub data DeskId { bank: Size, number: Size }

pub fn Program.desk_name(self, desk: DeskId) -> Text {
  bank = @banks[desk.bank]
  numbered(bank.name, desk.number, bank.count)
}

// Names one of several things that were declared together, such as booth-2.
pub fn numbered(name: Str, index: Size, count: Size) -> Text {
  if count == 1 { name } else { "{name}-{index + 1}" }
}

// A kind of traveler, whose steps begin at `entry`.
pub data Kind { name: Text, entry: Size }

pub data Flight {
  name: Text,
  place: Place,
  landing: Formula,
  unloading: Formula?,  // how long the parties take to get off
  bags: Formula?,       // how long after the landing a traveler's bags come out
  groups: List<Group>,
}

// `count` parties of one kind. Each draws its own size, which is 1 if there's no formula.
pub data Group { kind: Size, count: Formula, size: Formula? }

// Officers who follow the same steps.
pub data Team { name: Text, count: Size, start: Formula, entry: Size }

// A promise that a share of people spend no longer than `within` in lines. If `kinds` or `lines` is
// none, it covers them all.
pub data Target { name: Text, share: Share, kinds: List<Size>?, within: Int, lines: List<Size>? }

pub data Instruction { action: Action, place: Place }

pub type Action =
  | assign(slot: Size, Expression)
  | jump(target: Size)
  | jump_unless(Expression, target: Size)
  | start_count(slot: Size, times: Expression)
  | count_down(slot: Size, exit: Size)
  | call(entry: Size)
  | end_routine
  | pause(duration: Expression)
  | pause_until(time: Expression)
  | note(List<Piece>)
  | enter(area: Expression)
  | leave
  | claim_desk(line: Expression, Patience)
  | release_desk
  | open_desk(bank: Expression, Patience)
  | close_desk
  | collect_bags(Patience)
  | wait_for_condition(test: Expression, Patience)
  | split
  | regroup(Patience)

// When to give up on a wait, and the step to go on from if so. `stall` is how long to put up with a
// line that doesn't move.
pub data Patience { limit: Limit, stall: Expression?, otherwise: Size }

pub type Limit = unlimited | within(duration: Expression) | by(time: Expression)

pub type Piece = words(Text) | value(Expression, Type)

// Works out a formula that doesn't depend on the run, apart from what it draws.
pub fn Formula.draw<T: Owned>(
  self,
  edit rng: random.Rng,
  convert: fn(Value) -> T fails BadValue,
) -> T {
  convert(@expression.evaluate(Scene {}, edit rng)) catch e {
    fail Mistake { place: @place, message: e.message, is_in_value: true }
  }
}

// Works out a formula that draws nothing.
pub fn Formula.fixed<T: Owned>(self, convert: fn(Value) -> T fails BadValue) -> T {
  var unused = random.new(0)
  @draw(edit unused, convert)
}
