// A set of scripts after compiling. The steps of every traveler are in one list of instructions,
// so a process can be put aside as just a position in that list and its variables.
import random
import ./expression { BadValue, Expression, Scene, Type, Value }
import ./script/source { Mistake, Place }

pub data Program {
  code: List<Instruction> = [],
  kinds: List<Kind> = [],
  flights: List<Flight> = [],
  stop: Int? = none,
}

// An expression outside the code, with the place to blame if it has no value.
pub data Formula { expression: Expression, place: Place }

// A kind of traveler, whose steps begin at `entry`.
pub data Kind { name: Text, entry: Size }

pub data Flight {
  name: Text,
  landing: Formula,
  unloading: Formula?,  // how long the parties take to get off
  groups: List<Group>,
}

// `count` parties of one kind. Each draws its own size, which is 1 if there's no formula.
pub data Group { kind: Size, count: Formula, size: Formula? }

pub data Instruction { action: Action, place: Place }

pub type Action =
  | assign(slot: Size, Expression)
  | jump(target: Size)
  | jump_unless(Expression, target: Size)
  | start_count(slot: Size, times: Expression)
  | count_down(slot: Size, exit: Size)
  | pause(duration: Expression)
  | pause_until(time: Expression)
  | note(List<Piece>)
  | leave

pub type Piece = words(Text) | value(Expression, Type)

// Works out a formula that doesn't depend on the run, apart from what it draws.
pub fn Formula.draw<T: Owned>(
  self,
  edit rng: random.Rng,
  convert: fn(Value) -> T fails BadValue,
) -> T {
  convert(@expression.evaluate(Scene {}, edit rng)) catch e {
    fail Mistake { place: @place, message: e.message }
  }
}

// Works out a formula that draws nothing.
pub fn Formula.fixed<T: Owned>(self, convert: fn(Value) -> T fails BadValue) -> T {
  var unused = random.new(0)
  @draw(edit unused, convert)
}
