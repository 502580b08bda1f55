// Compiles scripts to a Program, in one pass over each declaration.
part routines, statements, waiting

import random
import /src/cap { Cap }
import /src/expression/expression { Expression }
import /src/expression/value { Type }
import /src/outages { Outage, Outages }
import /src/program {
  Action, Bank, Flight, Formula, Group, Instruction, Kind, Limit, Patience, Piece, Program, Target,
  Team,
}
import ./cursor { Cursor }
import ./formulas { Context, Parser, Typed }
import ./lexer { Token }
import ./scope { Meaning, Scope, Variable }
import ./source { Mistake, Place, Source }

// Declarations are compiled in this order, so that it doesn't matter which file each is in.
type Declaration =
  | area
  | line
  | set
  | setting
  | stop
  | desk
  | routine
  | traveler
  | officer
  | flight
  | target
  | outage

// A `set`, with the position of its value's first token.
type Override { name: Token, value_at: Size }

type Compiler {
  input: Cursor,
  scope: Scope = Scope.new(),
  program: Program = Program {},
  next_slot: Size = 0,
  overrides: List<Override> = [],  // those whose setting hasn't been compiled yet
  routines: List<Routine> = [],
  outages: Map<Size, List<Outage>> = Map(),  // by bank
  demands: Demands = Demands {},
  around: Around = Around {},
  desks: Size = 0,  // how many have been declared so far
  officers: Size = 0,
}
  claim @program.banks.sum(bank => bank.count) == @desks <= Cap.desks.most
  claim @program.teams.sum(team => team.count) == @officers <= Cap.officers.most

pub fn compile(sources: [Source]) -> Program {
  claim if succeeds {
    result.banks.sum(bank => bank.count) <= 100_000
      and result.teams.sum(team => team.count) <= 100_000
  }

  tokens = tokens_of(sources)
  var compiler = Compiler { input: Cursor { tokens } }
  declarations = find_declarations(tokens).sorted_by(((each, _)) => Int(each))

  // A setting can name a desk, and a desk can use a setting, so the desks get their names first.
  for bank, (_, at) in declarations.filter(((each, _)) => each is :desk) {
    compiler.input.at = at + 1
    _ = compiler.declare_name(:constant(:thing(bank), :desk))
  }

  for (declaration, at) in declarations {
    compiler.input.at = at
    compiler.declaration(declaration) catch TooDeep(_) {
      fail Mistake { place: compiler.input.place(), message: "these steps are nested too deeply" }
    }
  }

  if compiler.overrides.first() is some(unused) {
    fail unused.name.mistake("no setting is named \"{unused.name.text}\"")
  }

  for bank, declared in compiler.outages {
    compiler.program.banks[bank].outages = Outages.of(declared)
  }

  take compiler.program
}

// Returns the names of the settings without working them out, which may take a `set` to succeed.
pub fn setting_names(sources: [Source]) -> List<Text> {
  tokens = tokens_of(sources)
  find_declarations(tokens)
    .filter(((each, _)) => each is :setting)
    .map(((_, at)) => tokens[at + 1].text)
}

fn tokens_of(sources: [Source]) -> List<Token> {
  var tokens = List<Token>()
  for index, source in sources { tokens.append(lexer.tokenize(source.text, index)) }
  tokens
}

// Returns each declaration, with the position of its first token.
fn find_declarations(tokens: [Token]) -> List<(Declaration, Size)> {
  var found = List<(Declaration, Size)>(), braces = List<Place>(), begins_line = true
  for at, token in tokens {
    ends_line = token.kind is :end_of_line | :end_of_file
    if begins_line and braces.is_empty() and not ends_line {
      declaration = Declaration.from_name(token.text) else {
        known = Declaration.all.map(each => each.name).join(", ")
        fail Cursor { tokens, at }.expected("a declaration ({known})")
      }

      found.push((declaration, at))
    }

    if token.text == "\{" { braces.push(token.place) }
    if token.text == "}" and braces.pop() is none { fail token.mistake("this closes nothing") }
    if token.kind is :end_of_file and braces.last() is some(place) {
      fail Mistake { place, message: "this is never closed" }
    }

    begins_line = ends_line
  }

  found
}

fn Compiler.declaration(edit self, declaration: Declaration) {
  keyword = @input.next()
  match declaration {
    :set => return @set()
    :setting => @setting()
    :stop => @stop(keyword)
    :area => @area()
    :line => @line()
    :desk => @desk()
    :routine => @routine()
    :traveler => @traveler()
    :officer => @officer()
    :flight => @flight()
    :target => @target()
    :outage => @outage(keyword)
  }

  @input.end_line()
}

// set NAME = VALUE
//
// The value is read later, along with the setting that gives its type.
fn Compiler.set(edit self) {
  name = @input.word("a setting")
  @input.demand("=")
  @overrides.push(Override { name, value_at: @input.at })
}

// setting NAME = VALUE
fn Compiler.setting(edit self) {
  name = @name_to_declare()
  @input.demand("=")
  place = @input.place()
  Typed { expression, value_type, .. } = @any_expression(:fixed)
  var formula = Formula { expression, place }
  end = @input.at
  for override in @overrides.filter(each => each.name.text == name.text) {
    @input.at = override.value_at
    formula = @formula(value_type, :fixed)
    @input.end_line()
  }

  @input.at = end
  @overrides.retain(each => each.name.text != name.text)
  @scope.declare(name.text, :constant(formula.fixed(value => value), value_type))
}

// stop at TIME
fn Compiler.stop(edit self, keyword: Token) {
  if @program.stop is not none { fail keyword.mistake("the run already has a time to stop") }

  @input.demand("at")
  @program.stop = @formula(:time, :fixed).fixed(value => value.as_milliseconds())
}

// area NAME
fn Compiler.area(edit self) {
  name = @declare_name(:constant(:thing(@program.areas.size), :area))
  @program.areas.push(name.text)
}

// line NAME
fn Compiler.line(edit self) {
  name = @declare_name(:constant(:thing(@program.lines.size), :line))
  @program.lines.push(name.text)
}

// desk NAME [count COUNT] serves LINE, ... [capacity COUNT] [automatic]
fn Compiler.desk(edit self) {
  name = @input.next()
  count = @how_many(name, :desks, @desks)
  @input.demand("serves")
  lines = @lines()
  capacity =
    @optional_number("capacity").map(number => number.fixed(value => value.as_count(1))) else 1
  is_automatic = @input.eat("automatic")
  @program.banks.push(Bank { name: name.text, count, capacity, lines, is_automatic })
  @desks += count
}

// LINE, ...
fn Compiler.lines(edit self) -> List<Size> {
  var lines = List<Size>()
  while lines.is_empty() or @input.eat(",") {
    lines.push(@formula(:line, :fixed).fixed(value => value.as_thing()))
  }

  lines
}

// [count COUNT]
fn Compiler.how_many(edit self, name: Token, cap: Cap, so_far: Size) -> Size {
  var unused = random.new(0)
  cap.draw_count(so_far, @optional_number("count"), 0, edit unused)
    else fail cap.exceeded(name.text, name.place)
}

// Returns the number after a keyword, or none if the keyword isn't there.
fn Compiler.optional_number(edit self, keyword: Str) -> Formula? {
  if @input.eat(keyword) { @formula(:number, :fixed) } else { none }
}

// traveler NAME { STEPS }
fn Compiler.traveler(edit self) {
  name = @declare_name(:kind(@program.kinds.size))
  entry = @process(:traveler, name.place)
  @program.kinds.push(Kind { name: name.text, entry })
}

// officer NAME [count COUNT] at TIME { STEPS }
fn Compiler.officer(edit self) {
  name = @declare_name(:officer)
  count = @how_many(name, :officers, @officers)
  @input.demand("at")
  start = @formula(:time, :timetable)
  entry = @process(:officer, name.place)
  @program.teams.push(Team { name: name.text, count, start, entry })
  @officers += count
}

// flight NAME at TIME [over DURATION] [bags after DURATION] { COUNT KIND [of SIZE] ... }
fn Compiler.flight(edit self) {
  name = @declare_name(:flight)
  @input.demand("at")
  landing = @formula(:time, :timetable)
  unloading = if @input.eat("over") { @formula(:duration, :timetable) } else { none }
  var bags: Formula? = none
  if @input.eat("bags") {
    @input.demand("after")
    bags = @formula(:duration, :timetable)
  }

  var flight = Flight { name: name.text, place: name.place, landing, unloading, bags, groups: [] }
  @input.demand("\{")
  while @input.has_line_in_block() {
    flight.groups.push(@group())
    @input.end_line()
  }

  @program.flights.push(flight)
}

fn Compiler.group(edit self) -> Group {
  count = @formula(:number, :timetable)
  kind = @kind()
  size = if @input.eat("of") { @formula(:number, :timetable) } else { none }
  Group { kind, count, size }
}

fn Compiler.kind(edit self) -> Size {
  name = @input.word("a kind of traveler")
  some(:kind(kind)) =
    @scope.meaning(name.text) else fail name.mistake("no kind of traveler is named \"{name.text}\"")
  kind
}

// KIND, ...
fn Compiler.kinds(edit self) -> List<Size> {
  var kinds: List<Size> = [@kind()]
  while @input.eat(",") { kinds.push(@kind()) }
  kinds
}

// target NAME = SHARE [of KIND, ...] within DURATION [in LINE, ...]
fn Compiler.target(edit self) {
  name = @declare_name(:target)
  @input.demand("=")
  share = @formula(:number, :fixed).fixed(value => value.as_share())
  kinds = if @input.eat("of") { @kinds() } else { none }
  @input.demand("within")
  within = @formula(:duration, :fixed).fixed(value => value.as_milliseconds())
  lines = if @input.eat("in") { @lines() } else { none }
  @program.targets.push(Target { name: name.text, share, kinds, within, lines })
}

// outage DESK from TIME to TIME
fn Compiler.outage(edit self, keyword: Token) {
  desk = @formula(:desk, :fixed)
  bank = desk.fixed(value => value.as_thing())
  if not @program.banks[bank].is_automatic {
    name = @program.banks[bank].name
    message = "{name} needs an officer, and only an automatic desk can have an outage"
    fail Mistake { place: desk.place, message }
  }

  @input.demand("from")
  from = @formula(:time, :fixed).fixed(value => value.as_milliseconds())
  @input.demand("to")
  to = @formula(:time, :fixed).fixed(value => value.as_milliseconds())
  if to < from {
    message = "this outage ends before it begins"
    fail Mistake { place: keyword.place, message, is_in_value: true }
  }

  @outages.get_or_insert(bank, []).push(Outage { from, to })
}

// Reads a declaration's name, and gives it this meaning at once.
fn Compiler.declare_name(edit self, meaning: Meaning) -> Token {
  name = @name_to_declare()
  @scope.declare(name.text, meaning)
  name
}

// Reads a declaration's name, but leaves it without a meaning. A setting or a routine only gets one
// at its end, so that it can't use itself.
fn Compiler.name_to_declare(edit self) -> Token {
  name = @input.word("a name")
  @scope.check_free_to_declare(name)
  name
}

// Reads the name of a new variable or parameter, which `new_variable` brings into scope.
fn Compiler.name_for_variable(edit self) -> Token {
  name = @input.word("a name")
  @scope.check_free_for_variable(name)
  name
}

fn Compiler.any_expression(edit self, context: Context) -> Typed {
  Parser { scope: @scope, context }.parse(edit @input)
}

fn Compiler.formula(edit self, wanted: Type, context: Context) -> Formula {
  place = @input.place()
  typed = @any_expression(context)
  if typed.value_type != wanted {
    message = "expected {wanted.phrase}, but this is {typed.value_type.phrase}"
    fail Mistake { place, message }
  }

  Formula { expression: take typed.expression, place }
}
