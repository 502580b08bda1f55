// Compiles the steps of a process.
part of compiler

// Whose steps are being compiled.
table Actor | phrase: Str {
  traveler  | "a traveler"
  officer   | "an officer"
}

// What surrounds the step that's being compiled.
type Around {
  is_at_desk: Bool = false,
  retry: Size? = none,       // the wait to go back to, unless that would jump out of a block
  split_slot: Size? = none,  // the first variable that was made inside the `split` block
}

// What the steps so far need of whoever takes them. A routine's are checked wherever it's called.
type Demands { actor: Actor? = none, no_desk: Bool = false, whole_family: Bool = false }

// Returns where the process begins.
fn Compiler.process(edit self, actor: Actor, place: Place) -> Size {
  @demands = Demands { actor }
  entry = @here()
  first_slot = @next_slot
  @block()
  @emit(:leave, place)
  @next_slot = first_slot
  entry
}

fn Compiler.block(edit self) {
  outer_variables = @scope.variable_count()
  @input.demand("\{")
  while @input.has_line_in_block() {
    @statement()
    @input.end_line()
  }

  @scope.keep_first_variables(outer_variables)
}

fn Compiler.block_within(edit self, around: Around) {
  outer = replace(edit @around, around)
  @block()
  @around = outer
}

fn Compiler.statement(edit self) {
  max_depth 200

  keyword = @input.word("a step")
  place = keyword.place
  match keyword.text {
    "let" => @variable(place)
    "if" => @branch(place)
    "while" => @while_loop(place)
    "repeat" => @repeat_loop(place)
    "do" => @call()
    "wait" => @wait(place)
    "enter" => @enter(keyword)
    "claim" => @claim_desk(keyword)
    "open" => @open_desk(keyword)
    "collect" => @collect_bags(keyword)
    "split" => @split(keyword)
    "retry" => @retry(keyword)
    "note" => @note(place)
    "leave" => @emit(:leave, place)
    else => @assignment(keyword)
  }
}

// let NAME = VALUE
fn Compiler.variable(edit self, place: Place) {
  name = @name_for_variable()
  @input.demand("=")
  value = @any_expression(:process)
  variable = @new_variable(name, value.value_type)
  @emit(:assign(variable.slot, value.expression), place)
}

// NAME = VALUE
fn Compiler.assignment(edit self, name: Token) {
  if not @input.eat("=") { fail name.mistake("\"{name.text}\" isn't a step") }

  Variable { slot, value_type } = @scope.variable(name.text)
    else fail name.mistake("\"{name.text}\" isn't a variable, which \"let\" makes")
  if @around.split_slot is some(first_own) and slot < first_own {
    fail name.mistake(
      "\"{name.text}\" belongs to the whole family, so can't change while it's split"
    )
  }

  @emit(:assign(slot, @expression(value_type)), name.place)
}

// if TEST { STEPS } [else if TEST { STEPS }]... [else { STEPS }]
fn Compiler.branch(edit self, place: Place) {
  var exits = List<Size>()
  loop {
    test_place = @input.place()
    test = @expression(:test)
    fork = @reserve(test_place)
    @block()
    has_else = @input.eat_continuing("else")
    if has_else { exits.push(@reserve(place)) }
    @fill(fork, :jump_unless(test, @here()))
    if not has_else { break }
    if @input.eat("if") { continue }

    @block()
    break
  }

  for exit in exits { @fill(exit, :jump(@here())) }
}

// while TEST { STEPS }
fn Compiler.while_loop(edit self, place: Place) {
  test = @expression(:test)
  top = @reserve(place)
  @block()
  @emit(:jump(top), place)
  @fill(top, :jump_unless(test, @here()))
}

// repeat [COUNT] { STEPS }
fn Compiler.repeat_loop(edit self, place: Place) {
  if @input.sees("\{") {
    top = @here()
    @block()
    return @emit(:jump(top), place)
  }

  slot = @new_slot()
  @emit(:start_count(slot, @expression(:number)), place)
  top = @reserve(place)
  @block()
  @emit(:jump(top), place)
  @fill(top, :count_down(slot, @here()))
}

// enter AREA
fn Compiler.enter(edit self, keyword: Token) {
  @need_actor(:traveler, keyword)
  @emit(:enter(@expression(:area)), keyword.place)
}

fn Compiler.need_actor(edit self, needed: Actor, step: Token) {
  if @demands.actor is some(actor) and actor != needed {
    fail step.mistake("only {needed.phrase} can do this")
  }

  @demands.actor = needed
}

// Two people who each held a desk and waited for another could wait for each other forever.
fn Compiler.need_no_desk(edit self, step: Token) {
  if @around.is_at_desk { fail step.mistake("this can't be done while at a desk") }

  @demands.no_desk = true
}

fn Compiler.need_whole_family(edit self, step: Token) {
  if @around.split_slot is not none { fail step.mistake("the family has already split up") }

  @demands.whole_family = true
}

// note "WORDS", VALUE, ...
fn Compiler.note(edit self, place: Place) {
  var pieces = List<Piece>()
  while pieces.is_empty() or @input.eat(",") {
    if @input.peek().kind is :quoted {
      pieces.push(:words(@input.next().text.trim_chars("\"")))
    } else {
      value = @any_expression(:process)
      pieces.push(:value(value.expression, value.value_type))
    }
  }

  @emit(:note(pieces), place)
}

fn Compiler.expression(edit self, wanted: Type) -> Expression {
  @formula(wanted, :process).expression
}

fn Compiler.new_slot(edit self) -> Size {
  @next_slot += 1
  @next_slot - 1
}

fn Compiler.new_variable(edit self, name: Token, value_type: Type) -> Variable {
  variable = Variable { slot: @new_slot(), value_type }
  @scope.add_variable(name.text, variable)
  variable
}

fn Compiler.here(self) -> Size { @program.code.size }

fn Compiler.emit(edit self, take action: Action, place: Place) {
  @program.code.push(Instruction { action, place })
}

// Leaves room for an instruction that points to code which hasn't been compiled yet.
fn Compiler.reserve(edit self, place: Place) -> Size {
  at = @here()
  @emit(:jump(at), place)
  at
}

fn Compiler.fill(edit self, reserved_at: Size, take action: Action) {
  @program.code[reserved_at].action = action
}
