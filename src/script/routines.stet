// Compiles routines, which are steps that several scripts share.
//
// A routine can only call those that come before it, so none is ever running twice in one process.
// That lets each keep its variables in slots of its own.
part of compiler

type Routine { entry: Size, parameters: List<Variable>, demands: Demands }

// routine NAME [(NAME: TYPE, ...)] { STEPS }
fn Compiler.routine(edit self) {
  name = @name_to_declare()
  var parameters = List<Variable>()
  if @input.eat("(") {
    while parameters.is_empty() or @input.eat(",") { parameters.push(@parameter()) }
    @input.demand(")")
  }

  entry = @here()
  @demands = Demands {}
  @block()
  @emit(:end_routine, name.place)
  @scope.keep_first_variables(0)
  @scope.declare(name.text, :routine(@routines.size))
  @routines.push(Routine { entry, parameters, demands: @demands })
}

fn Compiler.parameter(edit self) -> Variable {
  name = @name_for_variable()
  @input.demand(":")
  value_type = Type.from_name(@input.peek().text) else {
    known = Type.all.map(each => each.name).join(", ")
    fail @input.expected("a type ({known})")
  }

  _ = @input.next()
  @new_variable(name, value_type)
}

// do NAME [(VALUE, ...)]
fn Compiler.call(edit self) {
  name = @input.word("a routine")
  some(:routine(index)) = @scope.meaning(name.text) else fail name.mistake(
    "no routine is named \"{name.text}\", or it comes after the one that uses it"
  )

  routine = copy @routines[index]
  if routine.demands.actor is some(actor) { @need_actor(actor, name) }
  if routine.demands.no_desk { @need_no_desk(name) }
  if routine.demands.whole_family { @need_whole_family(name) }

  for position, parameter in routine.parameters {
    @input.demand(if position == 0 { "(" } else { "," })
    place = @input.place()
    @emit(:assign(parameter.slot, @expression(parameter.value_type)), place)
  }

  if not routine.parameters.is_empty() { @input.demand(")") }
  @emit(:call(routine.entry), name.place)
}
