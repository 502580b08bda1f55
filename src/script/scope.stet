// What each name means at the point that the compiler has reached, and which names are still free.
import /src/expression/value { Type, Value }
import ./lexer { Token }

// The words that can't be names. The language's others, such as `target`, `in`, `outage`, `from`
// and `to`, are known by where they stand. Adding one here would break every script that has it as
// a name.
const reserved: List<Text> = [
  "and", "at", "by", "claim", "collect", "do", "else", "enter", "except", "false", "if", "leave",
  "let", "member", "not", "note", "now", "of", "open", "or", "over", "regroup", "repeat", "retry",
  "size", "split", "true", "unless", "until", "wait", "while", "within",
]

// What a declared name stands for.
pub type Meaning = constant(Value, Type) | kind(Size) | routine(Size) | flight | officer | target

// A `let`, or a routine's parameter.
pub data Variable { slot: Size, value_type: Type }

// Variables are kept apart from the declared names, since one can share its name with anything that
// isn't a value.
pub type Scope {
  declared: Map<Text, Meaning>,
  variables: Map<Text, Variable>,  // oldest first, so the innermost block's are last
}

pub fn Scope.new() -> Scope { Scope { declared: Map(), variables: Map() } }

pub fn Scope.meaning(self, name: Str) -> read Meaning? { @declared.get(name) }

pub fn Scope.variable(self, name: Str) -> read Variable? { @variables.get(name) }

// No two declarations can have the same name.
pub fn Scope.check_free_to_declare(self, name: Token) {
  check_free(name, is_taken: @declared.has(name.text))
}

// A variable can't hide another variable or a constant. Every constant is declared before any steps
// are compiled, so the scripts' order can't matter.
pub fn Scope.check_free_for_variable(self, name: Token) {
  is_constant = @declared.get(name.text) is some(:constant(_, _))
  check_free(name, is_taken: is_constant or @variables.has(name.text))
}

fn check_free(name: Token, is_taken: Bool) {
  if reserved.has(name.text) {
    fail name.mistake("\"{name.text}\" is a word of the language")
  }

  if is_taken {
    fail name.mistake("something is already named \"{name.text}\"")
  }
}

pub fn Scope.declare(edit self, name: Str, meaning: Meaning) { @declared[name] = meaning }

pub fn Scope.add_variable(edit self, name: Str, variable: Variable) { @variables[name] = variable }

pub fn Scope.variable_count(self) -> Size { @variables.size }

// Ends a block, by forgetting the variables that were added since there were this many.
pub fn Scope.keep_first_variables(edit self, count: Size) {
  // Removing any entry but the last would change the order of the rest.
  while @variables.size > count {
    newest = copy @variables.key_at(@variables.size - 1)
    @variables.swap_remove(newest)
  }
}

test "a block's variables end with it, and the outer ones stay" {
  var scope = Scope.new()
  for slot, name in ["a", "b", "c", "d"] {
    scope.add_variable(name, Variable { slot, value_type: :number })
  }

  scope.keep_first_variables(2)
  scope.add_variable("d", Variable { slot: 4, value_type: :time })
  expect ["a", "b", "c", "d"].map(name => scope.variable(name)?.slot) == [0, 1, none, 4]
  scope.keep_first_variables(1)
  expect ["a", "b", "c", "d"].map(name => scope.variable(name)?.slot) == [0, none, none, none]
}
