// The operators, functions and words that an expression is made of.

// What an operation depends on, apart from its operands.
pub type Input = nothing | chance | clock | person | hall

// How a script writes an operation. Only a function or a word is looked up by its name.
pub type Form =
  | operator
  | function
  | word
  | clause  // inside another function's call, as in shortest(a, b except a)

pub table Operation | form: Form | input: Input {
  add               | :operator  | :nothing
  subtract          | :operator  | :nothing
  multiply          | :operator  | :nothing
  divide            | :operator  | :nothing
  negate            | :operator  | :nothing
  equal             | :operator  | :nothing
  unequal           | :operator  | :nothing
  less              | :operator  | :nothing
  at_most           | :operator  | :nothing
  greater           | :operator  | :nothing
  at_least          | :operator  | :nothing
  both              | :operator  | :nothing
  either            | :operator  | :nothing
  opposite          | :operator  | :nothing
  min               | :function  | :nothing
  max               | :function  | :nothing
  round             | :function  | :nothing
  chance            | :function  | :chance
  pick              | :function  | :chance
  uniform           | :function  | :chance
  triangular        | :function  | :chance
  exponential       | :function  | :chance
  about             | :function  | :chance
  waiting           | :function  | :hall
  staffed           | :function  | :hall
  crowd             | :function  | :hall
  shortest          | :function  | :hall
  shortest_except   | :clause    | :hall
  now               | :word      | :clock
  size              | :word      | :person
  member            | :word      | :person
}
