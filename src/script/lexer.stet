// Splits a script into tokens.
import scan
import unicode
import /src/time
import ./source { Mistake, Place }

pub type Kind =
  | word
  | symbol
  | quoted  // The token's text includes its quotes.
  | number(F64)
  | duration(F64)  // milliseconds
  | time(F64)      // milliseconds since midnight
  | end_of_line    // a line break or a semicolon
  | end_of_file

pub data Token { kind: Kind, text: Text, place: Place }

pub fn Token.mistake(self, message: Str) -> Mistake { Mistake { place: @place, message } }

const digits = ascii_set("0123456789")
const number_bytes = ascii_set("0123456789.")
const blanks = ascii_set(" \t\r")

// A symbol comes before any other that it begins with.
const symbols: List<Text> = [
  "==",
  "!=",
  "<=",
  ">=",
  "<",
  ">",
  "=",
  "+",
  "-",
  "*",
  "/",
  "(",
  ")",
  "\{",
  "}",
  ",",
  ":",
]

table Unit | milliseconds: Int {
  s        | time.second
  m        | time.minute
  h        | time.hour
}

// The last token is always an `end_of_file`. A line break inside parentheses is skipped.
pub fn tokenize(text: Str, source: Size) -> List<Token> {
  var input = scan.new(text), tokens = List<Token>(), open_parentheses = 0
  _ = input.eat("\u{feff}")
  loop {
    input.skip_while(blanks)
    if input.eat("#") { _ = input.eat_until('\n') }
    if open_parentheses > 0 and input.eat("\n") { continue }

    place = Place { source, offset: input.offset() }
    kind = read_token(edit input, place)
    spelling = input.text_since(place.offset)
    tokens.push(Token { kind, text: spelling, place })
    if kind is :end_of_file { return tokens }
    if spelling == "(" { open_parentheses += 1 }
    if spelling == ")" { open_parentheses -= 1 }
  }
}

fn is_in_name(c: Char) -> Bool { unicode.is_letter(c) or c.is_digit() or c == '_' }

fn read_token(edit input: scan.Scanner, place: Place) -> Kind {
  first = input.peek() else return :end_of_file
  if input.eat("\n") or input.eat(";") { return :end_of_line }
  if first.is_digit() { return read_quantity(edit input, place) }
  if not input.eat_chars_while(is_in_name).is_empty() { return :word }

  if input.eat("\"") {
    _ = input.eat_chars_while(c => c != '"' and c != '\n')
    if not input.eat("\"") {
      fail Mistake { place, message: "this quote is never closed" }
    }

    return :quoted
  }

  for symbol in symbols {
    if input.eat(symbol) { return :symbol }
  }

  fail Mistake { place, message: "\"{first}\" has no meaning in a script" }
}

// Reads 3, 2.5, 30%, 90s, 1h30m or 06:40.
fn read_quantity(edit input: scan.Scanner, place: Place) -> Kind {
  amount = read_number(edit input, place)
  if input.eat("%") { return :number(amount / 100.0) }
  if input.eat(":") { return read_time(edit input, amount, place) }
  if not (input.peek() is some(c) and is_in_name(c)) { return :number(amount) }

  var total = amount * read_unit(edit input, place)
  while input.peek() is some(next) and next.is_digit() {
    total += read_number(edit input, place) * read_unit(edit input, place)
  }

  :duration(on_the_clock(total, place))
}

fn read_number(edit input: scan.Scanner, place: Place) -> F64 {
  if input.eat_while(number_bytes).to_float() is some(number) and number.is_finite() {
    return number
  }

  fail Mistake { place, message: "this isn't a number" }
}

fn read_unit(edit input: scan.Scanner, place: Place) -> F64 {
  unit = Unit.from_name(input.eat_chars_while(unicode.is_letter))
    else fail Mistake { place, message: "write a duration as 90s, 5m, 2h or 1h30m" }
  F64(unit.milliseconds)
}

// Reads what follows the hours and their colon.
fn read_time(edit input: scan.Scanner, hours: F64, place: Place) -> Kind {
  minutes = read_sixtieths(edit input)
  seconds = if input.eat(":") { read_sixtieths(edit input) } else { 0 }
  if hours == hours.floor() and minutes is some(m) and seconds is some(s) {
    past_the_hour = m * time.minute + s * time.second
    return :time(on_the_clock(hours * F64(time.hour) + F64(past_the_hour), place))
  }

  fail Mistake { place, message: "write a time as 06:40 or 06:40:30" }
}

fn read_sixtieths(edit input: scan.Scanner) -> Int? {
  text = input.eat_while(digits)
  if text.size == 2 and text.to_int() is some(number) and number < 60 { number } else { none }
}

fn on_the_clock(milliseconds: F64, place: Place) -> F64 {
  F64(time.from_float(milliseconds) else fail Mistake { place, message: "this is too large" })
}
