// A position in a list of tokens.
import ./lexer { Token }
import ./source { Mistake, Place }

// The tokens end with an `end_of_file`, which the cursor never passes.
pub data Cursor { tokens: [Token], at: Size = 0 }

pub fn Cursor.peek(self) -> read Token { @tokens[@at] }

pub fn Cursor.place(self) -> Place { @peek().place }

pub fn Cursor.next(edit self) -> Token {
  token = @tokens[@at]
  if token.kind is not :end_of_file { @at += 1 }
  token
}

// Returns whether this word or symbol comes next.
pub fn Cursor.sees(self, text: Str) -> Bool { @peek().text == text }

pub fn Cursor.eat(edit self, text: Str) -> Bool {
  if not @sees(text) { return false }
  @at += 1
  true
}

// Like `eat`, but the word may be on a later line.
pub fn Cursor.eat_continuing(edit self, text: Str) -> Bool {
  start = @at
  @skip_empty_lines()
  if @eat(text) { return true }

  @at = start
  false
}

// Moves to the next line of a block, or else past its closing brace.
pub fn Cursor.has_line_in_block(edit self) -> Bool {
  @skip_empty_lines()
  not @eat("}")
}

fn Cursor.skip_empty_lines(edit self) {
  while @peek().kind is :end_of_line { @at += 1 }
}

// Fails if there's more on the line, other than a closing brace.
pub fn Cursor.end_line(self) {
  if @peek().kind is not :end_of_line | :end_of_file and not @sees("}") {
    fail @expected("the end of the line")
  }
}

pub fn Cursor.demand(edit self, text: Str) {
  if not @eat(text) { fail @expected("\"{text}\"") }
}

pub fn Cursor.word(edit self, wanted: Str) -> Token {
  if @peek().kind is not :word { fail @expected(wanted) }

  @next()
}

pub fn Cursor.expected(self, wanted: Str) -> Mistake {
  found: Text = match @peek().kind {
    :end_of_line => "the end of the line"
    :end_of_file => "the end of the file"
    :quoted => @peek().text
    else => "\"{@peek().text}\""
  }

  Mistake { place: @place(), message: "expected {wanted}, but found {found}" }
}
