fn spellings(text: Str) -> List<Text> { tokenize(text, 0).map(token => token.text) }
fn first_kind(text: Str) -> Kind { tokenize(text, 0)[0].kind }

fn lexing_mistake(text: Str) -> Text {
  _ = tokenize(text, 0) catch e { return "{e.place.offset}: {e.message}" }
  "none"
}

test "each kind of token" {
  expect first_kind("2.5") == :number(2.5)
  expect first_kind("30%") == :number(0.3)
  expect first_kind("1.5m") == :duration(90_000.0)
  expect first_kind("1h30m5s") == :duration(5_405_000.0)
  expect first_kind("06:40") == :time(24_000_000.0)
  expect first_kind("25:00:01") == :time(90_001_000.0)
  expect first_kind("José_2") == :word
  expect first_kind(`"a # b"`) == :quoted
  expect first_kind("# note") == :end_of_file
}

test "comments, and line breaks inside parentheses, are skipped" {
  expect spellings("a<=f(1, # one\n 2) # done\r\nb;c")
    == ["a", "<=", "f", "(", "1", ",", "2", ")", "\n", "b", ";", "c", ""]
}

test lexing_mistake {
  "wait 5min"      => "5: write a duration as 90s, 5m, 2h or 1h30m"
  "1h30"           => "0: write a duration as 90s, 5m, 2h or 1h30m"
  "at 6:60"        => "3: write a time as 06:40 or 06:40:30"
  "6:5"            => "0: write a time as 06:40 or 06:40:30"
  "6.5:00"         => "0: write a time as 06:40 or 06:40:30"
  "1.2.3"          => "0: this isn't a number"
  "9999999999999h" => "0: this is too large"
  "note \"a\nb\""  => "5: this quote is never closed"
  "a & b"          => "2: \"&\" has no meaning in a script"
}
