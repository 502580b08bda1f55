// A script with a slip in it is either refused with a message, or runs. It never crashes the tool.
import ./engine/simulation
import ./output/report
import ./script/compiler
import ./script/lexer
import ./script/samples

const terminal: [u8] = embed "../examples/terminal.hall"
const plan: [u8] = embed "../examples/on_call.hall"
const flight = `flight F at 06:10 over 5m bags after 20m { 3 resident; 3 visitor; 2 family of 3 }`

type Slip = drop | repeat | replace(other: u16)

test "a script with one token wrong" (position: u16, slip: Slip) {
  whole = [try terminal.utf8(), try plan.utf8(), flight].join("\n")
  tokens = lexer.tokenize(whole, 0)

  // Generated numbers tend to be small, so they're spread over the script.
  token = tokens[Int(position) * 7919 % tokens.size]
  replacement: Text = match slip {
    :drop => ""
    :repeat => "{token.text} {token.text}"
    :replace(other) => tokens[Int(other) * 7919 % tokens.size].text
  }

  at = token.place.offset
  text = "{whole[..at]} {replacement} {whole[at + token.text.size..]}"
  sources = samples.sources([text])
  output = {
    program = compiler.compile(sources)
    report.text(program, simulation.run(program, 1, :everybody))
  } catch mistake {
    mistake.describe(sources)
  }

  expect output.starts_with("From ") or output.starts_with("test:")
}
