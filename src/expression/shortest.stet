// The rule by which `shortest` chooses a line.
import /src/hall { Hall }
import ./value { Value }

spec fn is_staffed(hall: Hall, line: Value) -> Bool {
  line is :thing(index) and hall.has_open_desk(index)
}

// A tie goes to the line that's listed first.
pub fn shortest(hall: Hall, lines: [Value], avoided: Value?) -> Value {
  claim lines.has(result)

  // Nobody is sent to a line with no open desk while a listed line has one.
  claim if lines.any(line => is_staffed(hall, line)) { is_staffed(hall, result) }

  // The avoided line only beats one that has no open desk, and only if it has one itself.
  claim every other in lines {
    if result == avoided and other != result {
      is_staffed(hall, result) and not is_staffed(hall, other)
    }
  }

  lines.min_by(line => {
    (is_unstaffed, length) = hall.prospect(line.as_thing())
    (is_unstaffed, line == avoided, length)
  }) else panic("a call has an operand")
}
