// Turns the ranges that are given to `--vary` into the choices that a search tries.

const max_choices = 1000

// A NAME=VALUE for each setting that's varied.
pub data Choice { settings: List<Text> }

pub fn Choice.label(self) -> Text { @settings.join(" ") }

pub data BadRange { message: Text }

data Range { name: Text, low: Int, high: Int } where 0 <= low <= high

// Returns the name in NAME=VALUE.
pub fn setting_name(setting: Str) -> Str {
  (name, _) = setting.cut('=')
  name.trim()
}

// Returns every combination, with values rising and the last range changing fastest. `fixed` is
// what was given to `--set`.
pub fn list(varied: [Text], fixed: [Text]) -> List<Choice> {
  ranges = varied.map(text => read_range(text))
  var choices: List<Choice> = [Choice { settings: [] }]
  for at, range in ranges {
    if ranges[..at].any(earlier => earlier.name == range.name) {
      fail BadRange { message: "\"{range.name}\" is varied twice" }
    }

    if fixed.any(setting => setting_name(setting) == range.name) {
      fail BadRange { message: "\"{range.name}\" is given to both --vary and --set" }
    }

    if range.high - range.low >= max_choices / choices.size {
      fail BadRange { message: "a search can have at most {max_choices} choices" }
    }

    choices = choices.flat_map(choice => List.filled_by(range.high - range.low + 1, step => {
      Choice { settings: choice.settings + ["{range.name}={range.low + step}"] }
    }))
  }

  choices
}

fn read_range(text: Str) -> Range {
  name = setting_name(text)
  (low, high) = read_ends(text) else fail BadRange {
    message: "--vary {text} should be NAME=LOW..HIGH, with whole numbers from 0 up",
  }

  if low > high {
    fail BadRange { message: "--vary {text} needs its lower end first" }
  }

  Range { name, low, high }
}

fn read_ends(text: Str) -> (Int, Int)? {
  if setting_name(text).is_empty() { return none }

  (_, some(ends)) = text.cut('=') else return none
  (low, some(high)) = ends.cut_text("..") else return none
  (try whole_number(low), try whole_number(high))
}

fn whole_number(text: Str) -> Int? { Int.of(try text.trim().parse_digits(10)) }
