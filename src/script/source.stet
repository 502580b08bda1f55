// The text of the scripts, and messages that point into it.
import scan
import unicode

pub data Source { name: Text, text: Text }

// Makes a script of each NAME=VALUE that was given to a command-line option.
pub fn setting_sources(option: Str, settings: [Text]) -> List<Source> {
  settings.map(setting => Source { name: option, text: "set {setting}" })
}

// A byte offset in one of a run's sources.
pub data Place { source: Size, offset: Size }

// Something wrong with a script, found either as it's read or as it runs.
pub data Mistake {
  place: Place,
  message: Text,
  is_in_value: Bool = false,  // and not in the wording, so it may depend on the settings
}

// Returns the place as FILE:LINE:COLUMN.
pub fn Place.describe(self, sources: [Source]) -> Text {
  source = sources[@source]
  position = scan.position(source.text, @offset)
  "{source.name}:{position.line}:{position.column}"
}

// Returns the message, followed by the script's line with a mark under the place.
pub fn Mistake.describe(self, sources: [Source]) -> Text {
  text = sources[@place.source].text
  start = (text[..@place.offset].find_last('\n') else -1) + 1
  (line, _) = text[start..].cut('\n')
  before = text[start..@place.offset].replace("\t", " ")
  shown = line.replace("\t", " ")
  mark = " ".repeat(unicode.display_width(before)) + "^"
  "{@place.describe(sources)}: {@message}\n  {shown.trim_end()}\n  {mark}"
}

test "a mistake is shown under its line" {
  sources = [Source { name: "a.hall", text: "one\r\n\tJosé two\r\nthree" }]
  mistake = Mistake { place: Place { source: 0, offset: 12 }, message: "no" }
  expect mistake.describe(sources) == "a.hall:2:7: no\n   José two\n        ^"
}
