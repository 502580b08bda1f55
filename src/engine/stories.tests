// Helpers for tests that run a script and read what happened.
import /src/script/samples { compiled }
import /src/time
import ./simulation { Day }

pub fn play(script: Str, seed: Int = 1) -> Day {
  simulation.run(compiled(script), seed, :everybody)
}

// Returns someone's diary, with a line for each entry.
pub fn story(script: Str, name: Str, seed: Int = 1) -> List<Text> {
  program = compiled(script)
  day = simulation.run(program, seed, :person(name))
  day.journal.map(entry => "{time.to_second(entry.time)} {entry.event.describe(program)}")
}

// Returns the message with which the script is refused, or its run is stopped.
pub fn complaint(script: Str) -> Text {
  _ = play(script) catch e { return e.message }
  "accepted"
}
