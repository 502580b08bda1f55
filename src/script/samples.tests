// Helpers for tests that write their scripts as text.
import /src/program { Program }
import ./compiler
import ./source { Source }

// Makes a file of each text. They're all named "test".
pub fn sources(texts: [Text]) -> List<Source> { texts.map(text => Source { name: "test", text }) }

pub fn compiled(script: Str) -> Program { compiler.compile(sources(["{script}"])) }

// Returns a script in which one traveler, F-1, arrives at 06:00 and takes these steps.
pub fn alone(steps: Str) -> Text { "traveler t \{\n{steps}\n}\nflight F at 06:00 \{ 1 t }" }
