// Helpers for the tests in this folder, which run the real main on a simulated machine.
import server/scenarios { CommandResult, run_command }
import /src/main

// Runs `scene` on a machine that has just these scripts. Each is a file's name and its text.
pub fn with_scripts(scripts: [(Str, Str)], scene: fn()) {
  disk = scripts.map(((name, text)) => (name, text.bytes))
  scenarios.run(main.main, autostart: false, files: disk, scene)
}

// The command has to succeed, and print just this.
pub fn expect_output(scripts: [(Str, Str)], command: Str, stdout: Str) {
  with_scripts(scripts, () => {
    expect run_command(command) == CommandResult { exit_code: 0, stdout }
  })
}

// Returns the words of the first row that has this label.
pub fn row_of(output: Str, label: Str) -> List<Text> {
  row = output.lines().first_where(line => line.contains(label)) else panic("the row is there")
  row.words().map(word => "{word}")
}

pub type FewDays = Int where 1 <= it <= 5
