// The scripts in examples/, and the commands that README.md shows for them.
import server/scenarios { run_command }
import /src/main

const examples = embed "../../examples/"
const readme: [u8] = embed "../../README.md"

fn with_examples(scene: fn()) {
  disk = examples.map(((name, bytes)) => (name[..], bytes[..]))
  scenarios.run(main.main, autostart: false, files: disk, scene)
}

test "the examples run, with each plan, and empty the hall" with scenarios {
  with_examples(() => {
    plan = each("fixed.hall", "on_call.hall", "gates_down.hall")
    result = run_command("run terminal.hall morning.hall {plan} --set load=10%")
    expect result.exit_code == 0 and result.stdout.contains(" left + 0 still in the hall")
  })
}

test "the example of an outage is the fixed plan in all else" with scenarios {
  with_examples(() => {
    run = "run terminal.hall morning.hall --set load=10%"
    fixed = run_command("{run} fixed.hall")
    expect run_command("{run} gates_down.hall --set down=0m") == fixed
    expect run_command("{run} gates_down.hall") != fixed
  })
}

const small_hall: [u8] = embed "../../examples/small.hall"

test "README.md shows small.hall as it is" {
  expect readme.utf8_lossy().contains("```\n{small_hall.utf8_lossy()}```")
}

test "README.md's other commands run, and print what's shown below them" with scenarios {
  set_time_limit(120s)
  prefix = "    ../tmp/customs "
  text = readme.utf8_lossy()
  commands = text.lines().filter_map(line => line.strip_prefix(prefix))
  command = each(commands.filter(line => not line.starts_with("search ")))
  with_examples(() => {
    result = run_command(command)
    expect result.exit_code == 0
    expect text.contains("{command}\n\n```\n{result.stdout}```")
      == text.contains("{command}\n\n```")
  })
}

test "the search in README.md prints what's shown there" with scenarios {
  set_time_limit(120s)
  text = readme.utf8_lossy()
  (_, some(rest)) = text.cut_text("../tmp/customs search ") else panic("it has a search")
  (arguments, _) = rest.cut('\n')
  with_examples(() => {
    result = run_command("search {arguments}")
    expect result.exit_code == 0 and text.contains("{arguments}\n\n```\n{result.stdout}```")
  })
}
