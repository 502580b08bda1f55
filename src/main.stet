// The customs command. Only this module reads files or prints.
import cli
import io
import system
import ./choices { Choice }
import ./engine/simulation
import ./failure { Failure }
import ./output/comparison
import ./output/diary
import ./output/report
import ./output/search
import ./program { Program }
import ./script/compiler
import ./script/source { Mistake, Source }
import ./trial { Seeds, Trial }

// Simulates an airport customs hall, from scripts of its flights, travelers and officers.
data Options {
  command: Command,
  seed: Seed = 1,   // the same seed always gives the same day
  set: List<Text>,  // change one of the scripts' settings
}

type Command =
  | run(scripts: Scripts)               // report one day's waiting times and crowding
  | diary(who: Text, scripts: Scripts)  // print all that happens to one person, such as BA117-12
  | compare(scripts: Scripts, Compare)  // try staffing plans on the same travelers, over many days
  | search(scripts: Scripts, Search)    // find the cheapest settings that meet the scripts' targets

data Compare {
  plans: Scripts,   // a script to add to the others. Give this once for each plan
  days: Days = 20,  // how many days to try, with one seed after another
}

data Search {
  vary: Ranges,     // a setting, and the whole numbers to try. Give this once for each setting
  days: Days = 20,  // how many days to try, with one seed after another
  meet: Days?,      // on how many of them every target has to be met, if not all
} where (meet else days) <= days, "--meet can't be more than the number of days"

type Days = u32 where it >= 1
type Ranges = List<Text> where it.size > 0
type Scripts = List<cli.File> where it.size > 0
type Seed = u32

Options is cli.Cli { command as "COMMAND", set as "--set NAME=VALUE" }
Compare is cli.Cli { plans as "-p --plan FILE" }
Search is cli.Cli { vary as "--vary NAME=LOW..HIGH" }

// A pipe only gives its text once, so a command reads all of its scripts through one of these. It
// keeps each pipe's text by device and inode, since /dev/stdin and /dev/fd/0 are the same pipe.
type Reader { pipes: Map<(Int, Int), Text> = Map() }

fn Reader.text(edit self, path: Path) -> Text {
  if io.stat(path) is some(stat) and stat.kind is not :file {
    return @pipes.get_or_insert_by((stat.device, stat.inode), () => io.read_text(path))
  }

  io.read_text(path)
}

fn Reader.source(edit self, file: cli.File) -> Source {
  text = @text(file.path()) catch e { fail Failure.bad_request("{e}") }
  Source { name: file.text(), text }
}

// The command line's settings come last, so they win over those in any file.
fn read_sources(files: [cli.File], settings: [Text]) -> List<Source> {
  var reader = Reader {}
  files.map(file => reader.source(file)) + setting_sources("--set", settings)
}

fn setting_sources(option: Str, settings: [Text]) -> List<Source> {
  settings.map(setting => Source { name: option, text: "set {setting}" })
}

// Compiles the sources for `work`, and shows where any mistake is, whenever it's found.
fn with_program<T: Owned>(sources: [Source], work: fn(Program) -> T fails Mistake | Failure) -> T {
  work(compiler.compile(sources)) catch Mistake(mistake) { fail Failure.of(mistake, sources) }
}

fn answer(options: Options) -> Text {
  match options.command {
    :run(scripts) => with_program(read_sources(scripts, options.set), program => {
      report.text(program, simulation.run(program, options.seed, :nobody))
    })
    :diary(who, scripts) => with_program(read_sources(scripts, options.set), program => {
      diary.text(program, simulation.run(program, options.seed, :person(who)), who)
    }) else fail Failure.bad_request("nobody is named \"{who}\". {diary.naming}")
    :compare(scripts, request) => compare(scripts, request, options)
    :search(scripts, request) => search_choices(scripts, request, options)
  }
}

// A plan's sources begin with the scripts that all the plans share.
type Plan { name: Text, sources: List<Source>, setting_names: List<Text> }

fn Plan.new(common: [Source], own: Source) -> Plan {
  sources = common + [own]
  setting_names = compiler.setting_names(sources) catch mistake {
    fail Failure.of(mistake, sources)
  }

  Plan { name: own.name, sources, setting_names }
}

// `setting` is NAME=VALUE.
fn Plan.has(self, setting: Str) -> Bool { @setting_names.has(choices.setting_name(setting)) }

fn compare(scripts: [cli.File], request: Compare, options: Options) -> Text {
  var reader = Reader {}
  common = scripts.map(file => reader.source(file))
  plans = request.plans.map(file => Plan.new(common, reader.source(file)))
  seeds = Seeds { first: options.seed, count: request.days }
  trials = plans.map(plan => {
    // One that no plan has is left in, for the compiler to refuse.
    settings = options.set.filter(setting => {
      plan.has(setting) or not plans.any(other => other.has(setting))
    })

    sources = plan.sources + setting_sources("--set", settings)
    with_program(sources, program => trial.run(plan.name, program, sources, seeds, :full))
  })

  comparison.text(trials, request.days)
}

fn search_choices(scripts: [cli.File], request: Search, options: Options) -> Text {
  all = choices.list(request.vary, options.set) catch e { fail Failure.bad_request(e.message) }
  sources = read_sources(scripts, options.set)
  seeds = Seeds { first: options.seed, count: request.days }
  candidates = all.map(choice => try_choice(choice, sources, seeds))
  search.text(candidates, request.days, request.meet else request.days)
}

fn try_choice(choice: Choice, common: [Source], seeds: Seeds) -> Trial {
  sources = common + setting_sources("--vary", choice.settings)
  label = choice.label()
  program = compiler.compile(sources) catch mistake {
    remark: Text? = if mistake.place.source >= common.size {
      "Only a setting that's a number can be varied."
    } else if mistake.is_in_value {
      trial.occasion(label, seeds.first)
    } else {
      none
    }

    fail Failure.of(mistake, sources, remark)
  }

  check_searchable(program)
  trial.run(label, program, sources, seeds, :totals)
}

// Without a time to stop, a choice that ended the run early would be charged for less duty.
fn check_searchable(program: Program) {
  var missing = List<Str>()
  if program.targets.is_empty() { missing.push(`"target"`) }
  if program.stop is none { missing.push(`"stop at"`) }
  if not missing.is_empty() {
    fail Failure.bad_script("customs: can't search scripts that have no {missing.join(" and no ")}")
  }
}

fn main() -> u8 {
  claim never uses files except [Reader.text]

  options = cli.read<Options>("customs") catch e { return cli.report(e) }
  output = answer(options) catch failure {
    match failure {
      :bad_script(message) => {
        io.print_error(message)
        return 1
      }
      :bad_request(message) => return io.report(2, "customs: {system.unquoted_line(message)}")
    }
  }

  io.with_stdout(add => add(output)) catch e {
    return io.report(3, "customs: the output is incomplete: {e}")
  }

  0
}
