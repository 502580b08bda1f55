// The customs command. Only this module reads files or prints.
import cli
import io
import system
import ./commands/choices
import ./commands/compare { Plan }
import ./commands/search
import ./engine/simulation
import ./failure { Failure }
import ./output/diary
import ./output/report
import ./program { Program }
import ./script/compiler
import ./script/source { Mistake, Source, setting_sources }
import ./trial { Seeds }

// Simulates an airport customs hall, from scripts of its flights, travelers and officers.
data Options {
  command: Command,
  seed: Seed = 1,   // the same seed always gives the same day
  set: List<Text>,  // change one of the scripts' settings
}

type Command =
  | run(scripts: Scripts)               // report one day's waiting times and crowding
  | diary(who: Text, scripts: Scripts)  // print all that happens to one person, such as BA117-12
  | compare(scripts: Scripts, Compare)  // try staffing plans on the same travelers, over many days
  | search(scripts: Scripts, Search)    // find the cheapest settings that meet the scripts' targets

data Compare {
  plans: Scripts,   // a script to add to the others. Give this once for each plan
  days: Days = 20,  // how many days to try, with one seed after another
}

data Search {
  vary: Ranges,     // a setting, and the whole numbers to try. Give this once for each setting
  days: Days = 20,  // how many days to try, with one seed after another
  meet: Days?,      // on how many of them every target has to be met, if not all
} where (meet else days) <= days, "--meet can't be more than the number of days"

type Days = u32 where it >= 1
type Ranges = List<Text> where it.size > 0
type Scripts = List<cli.File> where it.size > 0
type Seed = u32

Options is cli.Cli { command as "COMMAND", set as "--set NAME=VALUE" }
Compare is cli.Cli { plans as "-p --plan FILE" }
Search is cli.Cli { vary as "--vary NAME=LOW..HIGH" }

// A pipe only gives its text once, so a command reads all of its scripts through one of these. It
// keeps each pipe's text by device and inode, since /dev/stdin and /dev/fd/0 are the same pipe.
type Reader { pipes: Map<(Int, Int), Text> = Map() }

fn Reader.text(edit self, path: Path) -> Text {
  if io.stat(path) is some(stat) and stat.kind is not :file {
    return @pipes.get_or_insert_by((stat.device, stat.inode), () => io.read_text(path))
  }

  io.read_text(path)
}

fn Reader.source(edit self, file: cli.File) -> Source {
  text = @text(file.path()) catch e { fail Failure.bad_request("{e}") }
  Source { name: file.text(), text }
}

fn Reader.sources(edit self, files: [cli.File]) -> List<Source> { files.map(file => @source(file)) }

// Compiles the sources for `work`, and shows where any mistake is, whenever it's found.
fn with_program<T: Owned>(sources: [Source], work: fn(Program) -> T fails Mistake) -> T {
  work(compiler.compile(sources)) catch mistake { fail Failure.of(mistake, sources) }
}

fn answer(options: Options) -> Text {
  var reader = Reader {}

  // The command line's settings come last, so they win over those in any file.
  settings = setting_sources("--set", options.set)
  match options.command {
    :run(scripts) => with_program(reader.sources(scripts) + settings, program => {
      report.text(program, simulation.run(program, options.seed, :nobody))
    })
    :diary(who, scripts) => with_program(reader.sources(scripts) + settings, program => {
      diary.text(program, simulation.run(program, options.seed, :person(who)), who)
    }) else fail Failure.bad_request("nobody is named \"{who}\". {diary.naming}")
    :compare(scripts, request) => {
      common = reader.sources(scripts)
      plans = request.plans.map(file => Plan.new(common, reader.source(file)))
      compare.answer(plans, options.set, Seeds { first: options.seed, count: request.days })
    }
    :search(scripts, request) => {
      all = choices.list(request.vary, options.set) catch e { fail Failure.bad_request(e.message) }
      seeds = Seeds { first: options.seed, count: request.days }
      search.answer(all, reader.sources(scripts) + settings, seeds, request.meet else request.days)
    }
  }
}

fn main() -> u8 {
  claim never uses files except [Reader.text]

  options = cli.read<Options>("customs") catch e { return cli.report(e) }
  output = answer(options) catch failure {
    match failure {
      :bad_script(message) => {
        io.print_error(message)
        return 1
      }
      :bad_request(message) => return io.report(2, "customs: {system.unquoted_line(message)}")
    }
  }

  io.with_stdout(add => add(output)) catch e {
    return io.report(3, "customs: the output is incomplete: {e}")
  }

  0
}
