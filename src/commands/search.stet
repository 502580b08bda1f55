// Tries each of a search's choices on the same days.
import /src/failure { Failure }
import /src/output/ranking
import /src/program { Program }
import /src/script/compiler
import /src/script/source { Source, setting_sources }
import /src/trial { Seeds, Trial }
import ./choices { Choice }

pub fn answer(all: [Choice], common: [Source], seeds: Seeds, days_needed: Int) -> Text {
  ranking.text(all.map(choice => try_choice(choice, common, seeds)), seeds.count, days_needed)
}

fn try_choice(choice: Choice, common: [Source], seeds: Seeds) -> Trial {
  sources = common + setting_sources("--vary", choice.settings)
  label = choice.label()
  program = compiler.compile(sources) catch mistake {
    remark: Text? = if mistake.place.source >= common.size {
      "Only a setting that's a number can be varied."
    } else if mistake.is_in_value {
      trial.occasion(label, seeds.first)
    } else {
      none
    }

    fail Failure.of(mistake, sources, remark)
  }

  check_searchable(program)
  trial.run(label, program, sources, seeds, :totals)
}

// Without a time to stop, a choice that ended the run early would be charged for less duty.
fn check_searchable(program: Program) {
  var missing = List<Str>()
  if program.targets.is_empty() { missing.push(`"target"`) }
  if program.stop is none { missing.push(`"stop at"`) }
  if not missing.is_empty() {
    fail Failure.bad_script("customs: can't search scripts that have no {missing.join(" and no ")}")
  }
}
