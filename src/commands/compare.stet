// Tries each staffing plan on the same days.
import /src/failure { Failure }
import /src/output/comparison
import /src/script/compiler
import /src/script/source { Source, setting_sources }
import /src/trial { Seeds }
import ./choices

// A plan's sources begin with the scripts that all the plans share.
pub type Plan { name: Text, sources: List<Source>, setting_names: List<Text> }

pub fn Plan.new(common: [Source], own: Source) -> Plan {
  sources = common + [own]
  setting_names = compiler.setting_names(sources) catch mistake {
    fail Failure.of(mistake, sources)
  }

  Plan { name: own.name, sources, setting_names }
}

// `setting` is NAME=VALUE.
fn Plan.has(self, setting: Str) -> Bool { @setting_names.has(choices.setting_name(setting)) }

// `settings` is what was given to `--set`.
pub fn answer(plans: [Plan], settings: [Text], seeds: Seeds) -> Text {
  trials = plans.map(plan => {
    // One that no plan has is left in, for the compiler to refuse.
    applied = settings.filter(setting => {
      plan.has(setting) or not plans.any(other => other.has(setting))
    })

    sources = plan.sources + setting_sources("--set", applied)
    program = compiler.compile(sources) catch mistake { fail Failure.of(mistake, sources) }
    trial.run(plan.name, program, sources, seeds, :full)
  })

  comparison.text(trials, seeds.count)
}
