// Why a command has no answer.
import ./script/source { Mistake, Source }

// Each case holds the message for the user.
pub type Failure = bad_script(Text) | bad_request(Text)

// Shows where the mistake is in the sources. Any remark follows, on a line of its own.
pub fn Failure.of(mistake: Mistake, sources: [Source], remark: Text? = none) -> Failure {
  shown = mistake.describe(sources)
  :bad_script(if remark is some(line) { "{shown}\n{line}" } else { shown })
}
