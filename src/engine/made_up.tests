// Makes up scripts that use the whole language. Just before each wait, a script notes the terms of
// that wait, so that its diaries say when it should end.
import random { Rng }
import /src/outages { Outage }
import /src/program { Program }
import /src/script/samples { compiled }
import /src/time

// What a made-up script can `wait until`.
pub table Test | formula: Str {
  room         | "crowd(x) < 3 + size"
  staffed      | "staffed(booth) >= member"
  quiet        | "waiting(a) == 0"
  gate_open    | "staffed(gate) > 0"
}

pub data Terms { within: Int?, by: Int?, stall: Int?, test: Test?, has_else: Bool }

// Each `else` block begins with this note.
pub const giving_up = "gives up"

// Reads a note such as "terms within 3 stall 2", whose times are in minutes.
pub fn read_terms(note: Str) -> Terms {
  Terms {
    within: number_after(note, "within").map(minutes => minutes * time.minute),
    by: number_after(note, "by").map(minutes => minutes * time.minute),
    stall: number_after(note, "stall").map(minutes => minutes * time.minute),
    test: number_after(note, "test").map(index => Test.all[index]),
    has_else: note.ends_with("else"),
  }
}

fn number_after(note: Str, word: Str) -> Int? {
  words = note.words().list()
  words[(try words.find(word)) + 1].to_int()
}

// The pieces of script that give one wait its terms.
data Clause {
  declare: Text = "",
  redraw: Text = "",
  note: Text = `note "terms"`,
  words: Text = "",  // what follows the wait itself
}

type Author { rng: Rng, variables: Int = 0 }

// Durations are a few whole minutes, so that many things happen in the same instant.
fn Author.minutes(edit self) -> Text { "pick(0m, {@rng.below(3)}m, {@rng.below(6)}m)" }

fn Author.limit(edit self) -> Clause {
  if @rng.chance(0.25) {
    minute = @rng.between(2, 30)
    return Clause { note: "note \"terms by {minute}\"", words: "by 00:{minute.zero_pad(2)}" }
  }

  @variables += 1
  rarely_long = "pick({@minutes()}, {if @rng.chance(0.1) { "30h" } else { @minutes() }})"
  redraw = "limit{@variables} = {rarely_long}"
  duration = "(limit{@variables} + (member - 1) * {@rng.below(2)}m)"
  Clause {
    declare: "let {redraw}",
    redraw,
    note: "note \"terms within\", {duration} / 1m",
    words: "within {duration}",
  }
}

fn Clause.unless_stalled(self, minutes: Int) -> Clause {
  Clause {
    ..self,
    note: "{@note}, \"stall {minutes}\"",
    words: "{@words} unless stalled {minutes}m",
  }
}

fn Clause.until(self, test: Test) -> Clause {
  Clause { ..self, note: "{@note}, \"test {Int(test)}\"", words: "{test.formula} {@words}" }
}

fn Clause.wait(self, step: Str, block: Str = "") -> Text {
  "{@declare}; {@note}; {step} {@words} {block}"
}

fn Clause.with_else(self) -> Clause { Clause { ..self, note: "{@note}, \"else\"" } }

fn Clause.wait_or_else(self, step: Str, block: Str, otherwise: Str) -> Text {
  clause = @with_else()
  retry = "if chance(50%) \{ {@redraw}; {clause.note}; retry }"
  "{clause.wait(step, block)} else \{ note \"{giving_up}\"; {retry}; if true {otherwise} }"
}

fn Clause.regroup(self, apart: Str) -> Text {
  "{@declare}; split \{ if true {apart}; {@note} } regroup {@words}"
}

fn Clause.regroup_or_else(self, apart: Str, otherwise: Str) -> Text {
  "{@with_else().regroup(apart)} else \{ note \"{giving_up}\"; if true {otherwise} }"
}

fn Author.traveler_steps(edit self, depth: Int, is_split: Bool) -> Text {
  var steps = "\{\n"
  for _ in 0..depth {
    line = ["a", "b", "pick(a, b, c)", "shortest(a, b, c except a)"][@rng.below(4)]
    join = "claim {line}"
    service = "\{ wait {@minutes()}; if chance(5%) \{ leave } }"
    kind = @rng.below(12)
    inner = @traveler_steps(depth / 2, is_split or kind >= 9)
    patient = Clause {}
    limit = @limit()
    stall = @rng.between(1, 3)
    test = Test.all[@rng.below(Test.all.size)]
    steps.add(match kind {
      0 => "enter pick(x, y); wait {@minutes()}"
      1 => patient.wait(join, service)
      2 => limit.wait_or_else(join, service, inner)
      3 => limit.unless_stalled(stall).wait_or_else(join, service, inner)
      4 => patient.unless_stalled(stall).wait_or_else(join, service, inner)
      5 => patient.wait("collect bags")
      6 => limit.wait_or_else("collect bags", "", inner)
      7 => limit.until(test).wait_or_else("wait until", "", inner)
      9 if not is_split => patient.regroup(inner)
      10 | 11 if not is_split => limit.regroup_or_else(inner, inner)
      else => "if chance(10%) \{ leave } else {inner}"
    })

    steps.add("\n")
  }

  steps + "}"
}

// Returns the places, the staff and the flights, which is all but the kinds of traveler.
fn Author.setting(edit self) -> Text {
  lull = @limit().until(:quiet).wait("wait until")
  stint = "\{ wait 1m; {lull}; if chance(5%) \{ leave } }"
  open = "open pick(booth, kiosk)"
  shift = match @rng.below(5) {
    0 => Clause {}.wait(open, stint)
    1 | 2 => @limit().wait(open, stint)
    else => @limit().wait_or_else(open, stint, "\{ }")
  }

  """
    area x; area y; line a; line b; line c
    desk booth count 2 serves a, b capacity {@rng.between(1, 3)}
    desk kiosk serves b, c capacity {@rng.between(1, 2)}
    desk gate count {@rng.below(2)} serves c, a automatic
    officer team count 4 at 00:00 + {@minutes()} \{
      repeat {@rng.between(1, 9)} \{
        {shift}
        wait {@minutes()}
      }
    }
    flight F at 00:00 bags after 3 * {@minutes()} \{ 6 t of pick(1, 2, 4); 6 u of 3 }
    flight G at 00:04 bags after 5m \{ 8 t; 4 u of pick(1, 2) }

    """
}

// The gate's outages, as they're declared. They often overlap, touch or are empty.
pub fn outages(seed: Int) -> List<Outage> {
  var rng = random.stream(seed, 1)
  List.filled_by(rng.below(6), _ => {
    from = rng.below(20) * time.minute
    length = if rng.chance(0.1) { 30 * time.hour } else { rng.below(6) * time.minute }
    Outage { from, to: from + length }
  })
}

pub fn is_out(outages: [Outage], now: Int) -> Bool {
  outages.any(outage => outage.from <= now < outage.to)
}

// Returns the times between two others at which an outage begins or ends, in order.
pub fn outage_times(outages: [Outage], after: Int, before: Int) -> List<Int> {
  times = outages.map(outage => outage.from) + outages.map(outage => outage.to)
  times.filter(at => after < at < before).sorted()
}

pub fn program(seed: Int) -> Program {
  var author = Author { rng: random.new(seed) }
  failures = outages(seed).map(outage => {
    "outage gate from {time.to_minute(outage.from)} to {time.to_minute(outage.to)}"
  })

  compiled("""
    {author.setting()}
    {failures.join("; ")}
    traveler t {author.traveler_steps(5, false)}
    traveler u {author.traveler_steps(4, false)}
    {if author.rng.chance(0.3) { "stop at 00:12" } else { "" }}
    """)
}

// The same people as in `program`, who do nothing but collect their own bags.
pub fn bags_only(seed: Int) -> Program {
  var author = Author { rng: random.new(seed) }
  steps = `{ split { collect bags } regroup }`
  compiled("{author.setting()}traveler t {steps}; traveler u {steps}")
}
