// A script and the clock agree about every time and duration, however it was worked out.
import random { Rng }
import ./stories { story }

// Few of these are a whole number of milliseconds, and the first is half-way between two.
fn made_up_duration(edit rng: Rng, can_draw: Bool, depth: Int = 2) -> Text {
  if depth == 0 { return "{rng.between(1, 999)}s" }

  inner = made_up_duration(edit rng, can_draw, depth - 1)
  match rng.below(if can_draw { 10 } else { 5 }) {
    0 => "({2 * rng.between(1, 99) + 1}s / 2000)"
    1 => "({inner} / {rng.between(3, 13)})"
    2 => "({rng.between(1, 199)}.7% * {inner})"
    3 => "({inner} + {made_up_duration(edit rng, can_draw, depth - 1)})"
    4 => "min({inner}, 1h / 7)"
    5 => "uniform(0s, {inner})"
    6 => "triangular(0s, {inner}, 1000h)"
    7 => "exponential({inner})"
    8 => "about(1m, {inner})"
    else => "pick({inner}, 1h / 7)"
  }
}

// How a value gets to the steps that use it.
type Route = written_out | variable | assigned | parameter | setting

// Returns what a traveler notes, when `steps` use VALUE.
fn notes(steps: Str, value: Str, value_type: Str, route: Route) -> List<Text> {
  named = steps.replace("VALUE", "x")
  traveler = match route {
    :written_out => "traveler t \{ {steps.replace("VALUE", value)} }"
    :variable => "traveler t \{ let x = {value}; {named} }"
    :assigned => "traveler t \{ let x = {value}; x = {value}; {named} }"
    :parameter => "routine r(x: {value_type}) \{ {named} }; traveler t \{ do r({value}) }"
    :setting => "setting x = {value}; traveler t \{ {named} }"
  }

  diary = story("{traveler}; flight F at 06:00 \{ 1 t }; stop at 9999:00", "F-1")
  diary.filter_map(line => line.split('"').get(1).map(note => "{note}"))
}

// A value that's written out twice would be drawn twice, and a setting can't be drawn.
fn Route.can_draw(self) -> Bool { self is not :written_out | :setting }

test "whoever waits until a time is then at exactly that time" (seed: u32, route: Route) {
  var rng = random.new(seed)
  duration = made_up_duration(edit rng, route.can_draw())
  moment = if route.can_draw() and rng.chance(0.3) {
    "uniform(06:00, 06:00 + {duration})"
  } else {
    "(06:00 + {duration})"
  }

  wait = each("wait until VALUE", "wait VALUE - now", "wait until false by VALUE")
  steps = "{wait}; wait VALUE - now; note now == VALUE, now < VALUE, now > VALUE"
  expect notes(steps, moment, "time", route) == ["true false false"]
}

test "whoever waits for a duration has then spent exactly that long" (seed: u32, route: Route) {
  var rng = random.new(seed)
  duration = made_up_duration(edit rng, route.can_draw())
  wait = each("wait VALUE", "wait until now + VALUE", "wait until false within VALUE")
  steps = """
    {wait}; note now - 06:00 == VALUE, now - 06:00 < VALUE, now - 06:00 > VALUE
    {wait}; note now == 06:00 + VALUE + VALUE
    """

  expect notes(steps, duration, "duration", route) == ["true false false", "true"]
}

test "a product isn't rounded part of the way through" {
  expect notes("note VALUE == 4h", "4h / 7 * 7", "duration", :written_out) == ["true"]
}
