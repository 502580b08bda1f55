// A setting can hold any type of value, and declarations can be in any order.
import random
import /src/engine/stories { story }
import /src/expression { Type }

// Each value is written as a note prints it.
table two_values(value_type: Type) -> (Str, Str) {
  :number   => ("1", "2.5")
  :duration => ("1m", "2h")
  :time     => ("06:00:00", "07:30:15")
  :test     => ("true", "false")
  :line     => ("north", "south")
  :desk     => ("gate", "booth")
  :area     => ("stairs", "belt")
}

test "a setting holds any type of value, wherever it and the value are declared" (seed: u32) {
  (usual, other) = two_values(each(Type.all))
  is_set = each(false, true)
  var declarations: List<Text> = [
    "setting chosen = {usual}",
    if is_set { "set chosen = {other}" } else { "" },
    "setting gates = 2; setting queue = south; setting post = booth",
    "area stairs",
    "area belt",
    "line north",
    "line south",
    "desk gate count gates serves north automatic",
    "desk booth serves queue",
    `routine tell { note chosen, staffed(gate) }`,
    `traveler t { claim south { do tell } }`,
    `officer Ana at 06:00 { open post { wait 1m } }`,
    `flight F at 06:00 { 1 t }`,
    "stop at 07:00",
  ]

  var rng = random.new(seed)
  rng.shuffle(edit declarations)
  expect story(declarations.join("\n"), "F-1")[2..4] == [
    "06:00:00 is called to booth after 0s",
    "06:00:00 \"{if is_set { other } else { usual }} 2\"",
  ]
}

test "a variable can have another officer's, kind's or routine's name that's declared before it" {
  others =
    `officer relief at 07:00 { }; traveler visitor { }; routine rest { wait 1m }; stop at 08:00`
  own = `
    routine pause(rest: duration) { wait rest; do rest }
    officer Ana at 06:00 { let relief = 10m; let visitor = 5m; wait relief; do pause(visitor) }
    `

  expect story("{others}\n{own}", "Ana") == [
    "06:00:00 comes on duty",
    "06:00:00 spends 10m",
    "06:10:00 spends 5m",
    "06:15:00 spends 1m",
    "06:16:00 goes off duty",
  ]
}
