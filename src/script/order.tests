// A setting can hold any type of value, and declarations can be in any order.
import random
import /src/engine/stories { story }
import /src/expression { Type }

// Each value is written as a note prints it.
table two_values(value_type: Type) -> (Str, Str) {
  :number   => ("1", "2.5")
  :duration => ("1m", "2h")
  :time     => ("06:00:00", "07:30:15")
  :test     => ("true", "false")
  :line     => ("north", "south")
  :desk     => ("gate", "booth")
  :area     => ("stairs", "belt")
}

test "a setting holds any type of value, wherever it and the value are declared" (seed: u32) {
  (usual, other) = two_values(each(Type.all))
  is_set = each(false, true)
  var declarations: List<Text> = [
    "setting chosen = {usual}",
    if is_set { "set chosen = {other}" } else { "" },
    "setting gates = 2; setting queue = south; setting post = booth",
    "area stairs",
    "area belt",
    "line north",
    "line south",
    "desk gate count gates serves north automatic",
    "desk booth serves queue",
    `routine tell { note chosen, staffed(gate) }`,
    `traveler t { claim south { do tell } }`,
    `officer Ana at 06:00 { open post { wait 1m } }`,
    `flight F at 06:00 { 1 t }`,
    "stop at 07:00",
  ]

  var rng = random.new(seed)
  rng.shuffle(edit declarations)
  expect story(declarations.join("\n"), "F-1")[2..4] == [
    "06:00:00 is called to booth after 0s",
    "06:00:00 \"{if is_set { other } else { usual }} 2\"",
  ]
}
