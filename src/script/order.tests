// A setting can hold any type of value, and declarations can be in any order.
import random
import /src/engine/stories { complaint, story }
import /src/expression/value { Type }

// Each value is written as a note prints it.
table two_values(value_type: Type) -> (Str, Str) {
  :number   => ("1", "2.5")
  :duration => ("1m", "2h")
  :time     => ("06:00:00", "07:30:15")
  :test     => ("true", "false")
  :line     => ("north", "south")
  :desk     => ("gate", "booth")
  :area     => ("stairs", "belt")
}

test "a setting holds any type of value, wherever it and the value are declared" (seed: u32) {
  (usual, other) = two_values(each(Type.all))
  is_set = each(false, true)
  var declarations: List<Text> = [
    "setting chosen = {usual}",
    if is_set { "set chosen = {other}" } else { "" },
    "setting gates = 2; setting queue = south; setting post = booth",
    "area stairs",
    "area belt",
    "line north",
    "line south",
    "desk gate count gates serves north automatic",
    "desk booth serves queue",
    `routine tell { note chosen, staffed(gate) }`,
    `traveler t { claim south { do tell } }`,
    `officer Ana at 06:00 { open post { wait 1m } }`,
    `flight F at 06:00 { 1 t }`,
    "stop at 07:00",
  ]

  var rng = random.new(seed)
  rng.shuffle(edit declarations)
  expect story(declarations.join("\n"), "F-1")[2..4] == [
    "06:00:00 is called to booth after 0s",
    "06:00:00 \"{if is_set { other } else { usual }} 2\"",
  ]
}

test "a variable can have another officer's, kind's or routine's name that's declared before it" {
  others =
    `officer relief at 07:00 { }; traveler visitor { }; routine rest { wait 1m }; stop at 08:00`
  own = `
    routine pause(rest: duration) { wait rest; do rest }
    officer Ana at 06:00 { let relief = 10m; let visitor = 5m; wait relief; do pause(visitor) }
    `

  expect story("{others}\n{own}", "Ana") == [
    "06:00:00 comes on duty",
    "06:00:00 spends 10m",
    "06:10:00 spends 5m",
    "06:15:00 spends 1m",
    "06:16:00 goes off duty",
  ]
}

// Each declares the name x, and says whether a variable can have it too.
table Namesake | declaration: Str                             | can_share: Bool {
  traveler     | `traveler x { }; flight G at 07:00 { 1 x }; target y = 1 of x within 1m` | true
  officer      | `officer x at 07:00 { }`                     | true
  routine      | `routine x { }; officer B at 07:00 { do x }` | true
  flight       | `flight x at 07:00 { }`                      | true
  target       | `target x = 1 within 1m`                     | true
  setting      | `setting x = 1`                              | false
  line         | `line x`                                     | false
  desk         | `line q; desk x serves q`                    | false
  area         | `area x`                                     | false
}

test "only what else has a variable's name decides if it's allowed, and not the order" (seed: u32) {
  namesake = each(Namesake.all)
  (owner, who) = each(
    (`traveler t { let x = 6; x = x + 1; note x }`, "F-1"),
    (`traveler t { }; officer A at 06:00 { if true { let x = 7; note x } }`, "A"),
    (`routine r { let x = 7; note x }; traveler t { do r }`, "F-1"),
    (`routine r(x: number) { note x }; traveler t { do r(7) }`, "F-1"),
  )

  var declarations: List<Text> = [`flight F at 06:00 { 1 t }`, "stop at 08:00"]
  for part in [namesake.declaration, owner] {
    declarations.extend(part.replace("}; ", "}\n").lines().map(line => "{line}"))
  }

  var rng = random.new(seed)
  rng.shuffle(edit declarations)
  script = declarations.join("\n")
  if namesake.can_share {
    expect story(script, who)[1] == `06:00:00 "7"`
  } else {
    expect complaint(script) == `something is already named "x"`
  }
}

test "a variable can have its own routine's or traveler's name, but not another variable's" {
  taken = `something is already named "x"`
  (script, message) = each(
    (`routine x(x: number) { note x }; traveler t { do x(1) }`, "accepted"),
    (`traveler x { let x = 1 }; flight F at 06:00 { 1 x }`, "accepted"),
    (`traveler x { if true { let x = 1 }; note x }`, `"x" isn't a value`),
    (`traveler t { let x = 1; if true { let x = 2 } }`, taken),
    (`routine r(x: number, x: number) { }`, taken),
    (`routine r(x: number) { let x = 1 }`, taken),
    (`traveler t { let now = 1 }`, `"now" is a word of the language`),
  )

  expect complaint(script) == message
}
