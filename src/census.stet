// Who has come into the hall, and who has left it. A traveler is known by a number.
import ./gauge { Gauge }

pub data Stay { arrived: Int, left: Int? = none }

spec fn Stay.has_left_by(self, time: Int) -> Bool { @left is some(left) and left <= time }

pub type Census {
  pub readonly stays: Map<Int, Stay>,
  pub readonly arrivals: Int,
  pub readonly departures: Int,
  pub readonly inside: Int,
  pub readonly crowd: Gauge,  // how many were inside, over time
}
  claim @arrivals == @departures + @inside

  // Each figure counts real people, and counts each of them once.
  claim @arrivals == @stays.size
  claim @inside == @stays.values().count(stay => stay.left is none)

  // At every moment of the day, the crowd is those who had arrived and hadn't yet left.
  claim every time: Int {
    @crowd.at(time)
      == @stays.values().count(stay => stay.arrived <= time and not stay.has_left_by(time))
  }

  claim @crowd.level() == @inside
  claim every _, stay in @stays { stay.arrived <= @crowd.changed_at() }

pub fn Census.new() -> Census {
  Census { stays: Map(), arrivals: 0, departures: 0, inside: 0, crowd: Gauge.new() }
}

pub fn Census.arrive(edit self, traveler: Int, now: Int) {
  require not @stays.has(traveler)
  claim @stays.get(traveler) == Stay { arrived: now } and @departures == old @departures
  claim every other: Int {
    other == traveler or @stays.get(other) == (old @stays).get(other)
  }

  @stays[traveler] = Stay { arrived: now }
  @arrivals += 1
  @inside += 1
  @crowd.set(now, @inside)
}

pub fn Census.is_inside(self, traveler: Int) -> Bool {
  @stays.get(traveler) is some(stay) and stay.left is none
}

pub spec fn Census.has_left(self, traveler: Int) -> Bool { @stays.get(traveler)?.left is not none }

pub fn Census.depart(edit self, traveler: Int, now: Int) {
  require @is_inside(traveler)
  claim @stays.get(traveler)?.left == now and @arrivals == old @arrivals
  claim every other: Int {
    other == traveler or @stays.get(other) == (old @stays).get(other)
  }

  edit stay = @stays.get(traveler) else panic("the traveler is inside")
  stay.left = now
  @departures += 1
  @inside -= 1
  @crowd.set(now, @inside)
}

test "a departure ends one stay" {
  var census = Census.new()
  census.arrive(7, 100)
  census.arrive(8, 200)
  census.depart(7, 300)
  expect (census.arrivals, census.departures, census.inside) == (2, 1, 1)
  expect census.stays.get(7) == Stay { arrived: 100, left: 300 }
  expect census.is_inside(8) and not census.is_inside(7) and not census.is_inside(9)
}
