// One desk, and the parties that it's serving. A party is known by its leader's number.

pub type Capacity = Int where it >= 1
pub type State = closed | open | closing

pub type Desk {
  pub readonly capacity: Capacity,
  pub readonly state: State,
  pub readonly parties: List<Int>,
}
  // A desk never serves more parties than its capacity.
  claim @parties.size <= @capacity
  claim every method { @capacity == old @capacity }

  // A closing desk shuts when its last party is done, and neither before nor after.
  claim if @state is :closed { @parties.is_empty() }
  claim if @state is :closing { not @parties.is_empty() }

  // Only an open desk takes on anyone new, and no party is turned away before it's done.
  claim every method { old @state is :open or @parties.size <= old @parties.size }
  claim every method except [finish] {
    every party in old @parties { @parties.has(party) }
  }

pub fn Desk.new(capacity: Capacity) -> Desk {
  claim result.capacity == capacity and result.state is :closed

  Desk { capacity, state: :closed, parties: [] }
}

pub fn Desk.open(edit self) {
  require @state is :closed
  claim @state is :open

  @state = :open
}

// Unlike `open`, this doesn't wait for a closing desk to finish. It keeps the parties that it has.
pub fn Desk.switch_on(edit self) {
  require @state is not :open
  claim @state is :open and @parties == old @parties

  @state = :open
}

// Stops calling parties. The desk is closed once those that it has are done.
pub fn Desk.close(edit self) {
  require @state is :open
  claim @state is not :open and @parties == old @parties

  @state = if @parties.is_empty() { :closed } else { :closing }
}

pub fn Desk.has_room(self) -> Bool { @state is :open and @parties.size < @capacity }

pub fn Desk.admit(edit self, party: Int) {
  proved require @has_room()
  claim @parties == old @parties + [party] and @state is :open

  @parties.push(party)
}

pub fn Desk.finish(edit self, party: Int) {
  require @parties.has(party)
  claim @parties.size == old @parties.size - 1
  claim every other in old @parties { other == party or @parties.has(other) }
  claim (@state is :open) == (old @state is :open)
  claim every other in @parties { (old @parties).has(other) }

  _ = @parties.swap_remove(@parties.find(party) else panic("the party is at this desk"))
  if @state is :closing and @parties.is_empty() { @state = :closed }
}

test "a closing desk calls nobody, and shuts after its last party" {
  var desk = Desk.new(2)
  expect not desk.has_room()
  desk.open()
  for party in 1..=3 {
    if desk.has_room() { desk.admit(party) }
  }

  expect desk.parties == [1, 2]
  desk.close()
  desk.finish(1)
  expect desk.state is :closing and not desk.has_room()
  desk.finish(2)
  expect desk.state is :closed
}
