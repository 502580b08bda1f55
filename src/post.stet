// A desk, the officer who is at it, and the figures that the report gives for it.
import ./desk { Capacity, Desk }
import ./gauge { Gauge }

pub type Post {
  pub readonly desk: Desk,
  pub readonly officer: Size?,  // none at an automatic desk
  pub readonly staffed: Gauge,  // 1 while it's open or closing
  pub readonly serving: Gauge,  // in parties
  pub readonly parties_called: Int,
}
  // The gauges show the desk as it is.
  claim @serving.level() == @desk.parties.size
  claim @staffed.level() == if @desk.state is :closed { 0 } else { 1 }

  // At no moment of the day did it have more parties than its capacity, or any while it was shut.
  claim every time: Int {
    0 <= @serving.at(time) <= if @staffed.at(time) == 1 { @desk.capacity } else { 0 }
  }

  claim if @desk.state is :closed { @officer is none }

pub fn Post.new(capacity: Capacity) -> Post {
  Post {
    desk: Desk.new(capacity),
    officer: none,
    staffed: Gauge.new(),
    serving: Gauge.new(),
    parties_called: 0,
  }
}

pub fn Post.open(edit self, officer: Size, now: Int) {
  claim @desk.state is :open and @officer == officer

  @desk.open()
  @officer = officer
  take_readings(@desk, edit @staffed, edit @serving, now)
}

// Opens an automatic desk, which may still be finishing a party from before its outage.
pub fn Post.switch_on(edit self, now: Int) {
  claim @desk.state is :open and @desk.parties == old @desk.parties

  @desk.switch_on()
  take_readings(@desk, edit @staffed, edit @serving, now)
}

pub fn Post.admit(edit self, party: Size, now: Int) {
  proved require @desk.has_room()
  claim @desk.parties == old @desk.parties + [party] and @officer == old @officer
  claim @parties_called == old @parties_called + 1

  @desk.admit(party)
  @parties_called += 1
  take_readings(@desk, edit @staffed, edit @serving, now)
}

// Stops calling parties. Returns the officer if there are none to finish.
pub fn Post.close(edit self, now: Int) -> Size? {
  claim @desk.state is not :open and @desk.parties == old @desk.parties
  claim if @desk.parties.is_empty() {
    result == old @officer
  } else {
    result is none and @officer == old @officer
  }

  @desk.close()
  take_readings(@desk, edit @staffed, edit @serving, now)
  if @desk.state is :closed { @officer.take() } else { none }
}

// Returns the officer if they were only staying for this party.
pub fn Post.finish(edit self, party: Size, now: Int) -> Size? {
  claim if old @desk.state is :closing and old @desk.parties.size == 1 {
    result == old @officer and @desk.state is :closed
  } else {
    result is none and @officer == old @officer and @desk.state == old @desk.state
  }

  // allow(slow-guard): the desk has to search the same few parties anyway
  @desk.finish(party)
  take_readings(@desk, edit @staffed, edit @serving, now)
  if @desk.state is :closed { @officer.take() } else { none }
}

fn take_readings(desk: Desk, edit staffed: Gauge, edit serving: Gauge, now: Int) {
  staffed.set(now, if desk.state is :closed { 0 } else { 1 })
  serving.set(now, desk.parties.size)
}

test "an officer stays until the last party is done, and that time counts" {
  var post = Post.new(2)
  post.open(7, 10)
  post.admit(1, 10)
  post.admit(2, 20)
  expect post.close(30) is none and post.finish(1, 40) is none
  expect post.finish(2, 50) == 7
  expect (post.staffed.total(0, 99), post.serving.total(0, 99), post.parties_called) == (40, 60, 2)
}
