// A count that changes over time, such as the number of people in a line.

pub data Reading { time: Int, level: Int }

// It keeps one reading for each instant, the last. So someone who joins a line and is called in the
// same instant doesn't count as having lengthened it.
pub type Gauge { readings: List<Reading> } where readings.size > 0
  claim @readings[0].time == 0 and is_in_order(@readings)

spec fn is_in_order(readings: [Reading]) -> Bool {
  every later in 0..readings.size {
    every earlier in 0..later { readings[earlier].time < readings[later].time }
  }
}

spec fn applies_at(readings: [Reading], index: Int, time: Int) -> Bool {
  0 <= index < readings.size
    and readings[index].time <= time
    and (index + 1 == readings.size or time < readings[index + 1].time)
}

// The level at the end of an instant.
pub spec fn Gauge.at(self, time: Int) -> Int { level_at(@readings, time) }

spec fn level_at(readings: [Reading], time: Int) -> Int {
  claim if is_in_order(readings) {
    every index in 0..readings.size {
      if applies_at(readings, index, time) { result == readings[index].level }
    }
  }

  claim if readings.size > 0 and readings[0].time <= time {
    any index in 0..readings.size { applies_at(readings, index, time) }
  }

  last = readings.last() else return 0
  if last.time <= time { last.level } else { level_at(readings[..readings.size - 1], time) }
}

pub fn Gauge.new() -> Gauge {
  claim result.level() == 0 and every time: Int { result.at(time) == 0 }

  Gauge { readings: [Reading { time: 0, level: 0 }] }
}

fn Gauge.latest(self) -> Reading { @readings[@readings.size - 1] }

pub fn Gauge.level(self) -> Int { @latest().level }

pub fn Gauge.changed_at(self) -> Int { @latest().time }

pub fn Gauge.set(edit self, now: Int, level: Int) {
  require now >= @changed_at()
  claim @level() == level and (level == old @level() or @changed_at() == now)
  claim every time: Int {
    @at(time) == if time >= now { level } else { (old self).at(time) }
  }

  if level == @level() { return }

  reading = Reading { time: now, level }
  if now == @changed_at() {
    @readings[@readings.size - 1] = reading
  } else {
    @readings.push(reading)
  }
}

pub fn Gauge.add(edit self, now: Int, change: Int) { @set(now, @level() + change) }

// Returns the readings that apply from `from` until just before `to`, and always at least one.
fn Gauge.between(self, from: Int, to: Int) -> [Reading] {
  claim if 0 <= from < to {
    every time in from..to {
      any reading in result { reading.level == @at(time) }
    }
  }

  claim if 0 <= from < to {
    every reading in result {
      reading.time < to and @at(max(reading.time, from)) == reading.level
    }
  }

  first = @readings.partition_point(reading => reading.time <= from) - 1
  @readings[first..max(@readings.partition_point(reading => reading.time < to), first + 1)]
}

// Returns the highest level from `from` until just before `to`, and when it first applied.
pub fn Gauge.peak(self, from: Int, to: Int) -> Reading {
  claim if 0 <= from < to {
    every time in from..to { @at(time) <= result.level }
  }

  claim if 0 <= from < to and result.level > 0 {
    from <= result.time < to and @at(result.time) == result.level
  }

  var peak = Reading { time: from, level: 0 }
  for reading in @between(from, to) {
    if reading.level > peak.level { peak = Reading { ..reading, time: max(reading.time, from) } }
  }

  peak
}

// Returns the sum of the level over each millisecond from `from` to `to`.
pub fn Gauge.total(self, from: Int, to: Int) -> i128 {
  var total: i128 = 0, until = to
  for reading in reverse @between(from, to) {
    since = max(reading.time, from)
    total += i128(reading.level) * (until - since)
    until = since
  }

  total
}
