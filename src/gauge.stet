// A count that changes over time, such as the number of people in a line.

pub data Reading { time: Int, level: Int }

// It keeps one reading for each instant, the last. So someone who joins a line and is called in the
// same instant doesn't count as having lengthened it.
pub type Gauge { readings: List<Reading> } where readings.size > 0

pub fn Gauge.new() -> Gauge { Gauge { readings: [Reading { time: 0, level: 0 }] } }

fn Gauge.latest(self) -> Reading { @readings[@readings.size - 1] }

pub fn Gauge.level(self) -> Int { @latest().level }

pub fn Gauge.add(edit self, now: Int, change: Int) {
  require now >= @latest().time

  reading = Reading { time: now, level: @level() + change }
  if now == @latest().time {
    @readings[@readings.size - 1] = reading
  } else {
    @readings.push(reading)
  }
}

// Returns the readings that apply from `from` until just before `to`, and always at least one.
fn Gauge.between(self, from: Int, to: Int) -> [Reading] {
  first = @readings.partition_point(reading => reading.time <= from) - 1
  @readings[first..max(@readings.partition_point(reading => reading.time < to), first + 1)]
}

// Returns the highest level from `from` until just before `to`, and when it first applied.
pub fn Gauge.peak(self, from: Int, to: Int) -> Reading {
  var peak = Reading { time: from, level: 0 }
  for reading in @between(from, to) {
    if reading.level > peak.level { peak = Reading { ..reading, time: max(reading.time, from) } }
  }

  peak
}

// Returns the sum of the level over each millisecond from `from` to `to`.
pub fn Gauge.total(self, from: Int, to: Int) -> i128 {
  var total: i128 = 0, until = to
  for reading in reverse @between(from, to) {
    since = max(reading.time, from)
    total += i128(reading.level) * (until - since)
    until = since
  }

  total
}
