// When the desks of one name are out of order.

// It lasts from `from` until just before `to`.
pub data Outage { from: Int, to: Int }

spec fn any_lasts(outages: [Outage], time: Int) -> Bool {
  any outage in outages { outage.from <= time < outage.to }
}

spec fn are_apart(outages: [Outage]) -> Bool {
  every later in 0..outages.size {
    outages[later].from < outages[later].to
      and every earlier in 0..later { outages[earlier].to < outages[later].from }
  }
}

// Those that overlap or touch are kept as one, and they're in order.
pub type Outages { merged: List<Outage> }
  claim are_apart(@merged)

pub spec fn Outages.covers(self, time: Int) -> Bool { any_lasts(@merged, time) }

pub fn Outages.new() -> Outages { Outages { merged: [] } }

pub fn Outages.of(declared: [Outage]) -> Outages {
  // The desks are out while any of the declared outages lasts, and at no other time.
  claim every time: Int { result.covers(time) == any_lasts(declared, time) }

  var merged = List<Outage>()
  in_order = declared.sorted_by(each => each.from)
  for at, outage in in_order {
    invariant every kept in merged {
      every later in in_order[at..] { kept.from <= later.from }
    }

    invariant every time: Int { any_lasts(merged, time) == any_lasts(in_order[..at], time) }

    if outage.to <= outage.from { continue }

    if merged.last() is some(last) and outage.from <= last.to {
      merged[merged.size - 1].to = max(last.to, outage.to)
    } else {
      merged.push(outage)
    }
  }

  Outages { merged }
}

// Returns the one that's going on, or else the next to begin.
fn Outages.first_not_over(self, now: Int) -> Outage? {
  @merged.get(@merged.partition_point(outage => outage.to <= now))
}

pub fn Outages.is_out(self, now: Int) -> Bool {
  claim result == @covers(now)

  @first_not_over(now) is some(outage) and outage.from <= now
}

// Returns the first time after `now` at which the desks close or open again.
pub fn Outages.next_change(self, now: Int) -> Int? {
  claim if result is some(change) { change > now and @covers(change) != @covers(now) }
  claim every time: Int {
    if now <= time and (if result is some(change) { time < change } else { true }) {
      @covers(time) == @covers(now)
    }
  }

  outage = try @first_not_over(now)
  if outage.from <= now { outage.to } else { outage.from }
}
