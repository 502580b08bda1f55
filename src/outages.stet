// When the desks of one name are out of order.

// It lasts from `from` until just before `to`.
pub data Outage { from: Int, to: Int }

// Those that overlap or touch are kept as one, and they're in order.
pub type Outages { merged: List<Outage> }

pub fn Outages.new() -> Outages { Outages { merged: [] } }

pub fn Outages.of(declared: [Outage]) -> Outages {
  var merged = List<Outage>()
  for outage in declared.sorted_by(each => each.from) {
    if outage.to <= outage.from { continue }

    if merged.last() is some(last) and outage.from <= last.to {
      merged[merged.size - 1].to = max(last.to, outage.to)
    } else {
      merged.push(outage)
    }
  }

  Outages { merged }
}

// Returns the one that's going on, or else the next to begin.
fn Outages.first_not_over(self, now: Int) -> Outage? {
  @merged.get(@merged.partition_point(outage => outage.to <= now))
}

pub fn Outages.is_out(self, now: Int) -> Bool {
  @first_not_over(now) is some(outage) and outage.from <= now
}

// Returns the first time after `now` at which the desks close or open again.
pub fn Outages.next_change(self, now: Int) -> Int? {
  outage = try @first_not_over(now)
  if outage.from <= now { outage.to } else { outage.from }
}
