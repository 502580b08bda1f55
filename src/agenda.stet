// The event clock: what is due to happen, and in which order.

// Within an instant, a lower stage comes first, and within a stage, a lower rank.
pub data Due { time: Int, stage: Int = 0, rank: Int = 0 }

type Entry<T> { due: Due, serial: Int, event: T }

pub type Agenda<T> { pub readonly now: Int, entries: Heap<Entry<T>>, next_serial: Int }
  // The clock never jumps over an event.
  claim every entry in @entries.items() { entry.due.time >= @now }
  claim is_heap(@entries.items(), comes_before)

  // What's added later has a higher serial number.
  claim every entry in @entries.items() { entry.serial < @next_serial }

  // The clock never runs backward.
  claim every method { @now >= old @now }

fn comes_before<T>(a: Entry<T>, b: Entry<T>) -> Bool {
  if a.due.time != b.due.time { return a.due.time < b.due.time }
  if a.due.stage != b.due.stage { return a.due.stage < b.due.stage }
  if a.due.rank != b.due.rank { return a.due.rank < b.due.rank }

  a.serial < b.serial
}

spec fn Entry.place_in_order(self) -> (Int, Int, Int, Int) {
  (@due.time, @due.stage, @due.rank, @serial)
}

pub spec fn Agenda.has(self, time: Int, event: T) -> Bool {
  opaque

  any entry in @entries.items() { entry.due.time == time and identical(entry.event, event) }
}

pub spec fn Agenda.size(self) -> Int { @entries.size }

pub spec fn Agenda.next_event(self) -> T? { @entries.items().first()?.event }

pub fn Agenda.new<T>() -> Agenda<T> { Agenda { now: 0, entries: Heap<Entry<T>>(), next_serial: 0 } }

// Events that are due together come out in the order they were added.
pub fn Agenda.add(edit self, due: Due, take event: T) {
  require due.time >= @now
  claim @now == old @now and @entries.size == old @entries.size + 1
  claim is_permutation(
    @entries.items(),
    old @entries.items() + [Entry { due, serial: old @next_serial, event }],
  )

  claim @has(due.time, event)
  claim every time: Int, other: T {
    @has(time, other)
      == ((old self).has(time, other) or (time == due.time and identical(other, event)))
  }

  @entries.push(Entry { due, serial: @next_serial, event }, comes_before)
  @next_serial += 1
}

pub fn Agenda.next_due(self) -> Due? { @entries.peek()?.due }

pub fn Agenda.any(self, matches: fn(T) -> Bool) -> Bool {
  @entries.unordered().any(entry => matches(entry.event))
}

// Removes the next event, and moves the clock to its time.
pub fn Agenda.advance(edit self) -> T? {
  claim (result is none) == (old @entries.size == 0)
  claim if (old self).next_due() is some(due) {
    @now == due.time and @entries.size == old @entries.size - 1
  }

  // The event that comes out is the one that was due first, and all the others stay.
  claim if result is some(event) {
    first = (old @entries.items())[0]
    identical(event, first.event)
      and @now == first.due.time
      and is_permutation(@entries.items() + [first], old @entries.items())
      and every other in @entries.items() { first.place_in_order() <= other.place_in_order() }
  }

  claim if result is some(event) { (old self).has(@now, event) }
  claim every time: Int, other: T {
    if @has(time, other) { (old self).has(time, other) }
  }

  claim every time: Int, other: T {
    if (old self).has(time, other) {
      time >= @now and (@has(time, other) or (time == @now and identical(result, some(other))))
    }
  }

  entry = try @entries.pop(comes_before)
  @now = entry.due.time
  take entry.event
}

// Moves the clock on to a time that no event comes before.
pub fn Agenda.skip_to(edit self, time: Int) {
  proved require time >= @now and time <= (@next_due()?.time else time)
  claim @now == time
  claim every at: Int, event: T { @has(at, event) == (old self).has(at, event) }

  @now = time
}
