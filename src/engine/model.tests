// Compares the engine with a model that looks at the whole hall once a minute, and has no events,
// tickets or scripts.
import random
import /src/time
import ./stories { play }

type Minute = Int where 0 <= it <= 8
type Span = Int where 1 <= it <= 5
type OneOrTwo = Int where 1 <= it <= 2
type Side = east | west

// An officer opens it for two stints, with a break between them.
data Booth { side: Side, capacity: OneOrTwo, start: Minute, stint: Span, rest: Span }

// A party that gives up tries the other line once, and then walks out.
data Party { arrival: Minute, side: Side, service: Span, limit: Minute?, stall: Span? }

type Booths = List<Booth> where it.size <= 3
type Parties = List<Party> where it.size <= 14

const last_minute = 59

fn Side.other(self) -> Side {
  if self is :east { :west } else { :east }
}

fn script_for(booths: [Booth], parties: [Party]) -> Text {
  var script = "line east; line west; stop at 00:{last_minute}\n"
  for index, booth in booths {
    stint = "open d{index} \{ wait {booth.stint}m }"
    script.add("desk d{index} serves {booth.side} capacity {booth.capacity}\n")
    script.add("officer o{index} at 00:0{booth.start} \{ {stint}; wait {booth.rest}m; {stint} }\n")
  }

  for index, party in parties {
    var rest = ""
    if party.limit is some(limit) { rest.add(" within {limit}m") }
    if party.stall is some(stall) { rest.add(" unless stalled {stall}m") }
    is_patient = rest.is_empty()
    rest.add(" \{ wait {party.service}m }")
    otherwise = if is_patient { "" } else { " else \{ claim {party.side.other()}{rest} }" }
    script.add("traveler t{index} \{ claim {party.side}{rest}{otherwise} }\n")
    script.add("flight f{index} at 00:0{party.arrival} \{ 1 t{index} }\n")
  }

  script
}

type Duty = off(until: Int) | on(until: Int) | finishing | home
data Counter { booth: Booth, duty: Duty, stints: Int = 0, busy_until: List<Int> = [] }
data Waiter { who: Int, side: Side, since: Int }

fn Counter.tick(edit self, now: Int) {
  @busy_until.retain(until => until > now)
  if @duty == :on(now) { @duty = :finishing }
  if @duty is :finishing and @busy_until.is_empty() {
    @stints += 1
    @duty = if @stints == 2 { :home } else { :off(now + @booth.rest) }
  }

  if @duty == :off(now) { @duty = :on(now + @booth.stint) }
}

// Returns the minute in which each party leaves, if it does.
fn departures(booths: [Booth], parties: [Party]) -> List<Int?> {
  var counters = booths.map(booth => Counter { booth, duty: :off(booth.start) })
  var waiters = List<Waiter>(), moved_at = [0, 0], leaves = List<Int?>.filled(parties.size, none)
  for now in 0..=last_minute {
    for edit counter in counters { counter.tick(now) }
    for who, party in parties {
      if party.arrival == now { waiters.push(Waiter { who, side: party.side, since: now }) }
    }

    loop {
      for edit counter in counters {
        while counter.duty is :on(_) and counter.busy_until.size < counter.booth.capacity {
          first = waiters.remove(waiters.find_where(w => w.side == counter.booth.side) else break)
          counter.busy_until.push(now + parties[first.who].service)
          leaves[first.who] = now + parties[first.who].service
          moved_at[Int(first.side)] = now
        }
      }

      fed_up = waiters.find_where(w => is_fed_up(parties[w.who], w, moved_at[Int(w.side)], now))
      Waiter { who, side, .. } = waiters.remove(fed_up else break)
      if side == parties[who].side {
        waiters.push(Waiter { who, side: side.other(), since: now })
      } else {
        leaves[who] = now
      }
    }
  }

  leaves
}

fn is_fed_up(party: Party, waiter: Waiter, moved_at: Int, now: Int) -> Bool {
  (party.limit is some(limit) and now - waiter.since >= limit)
    or (party.stall is some(stall) and now - max(waiter.since, moved_at) >= stall)
}

fn compare(booths: [Booth], parties: [Party]) {
  day = play(script_for(booths, parties))
  actual = List.filled_by(parties.size, index => {
    day.census.stays.get(booths.size + index)?.left.map(left => left / time.minute)
  })

  expect actual == departures(booths, parties)
}

test "everyone leaves when the model says" (booths: Booths, parties: Parties) {
  compare(booths, parties)
}

// Generated lists tend to be short, and these halls are always crowded.
test "everyone leaves a crowded hall when the model says" (seed: u32) {
  var rng = random.new(seed)
  for _ in 0..5 {
    booths = List.filled_by(3, _ => Booth {
      side: Side.all[rng.below(2)],
      capacity: rng.between(1, 2),
      start: rng.below(9),
      stint: rng.between(1, 5),
      rest: rng.between(1, 5),
    })

    parties = List.filled_by(14, _ => Party {
      arrival: rng.below(9),
      side: Side.all[rng.below(2)],
      service: rng.between(1, 5),
      limit: if rng.chance(0.4) { rng.below(9) } else { none },
      stall: if rng.chance(0.7) { rng.between(1, 5) } else { none },
    })

    compare(booths, parties)
  }
}
