// The waits that are in progress. Whatever could end one, such as a desk or a timeout, holds only
// its ticket. The first to hand the ticket in gets the wait, and any other gets nothing.

pub type Ticket = Int

pub type Waits<T> {
  pub readonly issued: Int,
  pub readonly pending: Map<Ticket, T>,
  ended: ProofOnly<List<Ticket>>,
}
  // Every wait that has begun is either still going on, or has ended exactly once.
  claim every ticket in 0..@issued {
    @ended.count(each => each == ticket) == if @pending.has(ticket) { 0 } else { 1 }
  }

  claim @issued >= 0
  claim every ticket, _ in @pending { 0 <= ticket < @issued }
  claim every ticket in @ended { ticket < @issued }

  // A wait that has ended stays ended.
  claim every method {
    @issued >= old @issued
      and every ticket, _ in @pending { ticket >= old @issued or (old @pending).has(ticket) }
  }

pub fn Waits.new<T>() -> Waits<T> { Waits { issued: 0, pending: Map(), ended: proof_only([]) } }

pub fn Waits.begin(edit self, take wait: T) -> Ticket {
  claim result == old @issued and not (old @pending).has(result) and @ended == old @ended
  claim identical(@pending.get(result), some(wait))
  claim every other: Ticket {
    other == result or identical(@pending.get(other), (old @pending).get(other))
  }

  ticket = @issued
  @pending[ticket] = wait
  @issued += 1
  ticket
}

// Returns none if the wait has already ended.
pub fn Waits.end(edit self, ticket: Ticket) -> T? {
  claim (result is not none) == (old @pending).has(ticket)
  claim identical(result, (old @pending).get(ticket))
  claim @ended == if result is none { old @ended } else { old @ended + [ticket] }
  claim every other: Ticket {
    other == ticket or identical(@pending.get(other), (old @pending).get(other))
  }

  wait = try @pending.swap_remove(ticket)
  @ended = proof_only(@ended + [ticket])
  wait
}

pub fn Waits.get(self, ticket: Ticket) -> read T? { @pending.get(ticket) }

// Returns the tickets of the waits that are still going on, oldest first.
pub fn Waits.tickets(self) -> List<Ticket> {
  claim every ticket, _ in @pending { result.has(ticket) }

  @pending.keys().sorted()
}

test "only the first to hand in a ticket gets the wait" {
  var waits = Waits<Text>.new()
  bags = waits.begin("bags")
  desk = waits.begin("desk")
  expect waits.end(bags) == "bags"
  expect waits.end(bags) is none and waits.get(bags) is none
  family = waits.begin("family")
  expect waits.tickets() == [desk, family] and family != bags
}
