// Travelers wait for their bags.
part of simulation

// Each traveler's bags come at a time that was drawn with the flight, so trying again after giving
// up doesn't make them come any sooner or later.
fn Simulation.wait_for_bags(edit self, leader: Size, patience: Patience) {
  ticket = @begin_wait(leader, :bags, patience)
  @record(leader, :began_waiting(:bags))
  var all_out = @now()
  for member in @people[leader].party { all_out = max(all_out, @people[member].bags_at) }
  @schedule(all_out, :bags_out(ticket))
}
