import /src/engine/made_up
import /src/engine/simulation

test "every diary ends by saying what became of its person, and says so once" (seed: u32) {
  program = made_up.program(seed)
  day = simulation.run(program, seed, :everybody)
  end = time.to_second(day.end)
  for person in day.people {
    diary = text(program, day, person.name) else panic("everyone has a diary")
    (comes, goes, stays) = if person.role is :officer {
      ("  comes on duty", "  goes off duty", "is still on duty")
    } else {
      ("  arrives", "  leaves the hall", "is still in the hall")
    }

    if diary.contains(goes) {
      expect diary.ends_with("{goes}\n") and not diary.contains("when the run ends")
    } else {
      state = if diary.contains(comes) { stays } else { "hasn't come yet" }
      expect diary.ends_with("\n{end}  {state} when the run ends\n")
      expect diary.count("when the run ends") == 1
    }
  }
}
