// Carries out a process's instructions.
part of simulation

// A process that goes around its loops this often while the clock stands still is taken to be
// stuck, since the run would otherwise never end.
const max_laps = 10_000

// Those who wait in their loops take turns, so a crowd would take far too long to get to that. They
// also share a limit. Each one's first few laps are free, so that a day isn't refused for its size.
const max_shared_laps = 1_000_000
const free_laps = 20

// A count of jumps backward, which starts again whenever the clock moves.
type Laps { count: Int = 0, at: Int = 0 }

fn Laps.add(edit self, laps: Int, now: Int, most: Int) {
  @count = if now == @at { @count + laps } else { laps }
  @at = now
  if @count > most {
    fail BadValue { message: "this goes around and around without any time passing" }
  }
}

// Where a process is in its script.
type Thread {
  step: Size,
  variables: List<Value> = [],
  returns: List<Size> = [],  // where to go on from after each routine that it's in
  laps: Laps = Laps {},
}

type Flow = carry_on | yield

fn Thread.assign(edit self, slot: Size, value: Value) {
  @variables.grow_to(slot + 1, value)
  @variables[slot] = value
}

fn Simulation.jump(edit self, leader: Size, target: Size) {
  edit person = @people[leader]
  if target < person.thread.step {
    person.thread.laps.add(1, @agenda.now, max_laps)
    if @has_just_waited and person.thread.laps.count > free_laps {
      @shared_laps.add(person.party.size, @agenda.now, max_shared_laps)
    }

    @has_just_waited = false
  }

  person.thread.step = target
}

// Runs a process until it has to wait, or ends.
fn Simulation.resume(edit self, leader: Size) {
  program = @program
  @last_activity = @now()
  @has_just_waited = true
  loop {
    step = @people[leader].thread.step
    @people[leader].thread.step += 1
    flow = @perform(leader, program.code[step].action) catch BadValue(problem) {
      fail @blame(leader, step, problem)
    }

    if flow is :yield { return }
  }
}

fn Simulation.blame(self, leader: Size, step: Size, problem: BadValue) -> Mistake {
  Mistake {
    place: @program.code[step].place,
    message: "{problem.message} ({@people[leader].name}, at {time.to_second(@now())})",
    is_in_value: true,
  }
}

fn Simulation.perform(edit self, leader: Size, action: Action) -> Flow {
  match action {
    :assign(slot, expression) => {
      value = @evaluate(leader, expression)
      @people[leader].thread.assign(slot, value)
    }
    :jump(target) => @jump(leader, target)
    :jump_unless(test, target) => if not @evaluate(leader, test).as_truth() {
      @people[leader].thread.step = target
    }
    :start_count(slot, times) => {
      count = @evaluate(leader, times).as_count(0)
      @people[leader].thread.assign(slot, :amount(F64(count)))
    }
    :count_down(slot, exit) => {
      edit thread = @people[leader].thread
      left = thread.variables[slot].as_amount()
      if left > 0.0 { thread.assign(slot, :amount(left - 1.0)) } else { thread.step = exit }
    }
    :call(entry) => {
      edit thread = @people[leader].thread
      thread.returns.push(replace(edit thread.step, entry))
    }
    :end_routine => {
      edit thread = @people[leader].thread
      thread.step = thread.returns.pop() else panic("a routine is only entered by a call")
    }
    :pause(duration) => return @pause_until(leader, @time_after(leader, duration))
    :pause_until(moment) => return @pause_until(leader, @time_from_now_on(leader, moment))
    :note(pieces) => @note(leader, pieces)
    :enter(area) => @move_party(leader, @evaluate(leader, area).as_thing())
    :leave => return @leave(leader)
    :claim_desk(line, patience) => {
      @join_line(leader, @evaluate(leader, line).as_thing(), patience)
      return :yield
    }
    :release_desk => @release_desk(leader)
    :open_desk(bank, patience) => {
      @ask_for_desk(leader, @evaluate(leader, bank).as_thing(), patience)
      return :yield
    }
    :close_desk => return @close_desk(leader)
    :collect_bags(patience) => {
      @wait_for_bags(leader, patience)
      return :yield
    }
    :wait_for_condition(test, patience) => {
      @wait_for_condition(leader, test, patience)
      return :yield
    }
    :split => return @split(leader)
    :regroup(patience) => return @regroup(leader, patience)
  }

  :carry_on
}

fn Simulation.evaluate(edit self, leader: Size, expression: Expression) -> Value {
  edit person = @people[leader]
  scene = Scene {
    now: @agenda.now,
    variables: person.thread.variables,
    size: person.party.size,
    member: person.member,
    hall: @hall,
  }

  expression.evaluate(scene, edit person.rng)
}

fn Simulation.time_after(edit self, leader: Size, duration: Expression) -> Int {
  later = @now() + @evaluate(leader, duration).as_milliseconds()
  if later > time.latest { fail BadValue { message: "this is too far in the future" } }

  later
}

// Returns the present for a time that has already passed.
fn Simulation.time_from_now_on(edit self, leader: Size, moment: Expression) -> Int {
  max(@evaluate(leader, moment).as_milliseconds(), @now())
}

fn Simulation.pause_until(edit self, leader: Size, until: Int) -> Flow {
  if until == @now() { return :carry_on }

  @record(leader, :paused(until - @now()))
  @schedule(until, :resume(leader))
  :yield
}

// The values are worked out even if nobody reads this diary, since they may draw random numbers.
fn Simulation.note(edit self, leader: Size, pieces: [Piece]) {
  var words = List<Text>()
  for piece in pieces {
    words.push(match piece {
      :words(text) => text
      :value(expression, value_type) => @value_text(@evaluate(leader, expression), value_type)
    })
  }

  @record(leader, :noted(words.join(" ")))
}

fn Simulation.value_text(self, value: Value, value_type: Type) -> Text {
  match value_type {
    :number => number_text(value.as_amount())
    :duration if value.as_amount() < 0.0 =>
      "-" + @value_text(:amount(-value.as_amount()), :duration)
    :duration => time.duration_text(value.as_milliseconds())
    :time => time.to_second(value.as_milliseconds())
    :test => "{value.as_truth()}"
    :area => @program.areas[value.as_thing()]
    :line => @program.lines[value.as_thing()]
    :desk => @program.banks[value.as_thing()].name
  }
}

// Formats a number to at most three places.
fn number_text(number: F64) -> Text {
  rounded = (number * 1000.0).round() / 1000.0

  // A small negative number rounds to a zero that would print as -0.
  if rounded == 0.0 { "0" } else { "{rounded}" }
}
