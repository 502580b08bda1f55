// Compiles the steps that wait for something, and may give up on it.
part of compiler

// wait DURATION, or wait until TIME, or wait until TEST [LIMIT] [else { STEPS }]
fn Compiler.wait(edit self, place: Place) {
  if not @input.eat("until") { return @emit(:pause(@expression(:duration)), place) }

  // Its type says which kind of wait this is. A test is read again, under its stricter rules.
  first_token = @input.at
  is_test = @any_expression(:process).value_type is :test
  @input.at = first_token
  if not is_test { return @emit(:pause_until(@expression(:time)), place) }

  start = @reserve(place)
  test = @formula(:test, :condition).expression
  @fill(start, :wait_for_condition(test, @patience(start, @limit())))
}

// claim LINE [LIMIT] [unless stalled DURATION] { STEPS } [else { STEPS }]
fn Compiler.claim_desk(edit self, keyword: Token) {
  @need_actor(:traveler, keyword)
  @need_no_desk(keyword)
  start = @reserve(keyword.place)
  line = @expression(:line)
  limit = @limit()
  var stall: Expression? = none
  if @input.eat("unless") {
    @input.demand("stalled")
    stall = @expression(:duration)
  }

  @block_within(Around { ..@around, is_at_desk: true, retry: none })
  @emit(:release_desk, keyword.place)
  @fill(start, :claim_desk(line, @patience(start, limit, stall)))
}

// open DESK [LIMIT] { STEPS } [else { STEPS }]
fn Compiler.open_desk(edit self, keyword: Token) {
  @need_actor(:officer, keyword)
  @need_no_desk(keyword)
  start = @reserve(keyword.place)
  bank = @expression(:desk)
  limit = @limit()
  @block_within(Around { ..@around, is_at_desk: true, retry: none })
  @emit(:close_desk, keyword.place)
  @fill(start, :open_desk(bank, @patience(start, limit)))
}

// collect bags [LIMIT] [else { STEPS }]
fn Compiler.collect_bags(edit self, keyword: Token) {
  @need_actor(:traveler, keyword)
  @input.demand("bags")
  start = @reserve(keyword.place)
  @fill(start, :collect_bags(@patience(start, @limit())))
}

// split { STEPS } regroup [LIMIT] [else { STEPS }]
fn Compiler.split(edit self, keyword: Token) {
  @need_actor(:traveler, keyword)
  @need_no_desk(keyword)
  @need_whole_family(keyword)
  @emit(:split, keyword.place)
  @block_within(Around { split_slot: @next_slot })
  if not @input.eat_continuing("regroup") { fail @input.expected("\"regroup\"") }

  start = @reserve(@input.place())
  @fill(start, :regroup(@patience(start, @limit(), can_retry: false)))
}

// within DURATION, or by TIME, or nothing
fn Compiler.limit(edit self) -> Limit {
  if @input.eat("within") { return :within(@expression(:duration)) }
  if @input.eat("by") { return :by(@expression(:time)) }

  :unlimited
}

// Compiles the `else` block, if there is one, of the wait whose instruction is at `start`.
fn Compiler.patience(
  edit self,
  start: Size,
  take limit: Limit,
  take stall: Expression? = none,
  can_retry: Bool = true,
) -> Patience {
  if not @input.eat_continuing("else") { return Patience { limit, stall, otherwise: @here() } }

  place = @program.code[start].place
  if limit is :unlimited and stall is none {
    fail Mistake {
      place,
      message: "this has an \"else\", but no \"within\" or \"by\" to give up at",
    }
  }

  skip = @reserve(place)
  @block_within(Around { ..@around, retry: if can_retry { start } else { none } })
  @fill(skip, :jump(@here()))
  Patience { limit, stall, otherwise: skip + 1 }
}

fn Compiler.retry(edit self, keyword: Token) {
  start = @around.retry
    else fail keyword.mistake(`"retry" belongs in the "else" of a wait, other than "regroup"`)
  @emit(:jump(start), keyword.place)
}
