// What a search does at a call. There are three kinds:
// - One whose body isn't known is unread.
// - One that has nothing to do with the missing field goes as usual, like every other such call.
// - Any other is followed, with what's known of its arguments.
part of search

// Returns what may be known after the call. If more turns up later, the state is visited again.
fn Search.call(
  edit self,
  code: Code,
  index: Size,
  written: Call,
  take memory: Memory,
) -> List<Memory> {
  // Each call that's followed is noted.
  claim after Search.run_for(_, _, _, _, _) returned followed {
    Search.note_call(_, index, followed, _) called
  }

  resolved = calls.resolved(code.program, memory, written)
  if resolved.fault is some(operation) and @fail_at(code, @states.point(index), operation) {
    return []
  }

  var call = take resolved.call
  if calls.split_off_unread(code.program, edit call) is some(unread) {
    @call_unread(code, index, unread, edit memory)
  }

  // The first pass doesn't know yet what any function writes.
  if code.pass is :first and call.callee is not :unknown {
    stand_ins.forget_values(code.program, edit memory)
  }

  if call.callee is :function(function) {
    return @call_function(code, Calling { index, function }, call, memory)
  }

  @tracking.note_unfollowed(memory, call)
  @call_unread(code, index, call, edit memory)
  if call.never_returns { [] } else { [memory] }
}

fn Search.call_unread(edit self, code: Code, index: Size, call: Call, edit memory: Memory) {
  @hand_over_arguments(code, index, call, memory)
  if holders.is_held_out_of_sight(memory) { @fate.is_within_reach = true }
  escapes.expose(edit memory, calls.arguments_of(memory, call).flatten(), :by_unread_code)
  var overwrites = code.pass.writes()?.of_unseen(code.program, memory, call) else []
  if not call.decoded.is_empty() {
    known = memory.cells.flat_map(cell => copy cell.address.fields)
    overwrites.append(decoders.overwrites(code.program, memory, call, known[..]))
  }

  calls.skip(code.program, edit memory, call)
  @doubt(code, @states.point(index), edit memory, overwrites)
}

// The state with this index calls the function.
data Calling { index: Size, function: Size }

// A function that isn't given the missing field is only followed if it may act on a comparison's
// decision or a check's answer.
fn Search.call_function(
  edit self,
  code: Code,
  calling: Calling,
  call: Call,
  take memory: Memory,
) -> List<Memory> {
  start = calls.entry(memory, call)
  answers = @answers_for(code.program.functions[calling.function], call, start)
  if @shape_of(start).is_empty() and not comparisons.is_given_decision(start.memory) {
    @note_reach(code, calling.function, memory)
    if answers.is_empty() { return @call_as_usual(code, calling, call, memory) }
  }

  @call_followed(code, calling, call, start, answers, memory)
}

// Until the field has been checked, there's no answer to pass on.
fn Search.answers_for(self, callee: Function, call: Call, start: Shaped) -> List<KnownAnswer> {
  if not @has_checked or not @runs.has_room_for_answers() { return [] }
  checks.known_answers(callee, call, start)
}

// A function that isn't given the value may still run code out of sight, which can get to its
// holder.
fn Search.note_reach(edit self, code: Code, function: Size, memory: Memory) {
  if holders.is_held_out_of_sight(memory)
      and code.usual().writes.summaries[function].calls_out_of_sight {
    @fate.is_within_reach = true
  }
}

fn Search.call_as_usual(
  edit self,
  code: Code,
  calling: Calling,
  call: Call,
  take memory: Memory,
) -> List<Memory> {
  @doubt_callee(code, calling, call, edit memory, spared: [])
  callee = code.program.functions[calling.function]
  match code.pass {
    :later(usual) => {
      exit = usual.exits[calling.function] else return []
      [@after_usual(code, callee, call, exit, memory) else return []]
    }

    // That pass is where it's found out what's usual.
    :first => {
      exits = @enter(code, calling, call, shapes.shaped(Memory {}, [], pinned: 0), answers: [])
      exits.filter_map(exit => @after_usual(code, callee, call, exit, memory))
    }
  }
}

// Returns none if the caller can't get this exit.
fn Search.after_usual(
  edit self,
  code: Code,
  callee: Function,
  call: Call,
  exit: Exit,
  take memory: Memory,
) -> Memory? {
  calls.skip_to(code.program, edit memory, call, exit)
  if calls.take_back(edit memory, edit @fate, [], callee, exit, call) { memory } else { none }
}

fn Search.call_followed(
  edit self,
  code: Code,
  calling: Calling,
  call: Call,
  start: Shaped,
  answers: [KnownAnswer],
  take memory: Memory,
) -> List<Memory> {
  // What the function does to its arguments is seen, but not what else it reaches.
  spared = escapes.reached_from(memory, calls.arguments_of(memory, call).flatten())
  @doubt_callee(code, calling, call, edit memory, spared)
  calls.lend(edit memory, call, start)
  callee = code.program.functions[calling.function]
  var afterward = List<Memory>()
  for exit in @enter(code, calling, call, start, answers) {
    var after = copy memory
    if calls.take_back(edit after, edit @fate, start.origins, callee, exit, call) {
      afterward.push(after)
    }
  }

  afterward
}

// Forgets what the function may write, except in the `spared` areas.
fn Search.doubt_callee(
  edit self,
  code: Code,
  calling: Calling,
  call: Call,
  edit memory: Memory,
  spared: [Address],
) {
  overwrites = code.pass.writes()?.of_call(code.program, memory, call, calling.function) else []
  @doubt(code, @states.point(calling.index), edit memory, overwrites, spared)
}

// Has a run follow the function from this start. Returns the ways that it has returned so far.
fn Search.enter(
  edit self,
  code: Code,
  calling: Calling,
  call: Call,
  start: Shaped,
  answers: [KnownAnswer],
) -> List<Exit> {
  (at, function) = (@states.point(calling.index), calling.function)
  run = @run_for(code, function, start, caller: at, answers: answers)
  @note_call(calling.index, run, hops_at(call, :into_call, function))
  @note_doubted(code, at, @doubts.at(run, code.program.functions[function].exit()))
  @exits_of(code, run, lent: start.origins.size)
}
