// Follows a new value from where it's built, and then out through the function's callers.
import ../callers
import ../calls
import ../code { Code }
import ../faults { Fault, Hop, hops_at, improves_on }
import ../holders { Fate }
import ../memory { Memory }
import ../search { Search }
import ../stand_ins { Exit }
import ../writes
import ./states { Point }

// A call that gives back the value, in a caller that was doing whatever it usually does.
data Return { caller: Size, block: Size, callee: Size }

// Returns what the caller knows after the call, or none if it can't get this exit. The value turned
// up in the callee's block `origin`.
fn resumed(code: Code, edit fate: Fate, back: Return, origin: Size, exit: Exit) -> Memory? {
  (program, usual) = (code.program, code.usual())
  function = program.functions[back.caller]
  (before, call) =
    try callers.at_call(program, function, back.block, usual.starts[back.caller][back.block])
  var memory = copy before
  if not calls.assume_arguments(edit memory, call, exit.memory) { return none }
  if not exit.holders.is_empty()
      and not search.gets_to(code, back.callee, origin, calls.entry(before, call)) {
    return none
  }

  _ = writes.doubt(program, edit memory, usual.writes.of_call(program, memory, call, back.callee))
  calls.skip_to(program, edit memory, call, exit, usual.writes.left_alone(memory, back.callee))
  if not calls.take_back(edit memory, edit fate, [], program.functions[back.callee], exit, call) {
    return none
  }

  // The path that follows a goroutine ends here, and the other one knows nothing of the value.
  is_last = function.blocks[back.block].next.all(next => function.blocks[next].next.is_empty())
  if holders.holding(memory).any(place => is_last or before.is_out_of_sight(place)) {
    fate.is_unseen = true
  }

  memory
}

// A place where the value turns up, with the steps that lead there from its site.
data Origin { at: Point, hops: List<Hop> = [] }

// The nearest callers go first, and each call has one run.
type Frontier { waiting: Deque<Origin>, runs: Map<(Size, Size), Size> = Map() }

// Passes what the origin's run returns to each call of its function.
fn Frontier.resume_each(edit self, code: Code, edit within: Search, origin: Origin) {
  callee = within.function_of(origin.at.run)
  exits = within.exits_of(code, origin.at.run, lent: 0)
  if exits.is_empty() { return }
  for (caller, block) in code.usual().callers[callee].blocks {
    run = @runs.get_or_insert_by((caller, block), () => within.start_partway(caller))
    (at, calling) = (Point { run, block }, code.program.functions[caller].blocks[block])
    before = within.pending_count()
    for exit in exits {
      after =
        resumed(code, edit within.fate, Return { caller, block, callee }, origin.at.block, exit)
      within.go_on(code, at, calling, after else continue)
    }

    if within.pending_count() == before { continue }
    call = calling.call else panic("a caller has a call")
    @waiting.push_back(Origin { at, hops: origin.hops + hops_at(call, :returned, callee) })
  }
}

// Returns the best fault, if the function knows this at the start of the block.
pub fn follow(
  code: Code,
  edit within: Search,
  function: Size,
  block: Size,
  take memory: Memory,
) -> Fault? {
  first = Point { run: within.start_partway(function), block }
  within.arrive(code, first, memory)
  var frontier = Frontier { waiting: Deque.of([Origin { at: first }]) }, best: Fault? = none
  while frontier.waiting.pop_front() is some(origin) {
    if within.finish(code, origin.at.run) is some(fault)
        and improves_on(fault.after(origin.hops), best) {
      best = fault.after(origin.hops)
      if fault.is_direct() { break }
    }

    frontier.resume_each(code, edit within, origin)
  }

  best
}
