// Follows a missing field along every path, to the operations that fail without it.
import ./calls
import ./escapes { Handover }
import ./faults { Fault, Hop, HopKind, Verdict, hops_at, improves_on }
import ./instructions
import ./liveness
import ./memory { Address, Cell, Memory, Part }
import ./program { Call, FieldId, Place, Program, Site, Variable }
import ./shapes { Shaped }
import ./suspects { Suspects }

// A program, with what every search of it shares. `usual` has what's known at the start of each
// block when nothing is known about the function's arguments, or none if nothing gets there.
pub type Code {
  pub readonly program: Program,
  pub readonly suspects: Suspects,
  live: List<List<List<Variable>>>,
  callers: List<List<(Size, Size)>>,  // The function and block of each call to a function.
  usual: List<List<Memory?>> = [],
}

fn callers_in(program: Program) -> List<List<(Size, Size)>> {
  var callers = List.filled(program.functions.size, List<(Size, Size)>())
  for caller, function in program.functions {
    for at, block in function.blocks {
      if block.call is some(call)
          and call.callee is :function(callee)
          and call.position is not none {
        callers[callee].push((caller, at))
      }
    }
  }

  callers
}

pub fn Code.new(take program: Program) -> Code {
  live = program.functions.map(function => liveness.live_variables(function))
  callers = callers_in(program)
  suspects = Suspects.new(program, live)
  var code = Code { program, suspects, live, callers }, search = Search {}
  for function in 0..code.program.functions.size { _ = search.follow(code, function, Memory {}) }

  code.usual = code.program.functions.map(each => List.filled<Memory?>(each.blocks.size, none))
  for state in take search.states {
    code.usual[search.runs[state.run].function][state.block] = take state.memory
  }

  code
}

// One function, followed from one starting state. Every call that starts it that way shares the
// run, which is why recursion ends. `callers` and `exits` are indexes of states.
data Run {
  function: Size,
  entry: Memory,
  is_called: Bool,  // Otherwise it starts partway through the function.
  callers: Set<Size> = Set(),
  exits: List<Size> = [],
  fault: Fault? = none,
}

// After this many runs of one function with one shape, the next ones keep only the facts that they
// have in common. Otherwise each branch in a chain of helpers could double the number of runs.
const exact_runs = 8

// A loop or a recursion that links the value into a list or a tree makes new shapes forever. So a
// search takes only this many at the start of any one block, and says if it had to leave some out.
const max_shapes = 48

// The same goes for the cells in all of its states. This many take a few seconds, and about 500 MB.
const max_cells = 5_000_000

// What's known at the start of a block, on all of a run's paths that have one shape.
data State { run: Size, block: Size, memory: Memory, is_pending: Bool = false }

type Search {
  // These may still be filled in after the value is handed over.
  written_later: List<FieldId> = [],
  shape_numbers: Map<List<Cell>, Size> = Map(),
  runs: List<Run> = [],
  runs_of: Map<(Size, List<Cell>), List<Size>> = Map(),  // by function and shape
  states: List<State> = [],
  cell_count: Int = 0,
  state_of: Map<(Size, Size, Size), Size> = Map(),   // by run, block and shape
  shapes_at: Map<(Size, Size), List<Size>> = Map(),  // by function and block
  is_cut_short: Bool = false,
  pending: Heap<(Int, Size, Size)> = Heap(),
}

// The newest run goes first, and its blocks go in order, so that few have to be visited twice.
fn Search.schedule(edit self, index: Size) {
  edit state = @states[index]
  if state.is_pending { return }
  state.is_pending = true
  @pending.push((-state.run, state.block, index), (a, b) => a < b)
}

// Returns whether there's room for one more state with this shape.
fn Search.admit(edit self, function: Size, block: Size, shape: Size) -> Bool {
  edit known = @shapes_at.get_or_insert((function, block), [])
  if known.size < max_shapes { known.push_unique(shape) }

  // A search that's already incomplete isn't worth as much effort.
  known.has(shape) and @cell_count < if @is_cut_short { max_cells / 10 } else { max_cells }
}

fn Search.arrive(edit self, code: Code, run: Size, block: Size, take memory: Memory) {
  function = @runs[run].function
  arrival = shapes.shaped(memory, code.live[function][block], @runs[run].entry.object_count)

  // Once the field is gone, a path only matters to a caller that may still have a copy of it.
  is_following = not arrival.shape.is_empty()
  if not is_following and not @runs[run].is_called { return }
  shape = @shape_numbers.get_or_insert(arrival.shape, @shape_numbers.size)
  if is_following
      and not @state_of.has((run, block, shape))
      and not @admit(function, block, shape) {
    @is_cut_short = true
    return
  }

  index = @state_of.get_or_insert((run, block, shape), @states.size)
  if index == @states.size {
    @cell_count += arrival.memory.cells.size
    @states.push(State { run, block, memory: arrival.memory })
    if block == code.program.functions[function].exit() { @runs[run].exits.push(index) }
  } else {
    merged = shapes.merged(@states[index].memory, arrival.memory)
    if merged.cells == @states[index].memory.cells { return }
    @states[index].memory = merged
  }

  @schedule(index)
}

fn Search.run_for(edit self, code: Code, function: Size, start: Shaped) -> Size {
  edit alike = @runs_of.get_or_insert((function, start.shape), [])
  entry = if alike.size < exact_runs {
    start.memory
  } else {
    shapes.merged(start.memory, @runs[alike[alike.size - 1]].entry)
  }

  if alike.first_where(run => @runs[run].entry == entry) is some(run) { return run }
  run = @runs.size
  alike.push(run)
  @runs.push(Run { function, entry, is_called: true })
  @arrive(code, run, 0, entry)
  run
}

fn Search.wake_callers(edit self, run: Size) {
  for caller in @runs[run].callers.keys() { @schedule(caller) }
}

fn Search.note_fault(edit self, run: Size, take fault: Fault) {
  if not improves_on(fault, @runs[run].fault) { return }
  @runs[run].fault = fault
  @wake_callers(run)
}

// Tries each method that the value's new holder may call.
fn Search.hand_over(edit self, code: Code, index: Size, handover: Handover, kind: HopKind) {
  for callback in escapes.callbacks(code.program, handover, @written_later) {
    run = @run_for(code, callback.function, callback.start)
    @runs[run].callers.add(index)
    fault = @runs[run].fault else continue
    hop = Hop { kind, position: handover.position, function: callback.function }
    @note_fault(@states[index].run, fault.after([hop]))
  }
}

// A function that nothing here calls is taken to be called from outside, by code that checks
// errors.
fn Search.return_outside(edit self, code: Code, index: Size) {
  function = code.program.functions[@runs[@states[index].run].function]
  var memory = copy @states[index].memory
  results_end = function.parameter_count + function.result_count
  if function.returns_error and not memory.assume(Place { variable: results_end - 1 }, :empty) {
    return
  }

  var handovers = List<Handover>()
  for result in function.parameter_count..results_end {
    escapes.note_handover(edit handovers, function.position, memory, memory.parts_at(Address {
      root: result,
    }))
  }

  for handover in handovers { @hand_over(code, index, handover, :returned_outside) }
}

// Returns what may be known after the call. If more turns up later, the state is visited again.
fn Search.call(
  edit self,
  code: Code,
  index: Size,
  call: Call,
  take memory: Memory,
) -> List<Memory> {
  :function(function) = call.callee else {
    var handovers = List<Handover>()
    for argument in calls.arguments_of(memory, call) {
      escapes.note_handover(edit handovers, call.position, memory, argument)
    }

    for handover in handovers { @hand_over(code, index, handover, :handed_over) }
    calls.skip(code.program, edit memory, call)
    return [memory]
  }

  // A call that isn't given the missing field is treated like every other such call.
  var start = calls.entry(memory, call)
  if start.shape.is_empty() {
    calls.skip(code.program, edit memory, call)
    start = shapes.shaped(Memory {}, [], pinned: 0)
  } else {
    calls.lend(edit memory, call, start)
  }

  callee = code.program.functions[function]
  var exits = List<Memory>()
  if start.shape.is_empty() and code.usual.get(function) is some(usual) {
    if usual[callee.exit()] is some(exit) { exits.push(exit) }
  } else {
    run = @run_for(code, function, start)
    @runs[run].callers.add(index)
    exits = @runs[run].exits.map(exit => @states[exit].memory)
    if @runs[run].fault is some(fault) {
      @note_fault(@states[index].run, fault.after(hops_at(call, :into_call, function)))
    }
  }

  exits.map(exit => {
    var after = copy memory
    calls.take_back(edit after, start.origins, callee, exit, call.results)
    after
  })
}

fn Search.visit(edit self, code: Code, index: Size) {
  @states[index].is_pending = false
  run = @states[index].run
  function = code.program.functions[@runs[run].function]
  if @states[index].block == function.exit() {
    if not @runs[run].is_called and code.callers[@runs[run].function].is_empty() {
      @return_outside(code, index)
    }

    return @wake_callers(run)
  }

  block = function.blocks[@states[index].block]
  var memory = copy @states[index].memory
  var handovers = List<Handover>()
  outcome = instructions.run_all(code.program, block.instructions, edit memory, edit handovers)
  for handover in handovers { @hand_over(code, index, handover, :handed_over) }
  match outcome {
    :continued => {}
    :ended => return
    :fault(operation) => return @note_fault(run, Fault { operation })
  }

  outcomes: List<Memory> = if block.call is some(call) {
    direct = calls.resolved(code.program, memory, call)
    if direct is some(known) {
      @call(code, index, known, memory)
    } else {
      @call(code, index, call, memory)
    }
  } else {
    [memory]
  }

  for after in outcomes {
    for next in block.next { @arrive(code, run, next, after) }
  }
}

// Visits the pending states, unless the run meets a fault that nothing could improve on.
fn Search.finish(edit self, code: Code, run: Size) {
  while not (@runs[run].fault?.is_direct() else false) {
    (_, _, index) = @pending.pop((a, b) => a < b) else return
    @visit(code, index)
  }
}

// Returns an operation that's the first to fail on some path, if the function starts this way.
fn Search.follow(edit self, code: Code, function: Size, take memory: Memory) -> Fault? {
  run = @run_for(code, function, shapes.shaped(memory, code.live[function][0], pinned: 0))
  @finish(code, run)
  @runs[run].fault
}

fn Search.start_partway(edit self, function: Size) -> Size {
  @runs.push(Run { function, entry: Memory {}, is_called: false })
  @runs.size - 1
}

// Goes on after a call that returned the new value, in a caller that was doing whatever it usually
// does.
fn Search.resume(edit self, code: Code, run: Size, block: Size, callee: Size, exit: Memory) {
  caller = @runs[run].function
  calling = code.program.functions[caller].blocks[block]
  call = calling.call else panic("a caller's block has a call")
  var memory = code.usual[caller][block] else return
  var handovers = List<Handover>()  // This stays empty, since the field isn't missing yet.
  if instructions.run_all(code.program, calling.instructions, edit memory, edit handovers)
        is not :continued
      or not calls.assume_arguments(edit memory, call, exit) {
    return
  }

  calls.skip(code.program, edit memory, call)
  calls.take_back(edit memory, [], code.program.functions[callee], exit, call.results)
  for next in calling.next { @arrive(code, run, next, memory) }
}

// Follows a new value from the start of a block, and then out through the function's callers,
// nearest first.
fn Search.follow_outward(
  edit self,
  code: Code,
  function: Size,
  block: Size,
  take memory: Memory,
) -> Fault? {
  first = @start_partway(function)
  @arrive(code, first, block, memory)
  var waiting = Deque.of([(first, List<Hop>())]), resumed = Map<(Size, Size), Size>()
  var best: Fault? = none
  while waiting.pop_front() is some((run, hops)) {
    @finish(code, run)
    if @runs[run].fault is some(fault) and improves_on(fault.after(hops), best) {
      best = fault.after(hops)
      if fault.is_direct() { break }
    }

    callee = @runs[run].function
    exits = @runs[run].exits.map(exit => @states[exit].memory)
    if exits.is_empty() { continue }
    for (caller, at) in code.callers[callee] {
      next = resumed.get_or_insert_by((caller, at), () => @start_partway(caller))
      before = @pending.size
      for exit in exits { @resume(code, next, at, callee, exit) }
      if @pending.size == before { continue }
      call = code.program.functions[caller].blocks[at].call else panic("a caller has a call")
      waiting.push_back((next, hops + hops_at(call, :returned, callee)))
    }
  }

  best
}

fn Search.verdict(self, take fault: Fault?) -> Verdict {
  if fault is some(found) {
    :faulty(found)
  } else if @is_cut_short {
    :unfinished
  } else {
    :harmless
  }
}

fn from_entry(edit search: Search, code: Code, function: Size, memory: Memory) -> Verdict {
  fault = search.follow(code, function, memory)
  search.verdict(fault)
}

// Says what happens if each function is called with its memory. They share one search, which is far
// quicker where they call each other. That can merge facts away, so any trouble is checked alone.
pub fn from_entries(code: Code, entries: [(Size, Memory)]) -> List<Verdict> {
  var common = Search {}
  entries.map(((function, memory)) => {
    if from_entry(edit common, code, function, memory) is :harmless { return :harmless }
    if common.is_cut_short { common = Search {} }
    var alone = Search {}
    from_entry(edit alone, code, function, memory)
  })
}

// Says what comes of the site's leaving this field empty.
pub fn from_site(code: Code, site: Site, field: [FieldId]) -> Verdict {
  var memory = code.usual[site.function][site.block] else return :harmless
  memory.write(Address { root: site.variable, fields: field }, [Part { value: :missing }])
  var search = Search { written_later: site.written_later }
  fault = search.follow_outward(code, site.function, site.block, memory)
  search.verdict(fault)
}
