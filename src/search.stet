// Follows a missing field along every path, to the operations that fail without it.
import ./blame { Blame }
import ./calls
import ./checks { KnownAnswer }
import ./code { Code }
import ./comparisons
import ./decoders
import ./escapes { Handover }
import ./faults { Fault, Hop, HopKind, Verdict, hops_at, improves_on }
import ./holders { Fate }
import ./instructions
import ./memory { Address, Cell, Memory, Part }
import ./program { Block, Call, Field, FieldId, Function, Hazard, Place, Program, Site, Variable }
import ./search/budget { Budget, Gate, max_cells }
import ./search/doubts { Doubts }
import ./search/runs { Mode, Request, Runs }
import ./search/states { Agenda, Point, States }
import ./search/tracking { Tracking }
import ./search/ways { Way, Ways }
import ./shapes { Shaped }
import ./stand_ins { Exit }
import ./suspects { Suspects }
import ./writes { Overwrite, Write, Writes }

// What's made of the value's being stored in a holder. Besides being followed, it may count as
// handed over at that moment. Or else it may be replaced before any code out of sight gets to it.
pub type StoreRule = followed | handed_over | replaced

// What a search is asked to do.
pub data Brief {
  hazard: Hazard? = none,  // that of the missing field's type
  // These may still be filled in after the value is handed over.
  written_later: List<FieldId> = [],
  store_rule: StoreRule = :followed,
  // A quick search may forget a pointer or a closure that doesn't lead to the missing field. If the
  // field is then passed to such a one, a careful search follows, which keeps them all.
  is_careful: Bool = false,
  is_common: Bool = false,  // to several methods, and so of no use once it's in trouble
}

pub type Search {
  brief: Brief,
  budget: Budget,
  runs: Runs = Runs(),
  states: States = States(),
  agenda: Agenda = Agenda(),
  ways: Ways = Ways(),
  doubts: Doubts = Doubts(),
  tracking: Tracking = Tracking(),
  blame: Blame = Blame(),
  pub fate: Fate = Fate {},
  has_checked: Bool = false,  // the missing field, on any path
}
  // A search never forgets that it was cut short.
  claim every method { @budget.is_cut_short or not old @budget.is_cut_short }

  // Nor does it forget a call or a fault.
  claim every method { @blame.keeps(old @blame) }

pub fn Search.new(take brief: Brief, room: Int = max_cells) -> Search {
  Search { brief, budget: Budget.new(room) }
}

fn Search.schedule(edit self, index: Size) { @agenda.add(index, @states.point(index)) }

fn Search.is_trusted(self, at: Point) -> Bool {
  at.way is not none or @runs.get(at.run).mode is not :plain
}

fn Search.gate_at(self, at: Point) -> Gate {
  Gate { function: @function_of(at.run), block: at.block, is_trusted: @is_trusted(at) }
}

fn Search.pinned_at(self, at: Point) -> Size {
  at.way?.pinned else @runs.get(at.run).entry.object_count
}

fn Search.shaped_at(self, code: Code, at: Point, take memory: Memory) -> Shaped {
  shapes.shaped(memory, code.live[@runs.get(at.run).function][at.block], @pinned_at(at))
}

// Paths are only merged if they agree on these cells.
fn Search.shape_of(self, known: Shaped) -> List<Cell> {
  if @brief.is_careful { known.full_shape() } else { known.shape }
}

// A path gets to the point, where this is known.
pub fn Search.arrive(edit self, code: Code, at: Point, take memory: Memory) {
  claim @budget.is_cut_short or not Budget.admit returned false

  arrival = @shaped_at(code, at, memory)

  // Once the field is gone, a path only matters to a caller that may still have a copy of it.
  if arrival.shape.is_empty() and not @runs.get(at.run).is_called { return }
  cells = @shape_of(arrival)
  shape = @states.number_shape(cells)
  if @states.find(at, shape) is some(index) {
    @merge_into(index, take arrival.memory, cells)
  } else if (cells.is_empty() and at.way is none) or @budget.admit(@gate_at(at), shape) {
    @add_state(code, at, shape, take arrival.memory)
  } else {
    @budget.cut_short()
  }
}

fn Search.add_state(edit self, code: Code, at: Point, shape: Size, take memory: Memory) {
  @budget.spend(memory.cells.size + memory.marks.size)
  index = @states.add(at, shape, memory)
  if at.way is not none {
    @ways.add(@states, index)
  } else if at.block == @function_at(code, at).exit() {
    @runs.add_exit(at.run, index)
  }

  @schedule(index)
}

fn Search.merge_into(edit self, index: Size, take memory: Memory, shape: [Cell]) {
  other = shapes.aligned(memory, @states.memory(index), shape, @pinned_at(@states.point(index)))
  merged = @tracking.merge(@states.memory(index), other)
  if merged == @states.memory(index) { return }
  @states.update(index, merged)
  @schedule(index)
}

// Until the field has been checked, there's no answer to pass on.
fn Search.answers_for(self, callee: Function, call: Call, start: Shaped) -> List<KnownAnswer> {
  if not @has_checked or not @runs.has_room_for_answers() { return [] }
  checks.known_answers(callee, call, start)
}

fn Search.run_for(
  edit self,
  code: Code,
  function: Size,
  start: Shaped,
  caller: Point? = none,
  answers: [KnownAnswer] = [],
) -> Size {
  mode: Mode = if caller is some(at) and @is_trusted(at) {
    @runs.trusted_mode(at.run, function)
  } else {
    :plain
  }

  request = Request { function, mode, shape: @shape_of(start), caller: caller?.run }
  (run, is_new) = @runs.find_or_add(edit @tracking, request, start.memory, answers)
  if is_new { @arrive(code, Point { run, block: 0 }, @runs.get(run).entry) }
  run
}

fn Search.wake_callers(edit self, run: Size) {
  for caller in @runs.get(run).callers.keys() { @schedule(caller) }
}

fn Search.note_fault(edit self, at: Point, take fault: Fault) {
  claim if at.way is none { @blame.fault_of(at.run) is not none }

  if not @ways.add_fault(@states, at, fault.operation) { return }
  for run in @blame.add_fault(at.run, fault) { @wake_callers(run) }
}

// The state calls the run. On a way, its fault has to wait for one on the other way.
fn Search.note_call(edit self, index: Size, run: Size, hops: [Hop]) {
  claim if (old @states).all[index].at is Point { run: caller, way: none, .. } {
    @blame.has_call(caller, run)
  }

  at = @states.point(index)
  @runs.add_caller(run, index)
  if at.way is none {
    for changed in @blame.add_call(at.run, run, hops) { @wake_callers(changed) }
  } else if @blame.fault_of(run) is some(fault) {
    @note_fault(at, fault.after(hops))
  }
}

// Tries each method that whoever is handed the value may call.
fn Search.hand_over(edit self, code: Code, index: Size, handover: Handover, kind: HopKind) {
  if @is_trusted(@states.point(index)) { return }
  for callback in escapes.callbacks(
    code.program,
    handover,
    @brief.written_later,
    @brief.store_rule is :replaced,
  ) {
    run = @run_for(code, callback.function, callback.start)
    @note_call(index, run, [Hop { kind, position: handover.position, function: callback.function }])
  }
}

// A function that nothing here calls is taken to be called from outside, by code that checks
// errors.
fn Search.return_outside(edit self, code: Code, index: Size) {
  returning = @runs.get(@states.point(index).run).function
  (function, known) = (code.program.functions[returning], code.usual().callers[returning])
  if not known.may_be_outside and known.blocks.any(((caller, _)) => caller != returning) { return }
  var memory = copy @states.memory(index)
  results_end = function.parameter_count + function.result_count
  if function.returns_error and not memory.assume(Place { variable: results_end - 1 }, :empty) {
    return
  }

  if holders.holding(memory).any(place => memory.is_stand_in(place)) { @fate.is_unseen = true }
  if not known.may_be_outside { return }
  var handovers = List<Handover>()
  for result in function.parameter_count..results_end {
    escapes.note_handover(edit handovers, function.position, memory, memory.parts_at(Address {
      root: result,
    }))
  }

  for handover in handovers { @hand_over(code, index, handover, :returned_outside) }
}

fn Search.note_doubted(edit self, code: Code, at: Point, fields: [FieldId]) {
  @doubts.add(code.program.functions[@function_of(at.run)], at, fields)
}

fn Search.doubt(
  edit self,
  code: Code,
  at: Point,
  edit memory: Memory,
  overwrites: [Overwrite],
  spared: [Address] = [],
) {
  if overwrites.is_empty() { return }
  is_replaced = holders.is_replaced_by(edit memory, (edit known) => {
    @note_doubted(code, at, writes.doubt(code.program, edit known, overwrites, spared))
  })

  if is_replaced { @fate.is_replaced = true }
}

fn Search.call_unread(edit self, code: Code, index: Size, call: Call, edit memory: Memory) {
  var handovers = List<Handover>()
  for argument in calls.arguments_of(memory, call) {
    escapes.note_handover(edit handovers, call.position, memory, argument)
  }

  for handover in handovers { @hand_over(code, index, handover, :handed_over) }
  if holders.is_held_out_of_sight(memory) { @fate.is_within_reach = true }
  escapes.expose(edit memory, calls.arguments_of(memory, call).flatten(), :by_unread_code)
  var overwrites = code.pass.writes()?.of_unseen(code.program, memory, call) else []
  if not call.decoded.is_empty() {
    known = memory.cells.flat_map(cell => copy cell.address.fields)
    overwrites.append(decoders.overwrites(code.program, memory, call, known[..]))
  }

  calls.skip(code.program, edit memory, call)
  @doubt(code, @states.point(index), edit memory, overwrites)
}

pub fn Search.function_of(self, run: Size) -> Size { @runs.get(run).function }

fn Search.function_at(self, code: Code, at: Point) -> read Function {
  code.program.functions[@function_of(at.run)]
}

pub fn Search.pending_count(self) -> Size { @agenda.size() }

// Returns the ways that the run has returned so far. The first `lent` objects are its caller's.
pub fn Search.exits_of(self, code: Code, run: Size, lent: Size) -> List<Exit> {
  function = code.program.functions[@function_of(run)]
  @runs.get(run).exits.map(state => {
    var known = copy @states.memory(state)
    if @runs.get(run).mode is :recursive { comparisons.doubt_results(edit known, function) }
    stand_ins.exit_of(code.program, function, known, lent)
  })
}

// Returns what may be known after the call. If more turns up later, the state is visited again.
fn Search.call(
  edit self,
  code: Code,
  index: Size,
  call: Call,
  take memory: Memory,
) -> List<Memory> {
  // Each call that's followed is noted.
  claim after Search.run_for(_, _, _, _, _) returned followed {
    Search.note_call(_, index, followed, _) called
  }

  :function(function) = call.callee else {
    @tracking.note_unfollowed(memory, call)
    @call_unread(code, index, call, edit memory)
    return if call.never_returns { [] } else { [memory] }
  }

  // A call that isn't given the missing field is treated like every other such call, unless it may
  // act on a comparison's decision or a check's answer.
  var start = calls.entry(memory, call)
  answers = @answers_for(code.program.functions[function], call, start)
  is_unrelated = @shape_of(start).is_empty() and not comparisons.is_given_decision(start.memory)
  is_usual = is_unrelated and answers.is_empty()

  if is_unrelated
      and holders.is_held_out_of_sight(memory)
      and code.usual().writes.summaries[function].calls_out_of_sight {
    @fate.is_within_reach = true
  }

  // What the function does to its arguments is seen if it's followed, but not what else it reaches.
  at = @states.point(index)
  spared = if is_usual {
    []
  } else {
    escapes.reached_from(memory, calls.arguments_of(memory, call).flatten())
  }

  overwrites = code.pass.writes()?.of_call(code.program, memory, call, function) else []
  @doubt(code, at, edit memory, overwrites, spared)
  callee = code.program.functions[function]
  if is_usual and code.pass is :later(usual) {
    exit = usual.exits[function] else return []
    calls.skip_to(code.program, edit memory, call, exit)
    return if calls.take_back(edit memory, edit @fate, [], callee, exit, call) {
      [memory]
    } else {
      []
    }
  }

  if is_usual {
    start = shapes.shaped(Memory {}, [], pinned: 0)
  } else {
    calls.lend(edit memory, call, start)
  }

  run = @run_for(code, function, start, caller: at, answers: answers)
  @note_call(index, run, hops_at(call, :into_call, function))
  @note_doubted(code, at, @doubts.at(run, callee.exit()))
  var afterward = List<Memory>()
  for exit in @exits_of(code, run, lent: start.origins.size) {
    var after = copy memory
    if is_usual { calls.skip_to(code.program, edit after, call, exit) }
    if calls.take_back(edit after, edit @fate, start.origins, callee, exit, call) {
      afterward.push(after)
    }
  }

  afterward
}

// Joins the state with those that came to its block the other way. Returns what of it may still be
// of use: a copy of the field that only this way has made, as in `x = c.n`, isn't.
fn Search.meet(edit self, code: Code, index: Size, way: Way, others: [Size]) -> Memory {
  var own = copy @states.memory(index)
  for other in others {
    joined = comparisons.joined(code.program, own, @states.memory(other))
    @arrive(code, Point { ..@states.point(index), way: way.outer(@states) }, joined)
  }

  related = others + [way.fork]
  own.cells.retain(cell => {
    cell.value is not :missing
      or others.is_empty()
      or related.any(state => @states.memory(state).cells.has(cell))
  })

  own
}

// Returns whether the code around the comparison stands for the state, so that it needn't go on.
fn Search.rejoin(edit self, code: Code, index: Size, way: Way) -> Bool {
  at = @states.point(index)
  outer = Point { ..at, way: way.outer(@states) }
  others = @ways.met_at(at, way)
  own = @shaped_at(code, outer, @meet(code, index, way, others))
  known = @states.memory(@states.find_by_cells(outer, own.shape) else return false)

  // It goes on by itself as long as it can still meet the other way further on.
  if not others.is_empty() and not @ways.can_meet_later(at, way) { return true }
  if not @ways.are_too_many(at) { return false }
  if shapes.merged(known, own.memory).cells != known.cells { @budget.cut_short() }
  true
}

// A way doesn't go round a loop that its comparison is in. It's taken to leave the loop in the end.
pub fn Search.go_on(edit self, code: Code, at: Point, block: Block, memory: Memory) {
  for next in block.next {
    if at.way is some(way) and next <= @states.point(way.fork).block {
      skipping = Way { ..way, has_skipped_loop: true }
      @arrive(code, Point { ..at, way: skipping, block: block.after_loop else continue }, memory)
    } else {
      @arrive(code, Point { ..at, block: next }, memory)
    }
  }
}

// Starts a way for each next block. Returns whether those are all that can come of the condition.
fn Search.fork(edit self, code: Code, index: Size, block: Block, memory: Memory) -> Bool {
  condition = block.condition else return false
  decider = comparisons.decider(memory, condition)
  if decider is :other_code { return false }
  at = @states.point(index)
  if decider is :empty_limit {
    @arrive(code, Point { ..at, block: block.next[1] }, memory)
    return true
  }

  opened = comparisons.opened(memory, condition)
  if @runs.get(at.run).mode is :recursive {
    @go_on(code, at, block, opened)
    return true
  }

  for side, next in block.next {
    way = Way { fork: index, is_first: side == 0, pinned: memory.object_count }
    @arrive(code, Point { run: at.run, way, block: next }, opened)
  }

  decider is :comparison
}

// A type parameter's value is put in an interface as it is, so an empty number can get to a call.
fn Search.suits_field(self, code: Code, operation: Size) -> Bool {
  code.program.operations[operation].hazard == @brief.hazard
}

fn Search.visit(edit self, code: Code, index: Size) {
  at = @states.point(index)
  if at.way is some(way) and @rejoin(code, index, way) { return }
  function = code.program.functions[@runs.get(at.run).function]
  if at.block == function.exit() {
    if at.way is not none { return }
    if not @runs.get(at.run).is_called { @return_outside(code, index) }
    return @wake_callers(at.run)
  }

  block = function.blocks[at.block]
  var memory = copy @states.memory(index)
  overwrites = @doubts.at(at.run, at.block).map(field => {
    Overwrite { target: none, write: Write { field, is_empty: false } }
  })

  @doubt(code, at, edit memory, overwrites)

  var effects =
    instructions.run_all(code.program, code.pass, function, block.instructions, edit memory)
  @fate.add(effects.fate)
  @note_doubted(code, at, effects.doubted)
  if @brief.store_rule is :handed_over { effects.handovers.append(take effects.stores) }
  if effects.is_copy_lost { @tracking.note_lost_copy() }
  if effects.has_checked { @has_checked = true }
  for handover in effects.handovers { @hand_over(code, index, handover, :handed_over) }
  for operation in effects.faults {
    if not @suits_field(code, operation) { continue }
    @note_fault(at, Fault { operation })
    if not @is_trusted(at) { return }
  }

  if effects.is_ended or @fork(code, index, block, memory) { return }

  call = block.call else return @go_on(code, at, block, memory)
  resolved = calls.resolved(code.program, memory, call)
  if resolved.fault is some(operation) and @suits_field(code, operation) {
    @note_fault(at, Fault { operation })
    if not @is_trusted(at) { return }
  }

  var followed = take resolved.call
  if calls.split_off_unread(code.program, edit followed) is some(unread) {
    @call_unread(code, index, unread, edit memory)
  }

  if code.pass is :first and followed.callee is not :unknown {
    stand_ins.forget_values(code.program, edit memory)
  }

  for after in @call(code, index, followed, memory) { @go_on(code, at, block, after) }
}

// Visits the pending states, unless the run meets a fault that nothing could improve on. Returns
// its fault.
pub fn Search.finish(edit self, code: Code, run: Size) -> Fault? {
  while not (@blame.fault_of(run)?.is_direct() else false) {
    if @brief.is_common and @is_in_trouble() { break }
    @visit(code, @agenda.take_next() else break)
  }

  @blame.fault_of(run)
}

// Returns an operation that's the first to fail on some path, if the function starts this way.
pub fn Search.follow(edit self, code: Code, function: Size, take memory: Memory) -> Fault? {
  run = @run_for(code, function, shapes.shaped(memory, code.live[function][0], pinned: 0))
  @finish(code, run)
}

// Returns what's known at the start of each function's blocks, if nothing is about its arguments.
pub fn first_pass(code: Code) -> List<List<Memory?>> {
  var search = Search.new(Brief {})
  for function in 0..code.program.functions.size { _ = search.follow(code, function, Memory {}) }

  var starts = code.program.functions.map(each => List.filled<Memory?>(each.blocks.size, none))
  for state in take (take search.states).into_list() {
    starts[search.runs.get(state.at.run).function][state.at.block] = take state.memory
  }

  starts
}

pub fn Search.start_partway(edit self, function: Size) -> Size { @runs.add_partway(function) }

// Says whether the function can get to the block, if it starts this way.
pub fn gets_to(code: Code, function: Size, block: Size, start: Shaped) -> Bool {
  var search = Search.new(Brief {})
  run = search.run_for(code, function, start)
  _ = search.finish(code, run)
  search.is_cut_short()
    or search.states.all.any(state => (state.at.run, state.at.block) == (run, block))
}

pub fn Search.verdict(self, take fault: Fault?) -> Verdict {
  claim (result is :harmless) == (old fault is none and not @budget.is_cut_short)

  if fault is some(found) {
    :faulty(found)
  } else if @budget.is_cut_short {
    :unfinished
  } else {
    :harmless
  }
}

pub fn Search.is_cut_short(self) -> Bool { @budget.is_cut_short }

pub fn Search.has_lost_track(self) -> Bool { @tracking.is_lost }

pub fn Search.is_in_trouble(self) -> Bool { @is_cut_short() or @has_lost_track() }

pub fn Search.room(self) -> Int { @budget.room }

pub fn Search.shrink_room(edit self) { @budget.shrink() }
