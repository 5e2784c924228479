// Follows a missing field along every path, to the operations that fail without it. This file takes
// a path from block to block, and its parts deal with calls, comparisons and handovers.
part search/calling, search/forks, search/handovers

import ./blame { Blame }
import ./calls
import ./checks { KnownAnswer }
import ./code { Code }
import ./comparisons
import ./decoders
import ./escapes { Handover }
import ./faults { Fault, Hop, HopKind, Verdict, hops_at }
import ./holders { Fate }
import ./instructions
import ./memory { Address, Cell, Memory }
import ./program { Block, Call, FieldId, Function, Hazard, Place }
import ./search/budget { Budget, Gate, max_cells }
import ./search/doubts { Doubts }
import ./search/runs { Mode, Request, Runs }
import ./search/states { Agenda, Point, States }
import ./search/tracking { Tracking }
import ./search/ways { Way, Ways }
import ./shapes { Shaped }
import ./stand_ins { Exit }
import ./writes { Overwrite, Write }

// What's made of the value's being stored in a holder. Besides being followed, it may count as
// handed over at that moment. Or else it may be replaced before any code out of sight gets to it.
pub type StoreRule = followed | handed_over | replaced

// What a search is asked to do.
pub data Brief {
  hazard: Hazard? = none,  // that of the missing field's type
  // These may still be filled in after the value is handed over.
  written_later: List<FieldId> = [],
  store_rule: StoreRule = :followed,
  // A quick search may forget a pointer or a closure that doesn't lead to the missing field. If the
  // field is then passed to such a one, a careful search follows, which keeps them all.
  is_careful: Bool = false,
  is_common: Bool = false,  // to several methods, and so of no use once it's in trouble
}

pub type Search {
  brief: Brief,
  budget: Budget,
  runs: Runs = Runs(),
  states: States = States(),
  agenda: Agenda = Agenda(),
  ways: Ways = Ways(),
  doubts: Doubts = Doubts(),
  tracking: Tracking = Tracking(),
  blame: Blame = Blame(),
  pub fate: Fate = Fate {},
  has_checked: Bool = false,  // the missing field, on any path
}
  // A search never forgets that it was cut short.
  claim every method { @budget.is_cut_short or not old @budget.is_cut_short }

  // Nor does it forget a call or a fault.
  claim every method { @blame.keeps(old @blame) }

pub fn Search.new(take brief: Brief, room: Int = max_cells) -> Search {
  Search { brief, budget: Budget.new(room) }
}

pub fn Search.is_cut_short(self) -> Bool { @budget.is_cut_short }

pub fn Search.has_lost_track(self) -> Bool { @tracking.is_lost }

pub fn Search.is_in_trouble(self) -> Bool { @is_cut_short() or @has_lost_track() }

pub fn Search.room(self) -> Int { @budget.room }

pub fn Search.shrink_room(edit self) { @budget.shrink() }

pub fn Search.function_of(self, run: Size) -> Size { @runs.get(run).function }

pub fn Search.pending_count(self) -> Size { @agenda.size() }

fn Search.schedule(edit self, index: Size) { @agenda.add(index, @states.point(index)) }

fn Search.is_trusted(self, at: Point) -> Bool {
  at.way is not none or @runs.get(at.run).mode is not :plain
}

fn Search.gate_at(self, at: Point) -> Gate {
  Gate { function: @function_of(at.run), block: at.block, is_trusted: @is_trusted(at) }
}

fn Search.pinned_at(self, at: Point) -> Size {
  at.way?.pinned else @runs.get(at.run).entry.object_count
}

fn Search.shaped_at(self, code: Code, at: Point, take memory: Memory) -> Shaped {
  shapes.shaped(memory, code.live[@function_of(at.run)][at.block], @pinned_at(at))
}

// Paths are only merged if they agree on these cells.
fn Search.shape_of(self, known: Shaped) -> List<Cell> {
  if @brief.is_careful { known.full_shape() } else { known.shape }
}

// A path gets to the point, where this is known.
pub fn Search.arrive(edit self, code: Code, at: Point, take memory: Memory) {
  claim @budget.is_cut_short or not Budget.admit returned false

  arrival = @shaped_at(code, at, memory)

  // Once the field is gone, a path only matters to a caller that may still have a copy of it.
  if arrival.shape.is_empty() and not @runs.get(at.run).is_called { return }
  cells = @shape_of(arrival)
  shape = @states.number_shape(cells)
  if @states.find(at, shape) is some(index) {
    @merge_into(index, take arrival.memory, cells)
  } else if (cells.is_empty() and at.way is none) or @budget.admit(@gate_at(at), shape) {
    @add_state(code, at, shape, take arrival.memory)
  } else {
    @budget.cut_short()
  }
}

fn Search.add_state(edit self, code: Code, at: Point, shape: Size, take memory: Memory) {
  @budget.spend(memory.cells.size + memory.marks.size)
  index = @states.add(at, shape, memory)
  if at.way is not none {
    @ways.add(@states, index)
  } else if at.block == code.program.functions[@function_of(at.run)].exit() {
    @runs.add_exit(at.run, index)
  }

  @schedule(index)
}

fn Search.merge_into(edit self, index: Size, take memory: Memory, shape: [Cell]) {
  other = shapes.aligned(memory, @states.memory(index), shape, @pinned_at(@states.point(index)))
  merged = @tracking.merge(@states.memory(index), other)
  if merged == @states.memory(index) { return }
  @states.update(index, merged)
  @schedule(index)
}

fn Search.run_for(
  edit self,
  code: Code,
  function: Size,
  start: Shaped,
  caller: Point? = none,
  answers: [KnownAnswer] = [],
) -> Size {
  mode: Mode = if caller is some(at) and @is_trusted(at) {
    @runs.trusted_mode(at.run, function)
  } else {
    :plain
  }

  request = Request { function, mode, shape: @shape_of(start), caller: caller?.run }
  (run, is_new) = @runs.find_or_add(edit @tracking, request, start.memory, answers)
  if is_new { @arrive(code, Point { run, block: 0 }, @runs.get(run).entry) }
  run
}

fn Search.wake_callers(edit self, run: Size) {
  for caller in @runs.get(run).callers.keys() { @schedule(caller) }
}

fn Search.note_fault(edit self, at: Point, take fault: Fault) {
  claim if at.way is none { @blame.fault_of(at.run) is not none }

  if not @ways.add_fault(@states, at, fault.operation) { return }
  for run in @blame.add_fault(at.run, fault) { @wake_callers(run) }
}

// The state calls the run. On a way, its fault has to wait for one on the other way.
fn Search.note_call(edit self, index: Size, run: Size, hops: [Hop]) {
  claim if (old @states).all[index].at is Point { run: caller, way: none, .. } {
    @blame.has_call(caller, run)
  }

  at = @states.point(index)
  @runs.add_caller(run, index)
  if at.way is none {
    for changed in @blame.add_call(at.run, run, hops) { @wake_callers(changed) }
  } else if @blame.fault_of(run) is some(fault) {
    @note_fault(at, fault.after(hops))
  }
}

fn Search.note_doubted(edit self, code: Code, at: Point, fields: [FieldId]) {
  @doubts.add(code.program.functions[@function_of(at.run)], at, fields)
}

fn Search.doubt(
  edit self,
  code: Code,
  at: Point,
  edit memory: Memory,
  overwrites: [Overwrite],
  spared: [Address] = [],
) {
  if overwrites.is_empty() { return }
  is_replaced = holders.is_replaced_by(edit memory, (edit known) => {
    @note_doubted(code, at, writes.doubt(code.program, edit known, overwrites, spared))
  })

  if is_replaced { @fate.is_replaced = true }
}

// Notes that the operation is given the missing field. Returns whether that ends the path.
fn Search.fail_at(edit self, code: Code, at: Point, operation: Size) -> Bool {
  // A type parameter's value is put in an interface as it is, so an empty number can get to a call.
  if code.program.operations[operation].hazard != @brief.hazard { return false }
  @note_fault(at, Fault { operation })
  not @is_trusted(at)
}

// Returns whether the path gets past the block's instructions.
fn Search.run_block(edit self, code: Code, index: Size, block: Block, edit memory: Memory) -> Bool {
  at = @states.point(index)
  earlier = @doubts.at(at.run, at.block).map(field => Write { field, is_empty: false })
  @doubt(code, at, edit memory, earlier.map(write => Overwrite { target: none, write }))

  function = code.program.functions[@function_of(at.run)]
  var effects =
    instructions.run_all(code.program, code.pass, function, block.instructions, edit memory)
  @fate.add(effects.fate)
  @note_doubted(code, at, effects.doubted)
  if @brief.store_rule is :handed_over { effects.handovers.append(take effects.stores) }
  if effects.is_copy_lost { @tracking.note_lost_copy() }
  if effects.has_checked { @has_checked = true }
  for handover in effects.handovers { @hand_over(code, index, handover, :handed_over) }
  for operation in effects.faults {
    if @fail_at(code, at, operation) { return false }
  }

  not effects.is_ended
}

// The state is at its function's end. A way that hasn't met the other by now never returns.
fn Search.leave(edit self, code: Code, index: Size) {
  at = @states.point(index)
  if at.way is not none { return }
  if not @runs.get(at.run).is_called { @return_outside(code, index) }
  @wake_callers(at.run)
}

// Takes a state through its block, and on to the blocks that may follow.
fn Search.visit(edit self, code: Code, index: Size) {
  at = @states.point(index)
  if at.way is some(way) and @rejoin(code, index, way) { return }
  function = code.program.functions[@function_of(at.run)]
  if at.block == function.exit() { return @leave(code, index) }

  block = function.blocks[at.block]
  var memory = copy @states.memory(index)
  if not @run_block(code, index, block, edit memory) or @fork(code, index, block, memory) { return }
  call = block.call else return @go_on(code, at, block, memory)
  for after in @call(code, index, call, memory) { @go_on(code, at, block, after) }
}

// Visits the pending states, unless the run meets a fault that nothing could improve on. Returns
// its fault.
pub fn Search.finish(edit self, code: Code, run: Size) -> Fault? {
  while not (@blame.fault_of(run)?.is_direct() else false) {
    if @brief.is_common and @is_in_trouble() { break }
    @visit(code, @agenda.take_next() else break)
  }

  @blame.fault_of(run)
}

// Returns an operation that's the first to fail on some path, if the function starts this way.
pub fn Search.follow(edit self, code: Code, function: Size, take memory: Memory) -> Fault? {
  run = @run_for(code, function, shapes.shaped(memory, code.live[function][0], pinned: 0))
  @finish(code, run)
}

pub fn Search.start_partway(edit self, function: Size) -> Size { @runs.add_partway(function) }

// Returns the ways that the run has returned so far. The first `lent` objects are its caller's.
pub fn Search.exits_of(self, code: Code, run: Size, lent: Size) -> List<Exit> {
  function = code.program.functions[@function_of(run)]
  @runs.get(run).exits.map(state => {
    var known = copy @states.memory(state)
    if @runs.get(run).mode is :recursive { comparisons.doubt_results(edit known, function) }
    stand_ins.exit_of(code.program, function, known, lent)
  })
}

pub fn Search.verdict(self, take fault: Fault?) -> Verdict {
  claim (result is :harmless) == (old fault is none and not @budget.is_cut_short)

  if fault is some(found) {
    :faulty(found)
  } else if @budget.is_cut_short {
    :unfinished
  } else {
    :harmless
  }
}

// Returns what's known at the start of each function's blocks, whatever its arguments are.
pub fn first_pass(code: Code) -> List<List<Memory?>> {
  var search = Search.new(Brief {})
  for function in 0..code.program.functions.size { _ = search.follow(code, function, Memory {}) }

  var starts = code.program.functions.map(each => List.filled<Memory?>(each.blocks.size, none))
  for state in take (take search.states).into_list() {
    starts[search.runs.get(state.at.run).function][state.at.block] = take state.memory
  }

  starts
}

// Says whether the function can get to the block, if it starts this way.
pub fn gets_to(code: Code, function: Size, block: Size, start: Shaped) -> Bool {
  var search = Search.new(Brief {})
  run = search.run_for(code, function, start)
  _ = search.finish(code, run)
  search.is_cut_short()
    or search.states.all.any(state => (state.at.run, state.at.block) == (run, block))
}
