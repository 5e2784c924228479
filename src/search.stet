// Follows a missing field along every path, to the operations that fail without it.
import ./instructions
import ./liveness
import ./memory { Cell, Memory }
import ./program { Program, Variable }
import ./shapes

// A program, with what every search of it shares.
pub type Code { pub readonly program: Program, live: List<List<List<Variable>>> }

pub fn Code.new(take program: Program) -> Code {
  live = program.functions.map(function => liveness.live_variables(function))
  Code { program, live }
}

pub data Fault { operation: Size }

// One function, followed from one starting state.
data Run { function: Size, fault: Fault? = none }

// What's known at the start of a block, on all of a run's paths that have one shape.
data State { run: Size, block: Size, memory: Memory, is_pending: Bool = false }

pub type Search {
  runs: List<Run> = [],
  states: List<State> = [],
  state_of: Map<(Size, Size, List<Cell>), Size> = Map(),  // by run, block and shape
  pending: Heap<(Int, Size, Size)> = Heap(),
}

pub fn Search.new() -> Search { Search {} }

// The newest run goes first, and its blocks go in order, so that few have to be visited twice.
fn Search.schedule(edit self, index: Size) {
  edit state = @states[index]
  if state.is_pending { return }
  state.is_pending = true
  @pending.push((-state.run, state.block, index), (a, b) => a < b)
}

fn Search.arrive(edit self, code: Code, run: Size, block: Size, take memory: Memory) {
  arrival = shapes.shaped(memory, code.live[@runs[run].function][block], pinned: 0)
  index = @state_of.get_or_insert((run, block, arrival.shape), @states.size)
  if index == @states.size {
    @states.push(State { run, block, memory: arrival.memory })
  } else {
    merged = shapes.merged(@states[index].memory, arrival.memory)
    if merged.cells == @states[index].memory.cells { return }
    @states[index].memory = merged
  }

  @schedule(index)
}

fn Search.visit(edit self, code: Code, index: Size) {
  @states[index].is_pending = false
  run = @states[index].run
  block = code.program.functions[@runs[run].function].blocks[@states[index].block]
  var memory = copy @states[index].memory
  for instruction in block.instructions {
    match instructions.run(code.program, instruction, edit memory) {
      :continued => {}
      :ended => return
      :fault(operation) => {
        if @runs[run].fault is none { @runs[run].fault = Fault { operation } }
        return
      }
    }
  }

  for next in block.next { @arrive(code, run, next, memory) }
}

// Returns the first operation that fails, if the function is entered with this memory.
pub fn Search.follow(edit self, code: Code, function: Size, take memory: Memory) -> Fault? {
  run = @runs.size
  @runs.push(Run { function })
  @arrive(code, run, 0, memory)
  while @pending.pop((a, b) => a < b) is some((_, _, index)) { @visit(code, index) }
  @runs[run].fault
}
