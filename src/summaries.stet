// Finds what each function may write, in structs that it didn't build, by way of all that it calls.
import ./calls
import ./decoders
import ./instructions
import ./memory { Address, Memory }
import ./program { Call, Function, Place, Program }
import ./writes { Summary, Write, Writes }

// Where a function's pointer leads.
type Target = built_here | parameter(Place) | unknown

fn target_in(function: Function, memory: Memory, address: Address?) -> Target {
  known = address else return :unknown
  if not memory.is_stand_in(known) { return :built_here }
  link = memory.cells.first_where(cell => {
    0 <= cell.address.root < function.parameter_count
      and cell.is_link()
      and cell.value == :pointer(Address { root: known.root })
  }) else return :unknown

  fields = link.address.fields[..link.address.fields.size - 1]
  :parameter(Place { variable: Size(link.address.root) }.within(fields))
}

// A call, with where each pointer among the callee's parameters leads, if that's known.
data Edge { caller: Size, targets: Map<Place, Target> = Map() }

fn edge_for(caller: Size, function: Function, memory: Memory, call: Call) -> Edge {
  var edge = Edge { caller }
  for parameter, parts in calls.arguments_of(memory, call) {
    for part in parts {
      :pointer(address) = part.value else continue
      var fields = part.fields.filter(id => id != program.stand_in)

      // The callee knows what an interface points to by the interface's own place.
      if fields.last() == program.payload { _ = fields.pop() }
      pointer = Place { variable: parameter }.within(fields)
      edge.targets[pointer] = target_in(function, memory, address)
    }
  }

  edge
}

type Graph { writes: Writes, edges_to: List<List<Edge>> }

// Returns whether that's new.
fn Graph.add(edit self, function: Size, target: Target, write: Write) -> ignorable Bool {
  edit summary = @writes.summaries[function]
  match target {
    :built_here => false
    :parameter(pointer) => summary.by_parameter.get_or_insert(pointer, Set()).add(write)
    :unknown => summary.elsewhere.add(@writes.numbers.get_or_insert(write, @writes.numbers.size))
  }
}

fn Graph.add_unseen(edit self, program: Program, caller: Size, memory: Memory, call: Call) {
  @writes.summaries[caller].calls_out_of_sight = true
  for each in decoders.overwrites(program, memory, call) {
    @add(caller, target_in(program.functions[caller], memory, each.target), each.write)
  }

  for callee in @writes.run_unseen(program, memory, call) {
    @edges_to[callee].push(Edge { caller })
  }
}

fn Graph.add_block(edit self, program: Program, caller: Size, at: Size, take memory: Memory) {
  function = program.functions[caller]
  block = function.blocks[at]
  if block.instructions is [:start(call), ..] {
    started = calls.resolved(program, memory, call).call
    @writes.goroutines.extend(@writes.run_unseen(program, memory, started))
  }

  effects = instructions.run_all(program, :first, function, block.instructions, edit memory)
  for each in effects.overwrites {
    @add(caller, target_in(function, memory, each.target), each.write)
  }

  if effects.is_ended { return }
  var call = calls.resolved(program, memory, block.call else return).call
  if calls.split_off_unread(program, edit call) is some(unread) {
    @add_unseen(program, caller, memory, unread)
  }

  if call.callee is :function(callee) {
    @edges_to[callee].push(edge_for(caller, function, memory, call))
  } else {
    @add_unseen(program, caller, memory, call)
  }
}

// Returns whether that changed the caller's summary.
fn Graph.pass_up(edit self, callee: Summary, edge: Edge) -> Bool {
  edit caller = @writes.summaries[edge.caller]
  var is_changed = not caller.elsewhere.has_all(callee.elsewhere)
    or (callee.calls_out_of_sight and not caller.calls_out_of_sight)
  if is_changed {
    caller.elsewhere.add_all(callee.elsewhere)
    caller.calls_out_of_sight = caller.calls_out_of_sight or callee.calls_out_of_sight
  }

  for pointer, all in callee.by_parameter {
    target = edge.targets.get(pointer) else :unknown
    for write in all {
      if @add(edge.caller, target, write) { is_changed = true }
    }
  }

  is_changed
}

fn graph_of(program: Program) -> Graph {
  var writes = Writes {}, members = List<(Size, program.Body)>()
  for methods in program.method_lists {
    for method in methods {
      count = match method.body {
        :function(function) | :of_dependency(function) =>
          program.functions[function].parameter_count
        :forwarded(to) => to.parameter_count
        :of_pointer(_) | :unread => continue
      }

      key = (method.name, if method.is_bound { count } else { count + 1 })
      next = program.functions.size + writes.dispatches.size
      members.push((writes.dispatches.get_or_insert(key, next), method.body))
    }
  }

  count = program.functions.size + writes.dispatches.size
  writes.summaries = List.filled(count, Summary {})
  var edges_to = List.filled(count, List<Edge>())
  for (caller, body) in members {
    edges_to[writes.summary_for(body) else continue].push(Edge { caller })
  }

  Graph { writes, edges_to }
}

// `usual` has what's known at the start of each block, whatever its function is given.
pub fn of_each(program: Program, usual: [List<Memory?>]) -> Writes {
  var graph = graph_of(program)
  for function, starts in usual {
    for at, start in starts { graph.add_block(program, function, at, start else continue) }
  }

  var waiting = Deque.of(List.filled_by(graph.edges_to.size, at => at))
  var is_waiting = List.filled(waiting.size, true)
  while waiting.pop_front() is some(callee) {
    is_waiting[callee] = false
    summary = copy graph.writes.summaries[callee]
    for edge in copy graph.edges_to[callee] {
      if graph.pass_up(summary, edge) and not is_waiting[edge.caller] {
        is_waiting[edge.caller] = true
        waiting.push_back(edge.caller)
      }
    }
  }

  graph.writes
}
