// Finds the fields whose values could ever reach an operation that fails, without a check right
// there. Most can't, and following only the others makes the search far quicker.
import ./guards { Guarded }
import ./program {
  Call, Field, FieldId, Hazard, Instruction, Method, Place, Program, Step, Variable, payload,
}

// Somewhere that a value can be. All the structs with a field share its holder.
type Holder =
  | field(FieldId)
  | variable(function: Size, variable: Variable)
  | held(held_type: Size)  // by an interface
  | pointed_to
  | argument(method: Text, index: Size)
  | result(method: Text, index: Size)

table holder_after(step: Step) -> Holder {
  :field(field) => :field(field)
  :deref        => :pointed_to
}

fn holder_of(function: Size, place: Place) -> Holder {
  holder_after(place.steps.last() else return :variable(function, place.variable))
}

fn payload_holder(program: Program, method_list: Size) -> Holder {
  :held(program.held_types.get(method_list) else return :field(payload))
}

type Flows {
  sources: Map<Holder, List<Holder>> = Map(),
  needed: List<(Holder, Hazard)> = [],
  bound_to: Holder = :field(payload),  // A payload is always assigned right after its methods.
}

fn Flows.add(edit self, to: Holder, take from: Holder) { @sources.get_or_insert(to, []).push(from) }

fn Flows.add_instruction(
  edit self,
  program: Program,
  function: Size,
  instruction: Instruction,
  guarded: Guarded,
) {
  match instruction {
    :assign(_, from, _) | :scale(_, from) | :need(from, _) if guarded.has(from) => {}
    :set(_, :methods(list)) => @bound_to = payload_holder(program, list)
    :assign(to, from, _) if to.steps == [:field(payload)] =>
      @add(@bound_to, holder_of(function, from))
    :assign(to, from, _) => @add(holder_of(function, to), holder_of(function, from))
    :scale(to, from) => @add(:variable(function, to), holder_of(function, from))
    :point(_, at) => {
      @add(:pointed_to, holder_of(function, at))
      @add(holder_of(function, at), :pointed_to)
    }
    :assert(assertion) => {
      to: Holder = :variable(function, assertion.to)
      target = program.targets[assertion.target]
      if target.hazard == :call { @add(to, holder_of(function, assertion.from)) }
      if target.hazard is not none and target.matches is some(matches) {
        for held_type, found in matches {
          if found.methods is none { @add(to, :held(held_type)) }
        }
      }
    }
    :need(place, operation) => {
      @needed.push((holder_of(function, place), program.operations[operation].hazard))
    }
    :set(_, _) | :allocate(_) | :look_up(_, _) | :build(_, _) => {}
    :release(_, _) | :start(_) | :assume(_, _) => {}
  }
}

fn Flows.add_call(edit self, program: Program, caller: Size, call: Call, guarded: Guarded) {
  for index, argument in call.arguments {
    place = argument else continue
    if guarded.has(place) { continue }
    from = holder_of(caller, place)
    match call.callee {
      :function(callee) => @add(:variable(callee, index), from)
      :method(name) => @add(:argument(name, index), from)
      :unknown => {}
    }
  }

  for index, result in call.results {
    @add(:variable(caller, result), match call.callee {
      :function(callee) => :variable(callee, program.functions[callee].parameter_count + index)
      :method(name) => :result(name, index)
      :unknown => continue
    })
  }
}

// Returns where a method's body gets an argument from.
fn source_of(program: Program, list: Size, method: Method, parameter: Size) -> Holder {
  index = if method.is_bound { parameter } else { parameter + 1 }
  if index == 0 { payload_holder(program, list) } else { :argument(method.name, index) }
}

fn Flows.add_method(edit self, program: Program, list: Size, method: Method) {
  match method.body {
    :function(callee) => {
      function = program.functions[callee]
      for parameter in 0..function.parameter_count {
        @add(:variable(callee, parameter), source_of(program, list, method, parameter))
      }

      for index in 0..function.result_count {
        @add(:result(method.name, index), :variable(callee, function.parameter_count + index))
      }
    }
    :forwarded(to) => {
      embedded = to.steps.last().map(step => holder_after(step))
      @needed.push((embedded else source_of(program, list, method, 0), :call))
      for parameter in 1..to.parameter_count {
        @add(:argument(to.name, parameter), source_of(program, list, method, parameter))
      }

      for index in 0..to.result_count { @add(:result(method.name, index), :result(to.name, index)) }
    }
    :unread => {}
  }
}

pub type Suspects { reached: Set<(Holder, Hazard)> }

pub fn Suspects.new(program: Program, live: [List<List<Variable>>]) -> Suspects {
  var flows = Flows {}
  for index, function in program.functions {
    for at, start in guards.at_each_block(function, live[index]) {
      var guarded = copy (start else continue)
      block = function.blocks[at]
      for instruction in block.instructions {
        flows.add_instruction(program, index, instruction, guarded)
        guarded.apply(instruction)
      }

      if block.call is some(call) { flows.add_call(program, index, call, guarded) }
    }
  }

  for list, methods in program.method_lists {
    for method in methods { flows.add_method(program, list, method) }
  }

  var unexplored = take flows.needed, reached = Set<(Holder, Hazard)>()
  while unexplored.pop() is some(found) {
    if reached.has(found) { continue }
    reached.add(found)
    sources = flows.sources.get(found.0) else continue
    for source in sources { unexplored.push((source, found.1)) }
  }

  Suspects { reached }
}

pub fn Suspects.has(self, field: Field) -> Bool {
  hazard = field.hazard else return false
  @reached.has((Holder.field(field.path[field.path.size - 1]), hazard))
}
