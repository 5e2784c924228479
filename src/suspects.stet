// Finds the fields whose values could ever reach an operation that fails, without a check right
// there. Most can't, and following only the others makes the search far quicker.
import ./guards { Guarded }
import ./program {
  Call, Field, FieldId, Hazard, Instruction, Method, Place, Program, Step, Variable, payload,
}

// Somewhere that a value can be. All the structs with a field share its slot.
type Slot =
  | field(FieldId)
  | variable(function: Size, variable: Variable)
  | held(held_type: Size)  // by an interface
  | pointed_to
  | argument(method: Text, index: Size)
  | result(method: Text, index: Size)

table slot_after(step: Step) -> Slot {
  :field(field) => :field(field)
  :deref        => :pointed_to
}

fn slot_of(function: Size, place: Place) -> Slot {
  slot_after(place.steps.last() else return :variable(function, place.variable))
}

fn payload_slot(program: Program, method_list: Size) -> Slot {
  :held(program.held_types.get(method_list) else return :field(payload))
}

type Flows {
  sources: Map<Slot, List<Slot>> = Map(),
  needed: List<(Slot, Hazard)> = [],
  bound_to: Slot = :field(payload),  // A payload is always assigned right after its methods.
}

spec fn Flows.has(self, to: Slot, from: Slot) -> Bool {
  @sources.get(to) is some(known) and known.has(from)
}

fn Flows.add(edit self, to: Slot, take from: Slot) {
  claim @has(to, old from)

  @sources.get_or_insert(to, []).push(from)
}

fn Flows.add_instruction(
  edit self,
  program: Program,
  function: Size,
  instruction: Instruction,
  guarded: Guarded,
) {
  // Only a check rules out a use, or a copy.
  claim if instruction is :need(place, operation) and not guarded.has(place) {
    @needed.has((slot_of(function, place), program.operations[operation].hazard))
  }

  claim if instruction is :assign(to, from, _) and not guarded.has(from) {
    @has(
      if to.steps == [:field(payload)] { @bound_to } else { slot_of(function, to) },
      slot_of(function, from),
    )
  }

  match instruction {
    :assign(_, from, _) | :need(from, _) if guarded.has(from) => {}
    :set(_, :methods(list)) => @bound_to = payload_slot(program, list)
    :assign(to, from, _) if to.steps == [:field(payload)] =>
      @add(@bound_to, slot_of(function, from))
    :assign(to, from, _) => @add(slot_of(function, to), slot_of(function, from))
    :scale(to, factors) => for from in factors {
      if not guarded.has(from) { @add(:variable(function, to), slot_of(function, from)) }
    }
    :point(_, at) => {
      @add(:pointed_to, slot_of(function, at))
      @add(slot_of(function, at), :pointed_to)
    }
    :assert(assertion) => {
      to: Slot = :variable(function, assertion.to)
      asked = program.asserted_types[assertion.asked]
      if asked.hazard == :call { @add(to, slot_of(function, assertion.from)) }
      if asked.hazard is not none and asked.matches is some(matches) {
        for held_type, found in matches {
          if found.methods is none { @add(to, :held(held_type)) }
        }
      }
    }
    :need(place, operation) => {
      @needed.push((slot_of(function, place), program.operations[operation].hazard))
    }
    :set(_, _) | :allocate(_) | :look_up(_, _) | :build(_, _) | :wake => {}
    :overwrite(_, _, _) | :receive(_, _) | :start(_) | :assume(_, _) => {}
    :hand_over(_, _) | :release(_) => {}
  }
}

fn Flows.add_call(edit self, program: Program, caller: Size, call: Call, guarded: Guarded) {
  for index, argument in call.arguments {
    place = argument else continue
    if guarded.has(place) { continue }
    from = slot_of(caller, place)
    match call.callee {
      :function(callee) | :of_pointer(callee) => @add(:variable(callee, index), from)
      :method(name) => @add(:argument(name, index), from)
      :unknown => {}
    }
  }

  for index, result in call.results {
    @add(:variable(caller, result), match call.callee {
      :function(callee) | :of_pointer(callee) =>
        :variable(callee, program.functions[callee].parameter_count + index)
      :method(name) => :result(name, index)
      :unknown => continue
    })
  }
}

// Returns where a method's body gets an argument from.
fn source_of(program: Program, list: Size, method: Method, parameter: Size) -> Slot {
  index = if method.is_bound { parameter } else { parameter + 1 }
  if index == 0 { payload_slot(program, list) } else { :argument(method.name, index) }
}

// Returns where these steps lead from a method's first argument.
fn slot_from(program: Program, list: Size, method: Method, steps: [Step]) -> Slot {
  slot_after(steps.last() else return source_of(program, list, method, 0))
}

fn Flows.add_method(edit self, program: Program, list: Size, method: Method) {
  for steps in method.followed_pointers() {
    @needed.push((slot_from(program, list, method, steps), :dereference))
  }

  if method.body is :of_pointer(callee) {
    @add(:variable(callee, 0), slot_from(program, list, method, method.to_receiver))
  }

  match method.body {
    :function(callee) | :of_dependency(callee) | :of_pointer(callee) => {
      function = program.functions[callee]
      for parameter in 0..function.parameter_count {
        @add(:variable(callee, parameter), source_of(program, list, method, parameter))
      }

      for index in 0..function.result_count {
        @add(:result(method.name, index), :variable(callee, function.parameter_count + index))
      }
    }
    :forwarded(to) => {
      @needed.push((slot_from(program, list, method, to.steps), :call))
      for parameter in 1..to.parameter_count {
        @add(:argument(to.name, parameter), source_of(program, list, method, parameter))
      }

      for index in 0..to.result_count { @add(:result(method.name, index), :result(to.name, index)) }
    }
    :unread => {}
  }
}

// Returns each slot whose value may get to a use, with that use's hazard.
fn Flows.traced_back(self) -> Set<(Slot, Hazard)> {
  // None is left out, however many copies lie between it and the use.
  claim every use in @needed { result.has(use) }
  claim every found: (Slot, Hazard), from: Slot {
    if result.has(found) and @has(found.0, from) { result.has((from, found.1)) }
  }

  var unexplored = copy @needed, reached = Set<(Slot, Hazard)>()
  while unexplored.pop() is some(found) {
    invariant every use in @needed { reached.has(use) or unexplored.has(use) }
    invariant every known: (Slot, Hazard), from: Slot {
      if reached.has(known) and @has(known.0, from) {
        reached.has((from, known.1)) or unexplored.has((from, known.1))
      }
    }

    if reached.has(found) { continue }
    reached.add(found)
    sources = @sources.get(found.0) else continue
    unexplored.append(sources.map(source => (source, found.1)))
  }

  reached
}

pub type Suspects { reached: Set<(Slot, Hazard)> }

pub fn Suspects.new(program: Program, live: [List<List<Variable>>]) -> Suspects {
  var flows = Flows {}
  for index, function in program.functions {
    for at, start in guards.at_each_block(function, live[index]) {
      var guarded = copy (start else continue)
      block = function.blocks[at]
      for instruction in block.instructions {
        flows.add_instruction(program, index, instruction, guarded)
        guarded.apply(instruction)
      }

      if block.call is some(call) { flows.add_call(program, index, call, guarded) }
    }
  }

  for list, methods in program.method_lists {
    for method in methods { flows.add_method(program, list, method) }
  }

  Suspects { reached: flows.traced_back() }
}

pub fn Suspects.has(self, field: Field) -> Bool {
  hazard = field.hazard else return false
  @reached.has((Slot.field(field.path[field.path.size - 1]), hazard))
}
