// What each instruction does to what's known.
import ./escapes
import ./memory { Address, Memory, Part, Value }
import ./program { Instruction, Place, Program, Scalar }

pub type Outcome = continued | ended | fault(operation: Size)

table known_value(scalar: Scalar) -> Value? {
  :unknown          => none
  :zero             => :zero
  :nonzero          => :nonzero
  :constant(number) => :constant(number)
  :methods(list)    => :methods(list)
}

fn single(take value: Value?) -> List<Part> { [Part { value: value else return [] }] }

fn store(program: Program, edit memory: Memory, place: Place, parts: [Part]) {
  address = memory.locate(place) else return escapes.forget(program, edit memory, parts)

  // Emptying a field that's already missing doesn't take the blame off its site.
  if parts == single(:zero) and memory.value_at(address) == :missing { return }
  memory.write(address, parts)
}

fn run(program: Program, instruction: Instruction, edit memory: Memory) -> Outcome {
  match instruction {
    :assign(to, from) => store(program, edit memory, to, memory.read(from))
    :set(to, scalar) => store(program, edit memory, to, single(known_value(scalar)))
    :point(to, at) => {
      memory.set(to, if memory.locate(at) is some(address) { :pointer(address) } else { :nonzero })
    }
    :allocate(to) => {
      object = memory.allocate()
      memory.set(to, :pointer(object))
    }
    :scale(to, from) => {
      memory.write(Address { root: to }, memory.read(from).filter(part => part.value.is_empty()))
    }
    :look_up(to, from) => {
      is_empty = memory.value_of(from) is some(value) and value.is_empty()
      memory.write(Address { root: to }, single(if is_empty { :zero } else { none }))
    }
    :build(to, owner) => {
      parts = program.structs[owner].fields.map(field => Part { fields: field.path, value: :zero })
      memory.write(Address { root: to }, parts)
    }
    :release(place) => escapes.forget(program, edit memory, memory.read(place))
    :need(place, operation) => if memory.value_of(place) == :missing { return :fault(operation) }
    :assume(place, test) => if not memory.assume(place, test) { return :ended }
    // There's no telling which way such a check goes, so it's trusted.
    :compare(place) => if memory.read(place).any(part => part.value is :missing) { return :ended }
  }

  :continued
}

pub fn run_all(program: Program, instructions: [Instruction], edit memory: Memory) -> Outcome {
  for instruction in instructions {
    outcome = run(program, instruction, edit memory)
    if outcome is not :continued { return outcome }
  }

  :continued
}
